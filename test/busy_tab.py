#!/usr/bin/env python3
"""Saves in one tab while another is busy, and checks that the busy one asks before replacing that.

A real tab's view of storage stands still while its code runs, which a page test can't show.
"""
import json, threading, time
from devtools import PLATES, Browser, Handler, Tab, new_profile, serve_site

IS_ASKING = "document.querySelector('#conflict') !== null"
HAS_DIALOG = "document.querySelector('dialog') !== null"
HAS_LATE_NEWS = "document.querySelector('.items')?.parentNode.textContent.includes('Late news')"
STORES_LATE_NEWS = "Object.values(localStorage).some(text => text.includes('Late news'))"

# This keeps a tab busy for just as long as the script likes, however slow the machine is.
STALL = "{ const ask = new XMLHttpRequest(); ask.open('GET', '/stall', false); ask.send() }"
stalled, may_go_on = threading.Semaphore(0), threading.Semaphore(0)


class Staller(Handler):
    def do_GET(self):
        if self.path == "/stall":
            stalled.release()
            may_go_on.acquire(timeout=20)
        super().do_GET()


def press(label):
    return f"""[...document.querySelectorAll('button')]
        .find(button => (button.ariaLabel ?? button.textContent.trim()) == `{label}`).click();"""


def fill(field, text):
    return f"""{field}.value = '{text}';
        {field}.dispatchEvent(new Event('input', {{bubbles: true}}));"""


def plan_of_96_pages():
    items, pages = [], []

    def story(towns):
        number = len(items) + 1
        items.append([number, {"kind": "story", "title": f"Story {number}", "towns": towns}])
        return {"item": number, "part": 0}

    def slot(local_town=None):
        shared = story([town for town in range(5) if town != local_town])
        pieces = [story([town]) if town == local_town else shared for town in range(5)]
        return {"pieces": pieces, "is_pinned": False}

    for number in range(1, 97):
        slots = [slot(0), slot(1), slot(), slot(), slot()]
        pages.append(
            {"id": number, "section": "News", "is_color": False, "layout": "boxes", "slots": slots}
        )
    towns = ["Ashby", "Brackwell", "Colne", "Dunmore", "Elstow"]
    return {"title": "Large", "town_names": towns, "items": items, "pages": pages}


def open_copy(tab, plan):
    tab.run(f"""{{
        const files = new DataTransfer(), field = document.querySelector('input[accept=".json"]');
        files.items.add(new File([{json.dumps(json.dumps(plan))}], 'plan.json'));
        field.files = files.files;
        field.dispatchEvent(new Event('change', {{bubbles: true}}));
    }}""")
    tab.expect(HAS_DIALOG, True)
    tab.run(press("Open"))


def type_late_news(tab):
    tab.run(press("New item"))
    tab.run(fill("document.querySelector('dialog input[autofocus]')", "Late news"))


def gather_all_beside_another_tab(browser):
    busy = Tab(browser, url)
    busy.expect(PLATES, "46")
    open_copy(busy, plan_of_96_pages())
    busy.expect(PLATES, "288")
    other = Tab(browser, url)
    other.expect(PLATES, "288")
    type_late_news(other)

    busy.start(press("Gather all"))
    time.sleep(0.2)
    other.run(press("Add"))
    busy.expect(IS_ASKING, True)
    busy.expect(PLATES, "144")
    for tab in (other, Tab(browser, url)):
        tab.expect(HAS_LATE_NEWS, True)
        tab.expect(PLATES, "288")


# What's pressed first, and then the change, with the plates that it leaves.
CHANGES = [
    ([], "Add a page", "47"),
    ([], "Apply suggestion 1", "38"),
    (["Add a page"], "Undo", "46"),
    (["Add a page", "Undo"], "Redo", "47"),
    (["Versions and setup of page 6"], "Delete page", "45"),
]


def after_turns(count, code):
    return code if count == 0 else f"setTimeout(() => {{ {after_turns(count - 1, code)} }});"


def stalls_around(change):
    """A tab may be busy before a change, as it draws it, or with whatever comes next."""
    return [STALL + change] + [change + after_turns(count, STALL) for count in range(4)]


def change_beside_another_tab(busy, other, first, code, plates):
    for label in first:
        busy.run(press(label))
        other.expect(PLATES, busy.run(PLATES))
    type_late_news(other)

    busy.start(code)
    assert stalled.acquire(timeout=20)
    time.sleep(0.2)  # These pauses keep the two saves more than a few milliseconds apart.
    other.run(press("Add"))
    other.expect(STORES_LATE_NEWS, True)
    time.sleep(0.2)
    may_go_on.release()

    # The busy tab has its own change, and either has the other's too, or is asking.
    busy.expect(f"{IS_ASKING} || {HAS_LATE_NEWS}", True)
    busy.expect(PLATES, plates)
    other.expect(f"{HAS_LATE_NEWS} && {STORES_LATE_NEWS}", True)
    if busy.run(IS_ASKING):
        busy.run(press("Take the other tab's plan"))
    busy.expect(HAS_LATE_NEWS, True)


def every_change_beside_another_tab(browser):
    busy, other = Tab(browser, url), Tab(browser, url)
    for tab in (busy, other):
        tab.expect(PLATES, "46")

    cases = [
        (first, code, plates)
        for first, label, plates in CHANGES
        for code in stalls_around(press(label))
    ]
    for number, case in enumerate(cases):
        # A hidden tab has no frames, and slower timers.
        (busy, other)[number % 2].call("Page.bringToFront")
        change_beside_another_tab(busy, other, *case)
        other.run(press("Issue"))
        other.run(press("Load the sample"))
        other.expect(HAS_DIALOG, True)
        other.run(press("Load"))
        busy.expect(HAS_LATE_NEWS, False)


url = serve_site(Staller)
for check in (every_change_beside_another_tab, gather_all_beside_another_tab):
    with new_profile() as profile, Browser(profile) as browser:
        check(browser)
