#!/usr/bin/env python3
"""Saves in one tab while another is busy, and checks that the busy one asks before replacing that.

A real tab's view of storage stands still while its code runs, which a page test can't show.
"""
import json, time
from devtools import PLATES, Browser, Tab, new_profile, serve_site

IS_ASKING = "document.querySelector('#conflict') !== null"
HAS_LATE_NEWS = "document.querySelector('.items')?.parentNode.textContent.includes('Late news')"


def press(label):
    return f"""[...document.querySelectorAll('button')]
        .find(button => (button.ariaLabel ?? button.textContent.trim()) == '{label}').click();"""


def fill(field, text):
    return f"""{field}.value = '{text}';
        {field}.dispatchEvent(new Event('input', {{bubbles: true}}));"""


def plan_of_96_pages():
    items, pages = [], []

    def story(towns):
        number = len(items) + 1
        items.append([number, {"kind": "story", "title": f"Story {number}", "towns": towns}])
        return {"item": number, "part": 0}

    def slot(local_town=None):
        shared = story([town for town in range(5) if town != local_town])
        pieces = [story([town]) if town == local_town else shared for town in range(5)]
        return {"pieces": pieces, "is_pinned": False}

    for number in range(1, 97):
        slots = [slot(0), slot(1), slot(), slot(), slot()]
        pages.append(
            {"id": number, "section": "News", "is_color": False, "layout": "boxes", "slots": slots}
        )
    towns = ["Ashby", "Brackwell", "Colne", "Dunmore", "Elstow"]
    return {"title": "Large", "town_names": towns, "items": items, "pages": pages}


def open_copy(tab, plan):
    tab.run(f"""{{
        const files = new DataTransfer(), field = document.querySelector('input[accept=".json"]');
        files.items.add(new File([{json.dumps(json.dumps(plan))}], 'plan.json'));
        field.files = files.files;
        field.dispatchEvent(new Event('change', {{bubbles: true}}));
    }}""")
    tab.expect("document.querySelector('dialog') !== null", True)
    tab.run(press("Open"))


def type_late_news(tab):
    tab.run(press("New item"))
    tab.run(fill("document.querySelector('dialog input[autofocus]')", "Late news"))


def gather_all_beside_another_tab(browser):
    busy = Tab(browser, url)
    busy.expect(PLATES, "46")
    open_copy(busy, plan_of_96_pages())
    busy.expect(PLATES, "288")
    other = Tab(browser, url)
    other.expect(PLATES, "288")
    type_late_news(other)

    busy.start(press("Gather all"))
    time.sleep(0.2)
    other.run(press("Add"))
    busy.expect(IS_ASKING, True)
    busy.expect(PLATES, "144")
    for tab in (other, Tab(browser, url)):
        tab.expect(HAS_LATE_NEWS, True)
        tab.expect(PLATES, "288")


url = serve_site()
with new_profile() as profile, Browser(profile) as browser:
    gather_all_beside_another_tab(browser)
