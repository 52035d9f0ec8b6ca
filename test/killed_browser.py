#!/usr/bin/env python3
"""Kills Chromium soon after a change to the plan, and checks that the change is there afterward."""
import time
from devtools import PLATES, Browser, Tab, new_profile, serve_site

APPLY = "document.querySelector('[aria-label=\"Apply suggestion 1\"]').click()"

url = serve_site()
with new_profile() as profile:
    with Browser(profile) as browser:
        tab = Tab(browser, url)
        tab.expect(PLATES, "46")
        # Chromium puts its first local write on disk within seconds, and the next a minute later.
        for plates in ("38", "34"):
            tab.run(APPLY)
            tab.expect(PLATES, plates)
            time.sleep(8)

    with Browser(profile) as browser:
        Tab(browser, url).expect(PLATES, "34")
