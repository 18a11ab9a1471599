#!/usr/bin/env -S python3 -B
"""A patch that's up is still there after the browser has been killed."""
import tempfile
import time

from support.chromium import Tab, open_tab

OVERRULED = "This gap was patched in another tab, and that patch stands."

with tempfile.TemporaryDirectory(ignore_cleanup_errors=True) as profile:
    with open_tab(profile) as tab:
        tab.visit("/?storm=1")
        for gap in [1, 2, 3]:
            tab.wait_for_heading(f"Gap {gap} of 7")
            tab.press("1", "s")
            tab.wait_for_heading("%")
            tab.press("n")

        # This is about as long as a patch takes to be stirred and painted.
        time.sleep(3)

    with open_tab(profile) as tab:
        tab.visit("/?storm=1")
        tab.wait_for_heading("Gap 4 of 7")

        # The patches come back just after the page has opened, but not from another tab.
        time.sleep(0.5)
        assert OVERRULED not in tab.text()

        # A tab that's as new as that one was is still told of another's patch, once it's pouring.
        other = Tab(tab.browser)
        other.visit("/?storm=1")
        other.wait_for_heading("Gap 4 of 7")
        other.press("1")
        tab.press("1", "s")
        other.wait_for_heading("%")
        time.sleep(0.5)
        assert OVERRULED in other.text() and OVERRULED not in tab.text()
