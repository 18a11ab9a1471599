#!/usr/bin/env -S python3 -B
"""A patch that's up is still there after the browser has been killed."""
import tempfile
import time

from support.chromium import open_tab

with tempfile.TemporaryDirectory(ignore_cleanup_errors=True) as profile:
    with open_tab(profile) as tab:
        tab.visit("/?storm=1")
        for gap in [1, 2, 3]:
            tab.wait_for_heading(f"Gap {gap} of 7")
            tab.press("1", "s")
            tab.wait_for_heading("%")
            tab.press("n")

        # This is about as long as a patch takes to be stirred and painted.
        time.sleep(3)

    with open_tab(profile) as tab:
        tab.visit("/?storm=1")
        tab.wait_for_heading("Gap 4 of 7")
