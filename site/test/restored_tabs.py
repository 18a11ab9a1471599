#!/usr/bin/env -S python3 -B
"""Tabs that reopen together after a crash don't blame each other for the patches that come back."""
import tempfile
import time

from support.chromium import Tab, open_tab

OVERRULED = "This gap was patched in another tab, and that patch stands."
STORM, ROUND = "/?storm=1", "/?practice=plum&round=1"
LEFT_AT = {STORM: "Gap 4 of 7", ROUND: "Gap 2 of 3", "/?storm=2": "Gap 1 of 7"}


def patch(tab, address, gaps):
    tab.visit(address)
    for gap in range(1, gaps + 1):
        tab.wait_for_heading(f"Gap {gap} of")
        tab.press("1", "s")
        tab.wait_for_heading("%")
        tab.press("n")


for addresses in [["/?storm=2", STORM, ROUND], [STORM, STORM]]:
    with tempfile.TemporaryDirectory(ignore_cleanup_errors=True) as profile:
        with open_tab(profile) as tab:
            patch(tab, STORM, 3)
            patch(tab, ROUND, 1)
            time.sleep(3)

        with open_tab(profile) as first:
            tabs = [first] + [Tab(first.browser) for _ in addresses[1:]]
            for tab, address in zip(tabs, addresses):
                tab.visit(address)
            for tab, address in zip(tabs, addresses):
                tab.wait_for_heading(LEFT_AT[address])
            time.sleep(0.5)
            for tab, address in zip(tabs, addresses):
                assert OVERRULED not in tab.text(), f"{address} blames another tab"

            # One that's pouring is told of a real patch. This click is bare, as a screen reader's is.
            if addresses == [STORM, STORM]:
                first.click("Pour Cloud White")
                tabs[1].press("1", "s")
                first.wait_for_heading("%")
                time.sleep(0.5)
                assert OVERRULED in first.text() and OVERRULED not in tabs[1].text()
