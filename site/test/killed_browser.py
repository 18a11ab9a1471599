#!/usr/bin/env -S python3 -B
"""Patches outlast a killed browser, and the tabs that reopen don't blame each other for them."""
import contextlib
import tempfile
import time

from support.chromium import Tab, open_tab

OVERRULED = "This gap was patched in another tab, and that patch stands."
STORM, ROUND, UNTOUCHED = "/?storm=1", "/?practice=plum&round=1", "/?storm=2"

# The heading of each gap that a rainbow is played through, and last the one that it's left at.
GAPS = {
    STORM: ["Gap 1 of 7", "Gap 2 of 7", "Gap 3 of 7", "Gap 4 of 7"],
    ROUND: ["Gap 1 of 3", "Gap 2 of 3"],
    UNTOUCHED: ["Gap 1 of 7"],
}


def play(tab, address):
    tab.visit(address)
    for heading in GAPS[address][:-1]:
        tab.wait_for_heading(heading)
        tab.press("1", "s")
        tab.wait_for_heading("%")
        tab.press("n")


@contextlib.contextmanager
def restored_tabs(played, addresses):
    """Plays, kills the browser and reopens `addresses` together, where they were left."""
    with tempfile.TemporaryDirectory(ignore_cleanup_errors=True) as profile:
        with open_tab(profile) as tab:
            for address in played:
                play(tab, address)

            # This is about as long as a patch takes to be stirred and painted.
            time.sleep(3)

        with open_tab(profile) as first:
            tabs = [first] + [Tab(first.browser) for _ in addresses[1:]]
            for tab, address in zip(tabs, addresses):
                tab.visit(address)
            for tab, address in zip(tabs, addresses):
                tab.wait_for_heading(GAPS[address][-1])

            # The patches come back just after the page has opened, but not from another tab.
            time.sleep(0.5)
            for tab, address in zip(tabs, addresses):
                assert OVERRULED not in tab.text(), f"{address} blames another tab"

            yield tabs


def expect_told(pouring, rival):
    """However new a tab is, it's told of a real patch once it's pouring."""
    rival.press("1", "s")
    pouring.wait_for_heading("%")
    time.sleep(0.5)
    assert OVERRULED in pouring.text() and OVERRULED not in rival.text()


with restored_tabs([STORM], [STORM]) as [alone]:
    newer = Tab(alone.browser)
    newer.visit(STORM)
    newer.wait_for_heading(GAPS[STORM][-1])
    newer.press("1")
    expect_told(newer, rival=alone)

with restored_tabs([STORM, ROUND], [UNTOUCHED, STORM, ROUND]):
    pass

with restored_tabs([STORM, ROUND], [STORM, STORM]) as [first, second]:
    # This click is bare, as a screen reader's is.
    first.click("Pour Cloud White")
    expect_told(first, rival=second)
