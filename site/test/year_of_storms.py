#!/usr/bin/env -S python3 -B
"""With 365 finished storms, the book agrees with their notes, and doesn't hold up the page."""
import collections
import json
import re
import tempfile
import time

from support.chromium import open_tab

WORKING = "Going through your patches…"

# Plays a storm with scoops that vary, and takes down each report. Its entry is then taken out of the
# logbook, which keeps the next storm's saves quick.
PLAY = """async storm => {
  const text = selector => document.querySelector(selector)?.textContent ?? ""
  const until = async isDone => { while (!isDone()) await scheduler.yield() }
  const press = key => document.querySelector("main")
    .dispatchEvent(new KeyboardEvent("keydown", { key, bubbles: true }))

  history.replaceState(null, "", `?storm=${storm}`)
  dispatchEvent(new PopStateEvent("popstate"))
  await until(() => text("hgroup p").endsWith(`No. ${storm}`))
  const reports = []
  for (let gap = 1; gap <= 7; gap++) {
    await until(() => text("h2") == `Gap ${gap} of 7`)
    const band = text("figcaption").split(" ").pop()
    const cans = document.querySelectorAll(".can").length
    for (let i = 0; i <= (storm + gap) % 16; i++) press(`${1 + (storm + i * i % 7) % cans}`)
    press("s")
    await until(() => text(".note h3"))
    reports.push([parseInt(text("h2")), storm, gap, band, text(".note h3"), text("#yours p"), text("#best p")])
    press("n")
  }

  const key = Object.keys(localStorage).find(it => it.endsWith("/logbook"))
  const entry = JSON.parse(localStorage[key]).entries.pop()
  localStorage.removeItem(key)
  return [key, entry, reports]
}"""


def texts(tab, selector):
    return tab.evaluate(f"[...document.querySelectorAll('{selector}')].map(it => it.textContent)")


with tempfile.TemporaryDirectory(ignore_cleanup_errors=True) as profile, open_tab(profile) as tab:
    tab.visit("/?storm=1")
    tab.wait_for_heading("Gap 1 of 7")

    # Drawing the scene and playing the sounds would take most of the time.
    tab.evaluate("requestAnimationFrame = () => 0")
    tab.click("Mute")
    entries, reports = [], []
    for storm in reversed(range(20_800, 20_800 + 365)):
        key, entry, its_reports = tab.evaluate(f"({PLAY})({storm})")
        entries.append(entry)
        reports += its_reports

    tab.evaluate(f"localStorage[{json.dumps(key)}] = {json.dumps(json.dumps({'entries': entries}))}")
    tab.visit("/?storm=1")
    tab.wait_for_heading("Gap 1 of 7")

    # The book says that it's working, and can be closed before it's done.
    tab.click("Paint book")
    tab.wait_for_heading("Paint book")
    assert WORKING in tab.text() and not texts(tab, ".totals")
    tab.click("Close")
    assert not texts(tab, "dialog")

    tab.click("Paint book")
    began = time.monotonic()
    answers = 0
    while WORKING in tab.text():
        assert time.monotonic() < began + 120, "the book is still working"
        answers += 1
        time.sleep(0.05)

    print(f"The book took {time.monotonic() - began:.1f} s, and the page answered {answers} times.")
    assert answers >= 3, "the page was held up"

    poured, blamed = collections.Counter(), collections.defaultdict(list)
    for report in reports:
        poured.update(re.findall(r"\d+ (\w+ \w+)", report[5]))
        if named := re.fullmatch(r"You underestimated (.*)'s strength\.", report[4]):
            blamed[named[1]].append(report)

    scores = [report[0] for report in reports]
    assert texts(tab, ".totals") == [
        f"2,555 patches, {scores.count(100)} perfect, {100 * len(scores) - sum(scores):,} points lost"
    ]

    lost = {paint: sum(100 - report[0] for report in blamed[paint]) for paint in poured}
    paints = sorted(lost, key=lambda paint: (-lost[paint], paint))
    assert texts(tab, ".paints .name") == paints
    assert texts(tab, ".paints td:not(:first-child)") == [
        f"{number:,}" for paint in paints for number in [poured[paint], len(blamed[paint]), lost[paint]]
    ]

    for paint in paints:
        tab.click(paint)
        worst = sorted(blamed[paint])[:5]
        assert [heading.split(", ", 1)[1] for heading in texts(tab, ".worst h5")] == [
            f"No. {storm}, {band}, {score}%" for score, storm, _, band, *_ in worst
        ]
        assert texts(tab, ".worst dd") == [recipe for report in worst for recipe in report[5:]]
        tab.click("All paints")
