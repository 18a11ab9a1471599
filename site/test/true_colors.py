#!/usr/bin/env -S python3 -B
"""Paints keep their colors and the page stays light, even where the browser recolors pages."""
import json
import tempfile

from support.chromium import open_tab

# Each setting's media features, and whether the browser darkens light pages, as phones can.
SETTINGS = {
    "the usual settings": ({}, False),
    "dark mode": ({"prefers-color-scheme": "dark"}, False),
    "a browser that darkens pages": ({"prefers-color-scheme": "dark"}, True),
    "high contrast": ({"prefers-color-scheme": "dark", "forced-colors": "active"}, False),
}

# A view gives a paint's color in an element's own style. An open dialog dims what's behind it.
PAINTED = ":is(dialog, main:not(:has(dialog))) :is([style*=background-color], [style*=fill])"

# Gives each element's color, and whether any pixel of its box has that color in the screenshot.
READ_BACK = """async (screenshot, selector) => {
  const bytes = Uint8Array.from(atob(screenshot), letter => letter.charCodeAt(0))
  const picture = await createImageBitmap(new Blob([bytes]))
  const pen = new OffscreenCanvas(picture.width, picture.height).getContext("2d")
  pen.drawImage(picture, 0, 0)
  return [...document.querySelectorAll(selector)].map(element => {
    const { backgroundColor, fill } = element.style
    const color = backgroundColor || fill || getComputedStyle(element).backgroundColor
    const wanted = color.match(/\\d+/g).map(Number)
    const { x, y, width, height } = element.getBoundingClientRect()
    const pixels = pen.getImageData(x, y, width, height).data
    return [color, pixels.some((_, i) => i % 4 == 0 && wanted.every((v, k) => pixels[i + k] == v))]
  })
}"""

DIALOGS = ["How to play", "Paint book", "A friend's patch"]
PAPER = "rgb(245, 242, 236)"


def read_back(tab, selector):
    screenshot = tab.call("Page.captureScreenshot")["data"]
    return tab.evaluate(f"({READ_BACK})({json.dumps(screenshot)}, {json.dumps(selector)})")


def faults(tab, heading):
    """Looks at the screen that has this heading, in each setting."""
    tab.wait_for_heading(heading)
    for setting, (features, darkens) in SETTINGS.items():
        tab.set_media(features)
        tab.call("Emulation.setAutoDarkModeOverride", **({"enabled": True} if darkens else {}))
        tab.evaluate("Promise.allSettled(document.getAnimations().map(it => it.finished))")
        paints = read_back(tab, PAINTED)
        assert paints, f"{heading!r} has no paints"
        if lost := [color for color, shows in paints if not shows]:
            yield f"With {setting}, {heading!r} loses {len(lost)} of its {len(paints)} colors."

        # Someone who needs high contrast gets their own background.
        if "forced-colors" not in features and heading not in DIALOGS:
            if read_back(tab, "main") != [[PAPER, True]]:
                yield f"With {setting}, {heading!r} isn't light."


with tempfile.TemporaryDirectory(ignore_cleanup_errors=True) as profile, open_tab(profile) as tab:
    tab.visit("/?storm=1")
    tab.wait_for_heading("Gap 1 of 7")

    # The second gap has the palest cans, which are the likeliest to be darkened.
    tab.press("1", "s", "n")
    found = list(faults(tab, "Gap 2 of 7"))
    tab.press("1", "s")
    found += faults(tab, "An eyesore")
    tab.press("t")
    found += faults(tab, "Stir all you like")
    tab.press("n", *["1", "s", "n"] * 5)
    found += faults(tab, "The rainbow is whole")
    tab.click("How to play")
    found += faults(tab, "How to play")
    tab.click("Back to work")
    tab.click("Paint book")
    found += faults(tab, "Paint book")
    tab.click("Cloud White")
    found += faults(tab, "Paint book")
    tab.visit("/?storm=1&gap=2&patch=5cloud-1apricot")
    found += faults(tab, "A friend's patch")

assert not found, "\n".join(["", *found])
