#!/usr/bin/env -S python3 -B
"""Paints keep their colors on the screen, even where the browser recolors pages."""
import json
import tempfile

from support.chromium import open_tab

# Each setting's media features, and whether the browser darkens light pages, as phones can.
SETTINGS = {
    "the usual settings": ({}, False),
    "dark mode": ({"prefers-color-scheme": "dark"}, False),
    "a browser that darkens pages": ({"prefers-color-scheme": "dark"}, True),
    "high contrast": ({"prefers-color-scheme": "dark", "forced-colors": "active"}, False),
}

# Gives each element's color, and whether any pixel of its box has that color in the screenshot.
READ_BACK = """async (screenshot, selector) => {
  const bytes = Uint8Array.from(atob(screenshot), letter => letter.charCodeAt(0))
  const picture = await createImageBitmap(new Blob([bytes]))
  const pen = new OffscreenCanvas(picture.width, picture.height).getContext("2d")
  pen.drawImage(picture, 0, 0)
  return [...document.querySelectorAll(selector)].map(element => {
    const color = element.style.backgroundColor
    const wanted = color.match(/\\d+/g).map(Number)
    const { x, y, width, height } = element.getBoundingClientRect()
    const pixels = pen.getImageData(x, y, width, height).data
    return [color, pixels.some((_, i) => i % 4 == 0 && wanted.every((v, k) => pixels[i + k] == v))]
  })
}"""


def faults(tab, screen, selector):
    for setting, (features, darkens) in SETTINGS.items():
        tab.set_media(features)
        tab.call("Emulation.setAutoDarkModeOverride", **({"enabled": True} if darkens else {}))
        screenshot = tab.call("Page.captureScreenshot")["data"]
        read = tab.evaluate(f"({READ_BACK})({json.dumps(screenshot)}, {json.dumps(selector)})")
        assert read, f"{screen} has no {selector}"
        if lost := [color for color, shows in read if not shows]:
            yield f"With {setting}, {screen} loses {len(lost)} of {len(read)} colors, such as {lost[0]}."


with tempfile.TemporaryDirectory(ignore_cleanup_errors=True) as profile, open_tab(profile) as tab:
    tab.visit("/?storm=1")
    tab.wait_for_heading("Gap 1 of 7")
    tab.press("1", "s", "n", "1", "s")
    tab.wait_for_heading("%")
    found = list(faults(tab, "the report", ".swatch"))

assert not found, "\n".join(["", *found])
