#!/usr/bin/env -S python3 -B
"""If the browser won't copy a link, the page shows all of it, even on a phone."""
import tempfile

from support.chromium import open_tab, site_address

REFUSE = """navigator.clipboard.write = navigator.clipboard.writeText =
  () => Promise.reject(new DOMException("", "NotAllowedError"))
document.execCommand = () => false"""

# Gives the message once it has come to rest, and whether all of its words are on the screen.
READ_MESSAGE = """(async () => {
  const find = () => document.querySelector(".toast[data-kind=error]")
  for (let i = 0; i < 200 && !find(); i++) await new Promise(wake => setTimeout(wake, 50))
  await Promise.allSettled(find().getAnimations().map(it => it.finished))
  const words = document.createRange()
  words.selectNodeContents(find())
  const box = words.getBoundingClientRect()
  const fits = box.left >= 0 && box.top >= 0 && box.right <= innerWidth && box.bottom <= innerHeight
  return [find().innerText, fits]
})()"""


def expect_shown(tab, button, heading, query):
    for width, height in [(320, 640), (667, 375)]:
        size = {"width": width, "height": height, "deviceScaleFactor": 1, "mobile": False}
        tab.call("Emulation.setDeviceMetricsOverride", **size)
        tab.evaluate(REFUSE)
        tab.click(button)
        message, fits = tab.evaluate(READ_MESSAGE)
        wanted = f"This browser wouldn't copy it. The link is {site_address()}/{query}"
        assert message.splitlines()[0] == wanted, message
        assert fits, f"{button}'s link is cut off at {width} by {height}"
        tab.wait_for_heading(heading)
        tab.click("Dismiss")


with tempfile.TemporaryDirectory(ignore_cleanup_errors=True) as profile, open_tab(profile) as tab:
    tab.visit("/?storm=1")
    tab.wait_for_heading("Gap 1 of 7")
    tab.press(*"1sn" * 6, *"54321s")
    link = "?storm=1&gap=7&patch=1cloud-1soot-1blush-1bluebell-1mallard"
    expect_shown(tab, "Copy link", "An eyesore", link)
    tab.press("n")
    expect_shown(tab, "Copy result", "The rainbow is whole", "?storm=1")
