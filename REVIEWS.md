# Reviews

## 2027-01-09, of ac998ec

One bug, which needs a browser that can't save. None was found in the mixing, the scores or the links.

### What was tried

All of it was on the built page, in Chromium. No phone or other browser was used.

- About 1,000 random steps in two tabs, over storms and rounds: commits, tinkering, reloads, links and the book. The colors and scores of 43 reports and 171 cards agreed with a separate calculation, and the book's totals with the reports. Copied links had the committed recipe, and no card changed what was saved.
- Odd links: leading zeros, escapes, extra fields, a storm with a round, a full stop at the end, 16 and 17 scoops, and 9,000 parts.
- The card by Escape, Tab, a held Enter, a click outside, double clicks and double taps, behind the book and the logbook, and on screens down to 320 by 640 and 568 by 320.
- Storage that's full, refused, edited or cut short, a logbook of 3,000 storms, and rounds finished out of order.

### Bugs

**1. Once the warning of a failed save is dismissed, later patches are lost without one.**

- **Input.** With nothing saved, open `?storm=1`, and fill the site's storage from the console:

      for (let n = 1 << 22, i = 0; n; ) try { localStorage["f" + i++] = "x".repeat(n) } catch { n >>= 1 }

  Commit 1 Lime Green. The page says "Your changes couldn't be saved on this device." Press Dismiss. Patch the other six gaps with one scoop of the first can, and press "See the rainbow". Open `?storm=1` again.
- **The right answer.** Each of those six commits gets the warning. README.md has it as the owner's settled choice: "A commit that can't be saved goes ahead, with its warning."
- **What it did.** None got one, even a minute later, and nor did a commit in another storm. The page said "The rainbow is whole: 18%", and the logbook "7 of 7". Opened again, the storm was at "Gap 1 of 7", and the logbook was empty.
- **It also happens once there's room again.** After Dismiss, remove the filler, and commit a patch for storm 2 in a second tab. The first tab's next six commits then go up with no warning, and all seven are gone when it's reloaded. That player has put the fault right, and has every sign that saving works.

### For the owner to decide

README.md gives or allows each of these, so they aren't counted as bugs.

1. **Should a friend have to play up to a gap to see its card?** With nothing saved, `?storm=1&gap=3&patch=2cloud-1plum` gives only a message that the patch is waiting. A link to gap 7 takes seven commits, so it's no use to a friend who only wants to see the color. Showing it sooner would allow stirring before a commit.
2. **Should a card wait while a later gap is open?** In storm 20837, patch four gaps, and open `?storm=20837&gap=3&patch=4cloud-2marigold-1coral`. The card shows #ffc135, which is exactly gap 5's target, while gap 5 is still to be committed. Any number of recipes can be tried in that way. Tinkering can't go back to gap 3 by then. An earlier gap has all the paints that a later one needs in 12 of 2027's 365 daily storms.
3. **Should a tab whose save has failed be able to save again after another tab has?** It can't, as in bug 1, and the reload that cures it loses all of its unsaved patches.
4. **Should a logbook that's cut short lose every storm?** With two finished storms and only the last `}` missing, the page gave its warning and an empty logbook. The text is kept in `logbook.unread`, but the page has no way to bring it back.
5. **Should a dropped patch be mentioned?** Finish storm 1 with the first can each time, and change gap 2's saved "cloud" to "lime". The storm reopens at "Gap 2 of 7" with no message, while the logbook still says "7 of 7" and 12%.
6. **Should a waiting card survive the logbook's link to its own storm?** Open `?storm=1&gap=3&patch=1plum`, patch gap 1, and choose Storm Barnaby in the logbook. The patch leaves the address without a word, and no card comes after gap 3.
