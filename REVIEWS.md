# Reviews

## 2027-01-09, of ac998ec

One bug, which needs a browser that can't save. None was found in the mixing, the scores or the links.

### What was tried

All of it was on the built page, in Chromium. No phone or other browser was used.

- About 1,000 random steps in two tabs, over storms and rounds: commits, tinkering, reloads, links and the book. The colors and scores of 43 reports and 171 cards agreed with a separate calculation, and the book's totals with the reports. Copied links had the committed recipe, and no card changed what was saved.
- Odd links: leading zeros, escapes, extra fields, a storm with a round, a full stop at the end, 16 and 17 scoops, and 9,000 parts.
- The card by Escape, Tab, a held Enter, a click outside, double clicks and double taps, behind the book and the logbook, and on screens down to 320 by 640 and 568 by 320.
- Storage that's full, refused, edited or cut short, a logbook of 3,000 storms, and rounds finished out of order.

### Bugs

**1. Once the warning of a failed save is dismissed, later patches are lost without one.**

- **Input.** With nothing saved, open `?storm=1`, and fill the site's storage from the console:

      for (let n = 1 << 22, i = 0; n; ) try { localStorage["f" + i++] = "x".repeat(n) } catch { n >>= 1 }

  Commit 1 Lime Green. The page says "Your changes couldn't be saved on this device." Press Dismiss. Patch the other six gaps with one scoop of the first can, and press "See the rainbow". Open `?storm=1` again.
- **The right answer.** Each of those six commits gets the warning. README.md has it as the owner's settled choice: "A commit that can't be saved goes ahead, with its warning."
- **What it did.** None got one, even a minute later, and nor did a commit in another storm. The page said "The rainbow is whole: 18%", and the logbook "7 of 7". Opened again, the storm was at "Gap 1 of 7", and the logbook was empty.
- **It also happens once there's room again.** After Dismiss, remove the filler, and commit a patch for storm 2 in a second tab. The first tab's next six commits then go up with no warning, and all seven are gone when it's reloaded. That player has put the fault right, and has every sign that saving works.

### For the owner to decide

README.md gives or allows each of these, so they aren't counted as bugs.

1. **Should a friend have to play up to a gap to see its card?** With nothing saved, `?storm=1&gap=3&patch=2cloud-1plum` gives only a message that the patch is waiting. A link to gap 7 takes seven commits, so it's no use to a friend who only wants to see the color. Showing it sooner would allow stirring before a commit.
2. **Should a card wait while a later gap is open?** In storm 20837, patch four gaps, and open `?storm=20837&gap=3&patch=4cloud-2marigold-1coral`. The card shows #ffc135, which is exactly gap 5's target, while gap 5 is still to be committed. Any number of recipes can be tried in that way. Tinkering can't go back to gap 3 by then. An earlier gap has all the paints that a later one needs in 12 of 2027's 365 daily storms.
3. **Should a tab whose save has failed be able to save again after another tab has?** It can't, as in bug 1, and the reload that cures it loses all of its unsaved patches.
4. **Should a logbook that's cut short lose every storm?** With two finished storms and only the last `}` missing, the page gave its warning and an empty logbook. The text is kept in `logbook.unread`, but the page has no way to bring it back.
5. **Should a dropped patch be mentioned?** Finish storm 1 with the first can each time, and change gap 2's saved "cloud" to "lime". The storm reopens at "Gap 2 of 7" with no message, while the logbook still says "7 of 7" and 12%.
6. **Should a waiting card survive the logbook's link to its own storm?** Open `?storm=1&gap=3&patch=1plum`, patch gap 1, and choose Storm Barnaby in the logbook. The patch leaves the address without a word, and no card comes after gap 3.

## 2027-01-09, a second look, of 721c066

One small bug: a false message after a crash. No patch was lost, and no score was wrong. The first review's bug wasn't tried again, and the code hasn't changed since.

### What was tried

This went where the first review didn't. The page was the built one, in Chromium, with phones only emulated.

- A browser killed 0.1 to 2 seconds after a commit, killed twice, and reopened with several tabs. A frozen tab, and one brought back by Back from another page.
- About 4,800 random clicks, keys, resizes and steps of Back and Forward, some during the stirring. At 266 points the bench was compared with a new tab's, and only the village's remark differed.
- Double clicks on the bench's buttons, held keys, Ctrl, Caps Lock, keys behind the help, the book and the logbook, and the logbook's sorting and pages.
- Four time zones, midnight, a browser without IndexedDB or sound, short upright phones, and memory over 30 storms.
- By a separate calculation: that no target can use Soot Black, whether 750 rounds need their paint, and the blame for 280,000 recipes in 100 daily storms. The cases below were then played on the page.

### Bugs

**1. After a crash, a tab says that its gap was patched in another tab, when it wasn't.**

- **Input.** With nothing saved, open `?storm=1`, and press 1, S and N three times, to reach "Gap 4 of 7". Wait 3 seconds, and kill the browser with SIGKILL. Start it on the same profile, and open `?storm=2` and then `?storm=1` in two tabs, without waiting for the first, as a browser does when it restores its tabs. Press nothing.
- **The right answer.** Storm 1 is at "Gap 4 of 7" with no message, as it is when it's opened alone. No other tab has been on that storm, nothing was poured, and gap 4 has no patch. README.md says that "Only a tab that was pouring for a gap, or whose patch lost a race, is told that it was patched elsewhere."
- **What it did.** It showed "Gap 4 of 7", and the warning "This gap was patched in another tab, and that patch stands." That happened in 5 runs of 5, and in 5 of 5 with both tabs on storm 1. It never did when storm 1 was opened first, beside a tab on something else. All three patches were kept.

### For the owner to decide

1. **Should two of a round's gaps be impossible to match without its paint?** In `?practice=mud&round=9`, 14 Poppy Red + 1 Lime Green scores 100% in gap 1, and gap 2's best recipe has no Mud Brown. So the round can be finished at 100% with Mud Brown in just one gap. The calculation found three more among each paint's first 50: Bluebell Blue's 25, Lime Green's 27 and Apricot Orange's 41. Your ticket asked that two "need it in their best recipe", and that's what is proved. README.md and the help say just "at least two need it", which promises more.
2. **Should the patch be in sight as it goes up, on a short upright phone?** At 375 by 553, which is about what a small phone's browser leaves, open `?storm=1`, pour 1 Lime Green, and scroll just far enough to commit. Only the rainbow's feet are then on the screen, so the painting isn't seen, and the report doesn't bring it back. README.md promises that only for a phone held sideways.
3. **Should a reload after midnight keep the storm that's under way?** Open the page with no `?storm=`, patch three gaps, and reload the next day. It gives the new day's "Gap 1 of 7" without a word, and the old storm has to be found in the logbook. A phone may reload a tab by itself.
4. **Should the logbook give each storm's number?** There are only 23 names, so a long logbook has several rows called "Storm Norbert". The paint book says "No. 1", but that isn't a link, and the logbook has no number to match it with.
5. **Is the blame's rule of thumb good enough for a wild miss?** In storm 20871's gap 7, a blue, 1 Cloud White + 2 Coral Red + 1 Blush Pink makes a salmon. The note blames Blush Pink, which by itself would have cost 2 points, and not Coral Red, which would have cost 30. It adds that Cloud White fell short, and doesn't mention that there was no blue. About one recipe in 10,000 had its blame put on so slight a slip.
