# Paint for the Rainbow

This is a game for learning how paints mix. A storm has torn seven gaps in the rainbow, and you patch each one by guessing the scoops of paint that will match it. There's no stirring until you commit. Then your patch goes up in front of the village, beside the best recipe and a note on which pigment you underestimated.

It's a web page with no server. It's written in Stet, whose pages are experimental, and it has only been tried in Chromium.

## Run it, and patch a gap

1. Run `stet run --watch`, which needs Node 22.15 or later, and open http://127.0.0.1:8080/?storm=1. The first gap is a green.
2. Press the Puddle Blue can once, and the Lime Green can once.
3. Press **Commit and stir**. The report says "84% · Good from the ground", and that you underestimated Lime Green's strength. The best recipe is 3 Puddle Blue + 1 Lime Green.
4. Press **Tinker with it** to stir after every scoop, or **Next gap** to move on. After the last gap, press **See the rainbow**.

The keys are 1 to 5 to pour, Backspace to take back, S to stir, T to tinker and N to move on. The other commands are:

    stet test           # runs the tests, which need Chromium
    stet test --scripts # also runs site/test, which needs Python 3
    stet prove          # proves the claims
    stet release        # writes the site to site/dist

Each subject below gives its rules. **A rule is proved only where it says so,** and the proof is of the code in site/src/rules. The others are at most tested, and [Proofs and tests](#proofs-and-tests) says how far both go.

## Mixing and scoring

Paints mix by Kubelka and Munk's law at 16 wavelengths, with invented curves, and are the same in every storm. A patch loses 5 points for each 0.01 of distance from its target in Oklab, between the colors as the screen shows them.

To underestimate a pigment is to pour too much of it. Of several, the note blames the one whose excess, with nothing else wrong, would pull the color furthest the way that the patch went. That's a rule of thumb. The one that fell furthest short is named too, but never in the headline.

These rules are proved:

- Every target is made from a whole-number recipe of at most 8 scoops, using the cans on offer. A storm has one gap in each band.
- A patch is what was in the bucket, which holds 16 scoops, from those cans alone. Pouring adds one scoop, and taking a paint back removes one scoop of it and nothing else.
- The order of pouring never matters, and batches with the same proportions have exactly the same color, so doubling changes nothing. That covers batches of up to 10,000 scoops.
- Two recipes that make the same color get the same score, which is 100 just when that's the target's color. A rainbow's score is the mean, rounded down, so it's 100 just when every patch's is.
- Until you commit, a gap gives you no mixed color, spectrum, score, note or best recipe. You can't go back to an earlier gap's bucket until every gap is patched.
- After a commit there's always a report, with the patch's own color and score beside a best recipe that scores 100. Tinkering and moving on never change a patch.
- The note blames a paint just when the patch is off color. Its headline names one that you poured, and whose share was larger than in the best recipe.

A gap gets one try, but tinkering needn't wait until the rainbow is whole. So you can try a recipe before you commit it, in any patched gap that has its paints, in this storm or another. The gap just before has them all about once in 250. The help shows five mixes of one blue and one yellow before any commit, but none can be a target. The answers are worked out in the browser, so they aren't hidden from a debugger.

## Storms

Storms are numbered from 1 to 999,999, and a link such as `?storm=1` gives everyone the same targets and cans. The **Logbook** lists those that you've patched, and leads to more. Its average may include a patch that's being stirred.

The plain address gives today's storm, by your own calendar, and that doesn't change under you at midnight. A tab that has committed in that storm keeps it over a reload on any later day, until you press **See the rainbow** in any tab. It's kept in the tab's session storage, so the address stays plain, and going to that address again counts as a reload. A new tab and **Today's storm** still give today's.

## Saving

Each commit is saved in the browser before it's stirred, and moving on is saved too. A half-filled bucket and tinkering aren't. So a reload, a second tab or a killed browser gives no second guess, though another browser, a private window, and clearing or editing the saves all do.

Storms are saved under `logbook` and rounds under `practice`, in the `:unsent` storage area. A logbook from a build that didn't use that area is carried over once, at the next commit. After that, the two builds don't see each other's patches.

These rules are proved of a logbook, but writing it and reading it back are only tested:

- It keeps the first patch in each gap. It takes every new patch that doesn't clash with one that it has, and leaves other rainbows alone.
- A rainbow reopens where it was left. After a commit, that's the patch's report. After moving on, it's the next gap with an empty bucket, or the whole rainbow.
- Moving on changes no saved patch, score or date, and a tab that's behind can't skip a later patch's report.

### Other tabs

Tabs on one rainbow keep up with each other, so moving on in one moves the others on. It's proved that if another tab has patched your gap, your guess is overruled and your commit is refused, even if the recipe is the same. But if two tabs commit within a few milliseconds, one patch may be lost.

A tab says "This gap was patched in another tab, and that patch stands." only if it was pouring for that gap, or its patch lost a race or was overtaken while unsaved. That stays until you dismiss it, commit, move on or leave the rainbow. If it's about a rainbow that isn't on the bench, it names the rainbow and the gap, and stays until it's dismissed.

For its first five seconds, while nothing has been pressed in it, a tab follows another's patch without that message. After a crash, the saved patches come back a moment after the tabs reopen, and the page can't tell that from another tab's play.

### When a save fails

A commit that can't be saved goes ahead, with the warning "Your changes couldn't be saved on this device." Every such commit brings that back, but moving on only does if nothing else is unsaved. The mute button shares the warning. There's never more than one copy, and it goes by itself once everything is saved.

The tab holds its unsaved patches, and keeps up with other tabs. Its next commit with room saves them all, storms and rounds alike. Until then, another tab gets a guess at those gaps, and a reload loses the patches and their reports and gives a second guess. If only the moving on was unsaved, a reload goes back to the report.

If another tab saves a different patch in one of those gaps, this tab drops its own from that gap on, in that rainbow alone. The same scoops in any order count as the same patch, which costs nothing and gets no message.

These rules are proved, though showing the messages is only tested:

- Adding a tab's unsaved patches to a logbook keeps every patch that's in it, and leaves other rainbows alone. A rainbow's patches all go in, unless one of their gaps has a different patch saved, and then that rainbow is left as it was saved.
- Checking unsaved patches against a logbook forgets none, unless it's in that logbook or its rainbow is reported as patched elsewhere. That's reported only for a gap that has a different patch saved.

### Damaged saves

A storm whose entry can't be read starts afresh, and the others stay. If the text isn't JSON with a list of entries, as when it's cut short or has lost a quote mark, the logbook starts empty. Rounds are saved a line to each, so even a lost quote mark costs no other round or storm. Of two entries with one number, the one that fits that rainbow is kept.

Each of the two saves has its own message about damage, which comes on each visit until it's next saved. That first copies the text to `logbook.unread` or `practice.unread`, if there's room.

These rules are proved, though reading the text is only tested:

- Each storm or round that's been read from a save is kept, and none is made up.
- A rainbow's saved patches are restored up to the first that couldn't have been poured from its gap's cans.

Dropping that patch and the later ones gets no message, and leaves a round unfinished again.

## The paint book

**Paint book** opens from every screen, and leaves the game as it was. It counts the storms' patches, but not tinkering, overruled guesses or practice. Nothing is saved for it, so it makes each storm up again the first time that it's opened in a visit. That took 7 to 11 seconds for 365 storms, and about 6 seconds for 1,000 rounds of one paint. It says that it's working, and can be closed meanwhile.

These rules are proved, of the logbook and the game that the book is given:

- It counts each patch once, apart from those that were dropped as damaged, and never from an out-of-date save. It leaves out a gap that this tab is pouring for, stirring or painting, and any round's score that would include it.
- A patch loses 100 minus its score, all charged to the paint that its note's headline names. The paints' points add up to the total.
- The book gives the totals, and then each paint with the patches that it went into, the notes that blamed it and its points lost. Most points lost comes first, and ties go by name.
- A paint's page has the five lowest-scoring patches that blamed it, with ties by storm number and then order of play.

## Practice

A round is a short rainbow for practicing one paint, and every rule and proof of a storm holds for it, apart from the seven gaps and the book's counts. **Practice**, on a paint's page, opens that paint's next round, and so does **Next round**. The page also says how many you've finished, and links to some with their scores. Soot Black has no rounds, since no rainbow color uses it.

Each paint has rounds 1 to 999,999, and its first ten all differ in their targets. Some paints have few recipes, so a target may come round again, or be one from a storm. A link such as `?practice=plum&round=1` gives everyone the same round. A link that also has a valid storm opens that storm, and one with a bad or missing paint or round opens today's.

A round's gaps have three, four and five cans, in that order, and its four whole bands have fixed colors. Practice never changes a storm, the logbook's list or the book's counts.

These rules are proved:

- A round has three gaps in different bands, and each offers its paint among three to five cans. At least two need it, which means that it's in their best recipes, even if another recipe could match without it.
- A round is finished just when all of its patches are up and you've moved on from the last. Entering one in its paint's logbook changes no other.
- The next round is the lowest-numbered that isn't finished, and the five that are linked are the highest-numbered that are.

Any one of the gaps may be the one that doesn't need the paint.

## Sending a patch

**Copy link**, on any patch's report, copies a link such as `?storm=1&gap=3&patch=2cloud-1plum` or `?practice=plum&round=1&gap=1&patch=3cloud-1plum`. Gaps count from 1, in order of play. The recipe is the one that you committed, with its paints in the cans' order. If the browser won't copy the link, the page shows it.

The link opens its rainbow with a card headed **A friend's patch**, which gives the band, the recipe, its color on the target's, and its score. Opening a link never changes your patches, scores or paint book, and doesn't bring that gap back to the bench. Closing the card leaves the game as it was, takes just `gap` and `patch` out of the address, and adds no step for Back.

Anyone can type a recipe into a link, so an early card would be a way to stir before you commit. While a card has to wait, the page says so and names the gap, and the link stays in the address. The card then opens by itself, over your report. Going to another storm leaves it behind, and Back returns to it.

A link with `gap` or `patch` needs both, a valid storm or round that has that gap, and paints that are accepted. Otherwise the page says "That link's patch couldn't be read.", and opens what it would have opened without them. The link stays in the address, so that it can be mended. This message and the waiting one stay until they're dismissed or no longer apply.

These rules are proved:

- You get the card just when your own patch for that gap is up. So it waits while this tab is pouring for that gap, stirring or painting it, or has yet to reach it, but not for later gaps.
- A patch has the same color and score on the card as in its own report, given that you both have the same targets and cans.
- A link's paints, in any order, are accepted just when each is one of that gap's cans, named once, with at least one scoop, and there are 16 scoops at most.
- The recipe that Copy link writes is read back as the same scoops. Reading any other text, such as a misspelled link, is only tested.

## Screens

The page is light unless you've asked for high contrast, since a dark surround changes how paints look. Paints keep their colors in dark mode, in high contrast and in a browser that darkens pages. The page holds still if your device asks for less motion. The book and the card work by keyboard, and the game's keys do nothing behind them.

A window that's at most 480 pixels high, and from 544 to 1023 wide, is taken for a phone held sideways. The rainbow and the target stay beside the cans, the controls have 44 pixels for a thumb, and only the middle of the panel scrolls. On the smaller ones, the mute button goes under the paint book's. Below 640 by 300, the cans may need scrolling too.

A window that's under 544 pixels wide, and no wider than it's high, is taken for an upright phone. A commit and **See the rainbow** each scroll it to the top, so that the whole arch is in sight, and a report's score with it. It glides there unless your device asks for less motion, and you can scroll away again at any time. The warning of a failed save is at the foot of the screen, and other messages join it there. Without it, they lie over the rainbow until they're dismissed.

## Proofs and tests

Besides the proofs above, the compiler checks these for the whole page, by the claims at the top of site/src/app.stet and one on the card's view:

- The page can't mix paints or read a best recipe, except through the proved rules. The only other mixed colors that it can get are the targets and the help's five examples.
- The only patches that it can get, in play or in the book, are those that were committed here or read from the browser's storage. Any other recipe is only stirred for a gap that has its patch, in tinkering or on a friend's card.
- There's one way to commit. Only that, moving on and the mute button write to the browser's storage. Showing a friend's card, and closing it, write nothing.

No proof says what's drawn on the screen, or that the browser keeps what it's given. They all take it that Stet's vars and views work as documented, and some take it that the code they're about comes to an end.

These are only tested:

- **The colors, scores below 100, which overpoured paint is blamed, and the note's words below its headline.** A few mixtures are compared with a separate calculation, and the blame is tried on every recipe of up to 6 scoops in 12 storms.
- **That the search for a rainbow's jobs ends,** with colors that look like a rainbow, and none that one can or one scoop of each would nearly match. The tests try a sample, and in one run by hand it ended for all 999,999 storms.
- **That a number always gives the same rainbow.** The tests pin 600 storms, including each daily storm of 2027, and 50 rounds of each paint.
- **That the page opens the rainbow that was asked for,** and all else about the address and the day's storm.
- **That the page saves and reopens as the rules say,** for storms and rounds, over reloads, killed browsers, and failed or damaged saves. Two tabs are compared with a plain model while the storage fills and empties.
- **That practice and links leave the saves alone.** The tests compare what's saved before and after.
- **That the book is given the logbook and the game as they are now,** and its count of finished rounds. A script plays 365 storms, and compares the book with its own tally.
- **That the page shows what the rules work out,** with each of its messages, and draws the scoops unmixed. The tests read back its text, its chart and its canvases' pixels.
- **That it fits a phone.** Sideways sizes are tried from 640 by 300 to 956 by 440, and upright ones from 320 by 553 to 540 by 600. The book and the card are tried down to 320 pixels wide.

Nothing checks how the sounds sound. The glide on an upright phone, and its absence with less motion, were only checked by hand.

## The code

The rules are in site/src/rules, which has no vars or views.

| Files | What they have |
|-|-|
| pigments, light, mixing, bands | The paints, and the colors that they make |
| job, judging, advice, note | One gap, a patch's score and the foreman's note |
| storm, round, job_search, numbering, rainbow | How a number becomes a rainbow's jobs |
| shift, play, results | The bucket, the phases of play, and what a view may know of a gap |
| logbook, logbook_news, logbook_salvage, comparing | The record of patches, what other tabs have done to it, and reading it when it's damaged |
| practice, unsaved | The rounds' logbooks, and a tab's work that isn't saved yet |
| ledger, book, progress | The marks of saved patches, and what the book says of them |
| patch_link | How a link spells a patch |

The rest of site/src is the page, which begins at app.stet.

| Files | What they have |
|-|-|
| game | The rainbow on the bench, and what the player can do there |
| address, calendar, days_storm | Which rainbow that is |
| unsaved_work, saves, damage | A commit's way to the browser's storage, and the saves that are there |
| save_warning, other_tab, recovery | The messages about a failed save and another tab's patch, and the wait after a crash |
| scene/, bench/, book/ | The landscape, the controls and reports, and the paint book |
| marking, practice_button | The book's marks, which are worked out in the background, and the way to the next round |
| friends_patch, logbook_dialog, help_dialog | The other dialogs |
| spot, scoops | A patch on its target and a recipe in words, which several screens show |
| keys, sound, motion, pen, copying | The keyboard, the sounds, the timing and scrolling, the drawing and the clipboard |

Tests are in .tests files, by subject, and share helpers.tests and phone.tests. The scripts in site/test drive Chromium themselves, for what a page test can't set up. A view's styles are beside it, and site/style.css has the frame and says what counts as a sideways phone.

The page uses Stet's look, icons, dialogs, toasts, shortcuts and data table. A recipe is shown as a bar of scoops, and the finished rainbow as a row of swatches, so neither is a table. Nor are a paint's five patches and five rounds, which are swatches and links.
