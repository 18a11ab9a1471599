# Paint for the Rainbow

A storm has torn seven gaps in the rainbow. For each one you see the missing color and a few cans of paint, and you order a recipe in scoops. There's no stirring until you commit. Then the patch goes up in front of the whole village, beside the best recipe and a note on which pigment you underestimated.

Press a can to pour a scoop, and then **Commit and stir**. Once a patch is up, **Tinker with it** stirs after every scoop, without changing your score. There's a new storm each day, and more in the logbook. A storm reopens where you left it, which is the latest patch's report until you've moved on. A link such as `?storm=1` gives everyone the same cans. The keys are 1 to 5 to pour, Backspace to take back, S to stir, T to tinker and N to move on.

    stet run --watch    # serves it at http://127.0.0.1:8080
    stet test           # needs Node 22.15 or later, and Chromium
    stet test --scripts # also runs site/test, which needs Python 3
    stet prove
    stet release        # writes the site to site/dist

It's written in Stet, whose pages are experimental. It has only been tried in Chromium.

## The paint book

**Paint book** opens from every screen, and leaves the game as it was. It counts each patch in the logbook once it's up. Tinkering, overruled guesses, patches that were dropped as damaged and practice don't count.

A patch loses 100 minus its score, all charged to the paint that its note's headline names. The book gives the totals, and then each paint with the patches that it went into, the notes that blamed it and its points lost. Most points lost comes first, and ties go by name. A paint's page has the five lowest-scoring patches that blamed it, with ties by storm number and then order of play.

## Practice

**Practice**, on a paint's page, opens that paint's lowest-numbered unfinished round, and so does **Next round**. Soot Black has none, since no rainbow color uses it. A round is a rainbow with three gaps, in different bands. Each offers the paint among three to five cans, and at least two need it. Every rule of a storm holds for a round, which is finished once you've pressed **See the rainbow**.

Each paint has rounds 1 to 999,999, and its first ten all differ. A link such as `?practice=plum&round=1` gives everyone the same one. A link that also has a valid storm opens that storm, and one with a bad or missing paint or round opens today's.

Practice never changes a storm, the logbook's list or the book's counts. The paint's page says how many rounds you've finished, and links to the five highest-numbered, with their scores. Damage to one saved round costs no other round or storm.

## Sending a patch

**Copy link**, on any patch's report, copies a link such as `?storm=1&gap=3&patch=2cloud-1plum` or `?practice=plum&round=1&gap=1&patch=3cloud-1plum`. Gaps count from 1, in order of play. The recipe is the one that you committed, with its paints in the cans' order. If the browser won't copy the link, the page shows it.

The link opens its storm or round, with a card headed **A friend's patch**. That gives the band, the recipe, its color on the target's, and its score. Closing the card leaves the game as it was, and takes `gap` and `patch` out of the address. Opening a link never changes your patches, your scores or your paint book.

**The card waits until your own patch for that gap is up.** Anyone can type a recipe into a link, so an earlier card would be a way to stir before you commit. Until then the page says that a patch is waiting, and for which gap, and the link stays in the address.

A link with `gap` or `patch` needs both, and a valid storm or round that has that gap. Its paints may come in any order. Each must be one of that gap's cans, named once, with at least one scoop, and there may be 16 scoops in all at most. Otherwise the page says "That link's patch couldn't be read.", and opens what it would have opened without them.

## Keeping your patches and your place

If the browser won't save a commit, it goes ahead with the warning "Your changes couldn't be saved on this device." Every such commit brings that back, and there's never more than one copy. It goes by itself once everything is saved.

Until a reload, the tab holds its unsaved patches and keeps up with other tabs. Its next commit with room saves them all, storms and rounds alike, beside whatever other tabs have saved. If another has saved a different patch for one of those gaps, that patch stands. The tab drops its own from that gap on, in that rainbow alone, and says so.

The plain address gives today's storm. A tab that has committed in that storm keeps it over a reload, on any later day, until you've pressed **See the rainbow**. A new tab and **Today's storm** still give today's.

**For its first five seconds, while nothing has been pressed in it, a tab doesn't say that its gap was patched in another tab.** It still follows that patch. After a crash, the saved patches come back a moment after the tabs reopen, and the page can't tell that from another tab's play.

On an upright phone, a commit and **See the rainbow** each scroll the page to its top, so that the whole arch is in sight, and a report's score with it. You can scroll away again at any time. The page glides there, unless your device asks for less motion.

## The rules

These are proved, for the code in site/src/rules. They hold for practice rounds as well as storms, apart from the seven bands and the book's counts.

Mixing and judging:

- **Every target is made from a whole-number recipe using the cans on offer.** That recipe has 8 scoops at most, and the bucket has room to double it. A storm has one gap in each band.
- **The order of pouring never matters,** and **doubling every scoop gives the same color,** exactly. So does any batch with the same proportions. That covers batches of up to 10,000 scoops, and a bucket holds 16.
- **A recipe is judged by the color that it makes.** Two recipes that make the same color get the same score, which is 100 just when that's the target's color. A rainbow's score is the mean, rounded down, so it's 100 just when every patch's is.
- **No stirring until you commit.** Until then, a gap gives you no color, spectrum, score, note or best recipe. You can't go back to an earlier gap's bucket until every gap is patched.
- **After a commit there's always a report,** which has the patch's own color and score beside a best recipe that scores 100.
- **The note blames a paint just when the patch is off color.** Its headline names one that you poured, and whose share was larger than in the best recipe.
- **A patch is what was in the bucket,** and comes only from the cans on offer. Pouring adds one scoop, and taking a paint back removes one scoop of it and nothing else. Tinkering and moving on never change a patch.

Saving:

- **The first patch in a gap is the one that the logbook keeps.** It takes every new patch that doesn't clash with one that it has, and leaves other storms alone. Going back to a storm restores its saved patches, up to the first that couldn't have been poured from its cans.
- **A storm reopens where it was left.** After a commit, that's the patch's report. After moving on, it's the next gap with an empty bucket, or the whole rainbow. Moving on changes no saved patch, score or date, and a tab that's behind can't skip a later patch's report.
- **If another tab has patched your gap, its patch stands.** Your guess is overruled and your commit is refused, even if the recipe is the same.
- **Adding a tab's unsaved patches to a logbook keeps every patch that's in it,** and leaves other rainbows alone. A rainbow's unsaved patches all go in, unless one of their gaps has a different patch saved, and then that rainbow is left as it was saved.
- **Checking a tab's unsaved patches against a logbook forgets none,** unless it's in that logbook or its rainbow is reported as patched elsewhere. That's reported only for a gap that has a different patch saved. Showing the message, and the warning of a failed save, is only tested.
- **A damaged save keeps each storm or round that's been read from it,** and makes none up. The reading itself is only tested, and a logbook that's cut short, or has lost a quote mark, loses all of its storms.

The book and practice:

- **Every point lost in a storm is charged to exactly one paint,** the one that its note's headline names. The paints' points add up to the total. Each paint's three numbers, the order of the paints and the five worst patches are as "The paint book" describes.
- **The book counts each saved patch once,** apart from those that were dropped as damaged, and never from an out-of-date save. **It leaves out a gap that this tab is pouring for, stirring or painting,** and any round's score that would include it.
- **A round has three gaps in different bands.** Each offers its paint among three to five cans, and at least two have it in their best recipes. Saving a round changes no other.
- **A round counts as finished just when all of its patches are up and you've moved on from the last.** The next round is the lowest that isn't finished, and the five that are listed are the highest that are. The count of them is only tested.

Links:

- **A patch has the same color and score on a friend's card as in its own report,** given that you both have the same targets and cans. The friend gets that card once their own patch for the gap is up.
- **A link gives no card for a gap that this tab is pouring for, stirring or painting, or that's still to come.**
- **A link's paints are accepted just when** each is one of that gap's cans, named once, with at least one scoop, and there are 16 scoops at most. The recipe that Copy link writes is read back as the same scoops. Reading any other text, such as a link that's typed by hand or misspelled, is only tested.

The compiler checks these for the whole page, by the claims at the top of site/src/app.stet, and one on the card's view:

- The page can't mix paints or read a best recipe, except through the rules above. The only other mixed colors that it can get are the targets, and the five fixed examples in the help.
- The only patches that it can get, in play or in the book, are those that were committed here or read from the browser's storage. Any other recipe is only stirred for a gap that has its patch, in tinkering or on a friend's card.
- There's one way to commit. Only that, moving on and the mute button write to the browser's storage. Showing a friend's card, and closing it, write nothing.

What the proofs leave out:

- **A recipe can be tried before you commit it, in any patched gap that has its paints.** Tinkering allows that, and so does a link that you type yourself, even while a later gap is open.
- **That the page opens the storm or round that was asked for** is only tested, and so is that a friend gets the same targets and cans as you. The same goes for putting a link's parts into the address, and taking them out.
- **That a save is written and read back correctly** is only tested, along with finding a round's own save. No proof says that the browser keeps what it's given.
- No proof says what's drawn on the screen. They all take it that Stet's vars and views work as documented.

These are only tested:

- The colors themselves. Paints mix by Kubelka and Munk's law at 16 wavelengths, with invented curves, and a few mixtures are compared with a separate calculation.
- Scores below 100, which of several overpoured pigments is blamed, and the note's words below its headline. The blame is tried on every recipe of up to 6 scoops in 12 storms, and the words for a hue all the way round the circle.
- That none of the help's examples can be a target.
- That the search for a storm's jobs ends, with colors that look like a rainbow, and none that one can or one scoop of each would nearly match. The tests try a sample. In one run by hand, the search ended for all 999,999 storms.
- That a number always gives the same storm. The bands, targets, cans and best recipes of 600 are pinned, including each daily storm of 2027.
- The same two things for rounds, of which 50 are pinned for each paint, and that each paint's first ten differ in their targets.
- That practice never changes a storm, its saved patches or the book's counts. Rounds are saved under a key of their own, though a round's commit also saves any storm's patch that was waiting. The tests compare the storms' text before and after.
- That the book is given the storms' logbook and the game as they are now. A script plays 365 storms, and compares every figure and page in the book with its own tally of their notes. It also checks that the book says it's working, and can be closed meanwhile.
- That reloads, links, other tabs, and failed or damaged saves treat a round as they do a storm.
- That opening a link, whether it's read, refused or waiting, never changes your patches, scores or paint book. The tests compare all that's saved, before and after.
- That Copy link has the recipe that was committed, and that the link is shown whole if the browser won't copy it.
- That the button and the card work by keyboard, that keys do nothing behind the card, and that it fits four phones, from 320 by 640 to 667 by 375.
- That the page shows what the rules work out, and draws the scoops unmixed. The tests read back its text, its chart and its canvases' pixels.
- That paints keep their colors in dark mode, in high contrast and in a browser that darkens pages, and that the page stays light.
- Which entry is kept, when a damaged save has two with one number.
- That a commit is saved under the right storm before it's stirred, and that a reload, a second tab or a killed browser then doesn't give a second guess.
- That a commit is saved or leaves one warning on show, over drawn runs of commits, dismissals and failed saves.
- That two tabs keep each other's patches, and save their own, while the storage fills and empties. They're compared with a plain model.
- That moving on is saved, and that a reload, a link, the logbook, Back and a new tab each reopen a storm where it was left.
- That a tab keeps its day's storm over a reload on a later day, at every point of the storm, and when it lets it go.
- That tabs which reopen together after a killed browser blame no other tab, and that a tab is quiet only within the limit above.
- That the page mentions another tab's patch and a damaged logbook, shows nothing of an overruled mix, and keeps a damaged text.
- That a phone held sideways shows the rainbow, the target and every control together, with 44 pixels for a thumb. Four sizes are tried, from 640 by 300 to 956 by 440, and two for a round.
- That an upright phone shows the whole arch as each patch goes up, with its score, and after See the rainbow. Four sizes are tried, from 320 by 553 to 540 by 600.
- That the book works by keyboard, and needs no sideways scrolling at 320, 390 or 667 pixels wide.

Nothing checks how the sounds sound. A page test scrolls at once, so the glide, and its absence with less motion, were only checked by hand.

### Where one try isn't enforced

- **If the browser can't save, a reload does give a second guess.** The page says that the save failed, and the game goes on. Another tab gets a guess too, and the first patch that's saved is the one that stays.
- So do another browser, a private window, and clearing or editing what's saved. If two tabs commit within a few milliseconds, one patch may be lost.
- A logbook from a build that didn't use the `:unsent` storage area is carried over once, at the next commit. After that, the two builds don't see each other's patches.
- Every answer is worked out in the browser, so it's hidden from the screen and not from someone with a debugger.

## Choices that the owner has settled

- **Tinkering needn't wait until the rainbow is whole.** Every band's color is on show, and paints are the same in every storm, so a gap can be tried out in any patched one that has its cans, here or in another storm. The gap just before has all the paints that are needed about once in 250.
- **A commit that can't be saved goes ahead, with its warning.** A reload then loses that patch and its report, and gives a second guess. If only the moving on couldn't be saved, a reload goes back to the report.
- **To underestimate a pigment is to misjudge its strength, and pour too much.** Of several, the note blames the one whose excess, with nothing else wrong, would pull the color furthest the way that the patch went. That's a rule of thumb. The one that fell furthest short is named too, but never in the headline.
- **A card waits for your own patch in its gap, and no longer.**
- **A gap "needs" a paint that's in its best recipe,** even if another recipe could match it without.
- **The help keeps its five mixes.** They show how one blue and one yellow mix before any commit, but none of them can be a target.
- **A target may come round again** in practice, and **the logbook's average may include a patch that's being stirred.**

## Choices that the brief left open

- A score loses 5 points for each 0.01 of distance in Oklab, between the two colors as the screen shows them. A rainbow's score is the mean, rounded down.
- A gap gets one try. Patches are saved in the browser as they're committed, but a half-filled bucket isn't, and nor is tinkering.
- Tabs on one storm keep up with each other, so moving on in one moves the others on. Only a tab that was pouring for a gap, or whose patch lost a race or was overtaken while unsaved, is told that it was patched elsewhere. That message stays until it's dismissed, or the player commits, moves on or leaves the storm. If it's about a rainbow that isn't on the bench, it names the rainbow and the gap, and stays until it's dismissed.
- The warning of a failed save is the mute button's too. Moving on only brings it up if nothing else is unsaved. On an upright phone it's at the foot of the screen, clear of the rainbow, and other messages join it there.
- Two tabs' patches are the same if they have the same scoops, in any order. An unsaved patch that another tab has saved in that way costs nothing, and gets no message.
- A storm whose entry can't be read starts afresh, and the others stay. If the text isn't JSON with a list of entries, as when a quote mark is missing, the logbook starts empty. The page says so on each visit until the next save, which first copies the text to `logbook.unread` if there's room. Of two entries with one number, the one that fits that storm is kept. A patch that can be read, but couldn't have been poured from its gap's cans, is dropped with those after it, and gets no message.
- Rounds are saved under `practice`, a line to each, so even a missing quote mark loses only its own round. Damage there gets its own message until practice is next saved, which first copies the text to `practice.unread`. A round with a dropped patch is unfinished again.
- A round's gaps have three, four and five cans, in that order, and any one of them may be the gap that doesn't need the paint. Its four whole bands have fixed colors. Some paints have few recipes, so a target can come round again, or be one that the book shows from a storm.
- Nothing is saved for the book. It makes each storm up again the first time that it's opened in a visit, which took 7 to 11 seconds for 365 storms, and is instant after that. Rounds are checked in the same way, at about 6 seconds for 1,000 of one paint.
- A waiting card opens by itself, over your report, as soon as your patch is up. Going to another storm leaves it behind, and Back returns to it. The card for a gap that you've patched doesn't wait for later gaps, since the owner has settled that a gap can be tried out in any patched one. It doesn't bring that job back to the bench.
- The messages about a waiting or unreadable patch stay until they're dismissed or no longer apply. An unreadable link stays in the address, so that it can be mended. Closing a card keeps the rest of the address, and adds no step for Back.
- Today's storm goes by your own calendar, and doesn't change under you at midnight. A tab keeps its storm in the browser's session storage, so the address stays plain. Going to that address again in the same tab counts as a reload, and See the rainbow counts in whichever tab it's pressed.
- A window that's at most 480 pixels high, and from 544 to 1023 wide, is taken for a phone held sideways. The rainbow and the target then stay beside the cans, and only the middle of the panel scrolls. On the smaller ones, the mute button goes under the paint book's. Below 640 by 300, the cans may need scrolling too.
- A window that's under 544 pixels wide, and no wider than it's high, is taken for an upright phone. Other messages than a failed save's still lie over its rainbow until they're dismissed.
- The page is light unless you've asked for high contrast, since a dark surround changes how paints look. It holds still if your device asks for less motion.

## The code

In site/src, rules/ has the paints, the storms, the judging and the phases of play, with no vars or views. A view gets a stirred batch, a friend's card or a best recipe from rules/results.stet, and the marks of saved patches from rules/ledger.stet, by way of marking.stet. rules/patch_link.stet spells and reads a link's patch, and friends_patch.stet shows it. game.stet has the state, with the work that rules/unsaved.stet holds until saves.stet has stored it. save_warning.stet tells of a failed save, damage.stet mentions and keeps a damaged one, scene/ draws the landscape, bench/ has the controls and reports, and book/ has the paint book. The scripts in site/test drive Chromium themselves, for what a page test can't set up.

The page uses Stet's look, icons, dialogs, toasts, shortcuts and data table. A recipe is shown as a bar of scoops, and the finished rainbow as a row of swatches, so neither is a table. Nor are a paint's five patches and five rounds, which are swatches and links.
