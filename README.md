# Paint for the Rainbow

A storm has torn seven gaps in the rainbow. For each one you see the missing color and a few cans of paint, and you order a recipe in scoops. There's no stirring until you commit. Then the patch goes up in front of the whole village, beside the best recipe and a note on which pigment you underestimated.

Press a can to pour a scoop, and then **Commit and stir**. Once a patch is up, **Tinker with it** stirs after every scoop, without changing your score. There's a new storm each day, and more in the logbook. A link such as `?storm=1` gives everyone the same cans. The keys are 1 to 5 to pour, Backspace to take back, S to stir, T to tinker and N to move on.

    stet run --watch    # serves it at http://127.0.0.1:8080
    stet test           # needs Node 22.15 or later, and Chromium
    stet prove
    stet release        # writes the site to site/dist

It's written in Stet, whose pages are experimental. It has only been tried in Chromium.

## The rules

These are proved, for the code in site/src/rules:

- **Every target is made from a whole-number recipe using the cans on offer.** That recipe has 8 scoops at most, and the bucket has room to double it.
- **The order of pouring never matters,** and **doubling every scoop gives the same color,** exactly. That covers batches of up to 10,000 scoops, and a bucket holds 16.
- **A recipe is judged by the color that it makes.** Two recipes that make the same color get the same score, which is 100 just when that's the target's color.
- **No stirring until you commit.** The bucket doesn't give out its mixed color before then, and no earlier job can be brought back while another is waiting.
- **A patch is what was in the bucket,** and comes only from the cans on offer. Pouring, tinkering, moving on and looking back don't change it.
- **The note only blames a pigment that you poured,** and whose share was larger than in the best recipe.

These are only tested:

- The colors themselves. Paints mix by Kubelka and Munk's law at 16 wavelengths, with invented curves, and a few mixtures are compared with a separate calculation.
- Scores below 100, which of several overpoured pigments is blamed, and the note's words.
- That the search for a storm's jobs ends, with colors that look like a rainbow, and none that one can or one scoop of each would nearly match. Each recipe that it tries is checked against its cans as the job is made.
- That the page shows what the rules work out, and draws the scoops unmixed. The tests read back its text, its chart and its canvases' pixels.
- That patches outlast a reload, and that a reload or a second tab doesn't give a second guess.

Nothing checks how the sounds sound.

## Choices that the brief left open

- To underestimate a pigment is to misjudge its strength, and so pour too much of it. The note also names the one that fell furthest short.
- A score loses 5 points for each 0.01 of distance in Oklab, between the two colors as the screen shows them. A rainbow's score is the mean, rounded down.
- A gap gets one try. Patches are saved in the browser as they're committed, but a half-filled bucket isn't.
- Today's storm goes by your own calendar, and doesn't change under you at midnight.
- The page is always light, since a dark surround changes how paints look. It holds still if your device asks for less motion.

## The code

In site/src, rules/ has the paints, the storms and the judging, with no vars or views. game.stet has the state, scene/ draws the landscape, and bench/ has the controls and reports.

The page uses Stet's look, icons, dialogs, toasts, shortcuts and data table. A recipe is shown as a bar of scoops, and the finished rainbow as a row of swatches, so neither is a table.
