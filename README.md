# Celadon Firing Book

A potter's record of what came out of each spot in the kiln. It pools the results into a map of color and faults, shows how repairs move the pattern, and recommends places for the next load.

It's a web page with no server, written in Stet. Stet's pages are experimental, and this one has only been tried in Chromium.

    stet run --watch    # serves it at http://127.0.0.1:8080 (needs Node 22.15 or later)
    stet release        # writes the site to site/dist

Serve site/dist at the top of a site, with index.html as the answer for addresses such as /load.

## Using it

A first visit opens a made-up studio's book. **Start your own** asks for your kiln's shelves.

1. **Next load.** Add your pots, each as valuable, everyday or a test, and press **Recommend places**. To place one yourself, drag it, or choose it and then a spot. Then press **Fire this load**.
2. **Firings.** Give each pot its color and faults. The keys 1 to 6 and N are quicker. Firings from before you had the book can be logged here too.
3. **Map.** Choose a spot to see its verdict and the pots behind it. The map can be limited to one glaze batch, or show an earlier period.
4. **Repairs.** Log one, and compare the kiln before and after it.

The last 50 changes can be undone, until the page is reloaded or another tab changes the book. The book is kept in this browser alone, and **Your book** downloads or restores a backup.

## Where the brief was open

- **A shelf that's "too low"** is taken to mean one with too little headroom for the pot, and not one that's low in the kiln.
- **Nearby** means the spot itself (a pot there counts 6 times), a spot beside it (2), and one that's diagonal to it or right above or below it (1). Evidence is **thin** while that adds up to less than 12.
- **Color** scores 100 for jade, 80 for soft green, 45 for olive or gray, and 10 for straw or milky. A pot is evidence only once it has a color.
- **A proven spot** has given at least two green pots with no fault from the firing, and those are at least three in four of its own. Its pooled color is 70 or more, and its pooled faults are 25% or less.
- **Every repair starts a fresh map,** and a firing on the same day counts as after it. Earlier firings can't prove a spot, and only give the recommendation a first guess. Dates in the future are refused.
- **A spot has changed** if it moved by at least 20 points and two standard errors, and isn't thin on either side. The pattern has shifted if a tenth of the compared spots have. That's a rule of thumb, and doesn't allow for a change of glaze batch.
- **When room is short,** valuable pieces choose first, then tests, and then everyday ware. Recommendations pool all glaze batches.
- **When the shelves change,** past results stay with their spots' names, such as 2-B5: shelf 2, row B, fifth from the firebox.

## The rules, and what's proved

These are proved for every input:

- **No pot is on a shelf too low for it, and no spot has two pots.** That holds for the next load and for every past firing, however they're changed. A pot that fits an empty spot is never refused it. (loads.stet)
- **A spot is unknown exactly when none of the results that are being pooled is near it.** Gathering the results of a period or a batch, and drawing the question mark, are only tested. (evidence.stet)
- **A fault from before the firing never counts against a spot.** A pot with one gives just the same result to pool as it would without it. That the map, the shifts and the recommendations go by those results alone is only tested. (evidence.stet)
- **A spot is never called proven without two good pots of its own.** The other thresholds above are only tested. (evidence.stet)
- **A valuable piece is recommended a proven spot,** unless each one that it fits is held by another valuable piece, or by a pot that was placed by hand. Recommending leaves no pot waiting while an empty spot fits it, and moves none that was placed by hand. Making the list of spots and verdicts that it chooses from is only tested. (planner.stet)

These are only tested:

- Tests go to unknown spots and then to the least known, apart from each other, unless that would crowd out more pots. Just one step of that is proved, which is the preference for an unknown spot.
- The scores, percentages, totals and shifts, against answers that were worked out by hand.
- What the page draws, its forms, dragging, Undo, two tabs at once, and backups, including the refusal of one that breaks a rule.

`stet prove --thorough` and `stet test --thorough --scripts` check all of this. The page's tests need Chromium.

## The code

In site/src, the rules are kiln, pots, loads, book, evidence, shifts, prospects, planner and tally, which have no vars or views. studio has the saved book and Undo, example makes the first visit's book, and the rest draws the page.

It uses Stet's look, data tables, dialogs, toasts, tabs, tooltips, combobox, shortcuts, icons, file button, undo and dragging. It leaves out these:

- extra/sortable's lists, since a pot goes to a spot and not into an order.
- extra/zoomable and extra/panes, since the kiln scales to its column, and a drag on it moves a pot.
- menus, since the book's three commands need a dialog's room for their explanation.

The kiln and the timeline are drawn by hand, as this copy of Stet has no charts.
