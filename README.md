# Celadon Firing Book

A potter's record of what came out of each spot in the kiln. It pools the results into a map of color and faults, shows how repairs move the pattern, and recommends places for the next load.

It's a web page with no server, written in Stet. Stet's pages are experimental, and this one has only been tried in Chromium.

    stet run --watch    # serves it at http://127.0.0.1:8080 (needs Node 22.15 or later)
    stet release        # writes the site to site/dist

Serve site/dist at the top of a site, with index.html as the answer for addresses such as /load.

## Limits

The owner has settled each of these.

- **Restacking doesn't start a fresh map.** A spot stays proven however far its shelf moves, so the next load's Shelves form advises logging a repair then.
- **A firing's date is the day that it was lit,** so a repair on that day came before it. The firing's forms say so.
- **A shift is a rule of thumb that pools all batches.** A bad batch after a repair can read as "The pattern shifted", and so can luck, about one time in twenty on made-up kilns.
- **Valuable pieces choose first,** even if a tall pot then waits.
- **A backup's dates aren't checked.** A repair in 2999 leaves every spot unknown until it's corrected.
- **A batch keeps its first spelling.** "Oak ash" joins a batch that was first typed as "oAK ash".
- **A valuable piece may be recommended a fault-prone spot ahead of a promising one.**
- **A tab with unsaved work can't merge it with another tab's.** Download a backup from it to keep that work.
- **A pot's fault is either "Before" or "In firing",** so a new crack replaces the mark of an old one.
- **A form stays open when another tab restores a backup,** and then saves into the restored book.
- **An added shelf starts at 15 cm,** even if one of another height was just removed.
- **N needs a Latin keyboard layout.** The button **Next pot** does the same job.

One bug from REVIEWS.md is still open: a pot that's dragged onto the page's menu goes to any spot that's hidden under it.

## Using it

A first visit opens a made-up studio's book. **Start your own** asks for your kiln's shelves.

1. **Next load.** Add your pots, each as valuable, everyday or a test, and press **Recommend places**. To place one yourself, drag it, or choose it and then a spot. The kiln has the map's marks for spots that are slipping or prone to faults. Then press **Fire this load**.
2. **Firings.** Give each pot its color and faults. The keys 1 to 6 and N are quicker, and work whenever no dialog is open. Firings from before you had the book can be logged here too.
3. **Map.** Choose a spot to see its verdict and the pots behind it. The color view marks the spots that are slipping or prone to faults. The map can be limited to one glaze batch, or show an earlier period.
4. **Repairs.** Log one, and compare the kiln before and after it.

Deleting a firing asks first. The last 50 changes can be undone, until the page is reloaded or another tab changes the book. The book is kept in this browser alone, and **Your book** downloads or restores a backup. A browser holds about 30,000 pots. By Stet's guide, a browser that's killed can lose its last minute. If a change can't be saved, every screen says so until one can. If two tabs are open, a form saves only what was changed in it.

If the saved book can't be read, the page warns, and **Your book** offers **Download the damaged book**, which gives its text exactly. The offer outlasts later changes, a new book, a restore and a reload. Only the latest damaged book is offered, and it's moved aside if it would keep a sound one from being saved.

## Changing only what was chosen

- **Choosing a form** never changes the height or the role of a pot that's already in the book. A new pot's height and role follow its form, each until you've set it yourself.
- **A press on a pot that ends within 10 pixels of where it began** isn't a drag. It moves nothing, marks nothing as placed by hand, and complains of nothing.
- **Undo and Redo end once another tab changes the book,** even in a tab with unsaved work. That tab goes on warning, and its backup still has that work. The changes that it makes afterward can be undone, and aren't saved either.
- **The Shelves form saves only the shelves that were changed in it,** in a past firing too. If another tab has added or removed a shelf meanwhile, it refuses a change to the shelves' heights or number, and says why.

Two rules must always hold:

- A pot's or a shelf's measured height changes only when someone changes it.
- Undo and Redo never erase what another tab has saved.

## Setting aside

When the wood was wet or a glaze was mixed wrong, the results needn't count against the spots. **Set aside** is on a firing's page, in a fired pot's log, and for a glaze batch in its table and on its map. It asks for a reason, which can't be blank, and **Count again** takes the mark off.

- **A pot counts only if no mark covers it:** its own, its firing's or its batch's. A batch's mark covers pots that join it later, and keeps the batch listed even with no pots. "No batch" can't be set aside.
- **The maps, the repairs' comparisons and the recommendations** are what they'd be if the set-aside firings were deleted and the other set-aside pots removed. Every rule below about a map goes by the pots that count. A batch's own map ignores that batch's mark, and says that it doesn't guide the loading.
- **The totals, tables and timeline keep every pot,** and show what's set aside. The map says how many logged pots it leaves out, and a spot's panel lists the nearby ones apart. The next load warns of a pot whose batch is set aside, and places it like any other.
- **Against usual** helps to find the culprit. It takes a firing's or a named batch's colored pots, except those that some other mark covers. A pot's usual color is what its spot would show on its period's map of all batches, were that firing or batch set aside, and the pot is skipped if the colored pots there are absent or thin. The figure is the mean of each score minus its usual color, with halves rounded away from zero, or a dash with fewer than six pots. At −20 or lower it's flagged **Suspect,** unless it's already set aside.
- **That's only a hint.** It can't tell a bad batch from a bad firing when the two coincide, and it sets nothing aside by itself.

These weren't in the owner's words:

- A period whose firings are all set aside can still be chosen on the map. It's drawn on their shelves, with every spot unknown.
- A firing's or a batch's row gives its own reason, or else how many of its pots other marks cover. The table of pots gives every reason.
- A new pot still starts in the latest batch that has pots, even if that's set aside. The next load and the log say so.

Three rules must always hold:

- A set-aside result never moves a map, a repair's comparison or a recommendation, except on its batch's own map.
- Setting aside loses nothing: counting again gives back every figure exactly.
- Nothing is set aside or counted again unless someone asks.

## Firing a pot again

**Fire again** is in the log of every pot of a past firing, logged or not. Each press puts one pot on the next load's bench, and says so. The log stays on the same pot.

- **It keeps its name, form, height, role, glaze batch and faults.** It has no spot and no color, and isn't placed by hand. One that's too tall for every shelf goes on the bench all the same.
- **The two entries aren't linked.** Changing or deleting one leaves the other alone, and each is a pot in the totals once it's fired.

These weren't in the owner's words:

- All its faults are now from "Before", even those that the earlier firing gave it, since they mustn't count against its next spot. They still count against the spot where they happened.
- Its own mark of "Set aside" stays with the earlier entry, as its firing's does, so its new result counts. Its batch's mark covers it like any other pot of that batch.
- **Add pots** starts in the batch of the load's last pot, even if that's one being fired again.

Two rules must always hold:

- "Fire again" changes no past firing, no map and no repair's comparison.
- It adds exactly one pot to the bench, and leaves the rest of the next load as it was.

## Where the brief was open

- **A shelf that's "too low"** means one with too little headroom for the pot, and not one that's low in the kiln.
- **Nearby** means the spot itself (a pot there counts 6 times), a spot beside it (2), and one that's diagonal to it or right above or below it (1). Evidence is **thin** while that adds up to less than 12.
- **Color** scores 100 for jade, 80 for soft green, 45 for olive or gray, and 10 for straw or milky.
- **A pot is logged,** and is evidence, once it has a color or a fault from the firing. One with no color counts in the weight of evidence, in the share of faults, among its spot's own pots (never as a good one) and in the totals. It's left out of every color figure, so a known spot may have "no color", which the map draws as a dash.
- **A proven spot** has given at least two green pots with no fault from the firing, and those are at least three in four of its own. Its pooled color is 70 or more, and its pooled faults are 25% or less, once both are rounded as they're shown.
- **A promising spot** has such color and faults, and isn't thin, but its own pots' record falls short.
- **Either is slipping instead,** and counts as proven or promising nowhere, while neither of its own two latest logged pots is green and free of faults from the firing. That takes two pots of its own, from the map's period and batch, by the firing's date, and on one day the firing that was added later is later. A valuable piece that could have a promising spot isn't recommended a slipping one. This must always hold: a spot is never called proven or promising when its own two latest pots both came out badly.
- **Every repair starts a fresh map,** and a firing on the same day counts as after it. Earlier firings can't prove a spot, and only give the recommendation a first guess. The forms refuse a date in the future.
- **A spot has changed** if it moved by at least 20 points and two standard errors, and isn't thin on either side. Its color is compared by its colored pots alone. The pattern has shifted if a tenth of the compared spots have.
- **When room is short,** valuable pieces choose first, then tests, and then everyday ware. Of two equally good spots, a valuable piece takes the one with less headroom. Recommendations pool all glaze batches.
- **When the shelves change,** past results stay with their spots' names, such as 2-B5: shelf 2, row B, fifth from the firebox. The current map has the next load's shelves. An earlier map and a repair have those of their own firings.

## The rules, and what's proved

The rules in bold are proved for every book, except where a line says that a part is only tested. The claims state the weights, scores and thresholds above afresh (standards.stet), so a slip in the code can't change them too.

All the proofs share these gaps:

- **They go by what's in the book.** That the forms put in what you meant, such as a pot's or a shelf's height, is only tested. So is keeping the book: saving, Undo, backups and two tabs at once, but for the merging of shelves below.
- **They stop short of the screen.** That a screen draws the answers, and asks about the right pots, period, batch, repair and spots, is only tested.
- **They say nothing of a step that crashes,** as on a number that's too large.

Loading and firing:

- **No pot is on a shelf too low for it, and no spot has two pots.** That holds for the next load and for every past firing, however they're changed. A pot that fits an empty spot is never refused it. (loads.stet)
- **Merging the Shelves form with the book changes only the shelves that were changed, added or removed in the form.** It's refused exactly when there are some, and the book's number of shelves has changed meanwhile. That the form merges with the latest book, and saves the result, is only tested. (edits.stet)
- **Firing a load loses nothing.** Each placed pot goes into the new firing just as it was, the others stay on the bench, and earlier firings are left alone. A load can be fired exactly when one of its pots has a spot. (book.stet)
- **Firing a pot again adds exactly one pot to the bench, and changes nothing else in the book.** The new pot is as described above, and is refused only if the old one has gone. It moves no map's figures and no repair's comparison, is no evidence until it's logged, and brings no fault against its next spot. (book.stet, refiring.stet)
- **The step that deletes a firing runs only after a yes.** That "Delete" uses that step, and what it asks, are only tested. Starting a new book, restoring a backup and Undo can also take firings away, and this proof doesn't cover them. (app.stet)

The map and the repairs:

- **A map pools each logged pot of its period and batch once, unless it's set aside, and no other pots.** A spot is unknown exactly when none of those stood near it. Its share of faults and its color are the weighted means described above, to the nearest whole number. (evidence.stet)
- **Every fault from a firing counts against its spot and those near it,** with or without a color, unless its pot is set aside. In a total, such a pot is both logged and harmed. That the totals keep the set-aside pots is only tested. (evidence.stet, tally.stet)
- **A fault from before the firing never counts against a spot.** A fired pot's marks of "Before" change no map, repair's comparison or recommendation, and no total of a firing or a batch. That a waiting pot's marks don't change a recommendation is only tested. (earlier_faults.stet)
- **A spot is called Proven, Promising, Slipping or Thin evidence exactly when it meets that standard above.** So none is proven without two green, sound pots of its own. Whether any other known spot is Prone to faults, Too much air or Too cool is only tested. (evidence.stet)
- **A spot is never called proven or promising when its own two latest pots on that map both came out badly,** in whatever order the firings were added. (latest_pots.stet)
- **A spot is reported as changed by a repair exactly when it meets the rule above,** and as better only if it's greener or has fewer faults. A move of 50 points is always reported once each side has as much evidence as eight pots in the spot (colored ones, for color). The comparison takes the nearest firings on each side, as far as the next repairs. The pattern has shifted exactly when at least a tenth of the compared spots have changed. (shifts.stet)

Recommending (planner.stet). Here a pot *could have* any spot that it fits, unless the pot in that spot was placed by hand, has a role that chooses earlier, or has the same role and is at least as tall. A pot that was placed by hand could have no other spot.

- **Recommending only moves the next load's pots, and none that was placed by hand.** It considers every spot, and only the pots since the last repair make one proven or known.
- **No pot waits on the bench if it could have a spot.** So a valuable piece never waits while a test or everyday ware is recommended a spot that it fits.
- **A valuable piece that could have a proven spot gets one.** So it never goes without while a shorter piece is recommended a proven spot that it fits.
- **A valuable piece that could have a promising spot isn't put on a slipping one.** It may still be put on a worse spot of another kind, even one that's prone to faults.
- **A test that could have an unknown spot gets one.** Otherwise it gets the least known spot that it could have, though it may skip those that another test is in or near. In both cases it may leave a spot for an everyday pot that fits there and is too tall for the test's own spot.

Setting aside:

- **A pot counts exactly when neither it, its firing nor its batch is set aside.** A batch's own map ignores that batch's mark. (marks.stet)
- **A set-aside result never moves a map's figures, a repair's comparison or a recommendation,** except on its batch's own map. Nor does a set-aside firing's date. Which shelves an earlier map draws is only tested. (set_aside.stet)
- **Counting again gives back the very same book,** if nothing else was changed meanwhile. Putting one mark on or taking it off changes no other, and firing a load and recommending change none. (set_aside.stet, marks.stet)
- **The arithmetic of "Against usual" is right.** A usual color is what a map of the other pots would show, or none if they're thin. The mean is rounded as described above, and is a dash exactly with fewer than six pots. Choosing the pots, taking each difference and flagging a suspect are only tested. (usual.stet)

These are only tested too:

- That a test passes over an unknown spot only if a taller pot does need it, that tests stand apart from each other, that no pot waits for a spot whose holder could move and lose nothing, and that as many valuable pieces go in, and onto proven spots, as any packing could manage. These run on made-up books (made_up.tests).
- Which of the spots that are left a pot prefers, including the first guess from before a repair.
- That the map and the next load show the verdicts that a plain count of the pots gives, with a question mark for unknown (plain_map.tests). The other figures on the page are compared with answers that were worked out by hand.
- That each figure against usual is what setting that firing or batch aside would show on a plain map (plain_map.tests), and that each logged pot is either on its map or listed apart (marks.tests).
- The marks on slipping and fault-prone spots, and that a batch's name stays in sight with its button on a tablet.
- That the next load's shelves change no earlier map and no repair's finding.
- That choosing a form keeps a height and a role that were set, that a short press moves nothing, and that Undo and Redo never erase what another tab has saved. A browser can still lose one of two saves that tabs make at the same instant.
- The forms, the log's keys, dragging, Undo, two tabs at once, backups, the rescue of a damaged book, and the warning of unsaved work.

These are checked as the page runs, and the checks are tested:

- A saved book or a backup is refused if it has a pot on too low a shelf or two in one spot, a blank reason or a mark on "No batch", and a backup also if two firings or two repairs share an id.
- A past firing's shelves can't be changed so that one of its pots no longer fits.
- The forms refuse a date in the future.

`stet prove --thorough` and `stet test --thorough --scripts` check all of this. The page's tests need Chromium.

## The code

In site/src, the rules are kiln, pots, loads, book, marks, evidence, shifts, prospects, planner, usual, edits and tally, which have no vars or views. standards, earlier_faults, latest_pots, set_aside and refiring are there for the claims, and proofs/ has the lemmas. studio has the saved book and Undo, damaged_book keeps one that can't be read, example makes the first visit's book, and the rest draws the page.

It uses Stet's look, data tables, dialogs, toasts, tabs, tooltips, combobox, shortcuts, icons, file button, undo and dragging. It leaves out these:

- extra/sortable's lists, since a pot goes to a spot and not into an order.
- extra/zoomable and extra/panes, since the kiln scales to its column, and a drag on it moves a pot.
- menus, since the book's few commands need a dialog's room for their explanation.

The kiln and the timeline are drawn by hand, as this copy of Stet has no charts.
