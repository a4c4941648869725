# Celadon Firing Book

Celadon glaze turns green only where a kiln is hot and starved of oxygen. This book helps a potter find those places. You log where each pot stood and how it came out, and the book pools the results into a map of color and faults. It shows how repairs move that pattern, and it recommends places for the next load.

It's a web page with no server, written in Stet. Stet's pages are experimental, and this one has only been tried in Chromium.

## Try it

You need Stet, and Node 22.15 or later. Run this in the project's folder, and open http://127.0.0.1:8080.

    stet run --watch

A first visit opens a made-up studio's book. Choose **Next load**, and press **Recommend places**. The panel then says that 21/21 pots are in the kiln, 4/4 valuable pieces are on proven spots, and 4/4 tests are in gaps. The valuable pieces go to these spots, each of which is Proven:

| Piece | Spot |
|-|-|
| Crane maebyeong | 1-C3 |
| Willow bottle | 2-C3 |
| Melon teapot | 3-A3 |
| Lotus jar | 2-B3 |

A spot's name gives its shelf, its row and its column. So 2-B3 is on the second shelf from the floor, in the second row from the door, and third from the firebox.

When you're ready, press **Start your own**, which asks for your kiln's shelves.

## Using it

### Plan a load

On **Next load**, press **Add pots**, and say whether each is valuable, everyday or a test. A new pot's height and role follow its form, each until you've set it yourself. Its glaze batch starts as that of the load's last pot, or else as the latest batch that has pots.

Press **Recommend places** to fill the kiln. Pots that find no room wait on the bench. To place a pot yourself, drag it, or choose it and then a spot, and recommendations will leave it there. A press that ends within 10 pixels of where it began isn't a drag, so it changes nothing and complains of nothing. Spots that are slipping or prone to faults are flagged, here and on the map's color view.

If you stack the kiln differently, say so in **Shelves**. Past results stay with their spots' names.

### Fire it

Press **Fire this load**, and give the day that the kiln was lit. The pots in the kiln become a firing, and those on the bench wait for the next one. The forms refuse a date in the future.

### Log it

Open the firing under **Firings**, choose a pot, and give it its color and its faults. Each fault is either from "Before" or "In firing". The keys 1 to 6 give a color and N goes to the next pot, whenever no dialog is open. **Log a past firing** adds one from before you had the book. Deleting a firing asks first.

**Fire again** is in the log of every fired pot, logged or not. Each press puts that pot on the next load's bench, even if it's too tall for every shelf, and the log stays where it was. The new entry has the same name, form, height, role and batch. It has no spot and no color, and isn't placed by hand. It isn't set aside unless its batch is. All its faults are now from "Before", though they still count against the spot where they happened. The two entries aren't linked, and each counts as a pot once it's fired.

### Read the map

On **Map**, choose a spot to see its verdict and the pots behind it. You can limit the map to one glaze batch, or see an earlier period. The current map is drawn on the next load's shelves, and an earlier map or a repair on those of its own firings.

On **Repairs**, log a repair, and compare the kiln before and after it.

### Set a result aside

When the wood was wet or a glaze was mixed wrong, the results needn't count against the spots. **Set aside** is on a firing's page, in a fired pot's log, and for a glaze batch in its table and on its map. It asks for a reason, which can't be blank, and **Count again** takes it back. The figure **Against usual**, beside each firing and batch, helps you find the culprit.

### Keep the book safe

The book is kept in this browser alone, and **Your book** downloads or restores a backup. If a change can't be saved, every screen says so until one can.

The last 50 changes can be undone, until the page is reloaded or another tab changes the book. If two tabs are open, a form saves only what was changed in it, and the Shelves form does so shelf by shelf. If the other tab has added or removed a shelf, that form refuses a change to the shelves' heights or number, and says why.

If the saved book can't be read, the page warns, and **Your book** offers **Download the damaged book**, which gives its text exactly. The offer outlasts later changes, a new book, a restore and a reload. Only the latest damaged book is offered, and it's moved aside if it would keep a sound one from being saved.

## How the book decides

### A spot's figures

- **A pot is logged** once it has a color or a fault from the firing, and only then is it evidence.
- **A nearby pot counts** 6 times if it stood in the spot itself, twice if it stood beside it, and once if it stood diagonally to it or right above or below it. Those numbers add up to the spot's weight of evidence.
- **A color scores** 100 for jade, 80 for soft green, 45 for olive or gray, and 10 for straw or milky. A spot's color is the weighted mean of the nearby scores, and its faults are the weighted share of pots that the firing harmed. Both are rounded to whole numbers.
- **A logged pot with no color** is left out of every color figure, and counts everywhere else. So a known spot may have "no color", which the map draws as a dash.
- **Every repair starts a fresh map,** and a firing on the same day counts as after it.

### A spot's verdict

The first line that fits gives the verdict. A *good* pot is jade or soft green, and has no fault from the firing.

| Verdict | When it's given |
|-|-|
| Unknown | No logged pot stood nearby. |
| Thin evidence | The weight of evidence is less than 12. |
| Prone to faults | Its faults are over 25%. |
| Too much air, or Too cool | Its color is under 70. Whichever trouble cost more color is blamed, and air wins a tie. |
| Slipping | It has at least two pots of its own, and neither of the two latest is good. |
| Proven | At least two of its own pots are good, and so are at least three in four of them. |
| Promising | Its own pots' record falls short of that. |

A spot's own pots are those of the map's period and batch, in the order of their firings' dates. Of two firings on one day, the one that was added later is later.

### Recommendations

Valuable pieces choose first, then tests, and then everyday ware. Within a role, the tallest choose first. A pot *could have* any spot that it fits, unless the pot there was placed by hand, has a role that chooses earlier, or has the same role and is at least as tall. A pot that was itself placed by hand could have no other spot.

1. Only the next load's pots move, and none that was placed by hand.
2. No pot waits on the bench if it could have a spot.
3. A valuable piece that could have a proven spot gets one. If it could have a promising spot, it isn't put on a slipping one.
4. A test that could have an unknown spot gets one. Otherwise it gets the least known spot that it could have, though it may skip those that another test is in or near. In both cases it may leave a spot for an everyday pot that fits there and is too tall for the test's own spot.
5. Only the pots since the last repair make a spot proven or known, and all glaze batches are pooled.

Firings from before that repair give a first guess at which spots are best. Of two equally good spots, a valuable piece takes the one with less headroom.

### Repairs

A repair is compared by the nearest firings on each side of it, as far as the next repairs. A spot has changed if it moved by at least 20 points and two standard errors, and isn't thin on either side. Its color is compared by its colored pots alone. The pattern has shifted if at least a tenth of the compared spots have changed.

### What's set aside

- **A pot counts only if neither it, its firing nor its batch is set aside.** The maps, the repairs' comparisons and the recommendations are what they'd be if the set-aside firings were deleted and the other set-aside pots removed. A period whose firings are all set aside can still be chosen on the map, and is drawn on their shelves with every spot unknown.
- **A set-aside batch** covers the pots that join it later, and stays listed even with no pots. A new pot can still start in it. The next load and the log warn of such a pot, and it's placed like any other. The batch's own map still shows its pots, and says that it doesn't guide the loading. "No batch" can't be set aside.
- **The totals, tables and timeline keep every pot,** and show what's set aside. A firing's or a batch's row gives its own reason, or else how many of its pots are set aside for another, and the table of pots gives every reason. The map says how many logged pots it leaves out, and a spot's panel lists the nearby ones apart.
- **Against usual** takes a firing's or a named batch's colored pots, except those that are set aside for some other reason. A pot's usual color is what its spot would show on its period's map of all batches, were that firing or batch set aside. The pot is skipped if the colored pots there are absent or thin. The figure is the mean of each score minus its usual color, with halves rounded away from zero, or a dash with fewer than six pots. At −20 or lower it's flagged **Suspect,** unless it's already set aside.

## Rules that must always hold

"Proved" means that the prover has checked the rule for every book, and the file in brackets has the claim.

1. **No pot is on a shelf too low for it, and no spot has two pots.** A shelf is too low if it has too little headroom for the pot. This is proved for the next load and for every past firing, however they're changed. (loads.stet)
2. **A spot with no nearby evidence is unknown.** This is proved, and so is the converse. (evidence.stet)
3. **A fault from before the firing never counts against a spot.** It's proved that such a fault on a fired pot changes no map, comparison, recommendation or total, and that a pot that's fired again brings no fault against its next spot. That a waiting pot's faults change no recommendation is only tested. (claims/earlier_faults.stet, claims/refiring.stet)
4. **A spot is never called proven or promising when its own two latest pots both came out badly.** This is proved, in whatever order the firings were added. (claims/latest_pots.stet)
5. **A set-aside result never moves a map, a repair's comparison or a recommendation, except on its batch's own map.** This is proved, even of a set-aside firing's date. Which shelves an earlier map draws is only tested. (claims/set_aside.stet)
6. **Setting aside loses nothing.** It's proved that counting again gives back the very same book, if nothing else was changed meanwhile. (claims/set_aside.stet)
7. **Nothing is set aside or counted again unless someone asks.** It's proved that doing so to one thing leaves every other alone, and that firing a load and recommending do neither. The forms are only tested. (set_aside.stet, book.stet, planner.stet)
8. **"Fire again" adds exactly one pot to the bench, and changes nothing else.** It leaves the past firings, the maps, the comparisons and the rest of the next load as they were. This is proved. (book.stet, claims/refiring.stet)
9. **A pot's or a shelf's measured height changes only when someone changes it.** So choosing a form such as Jar never changes the height of a pot that's already in the book, or its role. It's proved that merging the Shelves form with the book changes only the shelves that were changed, added or removed in it. The forms themselves are only tested. (edits.stet)
10. **Undo and Redo never erase what another tab has saved.** That holds even in a tab with unsaved work. This is only tested.

## What else is proved

- **A pot that fits an empty spot is never refused it.** (loads.stet)
- **Firing a load loses nothing.** Each placed pot goes into the new firing just as it was, the others stay on the bench, and earlier firings are left alone. A load can be fired exactly when one of its pots has a spot. (book.stet)
- **A pot that's fired again is as "Log it" describes,** is no evidence until it's logged, and is refused only if the old entry has gone. (book.stet, claims/refiring.stet)
- **A map pools each pot that counts in its period and batch once, and no others.** Its color and its faults are the weighted means above, so every fault from a firing counts, with or without a color. A total counts such a pot as both logged and harmed. (set_aside.stet, evidence.stet, tally.stet)
- **A spot is called Thin evidence, Slipping, Proven or Promising exactly when the table of verdicts says so.** Choosing among the three poor verdicts is only tested. (evidence.stet)
- **Recommendations keep their five numbered rules,** over every spot of the kiln. So, among the pots that weren't placed by hand, a valuable piece never goes without a spot, or without a proven one, while lesser ware or a shorter piece has one that it fits. (planner.stet)
- **A repair is compared just as "Repairs" says,** and a spot is called better only if it's greener or has fewer faults. A move of 50 points is always reported once each side has as much evidence as eight pots in the spot, which for color means colored pots. (shifts.stet)
- **The arithmetic of "Against usual" is right.** That covers the usual color, the rounding and the dash. Choosing the pots, taking each difference and flagging a suspect are only tested. (usual.stet)
- **Merging the Shelves form is refused exactly when** a shelf was changed in it and the book's number of shelves has changed meanwhile. (edits.stet)
- **The step that deletes a firing runs only after a yes.** That **Delete** uses that step is only tested. A new book, a restored backup and Undo can also take firings away, and this proof doesn't cover them. (app.stet)

The claims state the weights, scores and thresholds afresh, in claims/standards.stet, so a slip in the code can't change them too. No proof says anything of a step that crashes, as on a number that's too large.

## What's only tested

The proofs go by what's in the book, and stop short of the screen. So besides the gaps that are named above, these are only tested:

- **The forms put in what you meant.** The same goes for dragging, short presses and the log's keys.
- **The book is kept.** That covers saving, Undo, backups, two tabs at once, the warning of unsaved work and the rescue of a damaged book.
- **Each screen draws the right answers,** about the right pots, period, batch and repair. The verdicts and the figures against usual are compared with a plain count of the pots (plain_map.tests), and the other figures with answers that were worked out by hand.
- **The totals keep the set-aside pots,** and each logged pot is either on its map or listed apart.
- **The next load's shelves change no earlier map** and no repair's finding.
- **Recommendations pack well.** As many valuable pieces go in, and onto proven spots, as any packing could manage. No pot waits for a spot whose holder could move and lose nothing. Tests stand apart from each other, and pass over an unknown spot only if a taller pot does need it. These run on made-up books, and which of the remaining spots a pot prefers is tested by examples (planner.tests).

These are checked as the page runs, and the checks are tested:

- A saved book or a backup is refused if it has a pot on too low a shelf, two pots in one spot, a blank reason, or "No batch" set aside. A backup is also refused if two firings or two repairs share an id.
- A past firing's shelves can't be changed so that one of its pots no longer fits.

## Limits

In the map and the recommendations:

- **Restacking doesn't start a fresh map.** A spot stays proven however far its shelf moves, so the next load's Shelves form advises logging a repair then.
- **A shift is a rule of thumb that pools all batches.** A bad batch after a repair can read as "The pattern shifted", and so can luck, about one time in twenty on made-up kilns.
- **Against usual is only a hint.** It can't tell a bad batch from a bad firing when the two coincide.
- **A tall pot may wait** because valuable pieces chose first.
- **A valuable piece may be recommended a fault-prone spot** ahead of a promising one.

In the forms and the controls:

- **A pot that's dropped on the page's menu** goes to any spot that's hidden under it.
- **A pot can't have one fault both from "Before" and "In firing",** so a new crack replaces an old one.
- **A batch keeps its first spelling.** "Oak ash" joins a batch that was first typed as "oAK ash".
- **An added shelf starts at 15 cm,** even if one of another height was just removed.
- **N needs a Latin keyboard layout.** The button **Next pot** does the same job.

In keeping the book:

- **A browser holds about 30,000 pots.** One that's killed can lose its last minute of changes, and one of two saves that tabs make at the same instant can be lost.
- **A tab with unsaved work can't merge it with another tab's.** It goes on warning, and the changes that it makes afterward can be undone, but aren't saved either. Download a backup from it to keep that work.
- **A firing's "Date and note" form can take back another tab's change** to that firing's date or note, if its own tab was frozen and missed the change. The same goes for a repair's form.
- **A form stays open when another tab restores a backup,** and then saves into the restored book.
- **A backup's dates aren't checked.** A repair in 2999 leaves every spot unknown until it's corrected.
- **A backup that was edited by hand can hold a fired pot with no spot.** It counts in the totals, and on no map.

## Working on it

    stet prove --thorough           # proves the claims
    stet test --thorough --scripts  # runs the tests, which need Chromium
    stet release                    # writes the site to site/dist

Serve site/dist at the top of a site, with index.html as the answer for addresses such as /load.

The code is in site/src.

| Files | What they hold |
|-|-|
| kiln, pots, loads, book | These are the book's own data, and the rules for changing it. |
| set_aside, evidence, shifts, usual, tally | These work out which pots count, and the maps, comparisons and totals. |
| prospects, planner, crowding | These recommend places. Start at `arrange` in planner.stet. |
| edits | This merges an open form with the latest book. |
| studio, damaged_book | These keep the book in the browser, with Undo. The top of studio.stet explains two tabs. |
| example | This makes the first visit's book. |
| claims/ | These files have claims that span several of the rules, and no working code. |
| proofs/, claims/proofs/ | Each file has the lemmas for the module of the same name. |
| helpers.tests, page_helpers.tests, made_up.tests | These have the tests' pots, kilns, books and steps. |

The other files draw the page. claims/standards.stet and plain_map.tests repeat the rules on purpose, so never merge them with the code that they check.

The page uses Stet's look, data tables, dialogs, toasts, tabs, tooltips, combobox, shortcuts, icons, file button, undo and dragging. It leaves out these parts:

- It has no lists from extra/sortable, since a pot goes to a spot and not into an order.
- It has no extra/zoomable or extra/panes, since the kiln scales to its column, and a drag on it moves a pot.
- It has no menus, since the book's few commands need a dialog's room for their explanation.

The kiln and the timeline are drawn by hand, as this copy of Stet has no charts.
