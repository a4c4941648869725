# Reviews

## 2027-01-09, at 45909cc

I drove the built page in Chromium with mouse and key events, and found three bugs.

I tried two tabs, a full browser, Undo, double clicks and held keys, dragging, firing a pot twice over, backups (cut short, doubled, breaking a rule, restored twice), a damaged book, the tables' search and sorting, three time zones, short years, odd heights and batch names, and Korean typing. On 150 random books with repairs and marks, the map's verdicts and figures, the next load's marks and the repairs' shifts in faults matched a model written from README.md. No recommendation put a pot on too low a shelf, shared a spot or kept a valuable piece from a proven one. With about 30,000 pots, in 156 firings or in 1,000 with 99 repairs, no step took more than about 3 s. I didn't recheck the figures against usual or the shifts in color.

Unless it says otherwise, each case has two shelves (30 and 12 cm) of two rows and four columns, and each pot is alone in its firing, a day after the one before.

### Bugs

**1. After a failed save, Undo erases what another tab has saved.**

- **Input:** Open a book that nearly fills the browser (33,140 pots in the largest kiln) in two tabs. In tab A, add 40 pots, and the page warns that they couldn't be saved. In tab B, delete a firing to make room, and add the pot "Willow", which is saved and outlasts a reload. In tab A, press Undo.
- **Right answer:** Willow stays, and the firing stays deleted. README.md says that Undo ends once another tab changes the book.
- **What it did:** Tab A's older book replaced the saved one. Willow was gone from both tabs, the firing was back, neither tab warned, and tab B's Undo was disabled. Willow is lost in the same way with a small book, if something else fills the site's storage for a while.

**2. The Shelves form takes back another tab's change to a different shelf, and a pot then goes where it doesn't fit.**

- **Input:** Put a valuable piece of 26 cm on the bench. Open the next load's Shelves in tab A. In tab B, change shelf 1 from 30 to 20 cm and save, and the piece is "too tall for every shelf". In tab A, change only shelf 2, from 12 to 15 cm, save, and press Recommend places.
- **Right answer:** The shelves are 20 and 15 cm, and the piece waits. README.md says "If two tabs are open, a form saves only what was changed in it", and SPEC.md that no pot is assigned to a shelf too low for it.
- **What it did:** It saved 30 and 15 cm with no warning, and recommended 1-A1, on the shelf that takes only 20 cm.

**3. Choosing a pot's form can overwrite its measured height.**

- **Input:** Edit a bottle of 32 cm on the bench. Click Maebyeong by mistake, click Bottle again, save, and press Recommend places.
- **Right answer:** It's still 32 cm, and waits as too tall for every shelf. Nobody changed its height, and pot_dialog.tests says that "a height that was typed outlasts a change of form".
- **What it did:** The height field changed to 26, the pot was saved so, and it was recommended 1-A1, on the 30 cm shelf. In Add pots, typing 32 and then clicking Maebyeong and Bottle also saves 26.

### For the owner to decide

Each of these is how the page works today. The first two can put a valuable piece on a bad spot.

1. **Should a slipping spot lose its warning when it gets worse?** After six jade pots and two olive at 1-A1, it's Slipping, and a valuable piece is sent to 1-A2. After a third olive it's Promising, has no mark, and is recommended for that piece. It stays Promising through seven olive pots in a row. That follows the rule, by which only a spot that would be proven can slip.
2. **Should a valuable piece avoid a spot that's prone to faults?** Give 1-A1 seven jade pots, of which two cracked in the firing, and 1-B4 two jade and two olive. The piece is recommended 1-A1 (Prone to faults, 29%) while 1-B4 (Promising, no faults) stays empty.
3. **Should a tab with unsaved work be able to save it once another tab has saved?** It goes on warning, even after there's room, and doesn't show the other tab's changes. Its work can then only be kept by a backup, which lacks those changes.
4. **Should "Add pots" start in the batch of a pot that's being fired again?** Refire a pot of an old batch, and the next new pots are in that batch unless someone notices. Their results then go to the wrong batch.
5. **Should a double click on "Fire again" add two pots?** It does, and the spare one takes a spot in the next recommendation.
6. **Should a pot keep both an old crack and a new one?** Marking a crack "In firing" replaces its mark of "Before".
7. **Should N work on a Korean keyboard?** The key does nothing when it arrives as "ㅜ". I sent that as a made-up key event, and didn't try a real keyboard.
8. **Should a form close when another tab restores a backup?** An open "Edit pot" stayed open, and saving it renamed a different pot of the restored book.

## 2027-01-09, at 9d61fcc

I looked where the review above didn't, and found two more bugs, both in dragging. The code hasn't changed since that review, so its bugs and questions still stand.

On 150 random books with repairs, marks and changing shelves, these matched a model written from README.md: the figures against usual, the batches' totals, the repairs' shifts in color, and the map of every period, for all batches and for one. Recommending twice gave the same places, and put in as many valuable pieces, and as many on proven spots, as any packing could. With 1,200 pots on the bench it took under a second.

I also tried touch at 390, 820 and 1,024 pixels wide, double taps, fast keys in the log, Back with a form open, a tab that was frozen or left and come back to, blocked storage, Undo and Redo with a full browser, a backup with a byte order mark, odd characters in names and reasons, the filter by batch, and bad addresses. Touch was Chromium's emulation, and not a real tablet.

### Bugs

**1. A slow tap on a tall pot moves it to the spot behind, and pins it there.**

- **Input:** The kiln has two shelves (30 and 12 cm) of two rows and four columns. Three firings each gave a jade pot at 1-A1, and the first also a straw one at 1-B1. Put a valuable bottle of 26 cm on the bench, and press Recommend places, which sends it to 1-A1 (Proven). On a tablet 820 pixels wide, rest a finger on the upper half of the bottle for a quarter of a second, let it slip one pixel sideways, and lift it.
- **Right answer:** The bottle stays at 1-A1, and isn't placed by hand. The finger never left it, and nobody chose another spot. The same press on its foot leaves it there.
- **What it did:** It was saved at 1-B1 (Too much air), as placed by hand, with no message. Recommend places then left it there, while the proven spot stayed empty. A phone 390 pixels wide does the same, and so does a mouse click that slips six pixels. If the spot behind is taken, the page says "That spot already has a pot."

**2. A pot that's dropped on the page's menu goes to a spot hidden under it.**

- **Input:** Open the example's next load on a phone of 390 by 800 pixels, and press Recommend places. Without scrolling, drag Wine cup 1 from 4-A3 down off the visible kiln, and let go on "Next load" in the menu at the bottom.
- **Right answer:** The cup stays at 4-A3 (Proven), since it was let go where no spot can be seen.
- **What it did:** It was saved at 1-B2, which the menu covers, as placed by hand. With a mouse, in a window of 1,280 by 600 that's scrolled to the bottom, dropping it on "Map" in the top bar pins it at 4-B2, which is prone to faults and out of sight.

### For the owner to decide

1. **Should a spot that has ruined all of its own pots be called Promising?** In the small kiln above, five firings give jade at 1-A1, 1-A3, 1-B1, 1-B2, 1-B3 and 2-A2. The last two also have a pot at 1-A2, and both crack and get no color. 1-A2 reads "Promising, color 100, faults 21%", and has no mark on the next load's kiln. That follows the rule, as its neighbors outweigh it. Unlike the first question above, this spot never had a good pot.
2. **Should "Add a shelf" guess a height?** Remove a top shelf of 12 cm in the Shelves form, and add it again. It comes back as 15 cm, so unless someone notices, it's given pots that are too tall for it.
