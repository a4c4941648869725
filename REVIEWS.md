# Reviews

## 2027-01-09, at 45909cc

I drove the built page in Chromium with mouse and key events, and found three bugs.

I tried two tabs, a full browser, Undo, double clicks and held keys, dragging, firing a pot twice over, backups (cut short, doubled, breaking a rule, restored twice), a damaged book, the tables' search and sorting, three time zones, short years, odd heights and batch names, and Korean typing. On 150 random books with repairs and marks, the map's verdicts and figures, the next load's marks and the repairs' shifts in faults matched a model written from README.md. No recommendation put a pot on too low a shelf, shared a spot or kept a valuable piece from a proven one. With about 30,000 pots, in 156 firings or in 1,000 with 99 repairs, no step took more than about 3 s. I didn't recheck the figures against usual or the shifts in color.

Unless it says otherwise, each case has two shelves (30 and 12 cm) of two rows and four columns, and each pot is alone in its firing, a day after the one before.

### Bugs

**1. After a failed save, Undo erases what another tab has saved.**

- **Input:** Open a book that nearly fills the browser (33,140 pots in the largest kiln) in two tabs. In tab A, add 40 pots, and the page warns that they couldn't be saved. In tab B, delete a firing to make room, and add the pot "Willow", which is saved and outlasts a reload. In tab A, press Undo.
- **Right answer:** Willow stays, and the firing stays deleted. README.md says that Undo ends once another tab changes the book.
- **What it did:** Tab A's older book replaced the saved one. Willow was gone from both tabs, the firing was back, neither tab warned, and tab B's Undo was disabled. Willow is lost in the same way with a small book, if something else fills the site's storage for a while.

**2. The Shelves form takes back another tab's change to a different shelf, and a pot then goes where it doesn't fit.**

- **Input:** Put a valuable piece of 26 cm on the bench. Open the next load's Shelves in tab A. In tab B, change shelf 1 from 30 to 20 cm and save, and the piece is "too tall for every shelf". In tab A, change only shelf 2, from 12 to 15 cm, save, and press Recommend places.
- **Right answer:** The shelves are 20 and 15 cm, and the piece waits. README.md says "If two tabs are open, a form saves only what was changed in it", and SPEC.md that no pot is assigned to a shelf too low for it.
- **What it did:** It saved 30 and 15 cm with no warning, and recommended 1-A1, on the shelf that takes only 20 cm.

**3. Choosing a pot's form can overwrite its measured height.**

- **Input:** Edit a bottle of 32 cm on the bench. Click Maebyeong by mistake, click Bottle again, save, and press Recommend places.
- **Right answer:** It's still 32 cm, and waits as too tall for every shelf. Nobody changed its height, and pot_dialog.tests says that "a height that was typed outlasts a change of form".
- **What it did:** The height field changed to 26, the pot was saved so, and it was recommended 1-A1, on the 30 cm shelf. In Add pots, typing 32 and then clicking Maebyeong and Bottle also saves 26.

### For the owner to decide

Each of these is how the page works today. The first two can put a valuable piece on a bad spot.

1. **Should a slipping spot lose its warning when it gets worse?** After six jade pots and two olive at 1-A1, it's Slipping, and a valuable piece is sent to 1-A2. After a third olive it's Promising, has no mark, and is recommended for that piece. It stays Promising through seven olive pots in a row. That follows the rule, by which only a spot that would be proven can slip.
2. **Should a valuable piece avoid a spot that's prone to faults?** Give 1-A1 seven jade pots, of which two cracked in the firing, and 1-B4 two jade and two olive. The piece is recommended 1-A1 (Prone to faults, 29%) while 1-B4 (Promising, no faults) stays empty.
3. **Should a tab with unsaved work be able to save it once another tab has saved?** It goes on warning, even after there's room, and doesn't show the other tab's changes. Its work can then only be kept by a backup, which lacks those changes.
4. **Should "Add pots" start in the batch of a pot that's being fired again?** Refire a pot of an old batch, and the next new pots are in that batch unless someone notices. Their results then go to the wrong batch.
5. **Should a double click on "Fire again" add two pots?** It does, and the spare one takes a spot in the next recommendation.
6. **Should a pot keep both an old crack and a new one?** Marking a crack "In firing" replaces its mark of "Before".
7. **Should N work on a Korean keyboard?** The key does nothing when it arrives as "ㅜ". I sent that as a made-up key event, and didn't try a real keyboard.
8. **Should a form close when another tab restores a backup?** An open "Edit pot" stayed open, and saving it renamed a different pot of the restored book.
