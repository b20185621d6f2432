# Reviews

All that these reviews found has since been mended, except for the second's gaps 3 and 4. The owner
chose to keep those, and README.md gives them.

## 2027-01-09, after "Pick up where I left off"

One bug was found, and four gaps are left for the owner to decide. All were seen on the built page,
in Chromium. Places are in millimeters from the sheet's center, with y down.

### Bug: a small drawn shape wins a medal while it's still attached to the sheet

**Input.**

1. Open `/#shape=0,-30_30,0&name=Roof&end`, a triangle 60 mm wide. Drawing it gives the same.
2. Press the right arrow and Enter, twice. That leaves one line, from (0, -30) to (30, 0).
3. Press Fold, and draw a crease almost along that line, from (-8, -38.15) to (44.7, 15.5). In a
   viewport of 1280 by 813, that's a drag from pixel (230, 425) to (400, 598). The crease has the
   normal (-0.7132641072219613, 0.7008953654782278) and the offset -21.027703565810334.
4. Press the right arrow and Enter, to snip along the line.

**The right answer** is a loss, with a warning before the snip. The cut frees only a sliver that runs
round the outline, and the triangle still hangs on the sheet by its tip. SPEC.md says that success is
judged from the unfolded pieces, and README.md that a shape left "hanging by a thread" loses.

**What the page did.** It said "Every edge is on one line. Drag the scissors along it!", and then
"One straight snip, and it's free!", with Silver, 0 of 3 uncut edges and 2 pieces. "Your shape" showed
the hollow sliver, and "The rest of the sheet" had the whole pink triangle still in it. The silver
medal was there after a reload.

**How often.** It's rare: 2 of 972 drags within four pixels of that line did it. Running the rules
alone, five such folds on each of 5,601 generated shapes gave it on 75, with areas up to 1,800 mm².
It wasn't seen on the twelve, or in the page's own solutions to 17,131 generated shapes.

### For the owner to decide

The first three lose folds with no warning. README.md has all four, under "Where saving stops".

1. **A save that failed can later replace newer folds.** With storage full, fold the Fox once. Free
   some room, and fold the Fox five times in a second tab. Now fold the Kite in the first tab. The
   Fox comes back with "1 of 7". The ticket says that the later change is kept, and that no kept sheet
   costs another, so this breaks it as it's written.
2. **A fold made before storage is read replaces the kept sheet.** Keep five folds on the Fox, stall
   storage for over a second, and open the page. The Fox looks flat, with the usual words, and one
   fold on it leaves "1 of 7" for good.
3. **So does a fold made after a read that failed.** With those five folds kept, make opening the
   database fail as the page loads, and then let it work. Three seconds later the Fox was still flat,
   nothing said why, and one fold replaced the five. The failure was simulated.
4. **On full storage, a sheet that was thrown away can come back.** Keep a fold on the Gem, and fill
   storage. Fold the House, press New sheet on the Gem, and reload. The Gem has "1 of 4" again.
   Without the House's fold, it starts flat.

### What else was tried, with nothing found

- 900 random drags, keys, undos, changes of shape and reloads. All 267 sheets that were looked at
  again were drawn exactly as they'd been left.
- Eighteen kinds of damage to one kept sheet, such as wrong types, deep nesting, huge numbers and
  300,000 folds. None cost another sheet, a shape or a medal.
- A tab that was frozen, or left and returned to, while another folded. Refused storage. Back and
  Forward over a link, a bad link in an open tab, odd names in a link, and keys behind a dialog.
- Reloading just after a fold. From 20 ms on it was always kept. A scripted reload or close in the
  same instant sometimes lost it.
- On the rules alone: hints after stray folds on over 100,000 generated shapes, none of which was
  slow, and solutions with either side turned over, which all still won in par.
- Three planted slips, which the claims all refused: a write as a sheet is brought back, a link that
  lists its shape, and a demonstration that replaces the sheet.

## 2027-01-09, a second review of the same code

No new bug was found. This one looked at snapped folds, the drawing tools, touch, and longer play in
two tabs. The bug and the four gaps above still stand, since no code has changed.

### For the owner to decide

All were seen on the built page, in Chromium.

1. **Pressing Next twice can throw away the next shape's folds.** Fold the House twice, win the Kite,
   and tap "Next: House" twice, 0.6 s apart. New sheet has taken that button's place, at 390 and at
   1280 pixels wide, so the House has "0 of 4". Nothing asks first, and neither Undo nor a reload
   brings the folds back. A quick double click or tap is safe.
2. **The hint gives up on a House that wins gold.** On the House, press the right arrow and Enter three
   times. Each fold snaps, and the last two halve a corner, as the card advises. Hint says "No way to
   finish from here was found. Undo a fold, and ask again", as it does after two of them. Now press S,
   the right arrow and Enter. The page says "This cut follows only one of the 2 lines", and then gives
   Gold. The second line is 0.78 mm long. README.md only warns that the search misses freehand folds.
   A search of the other eleven found no such way. A drawn shape's par can be a fold too high in the
   same manner: `/#shape=20,-30_60,-20&name=Hat&end` has a par of 6, and its first five hints are enough.
3. **Choosing the shape that's already on the mat doesn't fetch its folds.** Leave a tab on the flat
   Kite. Fold the Kite twice in a second tab, and close that. Click the Kite on the first tab's shelf.
   It stays flat, and one fold replaces the two. The ticket says that each tab goes on with its sheet,
   but also that the folds come back however the shape is next chosen. Nor does that click count as
   the shape last chosen, for a reload.
4. **A shape that couldn't be saved isn't tried again with its folds.** With storage full, open a link
   and press Keep. Free some room, fold twice, and reload. My shapes is empty, and the sheet is flat.
   The page does say that the save failed, and asks before the reload. But the Keep button has gone, so
   there's no plain way to try again.

### What else was tried, with nothing found

- On the rules alone, 570,000 snapped cuts after random snapped folds, on the twelve and on generated
  shapes. The number of pieces always matched a separate count, and each win freed about the right area.
- 208,000 creases almost along the line on the twelve, 120,000 of them on the Cottage. None won with a
  sliver for the shape, or with the window still in it.
- 500 random drawings on the page, of which 270 were saved, 103 by Find a near one. Each had the same
  limit by its link, and was won by hints. With 269 shapes listed, the page still loaded in half a second.
- A hill-climbing search for slow drawings. The worst was checked in 0.2 s, and had no near one after 14 s.
  Edits stopped that search at once.
- 2,400 random steps in two tabs, with links, Keep, Delete, snips, hints and reloads. All 493 sheets that
  came back matched a model, and so did My shapes.
- Double clicks on Next, Refold, Keep and Delete. Enter held down through a snip. Editing keys in the
  name field. A resize and a right click during a drag. A link opened over the Delete question.
- A 10 mm shape folded by touch, screens of 320 by 568 and 667 by 375, a page served by plain HTTP, and
  site data cleared during play.
