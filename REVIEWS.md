# Reviews

## 2027-01-09, after "Pick up where I left off"

One bug was found, and four gaps are left for the owner to decide. All were seen on the built page,
in Chromium. Places are in millimeters from the sheet's center, with y down.

### Bug: a small drawn shape wins a medal while it's still attached to the sheet

**Input.**

1. Open `/#shape=0,-30_30,0&name=Roof&end`, a triangle 60 mm wide. Drawing it gives the same.
2. Press the right arrow and Enter, twice. That leaves one line, from (0, -30) to (30, 0).
3. Press Fold, and draw a crease almost along that line, from (-8, -38.15) to (44.7, 15.5). In a
   viewport of 1280 by 813, that's a drag from pixel (230, 425) to (400, 598). The crease has the
   normal (-0.7132641072219613, 0.7008953654782278) and the offset -21.027703565810334.
4. Press the right arrow and Enter, to snip along the line.

**The right answer** is a loss, with a warning before the snip. The cut frees only a sliver that runs
round the outline, and the triangle still hangs on the sheet by its tip. SPEC.md says that success is
judged from the unfolded pieces, and README.md that a shape left "hanging by a thread" loses.

**What the page did.** It said "Every edge is on one line. Drag the scissors along it!", and then
"One straight snip, and it's free!", with Silver, 0 of 3 uncut edges and 2 pieces. "Your shape" showed
the hollow sliver, and "The rest of the sheet" had the whole pink triangle still in it. The silver
medal was there after a reload.

**How often.** It's rare: 2 of 972 drags within four pixels of that line did it. Running the rules
alone, five such folds on each of 5,601 generated shapes gave it on 75, with areas up to 1,800 mm².
It wasn't seen on the twelve, or in the page's own solutions to 17,131 generated shapes.

### For the owner to decide

The first three lose folds with no warning. README.md has all four, under "Where saving stops".

1. **A save that failed can later replace newer folds.** With storage full, fold the Fox once. Free
   some room, and fold the Fox five times in a second tab. Now fold the Kite in the first tab. The
   Fox comes back with "1 of 7". The ticket says that the later change is kept, and that no kept sheet
   costs another, so this breaks it as it's written.
2. **A fold made before storage is read replaces the kept sheet.** Keep five folds on the Fox, stall
   storage for over a second, and open the page. The Fox looks flat, with the usual words, and one
   fold on it leaves "1 of 7" for good.
3. **So does a fold made after a read that failed.** With those five folds kept, make opening the
   database fail as the page loads, and then let it work. Three seconds later the Fox was still flat,
   nothing said why, and one fold replaced the five. The failure was simulated.
4. **On full storage, a sheet that was thrown away can come back.** Keep a fold on the Gem, and fill
   storage. Fold the House, press New sheet on the Gem, and reload. The Gem has "1 of 4" again.
   Without the House's fold, it starts flat.

### What else was tried, with nothing found

- 900 random drags, keys, undos, changes of shape and reloads. All 267 sheets that were looked at
  again were drawn exactly as they'd been left.
- Eighteen kinds of damage to one kept sheet, such as wrong types, deep nesting, huge numbers and
  300,000 folds. None cost another sheet, a shape or a medal.
- A tab that was frozen, or left and returned to, while another folded. Refused storage. Back and
  Forward over a link, a bad link in an open tab, odd names in a link, and keys behind a dialog.
- Reloading just after a fold. From 20 ms on it was always kept. A scripted reload or close in the
  same instant sometimes lost it.
- On the rules alone: hints after stray folds on over 100,000 generated shapes, none of which was
  slow, and solutions with either side turned over, which all still won in par.
- Three planted slips, which the claims all refused: a write as a sheet is brought back, a link that
  lists its shape, and a demonstration that replaces the sheet.
