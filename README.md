# One Straight Snip

Fold a sheet until every edge of a drawn shape lies along one line, then cut once and unfold it.
There are twelve shapes, from a kite in two folds to a cottage with a window in six.
Players can draw more, and share them by a link. A half-folded sheet is kept for next time.

It's a web page written in Stet, whose pages are experimental. It has only been tried in Chromium.

    stet run --watch    # serves it at http://127.0.0.1:8080, and needs Node 22.15 or later
    stet prove          # proves the claims
    stet test           # runs the tests, some of them in Chromium
    stet test --scripts # also kills Chromium after a save, stalls storage, races tabs, times a check
    stet release        # writes the site to site/dist

## How to play

- **Fold** by pulling the paper over, or by drawing a crease across it from the mat. The crease
  snaps and turns blue where it lays one line on another. Edges that meet bare paper turn red.
  If one line is left and a cut along it would lose, the words above the mat say so, and any bare
  paper that it would cross is red too.
- **Snip** by dragging along the line. The paper unfolds, and the freed piece is shown beside the
  target and the rest of the sheet. Uncut edges are amber on the target, and strays are red.
- **Hint** aims the next fold from where you are, and **Show me** plays a whole solution.
- With a keyboard, the arrows aim along the lines that snap, and Enter confirms. Only a pointer can
  fold or cut freehand, which no shape needs. The ? button lists the other keys.

## What the brief left open

- The sheet is 200 mm square. A fold turns every layer on one side of a straight crease onto the top.
- A cut is an endless line, however short the drag. One along a crease parts the paper there, and
  one that misses the paper doesn't count.
- To win, the shape itself has to come loose, with the target's outline and any window open, and
  nothing else may be cut, even in the waste. A sliver that runs round the outline isn't the shape.
  A cut is on the outline if it's within 0.8 mm, measured along it and across it.
- So a cut can lose with a clean tally, if a crease almost along the line shaves the shape or leaves
  it hanging by a thread. The line above the mat says which. There's a warning beforehand, though
  nothing need be red.
- Folds can be undone, and a cut can't. After a bad one, a new sheet can be given the same folds.
- After a tap on a button under a verdict, its place takes no other for a second and a quarter, so a
  second tap costs no fold and isn't help. The keys and the rest of the page work meanwhile.
- Each limit is one more than par, the fewest folds that the hints' search found. Par earns gold if
  that sheet had no hint or demonstration, and any other win earns silver. Medals are kept in the
  browser.
- A medal is saved at the snip, in a record of its own for that shape and that color. One that can't
  be read counts as none, and costs no other. What earlier pages saved is still read, and never
  written to.
- From a snip until its verdict, or until the player leaves that sheet, the shelf and the count stay
  as they were, even if another tab wins meanwhile.
- Help carries over to a sheet that's given the same folds. A hint that finds no way isn't help.
  A new sheet forgets help, so a player who has seen the solution can still earn gold on the next.
- The card says when a sheet has had help, and silver comes with its reasons.
- The paper is ready when a cut along one of its lines would win, even if a scrap of the outline is off
  that line by less than the judge forgives. Then the card has 1 line, nothing is red, the words above
  the mat say so, and Hint and the scissors aim along that line alone.
- Hints only try folds that snap, so they miss any way that needs a freehand fold. They also give up on
  paper that has an edge against bare paper by more than 0.8 mm, or more lines that far apart than the
  folds left could halve to one. The judge forgives up to 1.1 mm at a slant, so on rare sheets they
  miss a way by snapped folds, and a drawn shape's par may not be the fewest that can win.
- Of two ways that are as short, hints prefer one that shows no red.

These must always hold:

- A player wins only if the shape itself comes loose from the sheet.
- The page calls the paper ready just when a cut along a line of the folded outline would win.

## Shapes of your own

Places are in millimeters from the sheet's center, with x to the right and y down.

- **Draw your own** opens a flat sheet with a 5 mm grid. The player places the right half's 2 to 8
  corners in order, with x from 0 to 90 and y from -90 to 90, and the page mirrors them. Only the
  first and last may have x = 0. An end that's off that line joins straight across.
- An outline is refused, with the place in red, if it has no area, crosses itself, or has a corner
  less than 4 mm from an edge that doesn't end there.
- After each change, the hints' search looks for a way in up to 7 folds. What it finds is par, and
  the limit is one more. Seeing that isn't help. Only a shape with a way is saved, played or shared.
- **Find a near one** moves one corner the shortest distance that gives a playable shape, up to
  15 mm, and prefers fewer folds in a tie. It can be undone, and any edit stops it.
- A shape is its outline, whatever its name, whichever end it was drawn from, and ignoring corners
  along a straight edge. Its medal belongs to that outline, and isn't counted with the twelve.
- **Save** takes a name of up to 24 characters, or "My shape", and starts play. **My shapes** lists
  the newest first. Saving a listed outline only renames it. Deleting asks first, and keeps the medal.
- **Copy link** gives an address with just the name and the outline. Opening it checks the outline
  afresh, and lists it only when the player wins or presses **Keep**. A listed outline keeps its name.
- After a win, **Next** offers the following one of the twelve. From the Cottage or a drawn shape, it
  offers the first without a medal, or else Draw your own.

What the ticket left open:

- A press on the grid adds a corner after the last, and one on a corner selects it, to drag or
  remove. The arrows and Enter do the same, and the ? button lists the other keys.
- The 4 mm rule covers every corner that's placed, even one along a straight edge. Exactly 4 mm is
  allowed. A corner between the ends can be put on x = 0, and is then marked as the flaw.
- Find a near one also works on an outline that's refused. A tie in both distance and folds goes to
  the earliest corner.
- A drawing that isn't saved is lost on leaving it. The sheet that was being folded waits meanwhile.
- Only the outline is kept, so Edit a copy has its corners from the top down, without any along a
  straight edge. Renaming leaves a shape where it is in the list.
- A name is trimmed, and its characters are counted as Unicode code points.
- A shape that's deleted while it's being played stays on the mat, and Keep or a win lists it again.
- A link looks like `/#shape=0,-60_40,0_0,60&name=Diamond&end`, so no server sees it. Anything else
  after a # is a bad link. A good one stays in the address until another shape is chosen.
- Until the verdict, a drawn shape's card doesn't tell a win from a loss. Opening My shapes skips to it.

These must always hold:

- Every shape that can be played has a solution within its limit that the judge passes.
- A medal shows only on the outline that earned it. No drawing, link or deletion loses or lowers one.
- A link gives the same outline, par and limit wherever it's opened.

## Picking up where you left off

- Each of the twelve, and each of My shapes, keeps its unfinished sheet in the browser. However the
  shape is next chosen, its folds come back at once, and the line above the mat says "Your folds are
  as you left them." Undo takes them off one at a time. Folds that were undone don't come back.
- After a snip or **New sheet**, that shape starts flat, unless it's been folded or refolded since.
  Deleting a shape drops its sheet, and renaming doesn't. A shape that isn't listed keeps nothing.
- The page opens on the shape that was last on the mat, if that has kept folds, and otherwise on the
  first without a medal. A good link opens its own shape. A bad one opens the usual shape, with any
  folds, and says that it's bad.
- Two tabs each go on with the sheet on their mat. If both change one shape's, the later change is kept.
- Until the kept sheets have been read, play goes on and medals count, but nothing replaces a kept
  sheet. If kept folds then come for the shape on the mat, they take the place of any new ones, with
  that same sentence. After a snip, the verdict stays and they wait for next time. A shape that had
  nothing kept keeps its new folds.
- Choosing the shape that's already on the mat changes nothing, even if another tab has folded it.
- A kept sheet that can't be read gives a flat one. If storage is full or refused, sheets last until
  the tab is closed or reloaded.

What the ticket left open:

- Help comes back with the folds, so a reload doesn't turn silver into gold. A sheet with no folds
  isn't kept, so it comes back as a new sheet, without its help.
- Help marks the kept sheet only if that has the same folds. So a hint never replaces what another
  tab has folded since, or brings back what it has cut.
- With several tabs, the shape that was last on the mat is the one last chosen or changed in any.
- **Keep** keeps the folds that are on the mat too. If another tab lists the shape, they're kept from
  the next change.
- A sheet can't be read if any of its folds is one that the player couldn't have made there. None of
  it comes back then. That includes one from an earlier page that's over a drawn shape's limit now.
- If kept folds are waiting behind a verdict, New sheet and Refold don't replace them. A change to the
  sheet that those give does, as any later change would.
- The sentence goes when the player does something with the sheet or the tools, or leaves the shape.
  Opening a dialog or copying a link leaves it.
- The page says when a medal or a shape couldn't be saved, but not a sheet.

These must always hold:

- A sheet comes back with exactly the player's folds, in their order, on the shape they were made on.
- Kept folds are never replaced by an older change, or by one made before they were read.
- No kept sheet, even a damaged one, costs another sheet, a saved shape or a medal.

## The rules, and how they're checked

The *judge* is the code that calls a cut a win or a loss. An *attempt* is one try on one sheet, a
*patch* is a flat part of the paper between creases and cuts, and a *record* is one item that's saved
in the browser.

| Rule | Proved | Only tested |
|-|-|-|
| A fold takes every layer | Each layer's part in front of the crease is mirrored, marked as turned and put on top. Its part behind stays put, and nothing else is left. No corner that's off the crease is lost. | Where an edge meets the crease, trimming the ink, and the order within the flap and the base. |
| The cut passes through every layer | Each layer, however deep, is replaced by one part on each side of the blade that it reaches. A part has a slit just when it has an edge along the blade. | Where an edge meets the blade. |
| Unfolding reverses the folds in exact order | Each fold is added to the end of the list of folds. Unfolding keeps every layer, and carries its corners and its slit back through the folds that turned it, last first. The animation is given those same stages. | That mirroring twice puts a point back, so that the paper ends up where it began. |
| Success is judged from the unfolded pieces | An attempt's paper is its shape's sheet, with just the recorded folds and cut. Its verdict is the judge's, on that paper's pieces and that shape's drawing. Each unfolded patch is in exactly one piece, and the verdict has each piece once. | Which patches hang together. |
| A win frees the shape, and cuts nothing else | The judge passes just when every edge is cut, nothing else is, and the piece that it picks is clear of the sheet's edge and was cut along the whole outline, all to 0.8 mm. Of some points on both sides of the edges, that piece also has to hold just those that are inside the shape. A win never has an uncut edge or a stray hole in its tally. | That those points are enough to tell the shape from a sliver, and that a shape that's loose is the piece that's picked. The measuring: what's within 0.8 mm, what's inside, and what's on the sheet's edge. |
| The paper is ready just when a cut along a line would win | If it's called ready, the judge passes a cut along the line that's named, which is the only one counted, and nothing is marked red. If it isn't, the judge fails the only line, or else each line that has the whole outline within 1.2 mm. | Finding the lines that are that close, and that a cut along any other loses. That the card, the hint and the words above the mat say so, and where the red goes. |
| One cut, and a limit on folds | An attempt never has more folds than its limit. Until it's cut, it takes any fold within the limit that crosses the paper, and any cut that meets it. Then nothing changes it, not even undo or redo, until a new sheet is taken. | That undo and redo bring back the right paper, which controls take a new sheet, and what they say. |
| Help leaves the paper alone | A hint or a demonstration never folds, cuts, undoes, redoes or replaces the player's paper. A demonstration counts as help, and no fold, cut, undo, redo or refold takes help away. | That a hint counts as help, and that help reaches the kept sheet. |
| Medals are earned | A medal is due just when the judge passes the cut, and it's gold just when that took no more than par and no help. The reasons for silver are just those that apply, with the real numbers. Only a snip awards a medal, and only the one that's due. | That a medal that's due is awarded. What the card and the verdict say of it. |
| Only an award saves a medal | Only an award asks for a medal to be saved, and it asks for just that medal, on its own shape. No file but `vault` uses the browser's storage. | That the medal is stored as asked, and that nothing else in `vault` or the storage library changes one. |
| A medal is never lost or lowered | No two different awards share a record, whether their shapes are supplied or drawn, and whatever they're called. Each shape or outline gets the better of its own two records, whatever has become of the others. Joining those with an earlier page's medals keeps the better for each shape. No medal is saved in the browser's local storage, where a crash can undo a save. | Saving and reading: with damaged or older medals, with full, refused or slow storage, in two tabs at once, and when the browser is killed a second after the snip. That deleting a shape leaves its medal, and that each medal is drawn on its own shape. |
| Every shape has a solution within its limit | A puzzle can't be made without one that the judge passes. Every attempt has a puzzle, and takes its limit from that. The twelve are checked as the page is built, and a drawn shape each time that it's opened. A drawn shape's puzzle has just its outline, a par of at most 7, and a limit of one more. | That its limit is the one on the card, that a separate model of folding agrees, and that each solution can be played. That the twelve's can be reached by drags. |
| A shape is its outline | An outline is made from a drawing just when no flaw is found in it. | Finding the flaws, against a plain model. That two drawings of one shape give one outline, and that it's the shape that was drawn. |
| A near one is playable | Any that's found moves one corner by no more than 15 mm, to a shape that can be cut. | That one is found if there is one, and that it's the nearest, with the fewest folds. |
| My shapes | Only Delete removes a shape. The list is ordered by a number, which renaming leaves alone, and a new shape's is no lower than any other's. | That Delete asks first and removes the right shape, the order that's shown, and saving and reading, as for medals. |
| A link gives the same puzzle | The corners and the name in a link read back as they were written. Opening a link asks to save nothing but which shape is on the mat. | That those then give the same outline, name, par and limit, and that a link that's cut short is refused. |
| A sheet comes back as it was left | What's saved of a sheet is just its folds, in order, and its help, under its own shape's key. Saving a flat or a cut one drops that record. Any sheet that's made from a record has just the record's folds, in order, and its help, and is uncut and on the shape that was asked for. | That every change is saved, that the right record is read, and that its numbers read back exactly. That a good sheet is never refused, that Undo works on it, and which shape the page opens on. |
| A kept sheet costs nothing else | No two shapes share a sheet's record, and saving a sheet asks to change only its own. A sheet is only dropped as it's saved flat or cut, or as a shape is saved or deleted. Bringing one back saves nothing, however damaged it is, and never gives more folds than the limit. | That saving or deleting a shape drops only its own sheet. That the page goes on, and keeps the rest, with damaged records, with full, refused or slow storage, in two tabs at once, and when the browser is killed. |
| Kept folds are never replaced by an older change, or by one made before they were read | A sheet's write makes at most one try, at its own record. A change that was held back is only saved if no kept folds were found for its shape. | That nothing writes a change twice, and that changes land in order, in two tabs with full or stalled storage. That every early change is held back, that kept folds are found, and what's on the mat when they come. |

**Where the proofs stop.**

- The rules about warnings, medals and solutions take the judge's word.
- The geometry is in floating point. The claims say which points are mirrored, trimmed and measured,
  but they call the code's own arithmetic, and none of that is proved. It's tested on generated folds
  and cuts, against plain models that follow single points.
- A claim is about calls that return. Nothing proves that the page never panics.
- For the buttons, keys and drags, what's proved is what they can't do. What they do is tested, by
  long random games against a model, which read back the paper and the medals after each move. The
  page tests also check the three `tested claim`s in `game` after each event.
- The claims about saving cover what the page asks `vault` to save. For medals and shapes, they don't
  cover what the storage library then writes, or when, and it retries a failed save along with a later
  one. "No file but `vault`" is a limit in package.stet, which `stet prove` enforces.
- Snapping, the hints' search and all that the page draws or says are tested, and not proved.

**Where saving stops.**

- A medal, a shape or a fold takes a moment to reach the disk, and a crash in that moment loses it.
  A power cut hasn't been tried.
- If storage is full or refused, the page says so at the snip, ahead of the verdict. That medal lasts
  only until the tab is closed or reloaded, unless a later win there can be saved.
- While storage is full, a reload brings back the last sheet that could be saved. A change to a sheet
  that failed isn't tried again. It lasts in its own tab, until another tab changes that sheet.
- Tabs' changes to sheets reach the disk in the order that they were made, by a lock that the browser
  only gives on HTTPS or localhost. On plain HTTP, if two tabs change one shape's sheet while storage
  is stalled, the earlier change can land last.
- A Keep that failed isn't tried again with that shape's folds. The page says that it failed.
- If storage can't be opened as the page loads, the kept sheets show as flat. Each change to a sheet
  tries to read them again, and none is saved until that works.
- The page waits up to a second for its records. Then it opens without them, and when they come it
  moves to its usual shape. A player who has chosen one, followed a link or begun to aim or draw
  stays, as does one who has folded, cut or had help. A shape that's saved meanwhile is only written
  once the list has been read.
- A page from before the records, even one that's still open, doesn't see the medals in them.

**How long the searches take.** While a player draws, they run as Wasm in a worker. The slowest drawing
that's known was checked in 0.3 s on a 4-core server, and finding that another has no near one took 14 s,
where the letter T takes 0.2 s. No phone has been timed. A link, and a drawing whose worker can't be
loaded, are checked on the page's own thread, which that slowest one holds up for about a second.
So is a drawn shape that the page opens on, which adds up to a second for one with seven folds.

## The code

It's all in site/src.

| | |
|-|-|
| Paper | `geometry`, `polygon`, `layer`, `paper`, `pieces`, `verdict` |
| The game's rules | `ink`, `snapping`, `drag`, `solver`, `puzzle`, `shapes`, `target`, `attempt`, `session`, `sheets`, `medals` |
| Drawn shapes' rules | `grid`, `flaws`, `outline`, `design`, `searches`, `names`, `listings`, `links` |
| Working out pictures | `camera`, `film`, `paths` |
| State | `game`, `hand`, `help`, `keys`, `projector`, `progress`, `coach`, `studio`, `pencil`, `collection`, `sharing`, `drawer`, `vault` |
| Views | `app`, `mat`, `pile`, `aiming`, `footage`, `outcome`, `card`, `shelf`, `toolbar`, `lessons`, `easel`, `gallery` |

To add a shape, give it a row and a drawing in `shapes`. The build finds its solution, or fails.

The page uses Stet's look, icons, dialog, tooltips, shortcuts and extra/undo. It leaves
extra/zoomable and extra/gestures, since a drag here folds the paper or moves a corner, and the
view frames it by itself. It leaves toasts, since the line above the mat already says what happened,
and extra/data_table, since My shapes is a list of pictures in one fixed order.
