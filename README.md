# One Straight Snip

This is a puzzle about cutting a shape out of paper with a single straight cut. You fold the sheet
until every edge of the shape lies along one line, snip once, and watch the paper unfold. There are
twelve shapes, from a kite in two folds to a cottage with a window in six. You can also draw your own,
and share them by a link.

## Starting it

The game is a web page written in Stet, and has no server of its own. With Stet and Node 22.15 or
later, run this in the project's folder, and open http://127.0.0.1:8080.

    stet run --watch

## A first game

The page opens on the Kite. The card beside the mat shows "0 of 3" folds, and 4 lines to cut.

| What you do | What the words above the mat then say |
|-|-|
| Open the page. | Pull the paper over to lay one line on another, or draw a crease in from the mat. |
| Press the right arrow, to aim a fold down the middle. | Line on line: that leaves 2 lines to cut. |
| Press Enter, to make it. | There are 2 lines to cut. Fold them into one. |
| Press the right arrow. | Line on line: that leaves 1 line to cut. |
| Press Enter. | Every edge is on one line. Drag the scissors along it! |
| Press the right arrow, to aim the scissors. | Right on the line. |
| Press Enter, and watch the paper unfold. | One straight snip, and it's free! |

The page now shows your kite beside the target and the rest of the sheet. You've won Gold, with 0 of 4
uncut edges and 2 pieces, and **Next: House** goes on to the next shape.

You can do the same with a pointer, by pulling the paper over and then dragging along the line. Only a
pointer can fold or cut freehand, which no shape needs. The ? button lists the other keys.

## The rules

The sheet is 200 mm square. Places are in millimeters from its center, with x to the right and y down.
The *judge* is the code that calls a cut a win or a loss.

### What must always hold

- You win only if the shape itself comes loose from the sheet.
- The page calls the paper ready just when a cut along a line of the folded outline would win.
- Every shape that can be played has a solution within its limit that the judge passes.
- A medal shows only on the outline that earned it. No drawing, link or deletion loses or lowers one.
- A link gives the same outline, par and limit wherever it's opened.
- A sheet comes back with exactly your folds, in their order, on the shape that they were made on.
- Kept folds are never replaced by an older change, or by one made before they were read.
- No kept sheet, even a damaged one, costs another sheet, a saved shape or a medal.

### Folding and cutting

- A fold turns every layer on one side of a straight crease onto the top. The crease snaps and turns
  blue where it lays one line on another, and edges that meet bare paper turn red.
- *Par* is the fewest folds that the hints' search found for a shape, and its limit is one more.
- When the paper is ready, the card has 1 line, nothing is red, the words above the mat say so, and
  Hint and the scissors aim along that line alone. A scrap of outline may be off it by as much as the
  judge forgives.
- If one line is left and a cut along it would lose, the words warn you, and any bare paper that it
  would cross is red.
- A cut is an endless line, however short the drag. One along a crease parts the paper there, and one
  that misses the paper doesn't count.
- Folds can be undone, and a cut can't. After a bad one, **Refold** gives a new sheet the same folds.

### Winning

- The freed piece has to have the target's outline, with any window open, and nothing else may be cut,
  even in the waste. A cut is on the outline if it's within 0.8 mm, measured along it and across it.
- A sliver that falls off beside the shape, all within that 0.8 mm, doesn't spoil a win. It only adds
  to the count of pieces. But a sliver that runs round the outline doesn't count as the shape.
- The verdict shows uncut edges in amber and stray cuts in red. A cut can lose with neither, if a
  crease almost along the line shaves the shape or leaves it hanging by a thread. The words say which.
- After a win, **Next** offers the following one of the twelve. From the Cottage or a drawn shape, it
  offers the first without a medal, or else Draw your own.
- After a tap on a button under a verdict, its place takes no other for a second and a quarter, so a
  second tap costs no fold and isn't help. The keys and the rest of the page work meanwhile.

### Help and medals

- **Hint** aims the next fold from where you are, and of two ways that are as short, it prefers one
  that shows no red. **Show me** plays a whole solution. Both count as help, unless the hint finds no
  way, and the card says when a sheet has had help.
- Help stays with the folds, through Refold or a reload. A new sheet forgets it, so you can still earn
  gold after seeing the solution.
- A win within par and with no help earns gold. Any other earns silver, and the page gives the reasons.
- A medal is saved at the snip. Until the verdict, or until you leave that sheet, the page doesn't give
  the result away, and the medals on show stay as they were, even if another tab wins meanwhile. Opening
  My shapes skips to the verdict.
- Each medal is saved by itself, so one that can't be read counts as none, and costs no other. Medals
  that earlier versions saved are still read, and never written to.

### Drawing a shape

- **Draw your own** opens a sheet with a 5 mm grid, while the one that you were folding waits. You place
  the right half's 2 to 8 corners in order, with x from 0 to 90 and y from -90 to 90, and the page
  mirrors them. An end that's off the middle line joins straight across.
- A press on the grid adds a corner after the last, and one on a corner selects it, to drag or remove.
  The arrows and Enter do the same.
- An outline is refused, with the place in red, if it has no area, crosses itself, or has a corner other
  than the first and last on the middle line. So is one in which any corner, even along a straight
  edge, is less than 4 mm from an edge that doesn't end there.
- After each change, the page looks for a way in up to 7 folds, and seeing the answer isn't help. Only
  a shape with a way is saved, played or shared.
- **Find a near one** moves one corner the shortest distance that gives a playable shape, up to 15 mm,
  even if the outline was refused. A tie goes to fewer folds, and then to the earliest corner. It can
  be undone, and any edit stops it.
- **Save** lists the shape and starts play. Its name is trimmed, may have up to 24 Unicode code points,
  and is "My shape" if it's left blank. A drawing that isn't saved is lost when you leave it.

### My shapes and links

- A shape is its outline, whatever its name, whichever end it was drawn from, and ignoring corners along
  a straight edge. So **Edit a copy** has its corners from the top down, without those. Its medal isn't
  counted with the twelve.
- **My shapes** lists the newest first. Saving a listed outline only renames it, and leaves it in its
  place. Deleting asks first, and a shape that's being played stays on the mat.
- **Copy link** gives an address such as `/#shape=0,-60_40,0_0,60&name=Diamond&end`, whose name and
  outline no server sees. Opening it checks the outline afresh, and it stays in the address until
  another shape is chosen. Anything else after a # is a bad link.
- A shape that isn't listed, or has been deleted, goes on the list when you win it or press **Keep**.
  One that's listed keeps its name.

### Kept sheets

- Each of the twelve, and each of My shapes, keeps its unfinished sheet in the browser. However you next
  turn to that shape, its folds come back at once, and Undo takes them off one at a time. Folds that
  were undone don't come back.
- The words then say "Your folds are as you left them." They stay until you use the sheet or the tools,
  or leave the shape, so opening a dialog or copying a link leaves them.
- Nothing is kept of a sheet that's flat or cut, not even its help, so after a snip or **New sheet** the
  shape starts flat. Deleting a shape drops its sheet, and renaming doesn't.
- A shape that isn't listed keeps nothing. Keep saves the folds on the mat along with it, and if another
  tab lists it, they're kept from the next change.
- A kept sheet gives a flat one if it can't be read, or has any fold that you couldn't make there now,
  such as one over the limit.
- The page opens on the shape that was last chosen or changed in any tab, if that has kept folds, and
  otherwise on the first without a medal. A good link opens its own shape. A bad one says that it's bad,
  over the usual shape and its folds.
- Each tab goes on with the sheet on its mat, and if two change one shape's, the later change is kept.
  Help marks the kept sheet only if that has the same folds, so it undoes nothing from another tab.
- Clicking the shape that's already on the mat changes nothing. It doesn't fetch another tab's folds, or
  count as choosing that shape.

### When storage is slow or full

- The page waits up to a second for what's kept, and then opens without it. When that comes, it moves
  to its usual shape, unless you've chosen one, followed a link, had help, or begun to aim, fold, cut
  or draw.
- Meanwhile play goes on and medals count, while new shapes and folds wait to be saved. If kept folds
  then come for the shape on the mat, they take the place of yours, with the usual words. A shape that
  had nothing kept keeps your new folds.
- If you've snipped by then, the verdict stays and the kept folds wait for next time. New sheet and
  Refold don't replace them, but your next change does.
- If storage can't be opened, the kept sheets show as flat. Each change to a sheet tries to read them
  again, and none is saved until that works.
- If storage is full or refused, what you do lasts until the tab is closed or reloaded. The page says
  when a shape couldn't be saved, or a medal, which it does ahead of the verdict. That medal is saved
  with the next win that can be.
- The page doesn't say when a sheet couldn't be saved. But while a change to one is unsaved, the browser
  asks before the tab is closed or reloaded. It stops once that change, or a later one to the same
  sheet, is saved.
- A change to a sheet that failed isn't tried again. It lasts in its own tab until another tab changes
  that sheet, and a reload brings back the last one that could be saved.

## What's proved

These hold for every input.

- **Folding.** A fold mirrors the part of every layer on one side of the crease onto the top, leaves the
  rest in place, and loses no corner that's off the crease. A sheet never has more folds than its limit,
  and takes any fold within it that crosses the paper.
- **Cutting.** A sheet takes any one cut that meets it, and then nothing changes it until a new one is
  taken. The cut parts every layer that it reaches, and leaves a slit just where a part has an edge
  along the blade.
- **Unfolding.** Every layer is carried back through its folds, last first, and the animation is given
  those same stages. The verdict is on the pieces that your folds and your cut make of that shape's
  sheet, with no paper lost or counted twice.
- **Winning.** The judge passes a cut just when, to 0.8 mm, every edge is cut, nothing else is, and the
  piece that it picks is clear of the sheet's edge and cut all round. Of some sample points on both
  sides of the edges, that piece also has to hold just those inside the shape. A win never has an
  uncut edge or a stray hole.
- **Ready paper.** If it's found ready, a cut along its one line wins, and no red is marked. If it
  isn't, a cut loses along the only line, or along any that has the whole outline within 1.2 mm.
- **Help.** Hint and Show me never change your paper, and Show me counts as help. No fold, cut, Undo,
  Redo or Refold takes help away.
- **Medals.** One is due just when the judge passes the cut, and it's gold just when that took no more
  than par and no help. Silver's reasons are just those that apply. Only a snip saves a medal, and only
  the one that's due. No two are saved in the same place, or in local storage, where a crash can undo
  a save. A shape has the best of its own, whatever has become of the others.
- **Solutions.** No shape can be played unless the judge has passed a solution within its limit. That's
  checked for the twelve as the page is built, and for a drawn shape each time that it's opened.
- **Drawing.** A drawing is accepted just when no flaw is found in it. A drawn shape is played with just
  its outline, a par of at most 7, and a limit of one more. Any near one that's found moves one corner
  by no more than 15 mm, to a shape that can be cut.
- **My shapes and links.** Only Delete removes a shape. Renaming keeps the number that orders the list,
  and a new shape's is no lower than any other's. A link's corners and name read back as they were
  written, and opening it saves nothing but which shape is on the mat.
- **Saving a sheet.** Just its folds, in order, and its help are saved, by at most one try at a place
  that no other shape shares. It's only dropped when it's flat or cut, or as a shape is saved or deleted.
  A change that was held back until the sheets were read is only saved if no kept folds were found.
- **Bringing one back.** It has just the saved folds and help, and is uncut, within its limit and on the
  shape that was asked for. Nothing is saved by that, however damaged it is.

## What's only tested

The rest has been tried on chosen and generated cases, and in long random games against a model.

- The geometry is in floating point, and none of its arithmetic is proved. So tests check where edges
  meet a crease or the blade, how the layers lie, that the paper unfolds to where it began, and which
  parts hang together.
- They check the judge's measuring, that it picks the right piece, that its sample points tell a shape
  from a sliver, and that its reason for a loss is true. The proofs about ready paper, medals and
  solutions all take the judge's word.
- They check snapping, the hints, the finding of flaws and of the nearest playable shape, and that each
  solution can be played. They check that two drawings of one shape give one outline, that a link gives
  the same par and limit, and that one that's cut short is refused.
- They check what the controls do, and all that the page draws or says. That includes Undo and Redo,
  that a hint counts as help, that a medal that's due is awarded and shown on its own shape, and that
  Delete asks first and takes only that shape and its sheet. Nothing proves that the page never panics.
- The proofs about saving cover what the page asks for, and that only one file of the code uses storage.
  Tests check that each change is saved once and in order, or held back if it's early, and that a good
  sheet is found and comes back exactly. They try damaged data, storage that's full, refused or slow,
  two tabs at once, and a browser that's killed a second after a save.

## Known limits

- Stet's pages are experimental. This one has only been tried in Chromium, and no phone has been timed.
- Hints only try folds that snap. They also give up on paper that has an edge against bare paper by more
  than 0.8 mm, or more lines that far apart than the folds left could halve to one. The judge forgives
  up to 1.1 mm at a slant, so on rare sheets they miss a way by snapped folds too, and a drawn shape's
  par may not be the fewest that can win.
- A medal, a shape or a fold takes a moment to reach the disk, and a crash in that moment loses it.
  A power cut hasn't been tried.
- Tabs save sheets in order by a lock that browsers only give on HTTPS or localhost. On plain HTTP, if
  two tabs change one shape's sheet while storage is stalled, the earlier change can land last.
- A Keep that failed isn't tried again with that shape's folds, and its button has gone. The browser asks
  before you leave, but a reload loses the shape, unless a later change to the list was saved.
- An early version of the page, even one that's still open, doesn't see the medals that this one saves.
- On a 4-core server, the slowest known drawing was checked in 0.3 s. Finding that another has no near
  one took 14 s, where the letter T takes 0.2 s. With 269 shapes listed, the page loaded in half a second.
- Those searches run in the background while you draw. For a link, a drawn shape that the page opens on,
  or a drawing whose background worker can't be loaded, they can hold the page up for about a second.

## Working on the code

    stet prove          # proves the claims
    stet test           # runs the tests, some of them in Chromium
    stet test --scripts # also kills Chromium after a save, stalls storage, races tabs, times a check
    stet release        # writes the site to site/dist

The code is in site/src, with each file's tests beside it. They share `fixtures`, `drawings` and `player`.

| Subject | Files |
|-|-|
| Paper | `geometry`, `polygon`, `layer`, `paper`, `pieces`, `verdict` |
| The game's rules | `ink`, `snapping`, `drag`, `solver`, `puzzle`, `shapes`, `target`, `attempt`, `session`, `sheets`, `medals`, `legacy` |
| Drawn shapes' rules | `grid`, `flaws`, `outline`, `design`, `searches`, `names`, `listings`, `links` |
| Working out pictures | `camera`, `film`, `paths` |
| State | `game`, `hand`, `help`, `keys`, `projector`, `coach`, `studio`, `pencil`, `sharing` |
| Saving | `progress`, `collection`, `kept_sheets`, `sheet_files`, `reading`, `vault` |
| Views | `app`, `mat`, `pile`, `aiming`, `footage`, `outcome`, `card`, `shelf`, `toolbar`, `lessons`, `easel`, `gallery` |

To follow a sheet to the disk, start at `fate_of` in `kept_sheets`, which decides what's written. Then
`sheet_files` queues the write, and `vault` makes it. To add a shape, give it a row and a drawing in
`shapes`, and the build finds its solution or fails.

The page uses Stet's look, icons, dialog, tooltips, shortcuts and extra/undo. It leaves extra/zoomable
and extra/gestures, since a drag here folds the paper or moves a corner, and the view frames it by
itself. It leaves toasts, since the words above the mat already say what happened, and extra/data_table,
since My shapes is a list of pictures in one fixed order.
