# One Straight Snip

Fold a sheet until every edge of a drawn shape lies along one line, then cut once and unfold it.
There are twelve shapes, from a kite in two folds to a cottage with a window in six.

It's a web page written in Stet, whose pages are experimental. It has only been tried in Chromium.

    stet run --watch    # serves it at http://127.0.0.1:8080, and needs Node 22.15 or later
    stet prove          # proves the claims
    stet test           # runs the tests, some of them in Chromium
    stet release        # writes the site to site/dist

## How to play

- **Fold** by pulling the paper over, or by drawing a crease across it from the mat. The crease
  snaps and turns blue where it lays one line on another. Edges that meet bare paper turn red.
- **Snip** by dragging along the line. The paper unfolds, and the freed piece is shown beside the
  target and the rest of the sheet. Uncut edges are amber on the target, and strays are red.
- **Hint** aims the next fold from where you are, and **Show me** plays a whole solution.
- With a keyboard, the arrows aim and Enter confirms. The ? button lists the other keys.

## What the brief left open

- The sheet is 200 mm square. A fold turns every layer on one side of a straight crease onto the top.
- A cut is an endless line, however short the drag. One along a crease parts the paper there, and
  one that misses the paper doesn't count.
- To win, one piece has to have the target's outline, and nothing else may be cut, even in the
  waste. A cut is on the outline if it's within 0.8 mm, measured along it and across it.
- Folds can be undone, and a cut can't. After a bad one, a new sheet can be given the same folds.
- Each limit is one more than par, the fewest folds that the hints' search found. Par earns gold if
  that sheet had no hint or demonstration, and any other win earns silver. Medals are kept in the
  browser, and a half-folded sheet isn't.
- The search only tries folds that snap, so it may give up where a freehand fold would still work.

## The rules, and how they're checked

| Rule | Proved | Only tested |
|-|-|-|
| The cut passes through every layer | Each layer, however deep, is replaced by its parts on the sides of the blade that it reaches, and nothing else is left. | Working out those parts. |
| Unfolding reverses the folds in exact order | Each fold is added to the end of the record. Unfolding takes them off one at a time, last first, and mirrors just the layers that are marked as turned by that fold. The animation has the same order. | That the marks are right, and that the paper ends up where it began. |
| Success is judged from the unfolded pieces | The judge picks one of the pieces that it's given, and never passes one that hangs on the sheet's edge. A medal is due just when the judge passes the cut. | Finding the pieces, and measuring them against the outline. |
| One cut, and a limit on folds | An attempt never has more folds than its limit, and takes no fold or cut after its cut. | That the controls say so. |
| Every shape has a solution within its limit | A puzzle can't be made without one that the judge passes. That's checked for each shape as the page is built. | That a separate model of folding agrees, and that each fold can be reached by a drag. |
| A medal is never lost | An award never turns gold into silver, or changes another shape's medal. | Saving them. |

The geometry is in floating point, and none of its arithmetic is proved. It's tested on generated
folds and cuts, against a plain model that follows single points. Snapping, hints and all that the
page draws are tested too, and not proved.

## The code

It's all in site/src.

| | |
|-|-|
| Paper | `geometry`, `polygon`, `layer`, `paper`, `pieces`, `verdict` |
| The game's rules | `ink`, `snapping`, `drag`, `solver`, `puzzle`, `shapes`, `attempt`, `medals` |
| Working out pictures | `camera`, `film`, `paths` |
| State | `game`, `hand`, `helper`, `keys`, `projector`, `progress`, `coach` |
| Views | `app`, `mat`, `pile`, `aiming`, `footage`, `outcome`, `card`, `shelf`, `toolbar`, `lessons` |

To add a shape, give it a row and a drawing in `shapes`. The build finds its solution, or fails.

The page uses Stet's look, icons, dialog, tooltips, shortcuts and extra/undo. It leaves
extra/zoomable and extra/gestures, since a drag here folds the paper and the view frames it by
itself, and toasts, since the line above the mat already says what happened.
