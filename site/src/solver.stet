// Searches for folds that line the outline up, from wherever the player has got to.
import ./geometry { Line }
import ./ink { Track, blur, clashes_of, is_lined_up, tracks_of }
import ./paper { Paper }
import ./polygon { Polygon }
import ./snapping { guides_of }
import ./verdict { tolerance }

// As few creases as it can find that leave the paper ready to cut, or none. It only tries the
// folds that a drag would snap to, so finding none doesn't show that there's no way.
pub fn solve(paper: Paper, drawing: [Polygon], folds_left: Int) -> List<Line>? {
  for depth in 0..=folds_left {
    creases = search(paper, drawing, depth, tolerance) else continue

    // A way that shows no red is easier to follow, if one is as short.
    return search(paper, drawing, depth, blur) else creases
  }

  none
}

// It gives up on paper whose ink is out of place by more than `slack`.
fn search(paper: Paper, drawing: [Polygon], folds_left: Int, slack: F64) -> List<Line>? {
  if is_lined_up(paper, drawing) { return some([]) }

  // At best, a fold halves the number of tracks.
  if folds_left == 0 or count_apart(tracks_of(paper), slack) > 2.pow(folds_left) { return none }
  if not clashes_of(paper, margin: slack).is_empty() { return none }
  for guide in guides_of(paper) {
    folded = (copy paper).folded(guide.crease)
    if search(folded, drawing, folds_left - 1, slack) is some(rest) { return [guide.crease] + rest }
  }

  none
}

// A track isn't counted if a cut along an earlier one would do for it.
fn count_apart(tracks: [Track], slack: F64) -> Int {
  var count = 0
  for i, track in tracks {
    is_near = tracks[..i].any(other => track.strokes.all(it => it.lies_along(other.line, slack)))
    if not is_near { count += 1 }
  }

  count
}
