// Searches for folds that line the outline up, from wherever the player has got to.
import ./geometry { Line }
import ./ink { clashes_of, is_lined_up, tracks_of }
import ./paper { Paper }
import ./polygon { Polygon }
import ./snapping { guides_of }

// As few creases as it can find that leave the paper ready to cut, or none. It only tries the
// folds that a drag would snap to, so finding none doesn't show that there's no way.
pub fn solve(paper: Paper, drawing: [Polygon], folds_left: Int) -> List<Line>? {
  for depth in 0..=folds_left {
    if search(paper, drawing, depth) is some(creases) { return creases }
  }

  none
}

fn search(paper: Paper, drawing: [Polygon], folds_left: Int) -> List<Line>? {
  if is_lined_up(paper, drawing) { return some([]) }

  // At best, a fold halves the number of tracks.
  if folds_left == 0 or tracks_of(paper).size > 2.pow(folds_left) { return none }
  if not clashes_of(paper).is_empty() { return none }
  for guide in guides_of(paper) {
    folded = (copy paper).folded(guide.crease)
    if search(folded, drawing, folds_left - 1) is some(rest) { return [guide.crease] + rest }
  }

  none
}
