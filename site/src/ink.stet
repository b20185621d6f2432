// The outline as it's seen through the folded layers.
import ./geometry { Line, Segment, uncovered }
import ./paper { Paper }
import ./pieces { pieces_of }
import ./polygon { Polygon }
import ./verdict { clear_of_outline, judge, judge_cut, tolerance }

// Ink that's this close together counts as one line. It's well inside what the judge allows.
pub const blur = tolerance / 2.0

// A line along which some of the outline lies, and the separate stretches of it that have ink.
pub data Track { line: Line, strokes: List<Segment> }

// The fewer tracks there are, the nearer the paper is to being ready. One cut can follow just one.
pub fn tracks_of(paper: Paper) -> List<Track> {
  var tracks = List<Track>()

  // The longest edges go first, since they fix a line's direction best.
  for edge in paper.ink().sorted_by(edge => -edge.length()) {
    if tracks.find_where(track => edge.lies_along(track.line, blur)) is some(index) {
      tracks[index].strokes.push(edge)
    } else if edge.line() is some(line) {
      tracks.push(Track { line, strokes: [edge] })
    }
  }

  tracks.map(track => Track { line: track.line, strokes: merged(track.strokes, track.line) })
}

// Joins the edges along a line wherever they overlap or touch.
fn merged(edges: [Segment], line: Line) -> List<Segment> {
  (origin, direction) = (line.normal * line.offset, line.direction())
  ends = edges.map(edge => (direction.dot(edge.from), direction.dot(edge.to)))
  var spans = List<(F64, F64)>()
  for (start, end) in ends.map(((a, b)) => (min(a, b), max(a, b))).sorted_by(span => span.0) {
    if spans.last() is some((first, last)) and start <= last + blur {
      spans[spans.size - 1] = (first, max(last, end))
    } else {
      spans.push((start, end))
    }
  }

  spans.map(((start, end)) => Segment {
    from: origin + direction * start,
    to: origin + direction * end,
  })
}

pub fn strokes_of(paper: Paper) -> List<Segment> {
  tracks_of(paper).flat_map(track => track.strokes)
}

// The stretches of outline that have bare paper above or below them. Layers never part again, so
// no later fold can mend these.
pub fn clashes_of(paper: Paper, margin: F64 = blur) -> List<Segment> {
  strokes = strokes_of(paper)
  var clashes = List<Segment>()
  for layer in paper.layers {
    fences = layer.outline.fences()
    bare = uncovered(strokes.filter_map(stroke => stroke.inside(fences)), layer.ink, margin)
    clashes.append(uncovered(bare, clashes, blur))
  }

  clashes
}

// What a cut along the outline would come to. `bare` is where it would cut paper that has no ink.
pub type Prospect = too_soon | wins(Track) | loses(bare: List<Segment>)

// Ink can be a little off its line, and a second line can be too short or too close to matter. So
// only the judge can tell.
pub fn prospect_of(paper: Paper, drawing: [Polygon]) -> Prospect {
  spec all = tracks_of(paper)
  claim if result is :wins(ready) {
    (any track in all { identical(track, ready) }) and would_win(paper, ready.line, drawing)
  } else {
    every track in all {
      if all.size == 1 or has_all_ink_near(paper, track.line) {
        not would_win(paper, track.line, drawing)
      }
    }
  }

  claim (result is :loses(_)) == (all.size == 1 and result is not :wins(_))

  tracks = tracks_of(paper)
  is_one_line = tracks.size == 1
  for tried, track in tracks {
    invariant if is_one_line { tried == 0 }

    if not is_one_line and not has_all_ink_near(paper, track.line) { continue }
    verdict = judge_cut(copy paper, track.line, drawing)
    if verdict.is_success() { return :wins(track) }
    if is_one_line {
      return :loses(
        merged(verdict.strays.map(stray => place_in_pile(stray, paper.folds)), track.line)
      )
    }
  }

  :too_soon
}

spec fn would_win(paper: Paper, blade: Line, drawing: [Polygon]) -> Bool {
  judge(pieces_of(paper.cut(blade)), drawing).is_success()
}

// Folding never moves two points apart, so a cut along any other line leaves some edge uncut. That
// spares the judge, which is too slow to ask about every line while the paper is pulled.
fn has_all_ink_near(paper: Paper, line: Line) -> Bool {
  paper.layers.all(layer => layer.ink.all(edge => edge.lies_along(line, clear_of_outline)))
}

pub fn is_lined_up(paper: Paper, drawing: [Polygon]) -> Bool {
  prospect_of(paper, drawing) is :wins(_)
}

// The lines that are left to cut. Paper that's ready has just the one that wins.
pub fn Prospect.tracks_on(self, paper: Paper) -> List<Track> {
  claim if self is :wins(ready) { result is [only] and identical(only, ready) }

  if self is :wins(track) { [track] } else { tracks_of(paper) }
}

// What's marked in red.
pub fn Prospect.warnings_on(self, paper: Paper) -> List<Segment> {
  claim if self is :wins(_) { result.is_empty() }

  match self {
    :too_soon => clashes_of(paper)
    :wins(_) => []
    :loses(bare) => clashes_of(paper) + bare
  }
}

// Where a slit in the flat sheet lies in the pile. It's all in one layer, so no crease crosses it.
fn place_in_pile(slit: Segment, folds: [Line]) -> Segment {
  var moved = slit
  for crease in folds {
    if crease.side(moved.middle()) > 0.0 { moved = moved.mirrored(crease) }
  }

  moved
}
