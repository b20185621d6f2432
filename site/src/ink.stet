// The outline as it's seen through the folded layers.
import ./geometry { Line, Segment, uncovered }
import ./paper { Paper }
import ./pieces { pieces_of }
import ./polygon { Polygon }
import ./verdict { judge, tolerance }

// Ink that's this close together counts as one line. It's well inside what the judge allows.
pub const blur = tolerance / 2.0

// A line along which some of the outline lies, and the separate stretches of it that have ink.
pub data Track { line: Line, strokes: List<Segment> }

// The fewer tracks there are, the nearer the paper is to being ready. One cut can follow just one.
pub fn tracks_of(paper: Paper) -> List<Track> {
  var tracks = List<Track>()

  // The longest edges go first, since they fix a line's direction best.
  for edge in paper.ink().sorted_by(edge => -edge.length()) {
    if tracks.find_where(track => edge.lies_along(track.line, blur)) is some(index) {
      tracks[index].strokes.push(edge)
    } else if edge.line() is some(line) {
      tracks.push(Track { line, strokes: [edge] })
    }
  }

  tracks.map(track => Track { line: track.line, strokes: merged(track.strokes, track.line) })
}

// Joins the edges along a line wherever they overlap or touch.
fn merged(edges: [Segment], line: Line) -> List<Segment> {
  (origin, direction) = (line.normal * line.offset, line.direction())
  ends = edges.map(edge => (direction.dot(edge.from), direction.dot(edge.to)))
  var spans = List<(F64, F64)>()
  for (start, end) in ends.map(((a, b)) => (min(a, b), max(a, b))).sorted_by(span => span.0) {
    if spans.last() is some((first, last)) and start <= last + blur {
      spans[spans.size - 1] = (first, max(last, end))
    } else {
      spans.push((start, end))
    }
  }

  spans.map(((start, end)) => Segment {
    from: origin + direction * start,
    to: origin + direction * end,
  })
}

pub fn strokes_of(paper: Paper) -> List<Segment> {
  tracks_of(paper).flat_map(track => track.strokes)
}

// The stretches of outline that have bare paper above or below them. Layers never part again, so
// no later fold can mend these.
pub fn clashes_of(paper: Paper) -> List<Segment> {
  strokes = strokes_of(paper)
  var clashes = List<Segment>()
  for layer in paper.layers {
    fences = layer.outline.fences()
    bare = uncovered(strokes.filter_map(stroke => stroke.inside(fences)), layer.ink, blur)
    clashes.append(uncovered(bare, clashes, blur))
  }

  clashes
}

// What a cut along the outline would come to. `bare` is where it would cut paper that has no ink.
pub type Prospect = too_soon | wins | loses(bare: List<Segment>)

// Ink can be a little off its line, so only the judge can tell.
pub fn prospect_of(paper: Paper, drawing: [Polygon]) -> Prospect {
  claim (result is :too_soon) == (tracks_of(paper).size != 1)
  claim if tracks_of(paper) is [only] {
    (result is :wins) == judge(pieces_of(paper.cut(only.line)), drawing).is_success()
  }

  [track] = tracks_of(paper) else return :too_soon
  verdict = judge(pieces_of(paper.cut(track.line)), drawing)
  if verdict.is_success() { return :wins }
  :loses(merged(verdict.strays.map(stray => refolded(stray, paper.folds)), track.line))
}

pub fn is_lined_up(paper: Paper, drawing: [Polygon]) -> Bool {
  prospect_of(paper, drawing) is :wins
}

// Where a slit in the flat sheet lies in the pile. It's all in one layer, so no crease crosses it.
fn refolded(slit: Segment, folds: [Line]) -> Segment {
  var moved = slit
  for crease in folds {
    if crease.side(moved.middle()) > 0.0 { moved = moved.mirrored(crease) }
  }

  moved
}
