import ./geometry { heading, total_length }
import ./helpers { below, box, right_of }

fn drawing() -> List<Polygon> { [box(-40, -40, 40, 40)] }
fn square() -> Paper { Paper(drawing()) }
fn diagonal(degrees: F64) -> Line { Line { normal: heading(degrees), offset: 0.0 } }

test "each diagonal fold halves a square's tracks" {
  once = square().folded(diagonal(45))
  twice = once.folded(diagonal(-45))
  expect [square(), once, twice].map(paper => tracks_of(paper).size) == [4, 2, 1]
  expect [square(), once, twice].map(paper => is_lined_up(paper, drawing())) == [false, false, true]
  expect total_length(strokes_of(twice)).is_near(80.0, 1e-6)
  expect clashes_of(twice).is_empty()
}

test "edges on one line with a gap between them are two strokes of one track" {
  tracks = tracks_of(Paper([box(-60, 0, -20, 30), box(20, 0, 60, 30)]))
  expect tracks.map(track => track.strokes.size).sorted() == [1, 1, 1, 1, 2, 2]
}

test "a fold that's nearly right still counts" {
  expect tracks_of(square().folded(below(0.1))).size == 3
  expect tracks_of(square().folded(below(0.5))).size == 4
}

test "ink that lands on bare paper clashes" {
  // The right edge lands at x = 0, and the flap reaches x = -60, over the left half of the square.
  clashes = clashes_of(square().folded(right_of(20)))
  expect total_length(clashes).is_near(80.0 + 80.0 + 40.0 + 40.0, 4.0)
  expect clashes_of(square().folded(right_of(75))).is_empty()
}

test "one track isn't enough if bare paper lies along it" {
  paper = square().folded(diagonal(45)).folded(diagonal(-45)).folded(right_of(-65).reversed())
  expect tracks_of(paper).size == 1 and not is_lined_up(paper, drawing())
}
