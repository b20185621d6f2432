import ./fixtures { AnyFolds, AnyLine, below, box, fold_all, right_of, segment }
import ./geometry { heading, point }
import ./ink { strokes_of }

const reach = 5.0

// Its middle is at (10, 0). The creases that halve its corners miss that.
fn oblong() -> Paper { Paper([box(-50, -30, 70, 30)]) }

fn pull(x1: F64, y1: F64, x2: F64, y2: F64) -> Line? {
  snap_pull(guides_of(oblong()), strokes_of(oblong()), point(x1, y1), point(x2, y2), reach)
}

fn is_like(found: Line?, expected: Line) -> Bool {
  line = found else return false
  line.coincides(expected) and line.normal.dot(expected.normal) > 0.0
}

test "an oblong has two axes, which come first, and four corners to halve" {
  guides = guides_of(oblong())
  expect guides.map(guide => guide.laid.round()) == [180.0, 180.0, 60.0, 60.0, 60.0, 60.0]
  expect guides.map(guide => guide.fit.round_to(2)) == [1.0, 1.0, 0.5, 0.5, 0.5, 0.5]
  expect guides[..2].any(guide => is_like(guide.crease, right_of(10)))
}

test "a pull that's nearly right snaps, and turns over the side that was gripped" {
  expect is_like(pull(95, 80, -71, 84), right_of(10))
  expect is_like(pull(-71, 84, 95, 80), right_of(10).reversed())
  expect pull(95, 80, -60, 84) is none
}

test "a line that's dropped anywhere on another is laid on it" {
  expect is_like(pull(-40, 31, 55, -29), below(0))
  expect is_like(pull(-49, 20, 50, -31), Line.facing(heading(135), point(-50, -30)))
  expect pull(-40, 31, 30, 29) is none
}

test "a drawn crease snaps if both of its ends are near a guide" {
  expect is_like(snap_crease(guides_of(oblong()), segment(14, -120, 3, 120), reach), right_of(10))
  expect snap_crease(guides_of(oblong()), segment(14, -120, -3, 120), reach) is none
  expect snap_crease([], segment(14, -120, 3, 120), reach) is none
}

test "a cut snaps to the line that it's drawn along" {
  tracks = tracks_of(oblong())
  expect snap_blade(tracks, segment(-90, 33, 20, 26), reach)?.coincides(below(30)) == true
  expect snap_blade(tracks, segment(-90, 33, 20, 0), reach) is none
}

// Ink that's beside its stroke, and not right on it, can change strokes in a fold or be in two.
fn loose_ink(paper: Paper) -> F64 {
  tracks = tracks_of(paper)
  total_length(paper.ink().filter(edge => {
    home = tracks.first_where(track => edge.lies_along(track.line, blur))
    home is some(track) and not edge.lies_along(track.line, 1e-6)
  }))
}

fn expect_guides_to_lay_ink(folds: [AnyLine]) {
  paper = fold_all(oblong(), folds)
  for guide in guides_of(paper) {
    folded = (copy paper).folded(guide.crease)
    expect paper.is_crossed_by(guide.crease)
    expect total_length(strokes_of(folded)) - loose_ink(folded)
      < total_length(strokes_of(paper)) + loose_ink(paper) - blur
  }
}

test "every guide crosses the paper, and lays ink on ink" (folds: AnyFolds) {
  expect_guides_to_lay_ink(folds[..min(folds.size, 2)])
}

test "so does one that regroups scraps of ink that are almost in line" {
  for folds in [[(2, 5), (355, 3)], [(29, 2), (0, -17)]] {
    expect_guides_to_lay_ink(folds.map(((degrees, offset)) => AnyLine { degrees, offset }))
  }
}
