import random
import ./drawings { design_of, playable_scribble, roof }
import ./fixtures { AnyFolds, AnyLine, below, box, carried, diagonal, fold_all, is_within }
import ./fixtures { right_of, scattered, square, square_sheet }
import ./geometry { Line, Point, heading, point }
import ./ink { strokes_of }
import ./paper { Paper }
import ./pieces { pieces_of }
import ./puzzle { Puzzle }
import ./shapes { Shape }

// Both diagonals are folded, which leaves the square's four edges along x = -40.
fn lined_up() -> Paper { square_sheet().folded(diagonal(45)).folded(diagonal(-45)) }

fn verdict_on(paper: Paper, blade: Line) -> Verdict { judge(pieces_of(paper.cut(blade)), square()) }

test "a cut along the lined-up edges frees the square" {
  verdict = verdict_on(lined_up(), right_of(-40))
  expect verdict.is_success() and verdict.edges_cut == 4 and verdict.edge_count == 4
  expect verdict.freed.area().is_near(6400.0, 1e-6)
  expect verdict.offcuts.size == 1 and verdict.holes.is_empty()
}

test "a cut may be off by the width of the pen, and no more" {
  for x in [-40.7, -39.3] { expect verdict_on(lined_up(), right_of(x)).is_success() }
  for x in [-40.9, -39.1] { expect not verdict_on(lined_up(), right_of(x)).is_success() }
}

test "a square of the wrong size is no success" {
  verdict = verdict_on(lined_up(), right_of(-30))
  expect not verdict.is_shape_free and verdict.edges_cut == 0
  expect verdict.stray_length().is_near(240.0, 1e-6)
  expect total_length(verdict.uncut).is_near(320.0, 1e-6)
}

test "a cut through the flat sheet gets one edge, and strays at both ends" {
  verdict = verdict_on(square_sheet(), right_of(40))
  expect not verdict.is_success() and verdict.edges_cut == 1
  expect verdict.stray_length().is_near(120.0 - 2.0 * tolerance, 1e-6)
  expect verdict.holes.is_empty()
}

test "a freed shape isn't enough if the rest of the sheet is cut too" {
  verdict = verdict_on(lined_up().folded(right_of(-65).reversed()), right_of(-40))
  expect verdict.is_shape_free and verdict.uncut.is_empty()
  expect verdict.holes.size == 1 and verdict.stray_length().is_near(720.0, 1e-6)
  expect not verdict.is_success()
}

test "a hole in the shape is a stray hole" {
  verdict = verdict_on(lined_up().folded(right_of(-25)), right_of(-40))
  expect verdict.edges_cut == 4 and not verdict.is_shape_free
  expect verdict.holes.map(hole => hole.area().round()) == [400.0]
}

test "a hole that's in the drawing isn't a stray one" {
  frame = [box(-40, -40, 40, 40), box(-10, -10, 10, 10).mirrored(below(0))]
  paper = Paper(frame).folded(diagonal(45)).folded(diagonal(-45)).folded(right_of(-25))
  verdict = judge(pieces_of(paper.cut(right_of(-40))), frame)
  expect verdict.is_success() and verdict.holes.is_empty() and verdict.offcuts.size == 2
  expect verdict.freed.area().is_near(6000.0, 1e-6)
}

test "a sliver that runs all round the outline isn't the shape" {
  puzzle = design_of(roof).puzzle
  normal = point(-0.7132641072219613, 0.7008953654782278)
  paper = Paper.along(puzzle.solution.creases, puzzle.drawing)
    .folded(Line { normal, offset: -21.027703565810334 })
  verdict = judge(pieces_of(paper.cut(puzzle.solution.blade)), puzzle.drawing)
  expect verdict.uncut.is_empty() and verdict.strays.is_empty() and verdict.offcuts.size == 1
  expect not verdict.is_success() and verdict.freed.reaches_rim()
}

test "a sliver that falls off beside the shape, within the pen's width, doesn't spoil a win" {
  puzzle = design_of(roof).puzzle
  just_outside = Line { normal: point(0.7071067811865475, -0.7071067811865475), offset: 21.3 }
  paper = Paper.along(puzzle.solution.creases + [just_outside], puzzle.drawing)
  verdict = judge(pieces_of(paper.cut(puzzle.solution.blade)), puzzle.drawing)
  expect verdict.is_success() and verdict.offcuts.size == 2
  expect verdict.freed.area().is_near(900.0, 1e-6)
}

test "a window that hangs on by a thread hasn't been opened" {
  frame = [box(-40, -40, 40, 40), box(-10, -10, 10, 10).mirrored(below(0))]

  // This crease is almost along the window's edges, and crosses them just short of a corner.
  slip = Line.facing(heading(-0.5), point(-10, -9.7))
  paper = Paper.along([diagonal(45), diagonal(-45), slip, right_of(-25)], frame)
  verdict = judge(pieces_of(paper.cut(right_of(-40))), frame)
  expect verdict.uncut.is_empty() and verdict.strays.is_empty() and verdict.freed.area() > 6300.0
  expect not verdict.is_success() and verdict.loss == :holds_waste
}

// Points that are too far from the outline for any forgiven cut to reach, each with whether it's
// in the shape.
fn clear_spots(edges: [Segment]) -> List<(Point, Bool)> {
  near =
    edges.flat_map(edge => List.filled_by(8, i => edge.middle() + heading(45.0 * F64(i)) * 1.7))
  (near + scattered())
    .filter(spot => edges.all(edge => edge.distance_to(spot) > 1.2))
    .map(spot => (spot, is_within(spot, edges)))
}

// Adds creases that run almost along the blade and cross it near a corner, which leaves slivers and
// threads.
fn expect_only_the_shape_to_win(puzzle: Puzzle, edit dice: random.Rng) {
  (edges, blade) = (puzzle.drawing.flat_map(ring => ring.edges()), puzzle.solution.blade)
  lined_up = Paper.along(puzzle.solution.creases, puzzle.drawing)
  (strokes, spots) = (strokes_of(lined_up), clear_spots(edges))
  expect spots.any(((_, is_in_shape)) => is_in_shape)
  for _ in 0..60 {
    stroke = strokes[dice.below(strokes.size)]
    (near, far) = [(stroke.from, stroke.to), (stroke.to, stroke.from)][dice.below(2)]
    crossing = near + blade.direction() * (3.0 * dice.float() - 1.5)
    crease = Line.through(crossing, far + blade.normal * (dice.float() - 0.5)) else continue
    pieces = pieces_of((copy lined_up).folded(crease).cut(blade))
    shape = pieces.first_where(piece => {
      not piece.reaches_rim() and spots.all(((spot, is_in_shape)) => {
        piece.outlines().any(patch => patch.is_near(spot, 0.0)) == is_in_shape
      })
    })

    is_unshaved = shape is some(loose) and uncovered(edges, loose.slits(), 0.8).is_empty()
    verdict = judge(pieces, puzzle.drawing)
    expect verdict.is_success() == (is_unshaved and verdict.strays.is_empty())
    if verdict.is_success() { expect verdict.freed == shape }
  }
}

test "a drawn shape wins just when it comes loose itself, however small it is" {
  set_time_limit(120s)
  var dice = random.new(u64(each(0..200)))
  expect_only_the_shape_to_win(playable_scribble(edit dice).puzzle, edit dice)
}

test "so does each of the twelve" {
  set_time_limit(120s)
  var dice = random.new(1)
  expect_only_the_shape_to_win(each(Shape.all).puzzle(), edit dice)
}

test "an edge that's called cut was under the blade" (folds: AnyFolds, any_blade: AnyLine) {
  paper = fold_all(lined_up(), folds)
  for blade in [any_blade.line(), right_of(-40)] {
    verdict = verdict_on(paper, blade)
    for edge in square()[0].edges() {
      for spot in List.filled_by(21, i => edge.at(F64(i) / 20.0)) {
        miss = blade.height(carried(spot, paper.folds)).abs()
        is_called_uncut = verdict.uncut.any(part => part.distance_to(spot) < 1e-6)
        if miss > 1.5 * tolerance { expect is_called_uncut and not verdict.is_success() }
        if miss < 1e-9 { expect not is_called_uncut }
      }
    }
  }
}

// Points of the flat sheet that the plain model puts under the blade, found by halving.
fn under_blade(folds: [Line], blade: Line) -> List<Point> {
  spots = scattered()
  var found = List<Point>()
  for i in 1..spots.size {
    var low = spots[i - 1], high = spots[i]
    is_in_front = blade.height(carried(low, folds)) > 0.0
    if is_in_front == (blade.height(carried(high, folds)) > 0.0) { continue }
    for _ in 0..40 {
      middle = low.toward(high, 0.5)
      if is_in_front == (blade.height(carried(middle, folds)) > 0.0) {
        low = middle
      } else {
        high = middle
      }
    }

    found.push(low)
  }

  found
}

test "the strays are just where the blade went off the outline" (
  folds: AnyFolds,
  any_blade: AnyLine,
) {
  (paper, edges) = (fold_all(lined_up(), folds), square()[0].edges())
  for blade in [any_blade.line(), right_of(-40)] {
    verdict = verdict_on(paper, blade)
    for spot in under_blade(paper.folds, blade) {
      if edges.any(edge => edge.distance_to(spot) <= 1.2) { continue }
      expect verdict.strays.any(stray => stray.distance_to(spot) < 1e-5)
        and not verdict.is_success()
    }

    for stray in verdict.strays {
      expect blade.height(carried(stray.middle(), paper.folds)).abs() < 1e-6
      expect edges.all(edge => edge.distance_to(stray.middle()) > 0.799)
    }
  }
}

test "the verdict doesn't depend on the order of the pieces" (folds: AnyFolds) {
  pieces = pieces_of(fold_all(lined_up(), folds).cut(right_of(-40)))
  (first, second) = (judge(pieces.reversed(), square()), judge(pieces, square()))
  expect first.is_success() == second.is_success() and first.edges_cut == second.edges_cut
  expect first.stray_length().is_near(second.stray_length(), 1e-4)
}
