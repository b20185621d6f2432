import random
import ./drawings { playable_scribble }
import ./fixtures { diagonal, right_of, square, square_sheet }
import ./geometry { Point, heading, point }
import ./pieces { pieces_of }
import ./polygon { Polygon }
import ./shapes { Shape }
import ./verdict { judge }

fn fold_count(paper: Paper, folds_left: Int) -> Int? { solve(paper, square(), folds_left)?.size }

test "a square takes two folds, however many are allowed" {
  expect fold_count(square_sheet(), 1) is none
  expect fold_count(square_sheet(), 2) == 2 and fold_count(square_sheet(), 6) == 2
}

test "the search goes on from the folds that were made" {
  halved = square_sheet().folded(diagonal(45))
  expect fold_count(halved, 1) == 1
  expect fold_count(square_sheet().folded(right_of(0)), 1) is none
  expect fold_count(square_sheet().folded(right_of(0)), 2) == 2
  expect fold_count(halved.folded(diagonal(135)), 0) == 0
}

expect fold_count(square_sheet().folded(right_of(20)), 6) is none

test "a shape with no axis can't even be begun" {
  scalene = Polygon { corners: [point(-60, 50), point(-20, -60), point(70, 30)] }
  expect solve(Paper([scalene]), [scalene], 6) is none
}

// The square's edges are lined up along x = -40, and then folded once more, as if by hand. The
// creases run almost square to that line or almost along it, so many leave it just about straight.
test "with one line left, a hint says to cut just when that cut would win" {
  lined_up = Paper.along([45.0, -45.0].map(degrees => slanted(degrees, point(0, 0))), square())
  var outcomes = Set<Bool>()
  for degrees in [0.0, 90.0, 180.0, 270.0] {
    for slip in [-1.0, -0.3, -0.1, -0.02, 0.0, 0.02, 0.1, 0.3, 1.0] {
      for x in [-80.0, -40.5, -40.1, -40.0, -39.9, -39.5] {
        for y in [-60.0, -39.7, -25.0, 0.0, 10.0, 40.2] {
          paper = (copy lined_up).folded(slanted(degrees + slip, point(x, y)))
          [track] = tracks_of(paper) else continue
          would_win = judge(pieces_of((copy paper).cut(track.line)), square()).is_success()
          expect (fold_count(paper, 0) == 0) == would_win
          outcomes.add(would_win)
        }
      }
    }
  }

  expect outcomes.size == 2
}

fn slanted(degrees: F64, through: Point) -> Line { Line.facing(heading(degrees), through) }

// Tries every fold that snaps and every cut along a line, with no short cuts.
fn can_win(paper: Paper, outline: [Polygon], folds_left: Int) -> Bool {
  tracks_of(paper)
      .any(track => judge(pieces_of((copy paper).cut(track.line)), outline).is_success())
    or (folds_left > 0 and guides_of(paper).any(guide => {
      can_win((copy paper).folded(guide.crease), outline, folds_left - 1)
    }))
}

// Looks at each fold that snaps, all along the solution.
fn expect_no_false_dead_end(outline: [Polygon], creases: [Line]) {
  for made in 0..creases.size {
    before = Paper.along(creases[..made], outline)
    for guide in guides_of(before) {
      paper = (copy before).folded(guide.crease)
      if tracks_of(paper).size > 4 { continue }
      expect (solve(paper, outline, 1) is not none) == can_win(paper, outline, 1)
    }
  }
}

test "on the twelve, a hint is found whenever one more fold that snaps would do" {
  set_time_limit(120s)
  puzzle = each(Shape.all).puzzle()
  expect_no_false_dead_end(puzzle.drawing, puzzle.solution.creases)
}

test "so it is on drawn shapes" {
  set_time_limit(120s)
  var dice = random.new(u64(each(0..60)))
  puzzle = playable_scribble(edit dice).puzzle
  expect_no_false_dead_end(puzzle.drawing, puzzle.solution.creases)
}
