import ./geometry { heading, point }
import ./helpers { box, right_of }
import ./polygon { Polygon }

fn square() -> Paper { Paper([box(-40, -40, 40, 40)]) }
fn fold_count(paper: Paper, folds_left: Int) -> Int? { solve(paper, folds_left)?.size }

test "a square takes two folds, however many are allowed" {
  expect fold_count(square(), 1) is none
  expect fold_count(square(), 2) == 2 and fold_count(square(), 6) == 2
}

test "the search goes on from the folds that were made" {
  diagonal = square().folded(Line { normal: heading(45), offset: 0.0 })
  expect fold_count(diagonal, 1) == 1
  expect fold_count(square().folded(right_of(0)), 1) is none
  expect fold_count(square().folded(right_of(0)), 2) == 2
  expect fold_count(diagonal.folded(Line { normal: heading(135), offset: 0.0 }), 0) == 0
}

expect fold_count(square().folded(right_of(20)), 6) is none

test "a shape with no axis can't even be begun" {
  scalene = Polygon { corners: [point(-60, 50), point(-20, -60), point(70, 30)] }
  expect fold_count(Paper([scalene]), 6) is none
}
