import random
import ./drawings { Places, arrow, bell, cross, diamond, flawless_scribble, half_of, letter_t }
import ./drawings { oblong, outline_of, scribble, square }
import ./fixtures { carried }

fn par_and_limit(places: Places) -> (Size, Size)? {
  design = try Design.of(outline_of(places))
  (design.puzzle.par(), design.puzzle.limit)
}

expect par_and_limit(diamond) == some((2, 3))
expect par_and_limit(oblong) == some((3, 4))
expect par_and_limit(square) == some((2, 3))
expect par_and_limit(cross) == some((4, 5))
expect par_and_limit(bell) == some((7, 8))
expect par_and_limit([(20, -30), (60, -20)]) == some((5, 6))

// This chevron is under 3 mm wide for half its length, which leaves the judge little to look at.
expect par_and_limit([(0, -30), (50, 60), (0, -20)]) == some((2, 3))
expect par_and_limit(arrow) is none
expect par_and_limit(letter_t) is none

// This uses only the plain model, so it doesn't share a mistake in the layers or the judge.
test "a drawn shape's solution puts its whole outline under the blade" (seed: u64) {
  var dice = random.new(seed)
  outline = Outline.of(flawless_scribble(edit dice)) else panic("it has no flaw")
  design = Design.of(outline) else return
  solution = design.puzzle.solution
  for edge in outline.drawing()[0].edges() {
    for i in 0..=20 {
      expect solution.blade.height(carried(edge.at(F64(i) / 20.0), solution.creases)).abs() <= 0.8
    }
  }
}

test "the arrow has a near one, and the letter T has none" {
  set_time_limit(120s)
  shift = Shift { index: 2, to: Corner { x: 10, y: -5 } }
  expect nearest_playable(half_of(arrow)) == shift and par_after(half_of(arrow), shift) == 5
  expect nearest_playable(half_of(letter_t)) is none
}

test "a drawing that's refused can have a near one too" {
  expect nearest_playable(half_of([(0, -60), (0, 60)]))
    == Shift { index: 0, to: Corner { x: 5, y: -60 } }
}

// The distance and the par of each playable drawing that's one move away, trying the whole grid.
fn all_near_ones(half: Half) -> List<(F64, Size)> {
  var found = List<(F64, Size)>()
  for index, corner in half {
    for place in 0..19 * 37 {
      to = Corner.at(place % 19 * 5, place / 19 * 5 - 90) else panic("that's on the grid")
      distance = corner.point().distance_to(to.point())
      if distance == 0.0 or distance > 15.0 { continue }
      var moved = copy half
      moved[index] = to
      outline = Outline.of(moved) else continue
      if Design.of(outline) is some(design) { found.push((distance, design.puzzle.par())) }
    }
  }

  found
}

test "no near one is nearer than the one that's found, or as near with fewer folds" {
  set_time_limit(180s)
  var dice = random.new(u64(each(0..12)))
  var half = scribble(edit dice)
  half.truncate(4)
  found = nearest_playable(half).map(shift => {
    (half[shift.index].point().distance_to(shift.to.point()), par_after(half, shift) else 0)
  })

  expect found == all_near_ones(half).min_by(near => near)
}
