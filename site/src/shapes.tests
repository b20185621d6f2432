import ./fixtures { carried, scattered }
import ./paper { half_sheet }

expect Shape.all.map(shape => shape.puzzle().par()) == [2, 3, 3, 4, 4, 4, 5, 5, 5, 6, 6, 6]
expect Shape.kite.next() == Shape.house and Shape.cottage.next() is none

test "every shape fits on the sheet, and has one fold to spare" {
  for shape in Shape.all {
    expect shape.puzzle().limit == shape.limit and shape.limit == shape.puzzle().par() + 1
    for corner in shape.puzzle().drawing.flat_map(ring => ring.corners) {
      expect max(corner.x.abs(), corner.y.abs()) < half_sheet - 10.0
    }
  }
}

// This uses only the plain model, so it doesn't share a mistake in the layers or the judge.
test "every solution puts the whole outline under the blade, and nothing else" {
  for shape in Shape.all {
    solution = shape.puzzle().solution
    edges = shape.puzzle().drawing.flat_map(ring => ring.edges())
    for edge in edges {
      for i in 0..=20 {
        expect solution.blade.height(carried(edge.at(F64(i) / 20.0), solution.creases)).abs() < 1e-9
      }
    }

    // The blade parts the inside from the outside, all over the sheet.
    var sides = Set<Bool>()
    for spot in scattered().flat_map(spot => [spot, -spot, spot * 0.63, spot * -0.41]) {
      crossings = edges.count(edge => {
        share = (spot.y - edge.from.y) / (edge.to.y - edge.from.y)
        (edge.from.y > spot.y) != (edge.to.y > spot.y) and edge.at(share).x > spot.x
      })

      is_in_front = solution.blade.height(carried(spot, solution.creases)) > 0.0
      sides.add(is_in_front == (crossings % 2 == 1))
    }

    expect sides.size == 1
  }
}

test "there's no puzzle whose limit is too low" {
  expect Puzzle.of(drawing_of(:house), 2) is none
  expect Puzzle.of(drawing_of(:house), 3) is not none
}
