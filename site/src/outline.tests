import random
import ./drawings { diamond, flawless_scribble, lozenge, oblong, outline_of }

expect outline_of(lozenge) == outline_of(diamond)
expect outline_of([(0, -60), (50, 0), (0, 60)]) != outline_of(diamond)

// Saved shapes, their medals and links that have been sent all depend on this spelling.
expect outline_of(lozenge).code() == "0,-60_40,0_0,60"

test "an end on the top or the bottom edge is along a straight edge too" {
  expect outline_of([(0, -60), (40, -60), (40, 60), (0, 60)]) == outline_of(oblong)
  expect outline_of([(10, 60), (40, 60), (40, 0), (40, -60), (5, -60)]) == outline_of(oblong)
}

test "an outline is the shape that was drawn, from either end, and reads back" (seed: u64) {
  var dice = random.new(seed)
  half = flawless_scribble(edit dice)
  outline = Outline.of(half) else panic("it has no flaw")
  expect Outline.of(half.reversed()) == outline and Outline.of(outline.half) == outline
  expect Outline.read(outline.code()) == outline

  ring = outline.drawing()[0]
  expect ring.signed_area() == mirrored(half).area()
  expect outline.half.all(corner => half.has(corner))
  for corner in half {
    expect ring.edges().any(edge => edge.distance_to(corner.point()) < 1e-9)
  }
}

test "a code is checked as a drawing is" {
  off_the_grid = ["0,-60_41,0_0,60", "0,-60_95,0_0,60", "0,-95_40,0_0,60", "0,-60_-40,0_0,60"]
  flawed = ["40,0", "0,-60_0,60", "0,-60_60,40_60,-40_0,60"]
  garbled = ["", "_", "0,-60_40,0_", "0,-60_40", "0,-60_40,0,0", "0,-60_99999999999999999999,0"]
  for code in off_the_grid[..] + flawed[..] + garbled[..] { expect Outline.read(code) is none }

  zigzag = List.filled_by(9, i => "{40 + i % 2 * 20},{i * 20 - 80}")
  expect Outline.read(zigzag.join("_")) is none and Outline.read(zigzag[1..].join("_")) is not none
}
