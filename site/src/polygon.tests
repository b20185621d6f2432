import ./fixtures { AnyLine, box, right_of }
import ./geometry { point }

expect box(0, 0, 4, 3).signed_area() == 12.0
expect box(0, 0, 4, 3).mirrored(right_of(0)).signed_area() == -12.0
expect box(0, 0, 4, 3).in_front_of(right_of(1)) == box(1, 0, 4, 3)
expect not box(0, 0, 4, 3).reaches_past(right_of(4))

test "the parts on the two sides of a line make up the whole" (any_line: AnyLine) {
  (whole, line) = (box(-80, -50, 80, 50), any_line.line())
  parts = whole.in_front_of(line).area() + whole.in_front_of(line.reversed()).area()
  expect parts.is_near(16000.0, 1e-6)
}

test "a polygon knows what's near it, whichever way its corners run" {
  for square in [box(-5, -5, 5, 5), box(-5, -5, 5, 5).mirrored(right_of(0))] {
    expect square.is_near(point(0, 0), 1.0) and square.is_near(point(5.9, 0), 1.0)
    expect not square.is_near(point(5.9, 5.9), 1.0)
  }
}
