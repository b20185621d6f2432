import ./helpers { AnyLine, Offset, below, is_close, right_of, segment }

expect right_of(10).mirror(point(13, 5)) == point(7, 5)
expect Line.through(point(1, 1), point(1, 1)) is none
expect Line.through(point(0, 0), point(5, 0))?.normal == point(0, -1)
expect Line.between(point(30, 4), point(10, 4)) == right_of(20)
expect right_of(10).bisectors(right_of(30)) == [right_of(20)]
expect right_of(10).coincides(right_of(10).reversed())
expect not right_of(10).coincides(right_of(-10))

test "each bisector lays one line on the other" (first: AnyLine, second: AnyLine, along: Offset) {
  (from, to) = (first.line(), second.line())
  spot = from.nearest(point(0, 0)) + from.direction() * F64(along)
  for crease in from.bisectors(to) {
    if from.coincides(to) { continue }
    expect to.height(crease.mirror(spot)).abs() < 1e-6
  }
}

test "mirroring twice puts a point back" (any_line: AnyLine, x: Offset, y: Offset) {
  (line, spot) = (any_line.line(), point(F64(x), F64(y)))
  expect is_close(line.mirror(line.mirror(spot)), spot)
}

test "a segment is trimmed to its fences, and kept if it lies along one" {
  fences = [right_of(2), right_of(6).reversed(), below(0)]
  expect segment(0, 1, 8, 1).inside(fences) == segment(2, 1, 6, 1)
  expect segment(3, 0, 5, 0).inside(fences) == segment(3, 0, 5, 0)
  expect segment(0, 1, 2, 1).inside(fences) is none
  expect segment(3, -1, 5, -1).inside(fences) is none
}

test "a cover rubs out what's within its margin, and no more" {
  long = [segment(0, 0, 16, 0)]
  expect uncovered(long, [segment(5, 0.5, 7, 0.5)], 1.0)
    == [segment(0, 0, 4, 0), segment(8, 0, 16, 0)]
  expect uncovered(long, [segment(5, 1.5, 7, 1.5)], 1.0) == long
  expect uncovered(long, [segment(9, 0, 0, 0), segment(9, 0, 16, 0)], 1.0).is_empty()
}
