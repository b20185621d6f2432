import ./fixtures { AnyLine, Offset, below, is_close, right_of, segment }

expect right_of(10).mirror(point(13, 5)) == point(7, 5)
expect Line.through(point(1, 1), point(1, 1)) is none
expect Line.through(point(0, 0), point(5, 0))?.normal == point(0, -1)
expect Line.between(point(30, 4), point(10, 4)) == right_of(20)
expect right_of(10).bisectors(right_of(30)) == [right_of(20)]
expect right_of(10).coincides(right_of(10).reversed())
expect not right_of(10).coincides(right_of(-10))

test "each bisector lays one line on the other" (first: AnyLine, second: AnyLine, along: Offset) {
  (from, to) = (first.line(), second.line())
  spot = from.nearest(point(0, 0)) + from.direction() * F64(along)
  for crease in from.bisectors(to) {
    if from.coincides(to) { continue }
    expect to.height(crease.mirror(spot)).abs() < 1e-6
  }
}

test "mirroring twice puts a point back" (any_line: AnyLine, x: Offset, y: Offset) {
  (line, spot) = (any_line.line(), point(F64(x), F64(y)))
  expect is_close(line.mirror(line.mirror(spot)), spot)
}

test "a segment is trimmed to its fences, and kept if it lies along one" {
  fences = [right_of(2), right_of(6).reversed(), below(0)]
  expect segment(0, 1, 8, 1).inside(fences) == segment(2, 1, 6, 1)
  expect segment(3, 0, 5, 0).inside(fences) == segment(3, 0, 5, 0)
  expect segment(0, 1, 2, 1).inside(fences) is none
  expect segment(3, -1, 5, -1).inside(fences) is none
}

test "a cover rubs out what's within its margin, and no more" {
  long = [segment(0, 0, 16, 0)]
  expect uncovered(long, [segment(5, 0.5, 7, 0.5)], 1.0)
    == [segment(0, 0, 4, 0), segment(8, 0, 16, 0)]
  expect uncovered(long, [segment(5, 1.5, 7, 1.5)], 1.0) == long
  expect uncovered(long, [segment(9, 0, 0, 0), segment(9, 0, 16, 0)], 1.0).is_empty()
}

type Small = Int where -6 <= it <= 6
data AnySegment { x1: Small, y1: Small, x2: Small, y2: Small } where x1 != x2 or y1 != y2

fn AnySegment.segment(self) -> Segment { segment(F64(@x1), F64(@y1), F64(@x2), F64(@y2)) }

// How far a point is from a cover, along it or across it, whichever is more.
fn gap_to(cover: Segment, spot: Point) -> F64 {
  (step, arm) = (cover.to - cover.from, spot - cover.from)
  length = step.x.hypot(step.y)
  along = (arm.x * step.x + arm.y * step.y) / length
  across = (arm.x * step.y - arm.y * step.x) / length
  max(across.abs(), max(-along, along - length))
}

// The judge's claims take this measuring on trust.
test "a point is left uncovered just when no cover is within the margin" (
  line: AnySegment,
  others: List<AnySegment>,
) {
  covers = others.map(other => other.segment())
  left = uncovered([line.segment()], covers, 0.8)
  for spot in List.filled_by(61, i => line.segment().at(F64(i) / 60.0)) {
    is_left = left.any(part => part.distance_to(spot) < 1e-9)
    if covers.all(cover => gap_to(cover, spot) > 0.8001) { expect is_left }
    if covers.any(cover => gap_to(cover, spot) < 0.7999) { expect not is_left }
  }
}
