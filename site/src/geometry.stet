// Points, lines and segments. Lengths are in millimeters, and y points down.
import json { Json }

// Anything this close to a line is on it. It's far above rounding, and far below what can be seen.
pub const hair = 1e-7

pub data Point { x: F64, y: F64 }
pub Point is vector
pub Point is Json

pub fn point(x: F64, y: F64) -> Point { Point { x, y } }

// The step of length 1 that's this many degrees clockwise from pointing right.
pub fn heading(degrees: F64) -> Point {
  point(degrees.to_radians().cos(), degrees.to_radians().sin())
}

pub fn Point.dot(self, other: Point) -> F64 { @x * other.x + @y * other.y }
pub fn Point.cross(self, other: Point) -> F64 { @x * other.y - @y * other.x }
pub fn Point.length(self) -> F64 { @dot(self).sqrt() }
pub fn Point.distance_to(self, other: Point) -> F64 { (other - self).length() }
pub fn Point.toward(self, other: Point, share: F64) -> Point { self + (other - self) * share }

// An endless line with a front and a back. Its normal has length 1 and points to the front.
pub data Line { normal: Point, offset: F64 }
pub Line is Json

pub fn Line.facing(normal: Point, through: Point) -> Line {
  Line { normal, offset: normal.dot(through) }
}

// Its front is to the left of someone who walks from `from` to `to`.
pub fn Line.through(from: Point, to: Point) -> Line? {
  length = from.distance_to(to)
  if length < hair { return none }
  Line.facing(point(to.y - from.y, from.x - to.x) / length, from)
}

// The crease that lays `from` on `to`. It has `from` in front.
pub fn Line.between(from: Point, to: Point) -> Line? {
  length = from.distance_to(to)
  if length < hair { return none }
  Line.facing((from - to) / length, from.toward(to, 0.5))
}

// How far in front of the line a point is. It's negative for one behind.
pub fn Line.height(self, spot: Point) -> F64 { @normal.dot(spot) - @offset }

// The same as `height`, but exactly zero for a point that's on the line.
pub fn Line.side(self, spot: Point) -> F64 {
  height = @height(spot)
  if height.abs() <= hair { 0.0 } else { height }
}

pub fn Line.direction(self) -> Point { point(-@normal.y, @normal.x) }
pub fn Line.reversed(self) -> Line { Line { normal: -@normal, offset: -@offset } }
pub fn Line.nearest(self, spot: Point) -> Point { spot - @normal * @height(spot) }
pub fn Line.mirror(self, spot: Point) -> Point { spot - @normal * (2.0 * @height(spot)) }

// Whether two lines are in the same place, whichever way they face.
pub fn Line.coincides(self, other: Line) -> Bool {
  aligned = if @normal.dot(other.normal) < 0.0 { other.reversed() } else { other }
  @normal.distance_to(aligned.normal) < 1e-6 and (@offset - aligned.offset).abs() < 1e-4
}

// The creases that lay this line on the other. There are two, or one if the lines are parallel.
pub fn Line.bisectors(self, other: Line) -> List<Line> {
  [other, other.reversed()].filter_map(line => {
    normal = @normal + line.normal
    length = normal.length()
    if length < 1e-6 { return none }
    Line { normal: normal / length, offset: (@offset + line.offset) / length }
  })
}

pub data Segment { from: Point, to: Point }

pub fn Segment.length(self) -> F64 { @from.distance_to(@to) }
pub fn Segment.at(self, share: F64) -> Point { @from.toward(@to, share) }
pub fn Segment.middle(self) -> Point { @at(0.5) }
pub fn Segment.line(self) -> Line? { Line.through(@from, @to) }

pub fn Segment.mirrored(self, line: Line) -> Segment {
  Segment { from: line.mirror(@from), to: line.mirror(@to) }
}

pub fn Segment.nearest(self, spot: Point) -> Point {
  step = @to - @from
  if step.length() < hair { return @from }
  @at(((spot - @from).dot(step) / step.dot(step)).clamp(0.0, 1.0))
}

pub fn Segment.distance_to(self, spot: Point) -> F64 { @nearest(spot).distance_to(spot) }

pub fn Segment.lies_along(self, line: Line, within: F64) -> Bool {
  line.height(@from).abs() <= within and line.height(@to).abs() <= within
}

// The part that isn't behind any of the fences.
pub fn Segment.inside(self, fences: [Line]) -> Segment? {
  var start = 0.0, end = 1.0
  for fence in fences {
    (first, last) = (fence.side(@from), fence.side(@to))
    if first < 0.0 and last < 0.0 { return none }
    if first < 0.0 { start = max(start, first / (first - last)) }
    if last < 0.0 { end = min(end, first / (first - last)) }
  }

  if (end - start) * @length() <= hair { return none }
  Segment { from: @at(start), to: @at(end) }
}

// The four fences of a box that reaches `margin` beyond the segment on every side.
fn Segment.surroundings(self, margin: F64) -> List<Line> {
  line = @line() else Line.facing(point(0, -1), @from)
  (across, along) = (line.normal, line.direction())
  [
    Line.facing(across, @from - across * margin),
    Line.facing(-across, @from + across * margin),
    Line.facing(along, @from - along * margin),
    Line.facing(-along, @to + along * margin),
  ]
}

// What's left of the segments once everything within `margin` of a cover is rubbed out.
pub fn uncovered(segments: [Segment], covers: [Segment], margin: F64) -> List<Segment> {
  claim result.is_empty() == are_covered(segments, covers, margin)

  var left = segments.map(segment => segment)
  for done, cover in covers {
    invariant are_covered(left, covers[done..], margin) == are_covered(segments, covers, margin)

    fences = cover.surroundings(margin)
    left = left.flat_map(segment => outside(segment, fences))
  }

  left
}

// Each segment is rubbed out by the covers, whatever becomes of the others.
pub spec fn are_covered(segments: [Segment], covers: [Segment], margin: F64) -> Bool {
  every segment in segments { is_covered(segment, covers, margin) }
}

pub spec fn is_covered(segment: Segment, covers: [Segment], margin: F64) -> Bool {
  not covers.is_empty() and every part in outside(segment, covers[0].surroundings(margin)) {
    is_covered(part, covers[1..], margin)
  }
}

fn outside(segment: Segment, fences: [Line]) -> List<Segment> {
  hidden = segment.inside(fences) else return [segment]
  ends = [
    Segment { from: segment.from, to: hidden.from },
    Segment { from: hidden.to, to: segment.to },
  ]
  ends.filter(end => end.length() > hair)
}

pub fn total_length(segments: [Segment]) -> F64 { segments.sum(segment => segment.length()) }
