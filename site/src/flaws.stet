// What's wrong with a drawing, if anything. Its corners are small whole numbers, and the tests here
// only add and multiply them, so a corner that's exactly 4 mm from an edge is never rounded nearer.
import ./geometry { Point, Segment, hair }
import ./grid { Corner, mirrored }

pub const clearance = 4.0

pub type Flaw =
  | unfinished
  // A corner other than the first or the last has x = 0.
  | pinched(Point)
  | no_area
  | crossing(Point)
  | crowded(corner: Point, edge: Segment)

// Of a flaw and its mirror image, this gives the one on the right.
pub fn flaw_of(half: [Corner]) -> Flaw? {
  if half.size < 2 { return :unfinished }
  edges = mirrored(half).edges()
  if is_all_retraced(edges) { return :no_area }
  if half[1..half.size - 1].first_where(corner => corner.x == 0) is some(corner) {
    return :pinched(corner.point())
  }

  for edge in edges {
    for other in edges {
      if crossing_of(edge, other) is some(place) { return :crossing(place) }
    }
  }

  for i, corner in half {
    for start, edge in edges {
      ends_there = i == start or i == (start + 1) % edges.size
      if not ends_there and is_too_near(corner.point(), edge) {
        return :crowded(corner.point(), edge)
      }
    }
  }

  none
}

// Adding the area up wouldn't do, since the two loops of a figure of eight can cancel.
fn is_all_retraced(edges: [Segment]) -> Bool {
  edges.all(edge => edges.count(other => other.distance_to(edge.middle()) < hair) > 1)
}

// Its sign says which side of the edge a point is on.
fn turn_to(edge: Segment, spot: Point) -> F64 { (edge.to - edge.from).cross(spot - edge.from) }

// Edges that only touch don't cross. One of them then has a corner that's too near the other.
fn crossing_of(edge: Segment, other: Segment) -> Point? {
  (first, last) = (turn_to(other, edge.from), turn_to(other, edge.to))
  if first * last >= 0.0 or turn_to(edge, other.from) * turn_to(edge, other.to) >= 0.0 {
    return none
  }

  edge.at(first / (first - last))
}

fn is_too_near(spot: Point, edge: Segment) -> Bool {
  step = edge.to - edge.from
  is_alongside = 0.0 < (spot - edge.from).dot(step) < step.dot(step)
  turn = turn_to(edge, spot)

  // Two places on the grid are the same, or else further apart than the clearance.
  spot == edge.from
    or spot == edge.to
    or (is_alongside and turn * turn < clearance * clearance * step.dot(step))
}
