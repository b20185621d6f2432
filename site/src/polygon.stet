// Closed polygons, and how a line divides them.
import ./geometry { Line, Point, Segment, point }

pub data Polygon { corners: List<Point> }

// Takes the corners of the right half, from the top down, and mirrors them for the left.
pub fn symmetric(half: [(F64, F64)]) -> Polygon {
  right = half.map(((x, y)) => point(x, y))
  left = half.filter(((x, _)) => x > 0.0).map(((x, y)) => point(-x, y))
  Polygon { corners: right + left.reversed() }
}

pub fn Polygon.edges(self) -> List<Segment> {
  count = @corners.size
  List.filled_by(count, i => Segment { from: @corners[i], to: @corners[(i + 1) % count] })
}

// It's positive if the corners run clockwise.
pub fn Polygon.signed_area(self) -> F64 {
  @edges().sum(edge => edge.from.x * edge.to.y - edge.to.x * edge.from.y) / 2.0
}

pub fn Polygon.area(self) -> F64 { @signed_area().abs() }

pub fn Polygon.reversed(self) -> Polygon { Polygon { corners: @corners.reversed() } }

pub fn Polygon.mirrored(self, line: Line) -> Polygon {
  Polygon { corners: @corners.map(corner => line.mirror(corner)) }
}

pub fn Polygon.reaches_past(self, line: Line) -> Bool {
  @corners.any(corner => line.side(corner) > 0.0)
}

// The part in front of the line. If the polygon isn't convex, that may be several parts joined by
// edges of no width, which is still right for filling and for areas.
pub fn Polygon.in_front_of(self, line: Line) -> Polygon {
  claim every corner in @corners {
    if line.side(corner) >= 0.0 { result.has_corner(corner) }
  }

  // Any other corner is where an edge crosses the line, so none that's behind it is kept.
  claim every corner in result.corners {
    (@has_corner(corner) and line.side(corner) >= 0.0)
      or any edge in @edges() { is_crossing(corner, edge, line) }
  }

  var corners = List<Point>()
  for edge in @edges() {
    (first, last) = (line.side(edge.from), line.side(edge.to))
    if first >= 0.0 { corners.push(edge.from) }
    if first * last < 0.0 { corners.push(edge.at(first / (first - last))) }
  }

  Polygon { corners }
}

pub spec fn Polygon.has_corner(self, spot: Point) -> Bool {
  any corner in @corners { identical(corner, spot) }
}

spec fn is_crossing(spot: Point, edge: Segment, line: Line) -> Bool {
  (first, last) = (line.side(edge.from), line.side(edge.to))
  first * last < 0.0 and identical(spot, edge.at(first / (first - last)))
}

// The lines of a convex polygon's edges, each facing inward.
pub fn Polygon.fences(self) -> List<Line> {
  lines = @edges().filter_map(edge => edge.line())
  if @signed_area() > 0.0 { lines.map(line => line.reversed()) } else { lines }
}

// Whether a point is in a convex polygon, or no more than `margin` from its edge.
pub fn Polygon.is_near(self, spot: Point, margin: F64) -> Bool {
  @fences().all(fence => fence.side(spot) >= 0.0)
    or @edges().any(edge => edge.distance_to(spot) <= margin)
}
