// The part of the table that's in view.
import ./geometry { Point, point }

// The view is at least a square that reaches `radius` each way from its center.
pub data Camera { center: Point, radius: F64 }
pub Camera is vector

// There's room round the paper, since a crease is drawn from the mat beside it.
const room = 1.22
const least_radius = 45.0

pub fn Camera.framing(corners: [Point]) -> Camera {
  (xs, ys) = (corners.map(corner => corner.x), corners.map(corner => corner.y))
  low = point(xs.min() else 0.0, ys.min() else 0.0)
  high = point(xs.max() else 0.0, ys.max() else 0.0)
  size = max(high.x - low.x, high.y - low.y)
  Camera { center: low.toward(high, 0.5), radius: max(size / 2.0 * room, least_radius) }
}

pub fn Camera.view_box(self) -> Text {
  box = [@center.x - @radius, @center.y - @radius, 2.0 * @radius, 2.0 * @radius]
  box.map(number => number.to_fixed(2)).join(" ")
}

// The millimeters in one pixel of a picture whose width and height are `size`.
pub fn Camera.pixel(self, size: Point) -> F64 { 2.0 * @radius / max(min(size.x, size.y), 1.0) }

// The point of the table that's shown `at` pixels from the picture's top left corner.
pub fn Camera.point_under(self, at: Point, size: Point) -> Point {
  @center + (at - size / 2.0) * @pixel(size)
}
