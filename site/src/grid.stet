// The grid on which a player draws the right half of a shape.
import ./geometry { Point, point }
import ./polygon { Polygon, symmetric }

pub const spacing = 5
pub const extent = 90
pub const most_corners = 8

pub type Across = Int where 0 <= it <= extent and it % spacing == 0
pub type Down = Int where -extent <= it <= extent and it % spacing == 0
pub data Corner { x: Across, y: Down }

// The corners in the order that they're joined.
pub type Half = List<Corner> where it.size <= most_corners

pub fn Corner.at(x: Int, y: Int) -> Corner? { Corner { x: try Across.of(x), y: try Down.of(y) } }

pub fn Corner.point(self) -> Point { point(F64(@x), F64(@y)) }

// The whole shape. Its first corners are the half's own.
pub fn mirrored(half: [Corner]) -> Polygon {
  symmetric(half.map(corner => (F64(corner.x), F64(corner.y))))
}
