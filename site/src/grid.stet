// The grid on which a player draws the right half of a shape.
import ./geometry { Point, point }
import ./polygon { Polygon, symmetric }

pub const spacing = 5
pub const extent = 90
pub const most_corners = 8

pub type Across = Int where 0 <= it <= extent and it % spacing == 0
pub type Down = Int where -extent <= it <= extent and it % spacing == 0
pub data Corner { x: Across, y: Down }

// The corners in the order that they're joined.
pub type Half = List<Corner> where it.size <= most_corners

pub fn Corner.at(x: Int, y: Int) -> Corner? { Corner { x: try Across.of(x), y: try Down.of(y) } }

pub fn Corner.point(self) -> Point { point(F64(@x), F64(@y)) }

// The whole shape. Its first corners are the half's own.
pub fn mirrored(half: [Corner]) -> Polygon {
  symmetric(half.map(corner => (F64(corner.x), F64(corner.y))))
}

// The place on the grid that's nearest to a point, even one that's far outside it.
pub fn Corner.nearest(spot: Point) -> Corner {
  steps = extent / spacing
  across = (spot.x / F64(spacing)).round().to_int_clamped(0, steps)
  down = (spot.y / F64(spacing)).round().to_int_clamped(-steps, steps)
  Corner { x: across * spacing, y: down * spacing }
}

// Whether a point is on the grid, or no more than `reach` outside it.
pub fn is_near(spot: Point, reach: F64) -> Bool {
  -reach <= spot.x and max(spot.x, spot.y.abs()) <= F64(extent) + reach
}

// The corner that a press is meant for, if any. A new one is never placed on top of another.
pub fn corner_near(half: [Corner], spot: Point, reach: F64) -> Size? {
  nearest = try half.min_by(corner => corner.point().distance_to(spot))
  if nearest.point().distance_to(spot) > reach and nearest != Corner.nearest(spot) { return none }
  half.find_last_where(corner => corner == nearest)
}

// One corner's move to another place. An index past the last corner's adds a new one.
pub data Shift { index: Size, to: Corner }

pub fn shifted(take half: Half, shift: Shift) -> Half {
  var moved = half
  if shift.index == moved.size { moved.push(shift.to) } else { moved[shift.index] = shift.to }
  moved
}
