// Geometry, written out for an SVG path.
import ./geometry { Line, Point, Segment }
import ./polygon { Polygon }

pub fn of_polygons(polygons: [Polygon]) -> Text {
  polygons.map(polygon => "M{polygon.corners.map(place).join("L")}Z").join("")
}

// Everything that any of the polygons covers. Overlaps would cancel if some ran the other way.
pub fn covering(polygons: [Polygon]) -> Text {
  of_polygons(polygons.map(polygon => {
    if polygon.signed_area() < 0.0 { polygon.reversed() } else { polygon }
  }))
}

pub fn of_segments(segments: [Segment]) -> Text {
  segments.map(segment => "M{place(segment.from)}L{place(segment.to)}").join("")
}

// Enough of a line to cross any window.
pub fn of_line(line: Line) -> Text {
  (middle, half) = (line.normal * line.offset, line.direction() * 1000.0)
  of_segments([Segment { from: middle - half, to: middle + half }])
}

// Adding zero turns -0 into 0.
pub fn place(spot: Point) -> Text { "{spot.x.round_to(2) + 0.0} {spot.y.round_to(2) + 0.0}" }

// A place as a player reads it, such as "(36, 0)".
pub fn in_words(spot: Point) -> Text { "({spot.x.round_to(1) + 0.0}, {spot.y.round_to(1) + 0.0})" }
