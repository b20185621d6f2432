// The shapes, lines and plain models that the tests of the rules share.
import ./geometry { Line, Point, Segment, heading, point }
import ./paper { Paper }
import ./polygon { Polygon }

pub fn is_close(a: Point, b: Point) -> Bool { a.distance_to(b) < 1e-6 }

pub fn segment(x1: F64, y1: F64, x2: F64, y2: F64) -> Segment {
  Segment { from: point(x1, y1), to: point(x2, y2) }
}

// A box whose corners run clockwise.
pub fn box(left: F64, top: F64, right: F64, bottom: F64) -> Polygon {
  Polygon {
    corners: [point(left, top), point(right, top), point(right, bottom), point(left, bottom)],
  }
}

// A drawing whose edges two diagonal folds put on one line.
pub fn square() -> List<Polygon> { [box(-40, -40, 40, 40)] }
pub fn square_sheet() -> Paper { Paper(square()) }
pub fn diagonal(degrees: F64) -> Line { Line { normal: heading(degrees), offset: 0.0 } }

pub fn right_of(x: F64) -> Line { Line.facing(point(1, 0), point(x, 0)) }
pub fn below(y: F64) -> Line { Line.facing(point(0, 1), point(0, y)) }

// A line to generate. Whole numbers often pass exactly through corners and along earlier creases,
// which is where the geometry is most likely to be wrong.
pub data AnyLine { degrees: Degrees, offset: Offset }
pub type Degrees = Int where 0 <= it < 360
pub type Offset = Int where -100 <= it <= 100

pub fn AnyLine.line(self) -> Line {
  Line { normal: heading(F64(@degrees)), offset: F64(@offset) }
}

pub type AnyFolds = List<AnyLine> where it.size <= 6

// Makes each of the folds that crosses the paper.
pub fn fold_all(take paper: Paper, folds: [AnyLine]) -> Paper {
  var folded = paper
  for fold in folds {
    if folded.is_crossed_by(fold.line()) { folded = folded.folded(fold.line()) }
  }

  folded
}

// Where the folds take a point of the flat sheet. This is the plain model of folding, which knows
// nothing of layers.
pub fn carried(start: Point, folds: [Line]) -> Point {
  var spot = start
  for crease in folds {
    height = crease.normal.x * spot.x + crease.normal.y * spot.y - crease.offset
    if height > 0.0 { spot = spot - crease.normal * (2.0 * height) }
  }

  spot
}

// Points all over the sheet, at odd places so that no crease is likely to pass through one.
pub fn scattered() -> List<Point> {
  List.filled_by(144, i => point(F64(i % 12) * 16.713 - 93.371, F64(i / 12) * 16.529 - 91.937))
}

// Seen from inside, an outline goes once all the way round.
pub fn is_within(spot: Point, edges: [Segment]) -> Bool {
  turned = edges.sum(edge => {
    (from, to) = (edge.from - spot, edge.to - spot)
    (from.x * to.y - from.y * to.x).atan2(from.dot(to))
  })

  turned.abs() > 3.0
}
