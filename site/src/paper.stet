// A square sheet that can be folded, cut and unfolded. Every fold takes all the layers together.
import ./geometry { Line, Point, Segment, hair, point }
import ./layer { Layer }
import ./polygon { Polygon }

// The sheet reaches this far each way from its middle, which is at (0, 0).
pub const half_sheet = 100.0

pub type Paper {
  // From the bottom of the pile to the top.
  pub readonly layers: List<Layer>,
  // The creases in the order that they were made. What was in front of each was turned over.
  pub readonly folds: List<Line>,
}
  // Every layer remembers what each fold did to it.
  claim every layer in @layers { layer.turns.size == @folds.size }

pub fn sheet_outline() -> Polygon {
  corners = [point(-1, -1), point(1, -1), point(1, 1), point(-1, 1)]
  Polygon { corners: corners.map(corner => corner * half_sheet) }
}

// A flat sheet with a drawing on it. The drawing's holes run the other way round from its outside.
pub fn Paper.new(drawing: [Polygon]) -> Paper {
  claim result.folds.is_empty()

  ink = drawing.flat_map(ring => ring.edges())
  Paper { layers: [Layer { outline: sheet_outline(), ink, tint: drawing }], folds: [] }
}

// A new sheet that's folded along each of the creases in turn.
pub fn Paper.along(creases: [Line], drawing: [Polygon]) -> Paper {
  claim identical(result.folds[..], creases)

  var paper = Paper(drawing)
  for crease in creases { paper = paper.folded(crease) }
  paper
}

pub fn Paper.ink(self) -> List<Segment> { @layers.flat_map(layer => layer.ink) }
pub fn Paper.corners(self) -> List<Point> { @layers.flat_map(layer => layer.outline.corners) }

pub fn Paper.is_near(self, spot: Point, margin: F64) -> Bool {
  @layers.any(layer => layer.outline.is_near(spot, margin))
}

pub fn Paper.area_in_front_of(self, line: Line) -> F64 {
  @layers.sum(layer => layer.outline.in_front_of(line).area())
}

// Whether there's paper on both sides of the line.
pub fn Paper.is_crossed_by(self, line: Line) -> Bool {
  not @reaching_past(line).is_empty() and not @reaching_past(line.reversed()).is_empty()
}

// Whether a blade along this line would cut anything, even just the crease at the pile's edge.
pub fn Paper.is_under(self, blade: Line) -> Bool {
  @is_crossed_by(blade)
    or @layers.any(layer => layer.outline.edges().any(edge => edge.lies_along(blade, hair)))
}

fn Paper.reaching_past(self, line: Line) -> List<Layer> {
  @layers.filter(layer => layer.reaches_past(line))
}

// Turns everything in front of the crease over, onto the top of the pile.
pub fn Paper.folded(take self, crease: Line) -> Paper {
  claim identical(result.folds, @folds + [crease])

  // Each layer leaves one part for each side that it reaches, and nothing else is left.
  claim result.layers.size == @parts_along(crease)
  claim every layer in @layers {
    if layer.reaches_past(crease) {
      any part in result.layers { is_turned(part, layer, crease) }
    }
  }

  claim every layer in @layers {
    if layer.reaches_past(crease.reversed()) {
      any part in result.layers { is_left_lying(part, layer, crease) }
    }
  }

  claim every part in result.layers {
    any layer in @layers {
      is_turned(part, layer, crease) or is_left_lying(part, layer, crease)
    }
  }

  // What's turned lands on top.
  claim every i in 1..result.layers.size {
    if result.layers[i - 1].was_just_turned() { result.layers[i].was_just_turned() }
  }

  // No corner is lost. One in front lands on its mirror image, and one behind stays where it is.
  claim every layer in @layers {
    every corner in layer.outline.corners {
      (if crease.side(corner) > 0.0 { result.has_corner(crease.mirror(corner)) })
        and (if crease.reversed().side(corner) > 0.0 { result.has_corner(corner) })
    }
  }

  base = @reaching_past(crease.reversed()).map(layer => layer.base(crease))
  flap = @reaching_past(crease).map(layer => layer.flap(crease))
  Paper { layers: base + flap.reversed(), folds: @folds + [crease] }
}

// The part is what the layer had in front of the crease, mirrored, and marked as turned.
spec fn is_turned(part: Layer, layer: Layer, crease: Line) -> Bool {
  part.turns == layer.turns + [true]
    and identical(part, Layer { ..layer.in_front_of(crease).mirrored(crease), turns: part.turns })
}

// The part is what the layer had behind the crease, unmoved, and marked as not turned.
spec fn is_left_lying(part: Layer, layer: Layer, crease: Line) -> Bool {
  part.turns == layer.turns + [false]
    and identical(part, Layer { ..layer.in_front_of(crease.reversed()), turns: part.turns })
}

spec fn Paper.parts_along(self, line: Line) -> Int {
  @layers.count(layer => layer.reaches_past(line))
    + @layers.count(layer => layer.reaches_past(line.reversed()))
}

spec fn Paper.has_corner(self, spot: Point) -> Bool {
  any layer in @layers { layer.outline.has_corner(spot) }
}

// Divides every layer along the blade. The parts stay in the pile until it's unfolded.
pub fn Paper.cut(take self, blade: Line) -> Paper {
  claim identical(result.folds, @folds)
  claim result.layers.size == @parts_along(blade)

  // No layer escapes, however deep it lies. Each leaves a part on every side that it reaches.
  claim every layer in @layers {
    every side in [blade, blade.reversed()] {
      if layer.reaches_past(side) {
        any part in result.layers { identical(part, layer.cut_off(side)) }
      }
    }
  }

  // Nothing else is left, so no layer stays whole across the blade.
  claim every part in result.layers {
    any layer in @layers {
      identical(part, layer.cut_off(blade)) or identical(part, layer.cut_off(blade.reversed()))
    }
  }

  front = @reaching_past(blade).map(layer => layer.cut_off(blade))
  back = @reaching_past(blade.reversed()).map(layer => layer.cut_off(blade.reversed()))
  Paper { layers: front + back, folds: @folds }
}

// Opens the latest fold.
pub fn Paper.opened(self) -> Paper {
  require not @folds.is_empty()

  claim identical(result.folds, @folds[..@folds.size - 1])
  claim result.layers.size == @layers.size
  claim every layer in @layers {
    any moved in result.layers { identical(moved, layer.opened(@folds[@folds.size - 1])) }
  }

  crease = @folds[@folds.size - 1]
  base = @layers.filter(layer => not layer.was_just_turned())
  flap = @layers.filter(layer => layer.was_just_turned())
  layers = (base + flap.reversed()).map(layer => layer.opened(crease))
  Paper { layers, folds: @folds[..@folds.size - 1] }
}

// The paper as it is, and then after each fold is opened, until it's flat.
pub fn Paper.unfolding(self) -> List<Paper> {
  claim result.size == @folds.size + 1
  claim every i in 0..result.size { identical(result[i].folds, @folds[..@folds.size - i]) }
  claim identical(result[0], self)
  claim every i in 0..@folds.size { identical(result[i + 1], result[i].opened()) }

  var stages: List<Paper> = [self]
  for i in 0..@folds.size { stages.push(stages[i].opened()) }
  stages
}

pub fn Paper.unfolded(self) -> Paper {
  claim result.folds.is_empty()

  @unfolding()[@folds.size]
}
