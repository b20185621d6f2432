// A square sheet that can be folded, cut and unfolded. Every fold takes all the layers together.
import ./geometry { Line, Point, Segment, hair, point }
import ./layer { Layer }
import ./polygon { Polygon }

// The sheet reaches this far each way from its middle, which is at (0, 0).
pub const half_sheet = 100.0

pub type Paper {
  // From the bottom of the pile to the top.
  pub readonly layers: List<Layer>,
  // The creases in the order that they were made. What was in front of each was turned over.
  pub readonly folds: List<Line>,
}
  // Every layer remembers what each fold did to it.
  claim every layer in @layers { layer.turns.size == @folds.size }

pub fn sheet_outline() -> Polygon {
  corners = [point(-1, -1), point(1, -1), point(1, 1), point(-1, 1)]
  Polygon { corners: corners.map(corner => corner * half_sheet) }
}

// A flat sheet with a drawing on it. The drawing's holes run the other way round from its outside.
pub fn Paper.new(drawing: [Polygon]) -> Paper {
  claim result.folds.is_empty()
  claim result.layers.size == 1 and result.layers[0].slit is none
  claim identical(result.layers[0].outline, sheet_outline())
  claim identical(result.layers[0].ink, drawing.flat_map(ring => ring.edges()))

  ink = drawing.flat_map(ring => ring.edges())
  Paper { layers: [Layer { outline: sheet_outline(), ink, tint: drawing }], folds: [] }
}

// A new sheet that's folded along each of the creases in turn.
pub fn Paper.along(creases: [Line], drawing: [Polygon]) -> Paper {
  claim identical(result.folds[..], creases)
  claim result.is_folded_from(drawing)

  var paper = Paper(drawing)
  for crease in creases { paper = paper.folded(crease) }
  paper
}

// Whether it's a new sheet with this drawing, to which nothing was done but the recorded folds.
pub spec fn Paper.is_folded_from(self, drawing: [Polygon]) -> Bool {
  is_sheet_after(self, @folds, drawing)
}

spec fn is_sheet_after(paper: Paper, creases: [Line], drawing: [Polygon]) -> Bool {
  crease = creases.last() else return paper.is_new(drawing)
  any earlier: Paper {
    is_sheet_after(earlier, creases[..creases.size - 1], drawing)
      and paper.is_fold_of(earlier, crease)
  }
}

spec fn Paper.is_new(self, drawing: [Polygon]) -> Bool {
  Paper(drawing) returns _ and identical(self, Paper(drawing))
}

spec fn Paper.is_fold_of(self, earlier: Paper, crease: Line) -> Bool {
  earlier.folded(crease) returns _ and identical(self, earlier.folded(crease))
}

pub spec fn Paper.is_cut_of(self, whole: Paper, blade: Line) -> Bool {
  whole.cut(blade) returns _ and identical(self, whole.cut(blade))
}

pub fn Paper.ink(self) -> List<Segment> { @layers.flat_map(layer => layer.ink) }
pub fn Paper.corners(self) -> List<Point> { @layers.flat_map(layer => layer.outline.corners) }

pub fn Paper.is_near(self, spot: Point, margin: F64) -> Bool {
  @layers.any(layer => layer.outline.is_near(spot, margin))
}

pub fn Paper.area_in_front_of(self, line: Line) -> F64 {
  @layers.sum(layer => layer.outline.in_front_of(line).area())
}

// Whether there's paper on both sides of the line.
pub fn Paper.is_crossed_by(self, line: Line) -> Bool {
  claim result == (@has_corner_past(line) and @has_corner_past(line.reversed()))

  not @reaching_past(line).is_empty() and not @reaching_past(line.reversed()).is_empty()
}

// Whether a blade along this line would cut anything, even just the crease at the pile's edge.
pub fn Paper.is_under(self, blade: Line) -> Bool {
  claim result
    == ((@has_corner_past(blade) and @has_corner_past(blade.reversed())) or any layer in @layers {
      any edge in layer.outline.edges() { edge.lies_along(blade, hair) }
    })

  @is_crossed_by(blade)
    or @layers.any(layer => layer.outline.edges().any(edge => edge.lies_along(blade, hair)))
}

spec fn Paper.has_corner_past(self, line: Line) -> Bool {
  any layer in @layers {
    any corner in layer.outline.corners { line.side(corner) > 0.0 }
  }
}

fn Paper.reaching_past(self, line: Line) -> List<Layer> {
  @layers.filter(layer => layer.reaches_past(line))
}

// Turns everything in front of the crease over, onto the top of the pile.
pub fn Paper.folded(take self, crease: Line) -> Paper {
  claim identical(result.folds, @folds + [crease])

  // Each layer leaves one part for each side that it reaches, and nothing else is left.
  claim result.layers.size == @parts_along(crease)
  claim every layer in @layers {
    if layer.reaches_past(crease) {
      any part in result.layers { is_turned(part, layer, crease) }
    }
  }

  claim every layer in @layers {
    if layer.reaches_past(crease.reversed()) {
      any part in result.layers { is_left_lying(part, layer, crease) }
    }
  }

  claim every part in result.layers {
    any layer in @layers {
      is_turned(part, layer, crease) or is_left_lying(part, layer, crease)
    }
  }

  // What's turned lands on top.
  claim every i in 1..result.layers.size {
    if result.layers[i - 1].was_just_turned() { result.layers[i].was_just_turned() }
  }

  // No corner is lost. One in front lands on its mirror image, and one behind stays where it is.
  claim every layer in @layers {
    every corner in layer.outline.corners {
      (if crease.side(corner) > 0.0 { result.has_corner(crease.mirror(corner)) })
        and (if crease.reversed().side(corner) > 0.0 { result.has_corner(corner) })
    }
  }

  base = @reaching_past(crease.reversed()).map(layer => layer.base(crease))
  flap = @reaching_past(crease).map(layer => layer.flap(crease))
  Paper { layers: base + flap.reversed(), folds: @folds + [crease] }
}

// The part is what the layer had in front of the crease, mirrored, and marked as turned.
spec fn is_turned(part: Layer, layer: Layer, crease: Line) -> Bool {
  part.turns == layer.turns + [true]
    and identical(part, Layer { ..layer.in_front_of(crease).mirrored(crease), turns: part.turns })
}

// The part is what the layer had behind the crease, unmoved, and marked as not turned.
spec fn is_left_lying(part: Layer, layer: Layer, crease: Line) -> Bool {
  part.turns == layer.turns + [false]
    and identical(part, Layer { ..layer.in_front_of(crease.reversed()), turns: part.turns })
}

spec fn Paper.parts_along(self, line: Line) -> Int {
  @layers.count(layer => layer.reaches_past(line))
    + @layers.count(layer => layer.reaches_past(line.reversed()))
}

spec fn Paper.has_corner(self, spot: Point) -> Bool {
  any layer in @layers { layer.outline.has_corner(spot) }
}

// Divides every layer along the blade. The parts stay in the pile until it's unfolded.
pub fn Paper.cut(take self, blade: Line) -> Paper {
  claim identical(result.folds, @folds)
  claim result.layers.size == @parts_along(blade)

  // No layer escapes, however deep it lies. Each leaves a part on every side that it reaches.
  claim every layer in @layers {
    every side in [blade, blade.reversed()] {
      if layer.reaches_past(side) {
        any part in result.layers { identical(part, layer.cut_off(side)) }
      }
    }
  }

  // Nothing else is left, so no layer stays whole across the blade.
  claim every part in result.layers {
    any layer in @layers {
      identical(part, layer.cut_off(blade)) or identical(part, layer.cut_off(blade.reversed()))
    }
  }

  front = @reaching_past(blade).map(layer => layer.cut_off(blade))
  back = @reaching_past(blade.reversed()).map(layer => layer.cut_off(blade.reversed()))
  Paper { layers: front + back, folds: @folds }
}

// Opens the latest fold.
pub fn Paper.opened(self) -> Paper {
  require not @folds.is_empty()

  claim identical(result.folds, @folds[..@folds.size - 1])
  claim result.layers.size == @layers.size
  claim every layer in @layers {
    any moved in result.layers { identical(moved, layer.opened(@folds[@folds.size - 1])) }
  }

  claim every moved in result.layers {
    any layer in @layers { identical(moved, layer.opened(@folds[@folds.size - 1])) }
  }

  crease = @folds[@folds.size - 1]
  base = @layers.filter(layer => not layer.was_just_turned())
  flap = @layers.filter(layer => layer.was_just_turned())
  layers = (base + flap.reversed()).map(layer => layer.opened(crease))
  Paper { layers, folds: @folds[..@folds.size - 1] }
}

// The paper as it is, and then after each fold is opened, until it's flat.
pub fn Paper.unfolding(self) -> List<Paper> {
  claim result.size == @folds.size + 1
  claim every i in 0..result.size { identical(result[i].folds, @folds[..@folds.size - i]) }
  claim identical(result[0], self)
  claim every i in 0..@folds.size { identical(result[i + 1], result[i].opened()) }
  claim result[@folds.size].is_opened_from(self, @folds.size)

  var stages: List<Paper> = [self]
  for i in 0..@folds.size {
    invariant stages.size == i + 1 and identical(stages[i].folds, @folds[..@folds.size - i])
    invariant stages[i].is_opened_from(self, i)

    next = stages[i].opened()
    prove every layer in @layers {
      every patch in stages[i].layers {
        every moved in next.layers {
          if is_carried_back(patch, layer, @folds, i)
              and identical(moved, patch.opened(@folds[@folds.size - i - 1])) {
            is_carried_back(moved, layer, @folds, i + 1)
          }
        }
      }
    } by {
      opens_one_more(layer, patch, moved, @folds, i)
    }

    stages.push(next)
  }

  stages
}

pub fn Paper.unfolded(self) -> Paper {
  claim result.folds.is_empty()
  claim result.is_opened_from(self, @folds.size)

  @unfolding()[@folds.size]
}

// It has just the layers of `pile`, each carried back through the last `count` folds.
spec fn Paper.is_opened_from(self, pile: Paper, count: Int) -> Bool {
  @layers.size == pile.layers.size
    and (every layer in pile.layers {
      any patch in @layers { is_carried_back(patch, layer, pile.folds, count) }
    })
    and (every patch in @layers {
      any layer in pile.layers { is_carried_back(patch, layer, pile.folds, count) }
    })
}

spec fn is_carried_back(patch: Layer, layer: Layer, folds: [Line], count: Int) -> Bool {
  (now, before) = (patch.outline.corners, layer.outline.corners)
  patch.turns.size + count == layer.turns.size
    and count >= 0
    and patch.turns == layer.turns[..patch.turns.size]
    and now.size == before.size
    and (every i in 0..now.size {
      identical(now[i], carried_back(before[i], layer.turns, folds, count))
    })
    and match (patch.slit, layer.slit) {
      (some(slit), some(was)) => identical(
        slit.from,
        carried_back(was.from, layer.turns, folds, count),
      ) and identical(slit.to, carried_back(was.to, layer.turns, folds, count))
      (none, none) => true
      else => false
    }
}

// Where a point is once the last `count` folds are open. They open last first, and each one that
// turned the point's layer mirrors it.
spec fn carried_back(spot: Point, turns: [Bool], folds: [Line], count: Int) -> Point {
  if count <= 0 or count > folds.size or turns.size != folds.size { return spot }
  so_far = carried_back(spot, turns, folds, count - 1)
  if turns[folds.size - count] { folds[folds.size - count].mirror(so_far) } else { so_far }
}

proof fn opens_one_more(layer: Layer, patch: Layer, moved: Layer, folds: [Line], count: Size) {
  require count < folds.size and layer.turns.size == folds.size
  require is_carried_back(patch, layer, folds, count)
  require identical(moved, patch.opened(folds[folds.size - count - 1]))

  claim is_carried_back(moved, layer, folds, count + 1)
}
