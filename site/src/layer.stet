// One flat, convex patch of the sheet, with whatever is drawn on it.
import ./geometry { Line, Segment, hair }
import ./polygon { Polygon }

pub data Layer {
  outline: Polygon,
  // The parts of the drawing's edges that are on this patch.
  ink: List<Segment>,
  // The parts of the drawing's colored inside. Those of a hole run the other way round.
  tint: List<Polygon>,
  // For each fold so far, from the first, whether it turned this patch over.
  turns: List<Bool> = [],
  // The edge that the scissors made, if they made one.
  slit: Segment? = none,
}

pub fn Layer.reaches_past(self, line: Line) -> Bool {
  claim result == any corner in @outline.corners { line.side(corner) > 0.0 }

  @outline.reaches_past(line)
}

pub fn Layer.was_just_turned(self) -> Bool { @turns.last() else false }
pub fn Layer.is_face_down(self) -> Bool { @turns.count(turned => turned) % 2 == 1 }
pub fn Layer.tinted_area(self) -> F64 { @tint.sum(part => part.signed_area()).abs() }

pub fn Layer.in_front_of(self, line: Line) -> Layer {
  Layer {
    ..self,
    outline: @outline.in_front_of(line),
    ink: @ink.filter_map(edge => edge.inside([line])),
    tint: @tint.map(part => part.in_front_of(line)).filter(part => part.area() > hair),
  }
}

pub fn Layer.mirrored(self, line: Line) -> Layer {
  // The ink and the slit go wherever the paper goes.
  claim identical(result.outline.corners, @outline.corners.map(corner => line.mirror(corner)))
  claim identical(result.ink, @ink.map(edge => edge.mirrored(line)))
  claim identical(result.slit, @slit.map(edge => edge.mirrored(line)))

  Layer {
    outline: @outline.mirrored(line),
    ink: @ink.map(edge => edge.mirrored(line)),
    tint: @tint.map(part => part.mirrored(line)),
    turns: @turns,
    slit: @slit.map(edge => edge.mirrored(line)),
  }
}

// The part in front of the crease, turned over onto the other side.
pub fn Layer.flap(self, crease: Line) -> Layer {
  claim every corner in @outline.corners {
    if crease.side(corner) > 0.0 { result.outline.has_corner(crease.mirror(corner)) }
  }

  Layer { ..@in_front_of(crease).mirrored(crease), turns: @turns + [true] }
}

// The part behind the crease, which stays where it is.
pub fn Layer.base(self, crease: Line) -> Layer {
  claim every corner in @outline.corners {
    if crease.reversed().side(corner) > 0.0 { result.outline.has_corner(corner) }
  }

  Layer { ..@in_front_of(crease.reversed()), turns: @turns + [false] }
}

// Puts the patch back where it was before the latest fold, which was along `crease`.
pub fn Layer.opened(self, crease: Line) -> Layer {
  require not @turns.is_empty()

  claim result.turns == @turns[..@turns.size - 1]
  claim if @turns[@turns.size - 1] {
    identical(result, Layer { ..@mirrored(crease), turns: result.turns })
  } else {
    identical(result, Layer { ..self, turns: result.turns })
  }

  var layer = if @was_just_turned() { @mirrored(crease) } else { self }
  _ = layer.turns.pop()
  layer
}

// The part in front of the blade. A blade that runs along a crease slits that too.
pub fn Layer.cut_off(self, blade: Line) -> Layer {
  claim identical(result.outline, @outline.in_front_of(blade)) and result.turns == @turns
  claim match result.slit {
    some(slit) => slit.lies_along(blade, hair)
      and any edge in result.outline.edges() { identical(edge, slit) }
    none => every edge in result.outline.edges() { not edge.lies_along(blade, hair) }
  }

  part = @in_front_of(blade)
  Layer { ..part, slit: part.outline.edges().first_where(edge => edge.lies_along(blade, hair)) }
}
