// Judges a cut by the unfolded pieces alone. It never looks at how the paper was folded.
import ./geometry { Line, Point, Segment, are_covered, total_length, uncovered }
import ./paper { Paper }
import ./pieces { Piece, pieces_of }
import ./polygon { Polygon }

// A cut is on the outline if it's within this many millimeters of it, about the width of the pen.
pub const tolerance = 0.8

// A point this far from the outline is out of reach of any such cut, even at a slant.
pub const clear_of_outline = 1.5 * tolerance

pub data Verdict {
  // The piece that's most like the drawing, leaving out slivers.
  freed: Piece,
  // Every other piece.
  offcuts: List<Piece>,
  // The offcuts that fell out of the middle of the sheet and shouldn't have.
  holes: List<Piece>,
  // The stretches of the outline that the scissors missed.
  uncut: List<Segment>,
  // The stretches of the cut that are off the outline, each listed once.
  strays: List<Segment>,
  edge_count: Int,
  // How many of the drawing's edges were cut from end to end.
  edges_cut: Int,
  // Whether `freed` is the drawing: all of it, and nothing more.
  is_shape_free: Bool,
  // It's none for a win.
  loss: Loss? = none,
}

// Why a cut lost.
pub type Loss =
  // The shape came free, but the rest of the sheet was cut too.
  | cut_waste
  | missed_every_edge
  | missed_edges(count: Int)
  // In these four, every edge was cut, and yet the piece isn't the shape.
  | cut_into_shape
  | hangs_on_sheet
  | holds_waste
  | shaved

pub fn Verdict.is_success(self) -> Bool {
  @is_shape_free and @uncut.is_empty() and @strays.is_empty()
}

pub fn Verdict.stray_length(self) -> F64 { total_length(@strays) }

// Even the smallest stray counts as one, so that a flawed cut never reads as zero.
pub fn Verdict.stray_millimeters(self) -> Int {
  claim (result == 0) == @strays.is_empty()

  if @strays.is_empty() { 0 } else { @stray_length().round().to_int_clamped(1) }
}

// Cuts the paper, unfolds it, and judges the pieces.
pub fn judge_cut(take paper: Paper, blade: Line, drawing: [Polygon]) -> Verdict {
  judge(pieces_of(paper.cut(blade)), drawing)
}

pub fn judge(take pieces: List<Piece>, drawing: [Polygon]) -> Verdict {
  // No piece is lost or made up.
  claim is_permutation(result.offcuts + [result.freed], pieces)

  // The right edges aren't enough. The piece has to have the shape's own paper, and no other.
  spec outline = drawing.flat_map(ring => ring.edges())
  spec is_the_shape = every spot in spots_beside(drawing) {
    result.freed.holds(spot) == is_inside(spot, outline)
  }

  // It passes just when that piece is loose and has the outline, and nothing else was cut.
  // The 0.8 mm is written out, so that the claims don't follow a change to `tolerance`.
  spec cuts = (old pieces).flat_map(piece => piece.slits())
  claim result.is_success()
    == (result.is_shape_free
      and are_covered(outline, cuts, 0.8)
      and are_covered(cuts, outline, 0.8))
  claim result.is_shape_free
    == (is_the_shape
      and not result.freed.reaches_rim()
      and are_covered(outline, result.freed.slits(), 0.8)
      and are_covered(result.freed.slits(), outline, 0.8))
  claim result.uncut.is_empty() == are_covered(outline, cuts, 0.8)
  claim result.strays.is_empty() == are_covered(cuts, outline, 0.8)

  // A win never shows a stray hole, and only a loss has a reason.
  claim if result.is_success() { result.holes.is_empty() }
  claim (result.loss is none) == result.is_success()

  // The tally shows an uncut edge just when there is one.
  claim result.edge_count == outline.size
  claim (result.edges_cut == result.edge_count) == result.uncut.is_empty()

  edges = drawing.flat_map(ring => ring.edges())
  area = drawing.sum(ring => ring.signed_area()).abs()
  slits = pieces.flat_map(piece => piece.slits())
  prove if are_covered(slits, edges, tolerance) {
    every piece in pieces { are_covered(piece.slits(), edges, tolerance) }
  }

  spots = spots_beside(drawing)
  spec given = pieces
  var offcuts = pieces

  // No likeness is below 0, so -1 ranks a sliver behind even a piece that has none of the drawing.
  offcuts.sort_by(piece => if is_sliver(piece, edges, spots) {
    -1.0
  } else {
    likeness(piece, area)
  })

  freed = offcuts.pop() else panic("a sheet has at least one piece")
  prove every offcut in offcuts {
    any piece in given { identical(piece, offcut) }
  }

  var verdict = Verdict {
    is_shape_free: has_outline(freed, edges)
      and spots.all(spot => freed.holds(spot) == is_inside(spot, edges)),
    holes: offcuts.filter(piece => not piece.reaches_rim() and not covers(edges, piece.slits())),
    freed,
    offcuts,
    uncut: uncovered(edges, slits, tolerance),
    strays: without_twins(uncovered(slits, edges, tolerance)),
    edge_count: edges.size,
    edges_cut: edges.count(edge => covers(slits, [edge])),
  }

  if not verdict.is_success() { verdict.loss = why_lost(verdict, edges, spots) }
  verdict
}

fn why_lost(verdict: Verdict, edges: [Segment], spots: [Point]) -> Loss {
  if verdict.is_shape_free { return :cut_waste }
  if verdict.uncut.is_empty() {
    return damage_to(verdict.freed, verdict.strays, edges, spots)
  }

  if verdict.edges_cut == 0 { return :missed_every_edge }
  :missed_edges(verdict.edge_count - verdict.edges_cut)
}

// Why the piece isn't the shape, though the scissors went all the way round it.
fn damage_to(freed: Piece, strays: [Segment], edges: [Segment], spots: [Point]) -> Loss {
  if strays.any(stray => is_inside(stray.middle(), edges)) { return :cut_into_shape }
  if freed.reaches_rim() {
    return if strays.is_empty() { :hangs_on_sheet } else { :holds_waste }
  }

  // Waste shows as paper from just outside the drawing or from a window, or as a stray on the
  // piece.
  has_waste = spots.any(spot => freed.holds(spot) and not is_inside(spot, edges))
  if has_waste or not freed.share_of(strays).is_empty() { :holds_waste } else { :shaved }
}

// The area that a piece shares with the drawing, as a part of the area that either has.
fn likeness(piece: Piece, drawing_area: F64) -> F64 {
  shared = piece.tinted_area()
  shared / (piece.area() + drawing_area - shared)
}

// Points on both sides of the edges, where no forgiven cut can reach. If every cut is forgiven, a
// piece that holds one of them has all of the shape, all of a window, or all of the waste.
fn spots_beside(drawing: [Polygon]) -> List<Point> {
  edges = drawing.flat_map(ring => ring.edges())
  flanks = edges.flat_map(edge => {
    step = (edge.line() else return []).normal * clear_of_outline
    [step, -step].map(shift => Segment { from: edge.from + shift, to: edge.to + shift })
  })

  uncovered(flanks, edges, tolerance).map(stretch => stretch.middle())
}

// A double cut can free a strip that runs along the outline, or even all the way round it.
fn is_sliver(piece: Piece, edges: [Segment], spots: [Point]) -> Bool {
  not piece.reaches_rim()
    and not spots.any(spot => piece.holds(spot))
    and covers(edges, piece.slits())
}

fn has_outline(piece: Piece, edges: [Segment]) -> Bool {
  slits = piece.slits()
  not piece.reaches_rim() and covers(slits, edges) and covers(edges, slits)
}

// From inside, a ray to the right crosses the outline an odd number of times.
fn is_inside(spot: Point, edges: [Segment]) -> Bool {
  crossings = edges.count(edge => {
    (edge.from.y > spot.y) != (edge.to.y > spot.y)
      and edge.at((spot.y - edge.from.y) / (edge.to.y - edge.from.y)).x > spot.x
  })

  crossings % 2 == 1
}

fn covers(covering: [Segment], segments: [Segment]) -> Bool {
  claim result == are_covered(segments, covering, tolerance)

  uncovered(segments, covering, tolerance).is_empty()
}

// Every slit has two sides, one on each of the pieces that it parts.
fn without_twins(slits: [Segment]) -> List<Segment> {
  claim result.is_empty() == slits.is_empty()

  var kept = List<Segment>()
  for slit in slits {
    if not kept.any(other => other.middle().distance_to(slit.middle()) < 1e-5) { kept.push(slit) }
  }

  kept
}
