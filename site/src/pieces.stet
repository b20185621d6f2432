// The separate pieces that a sheet falls into, once it has been cut and unfolded.
import ./geometry { Point, Segment }
import ./layer { Layer }
import ./paper { Paper, half_sheet }
import ./polygon { Polygon }

// Unfolding brings the two sides of a crease back together far more closely than this.
const seam = 1e-6

pub data Piece { patches: List<Layer> }

pub fn Piece.outlines(self) -> List<Polygon> { @patches.map(patch => patch.outline) }
pub fn Piece.area(self) -> F64 { @patches.sum(patch => patch.outline.area()) }
pub fn Piece.tinted_area(self) -> F64 { @patches.sum(patch => patch.tinted_area()) }

// The edges that the scissors made. Running them along the sheet's own edge makes none.
pub fn Piece.slits(self) -> List<Segment> {
  claim every patch in @patches {
    if patch.slit is some(slit) {
      is_rim(slit) or any listed in result { identical(listed, slit) }
    }
  }

  claim every listed in result {
    any patch in @patches { identical(patch.slit, some(listed)) }
  }

  @patches.filter_map(patch => patch.slit).filter(slit => not is_rim(slit))
}

// Whether it has some of the sheet's own edge.
pub fn Piece.reaches_rim(self) -> Bool { @patches.any(patch => patch.outline.edges().any(is_rim)) }

pub fn Piece.holds(self, spot: Point) -> Bool {
  @patches.any(patch => patch.outline.is_near(spot, 0.0))
}

// The parts of the marks that are on this piece, or along its edges.
pub fn Piece.share_of(self, marks: [Segment]) -> List<Segment> {
  @patches.flat_map(patch => {
    fences = patch.outline.fences()
    marks.filter_map(mark => mark.inside(fences))
  })
}

fn is_rim(edge: Segment) -> Bool {
  middle = edge.middle()
  max(middle.x.abs(), middle.y.abs()) > half_sheet - seam
}

// Unfolds the paper, and gathers the patches that still hang together.
pub fn pieces_of(paper: Paper) -> List<Piece> {
  // Each unfolded patch is in exactly one piece, and the pieces hold nothing else.
  claim is_permutation(patches_of(result), paper.unfolded().layers)
  claim every piece in result { not piece.patches.is_empty() }

  patches = paper.unfolded().layers
  var pieces = List<Piece>()
  for done, patch in patches {
    invariant is_permutation(patches_of(pieces), patches[..done])

    creases = uncut_edges(patch)
    var joined = Piece { patches: [patch] }, apart = List<Piece>()
    spec earlier = pieces
    for seen, piece in take pieces {
      invariant is_permutation(
        patches_of(apart) + joined.patches,
        patches_of(earlier[..seen]) + [patch],
      )

      if piece.hangs_on(creases) { joined.patches.append(piece.patches) } else { apart.push(piece) }
    }

    apart.push(joined)
    pieces = apart
  }

  pieces
}

spec fn patches_of(pieces: [Piece]) -> [Layer] { pieces.flat_map(piece => piece.patches) }

fn uncut_edges(patch: Layer) -> List<Segment> {
  patch.outline.edges().filter(edge => edge != patch.slit and edge.length() > 10.0 * seam)
}

// A fold or a cut divides the patches on both sides of a crease at the same place. So neighbors
// share a whole edge, and it's enough to compare the middles.
fn Piece.hangs_on(self, creases: [Segment]) -> Bool {
  middles = creases.map(crease => crease.middle())
  @patches.any(patch => {
    uncut_edges(patch).any(edge => middles.any(middle => middle.distance_to(edge.middle()) < seam))
  })
}
