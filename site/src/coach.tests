import ./fixtures { is_within }
import ./geometry { Line, heading, uncovered }
import ./ink { tracks_of }
import ./pieces { pieces_of }
import ./shapes { Shape }
import ./verdict { judge }

// Creases that pass close to the ends of the paper's one line, some of them almost along it.
fn spare_creases(paper: Paper) -> List<Line> {
  track = tracks_of(paper)[0]
  facing = track.line.normal.y.atan2(track.line.normal.x).to_degrees()
  var creases = List<Line>()
  for degrees in [0.1, 0.4, -0.4, 30.0, 120.0, 179.6, 180.1, 180.4, 240.0, 330.0] {
    for end in [track.strokes[0].from, track.strokes[0].to] {
      for shift in [-20.0, -0.3, -0.001, 0.0, 0.001, 0.3] {
        normal = heading(facing + degrees)
        creases.push(Line.facing(normal, end + normal * shift))
      }
    }
  }

  creases
}

test "what's said of a cut is true of its pieces" {
  var heard = Set<Text>()
  for shape in [Shape.kite, Shape.star, Shape.cottage] {
    drawing = shape.puzzle().drawing
    edges = drawing.flat_map(ring => ring.edges())
    lined_up = Paper.along(shape.puzzle().solution.creases, drawing)
    for crease in spare_creases(lined_up) {
      paper = (copy lined_up).folded(crease)
      verdict = judge(pieces_of((copy paper).cut(tracks_of(paper)[0].line)), drawing)
      said = about_verdict(verdict)
      is_cut_into = verdict.strays.any(stray => is_within(stray.middle(), edges))
      has_waste = verdict.freed.outlines().flat_map(patch => patch.corners).any(corner => {
        not is_within(corner, edges) and edges.all(edge => edge.distance_to(corner) > 0.8)
      })

      expect said.contains("it's free") == verdict.is_success()
      if said.contains("Every edge was cut") { expect verdict.uncut.is_empty() }
      if said.contains("strayed into the shape") { expect is_cut_into }
      if said.contains("into the rest") { expect not verdict.strays.is_empty() and not is_cut_into }
      if said.contains("waste still hangs") { expect has_waste }
      if said.contains("hangs on the sheet") { expect verdict.freed.reaches_rim() }
      if said.contains("sliver") {
        expect not uncovered(edges, verdict.freed.slits(), 0.8).is_empty()
      }

      if verdict.uncut.is_empty() { heard.add(said) }
    }
  }

  // The sweep has a win, and each of the five ways to cut every edge and lose.
  expect heard.size == 6
}
