// Turns a rough drag into an exact line.
import ./geometry { Line, Point, Segment, total_length, uncovered }
import ./ink { Track, blur, tracks_of }
import ./paper { Paper }

// A crease often lays a scrap of outline by chance, as where two ends just meet. Up to twice what
// the judge forgives isn't worth snapping to.
const most_laid_by_chance = 4.0 * blur

// A crease that lays some of the outline on some more of it.
pub data Guide {
  crease: Line,
  // How many millimeters of outline it lays on top of others.
  laid: F64,
  // That length, as a part of all the outline on the side that has less. It's 1 for a perfect fit.
  fit: F64,
}

// Every crease that lays one line of the outline on another, or a line's ends together. Each faces
// the smaller part of the paper, and those that lay the most come first.
pub fn guides_of(paper: Paper) -> List<Guide> {
  tracks = tracks_of(paper)
  strokes = tracks.flat_map(track => track.strokes)
  halvings = strokes.filter_map(stroke => Line.between(stroke.from, stroke.to))
  var guides = List<Guide>()
  for crease in bisectors(tracks) + halvings {
    if guides.any(guide => guide.crease.coincides(crease)) { continue }
    guide = weighed(crease, strokes)
    if guide.laid > most_laid_by_chance {
      guides.push(Guide { ..guide, crease: toward_smaller_part(paper, crease) })
    }
  }

  // Guides that lay the same length differ in their last digits. Rounding makes them tie, so they
  // stay in the order that they were found, which the arrows and the hints follow.
  guides.sorted_by(guide => -guide.laid.round())
}

fn bisectors(tracks: [Track]) -> List<Line> {
  var lines = List<Line>()
  for i, track in tracks {
    for other in tracks[..i] { lines.append(track.line.bisectors(other.line)) }
  }

  lines
}

fn weighed(crease: Line, strokes: [Segment]) -> Guide {
  off_crease = strokes.filter(stroke => not stroke.lies_along(crease, blur))
  moved =
    off_crease.filter_map(stroke => stroke.inside([crease])).map(part => part.mirrored(crease))
  still = off_crease.filter_map(stroke => stroke.inside([crease.reversed()]))
  laid = moved.sum(part => {
    line = part.line() else return 0.0
    beneath = still.filter(other => other.lies_along(line, blur))
    part.length() - total_length(uncovered([part], beneath, 1e-4))
  })

  Guide { crease, laid, fit: laid / max(min(total_length(moved), total_length(still)), blur) }
}

// Which side is turned over makes no difference to the cut, and the smaller looks more natural.
pub fn toward_smaller_part(paper: Paper, crease: Line) -> Line {
  excess = paper.area_in_front_of(crease) - paper.area_in_front_of(crease.reversed())
  if excess > 1e-3 { crease.reversed() } else { crease }
}

// A guide that fits well attracts from further off than one that matches by chance.
fn Guide.strength(self) -> F64 { 0.7 + 1.3 * @fit * @fit }

// The guide that's missed by the least for its strength, if any is within reach.
fn attracting(guides: [Guide], reach: F64, miss: fn(Line) -> F64) -> Line? {
  best = try guides.min_by(guide => miss(guide.crease) / guide.strength())
  if miss(best.crease) <= reach * best.strength() { best.crease } else { none }
}

// The guide for pulling the paper at `grip` over to `pointer`. It faces the grip.
pub fn snap_pull(
  guides: [Guide],
  strokes: [Segment],
  grip: Point,
  pointer: Point,
  reach: F64,
) -> Line? {
  usable = guides.filter(guide => guide.crease.height(grip).abs() > reach / 4.0)
  crease = try (attracting(usable, reach, line => line.mirror(grip).distance_to(pointer))
    else line_onto_line(usable, strokes, grip, pointer, reach))
  if crease.height(grip) > 0.0 { crease } else { crease.reversed() }
}

// Someone who picks up one line and drops it anywhere on another means to lay it there.
fn line_onto_line(
  guides: [Guide],
  strokes: [Segment],
  grip: Point,
  pointer: Point,
  reach: F64,
) -> Line? {
  source = try stroke_at(strokes, grip, reach)
  target = try stroke_at(strokes, pointer, reach)
  if source == target { return none }
  line = try target.line()
  laying = guides.map(guide => guide.crease).filter(crease => {
    crease.height(grip) * crease.height(pointer) < 0.0
      and source.mirrored(crease).lies_along(line, blur)
  })

  laying.min_by(crease => crease.mirror(grip).distance_to(pointer))
}

fn stroke_at(strokes: [Segment], spot: Point, reach: F64) -> Segment? {
  nearest = try strokes.min_by(stroke => stroke.distance_to(spot))
  if nearest.distance_to(spot) <= reach { nearest } else { none }
}

// The guide for a crease that's drawn along `drag`.
pub fn snap_crease(guides: [Guide], drag: Segment, reach: F64) -> Line? {
  attracting(guides, reach, line => distance_from(line, drag))
}

// The line of the outline for a cut that's drawn along `drag`.
pub fn snap_blade(tracks: [Track], drag: Segment, reach: F64) -> Line? {
  line = try tracks.map(track => track.line).min_by(line => distance_from(line, drag))
  if distance_from(line, drag) <= 1.5 * reach { line } else { none }
}

fn distance_from(line: Line, drag: Segment) -> F64 {
  max(line.height(drag.from).abs(), line.height(drag.to).abs())
}
