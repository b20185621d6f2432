// How the paper moves, as a list of shots. A film only shows what has already happened.
import math { pi }
import ./camera { Camera }
import ./geometry { Line, Point, Segment }
import ./layer { Layer }
import ./paper { Paper }
import ./polygon { Polygon }
import ./puzzle { Puzzle }

// Closing and opening move the paper's latest fold.
pub type Motion = closing | opening | snipping(Segment) | resting

pub data Shot { paper: Paper, motion: Motion, milliseconds: F64, caption: Text? = none }

pub fn closing(take paper: Paper) -> Shot { Shot { paper, motion: :closing, milliseconds: 480.0 } }
pub fn opening(take paper: Paper) -> Shot { Shot { paper, motion: :opening, milliseconds: 400.0 } }

// The scissors cross the pile, and then each fold opens, from the last to the first.
pub fn snip_and_unfold(paper: Paper, blade: Line) -> List<Shot> {
  claim result.size == paper.folds.size + 2
  claim every i in 0..paper.folds.size {
    result[i + 1].motion is :opening
      and identical(result[i + 1].paper.folds, paper.folds[..paper.folds.size - i])
  }

  // It shows this very paper, and ends on the sheet that the judge is given.
  claim every i in 0..=paper.folds.size {
    identical(result[i + 1].paper, paper.cut(blade).unfolding()[i])
  }

  count = paper.folds.size
  stages = (copy paper).cut(blade).unfolding()
  path = path_of_scissors(stages[0], blade)
  snip = Shot { paper, motion: :snipping(path), milliseconds: 900.0, caption: "Snip!" }
  openings = List.filled_by(count, i => {
    caption = "Opening fold {count - i} of {count}…"
    Shot { paper: stages[i], motion: :opening, milliseconds: 750.0, caption }
  })

  flat = Shot { paper: stages[count], motion: :resting, milliseconds: 650.0, caption: "Let's see…" }
  [snip] + openings + [flat]
}

// The whole of a puzzle's solution, slowly enough to follow.
pub fn demonstration(puzzle: Puzzle) -> List<Shot> {
  var paper = Paper(puzzle.drawing), shots = List<Shot>()
  for i, crease in puzzle.solution.creases {
    caption = "Fold {i + 1} of {puzzle.par()}"
    shots.push(Shot { paper, motion: :resting, milliseconds: 800.0, caption })
    paper = paper.folded(crease)
    shots.push(Shot { paper, motion: :closing, milliseconds: 1000.0, caption })
  }

  shots.push(Shot { paper, motion: :resting, milliseconds: 1100.0, caption: "All on one line." })
  shots.append(snip_and_unfold(paper, puzzle.solution.blade))
  edit last = shots[shots.size - 1]
  last.milliseconds = 1600.0
  last.caption = "That's one way. Your turn!"
  shots
}

// From one edge of the cut pile to the other.
fn path_of_scissors(paper: Paper, blade: Line) -> Segment {
  ends = paper.layers.filter_map(layer => layer.slit).flat_map(slit => [slit.from, slit.to])
  middle = blade.normal * blade.offset
  Segment {
    from: ends.max_by(toward_bottom_left) else middle,
    to: ends.min_by(toward_bottom_left) else middle,
  }
}

// Without the 1.01, all the points of a blade at 45 degrees could tie, and many blades are at that
// angle.
fn toward_bottom_left(spot: Point) -> F64 { spot.y * 1.01 - spot.x }

// Starts and ends gently.
pub fn eased(share: F64) -> F64 { (1.0 - (pi * share).cos()) / 2.0 }

// A fold that's moving is framed as it is when it's open.
pub fn Shot.camera(self) -> Camera {
  is_moving = @motion is :closing | :opening and not @paper.folds.is_empty()
  Camera.framing(if is_moving { @paper.opened().corners() } else { @paper.corners() })
}

// The layers that lie still, and those that are in the air, when `share` of the shot has passed.
pub fn Shot.layers(self, share: F64, camera: Camera) -> (List<Layer>, List<Layer>) {
  crease = @paper.folds.last() else return (@paper.layers, [])
  angle = match @motion {
    :closing => pi * (1.0 - eased(share))
    :opening => pi * eased(share)
    :snipping(_) | :resting => return (@paper.layers, [])
  }

  still = @paper.layers.filter(layer => not layer.was_just_turned())
  flap = @paper.layers.filter(layer => layer.was_just_turned())
  var lifted = flap.map(layer => moved(layer, spot => swung(spot, crease, angle, camera)))

  // Once the flap is past upright, its other face shows.
  if angle > pi / 2.0 {
    lifted.reverse()
    for edit layer in lifted { _ = layer.turns.pop() }
  }

  (still, lifted)
}

// Where a point of the flap is seen from above, once that's been lifted through `angle`.
fn swung(spot: Point, crease: Line, angle: F64, camera: Camera) -> Point {
  arm = crease.height(spot)
  beneath = crease.nearest(spot) + crease.normal * (arm * angle.cos())
  eye_height = 9.0 * camera.radius
  nearness = eye_height / max(eye_height - arm.abs() * angle.sin(), eye_height / 2.0)
  camera.center.toward(beneath, nearness)
}

fn moved(layer: Layer, place: fn(Point) -> Point) -> Layer {
  Layer {
    outline: Polygon { corners: layer.outline.corners.map(place) },
    ink: layer.ink.map(edge => Segment { from: place(edge.from), to: place(edge.to) }),
    tint: layer.tint.map(part => Polygon { corners: part.corners.map(place) }),
    turns: layer.turns,
    slit: layer.slit.map(edge => Segment { from: place(edge.from), to: place(edge.to) }),
  }
}
