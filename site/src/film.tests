import ./fixtures { AnyFolds, AnyLine, below, fold_all, is_close, right_of }
import ./geometry { point }

fn corners_at(shot: Shot, share: F64) -> List<Point> {
  (still, lifted) = shot.layers(share, shot.camera())
  (still + lifted).flat_map(layer => layer.outline.corners)
}

test "each shot of the unfolding begins where the last ended" (folds: AnyFolds, blade: AnyLine) {
  shots = snip_and_unfold(fold_all(Paper([]), folds), blade.line())
  for i in 2..shots.size {
    (ended, begun) = (corners_at(shots[i - 1], 1.0), corners_at(shots[i], 0.0))
    expect ended.size == begun.size
    expect ended.all(corner => begun.any(other => is_close(corner, other)))
  }
}

test "a closing flap starts flat, passes over the crease, and ends folded" {
  shot = closing(Paper([]).folded(right_of(0)))
  far_corners = [0.0, 0.5, 1.0].map(share => corners_at(shot, share)[5].x.round())
  expect far_corners == [100.0, 0.0, -100.0]
}

test "the scissors go from one edge of the pile to the other" {
  shots = snip_and_unfold(Paper([]).folded(below(20)), right_of(30))
  expect shots[0].motion == :snipping(Segment { from: point(30, 20), to: point(30, -100) })
}
