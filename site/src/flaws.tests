import random
import ./drawings { Places, half_of, scribble }
import ./fixtures { segment }
import ./geometry { point }

fn flaw(places: Places) -> Flaw? { flaw_of(half_of(places)) }

expect flaw([]) == Flaw.unfinished and flaw([(40, 0)]) == Flaw.unfinished
expect flaw([(0, -60), (40, 0)]) is none
expect flaw([(0, -60), (60, 40), (60, -40), (0, 60)]) == Flaw.crossing(point(36, 0))
expect flaw([(0, -60), (60, 0), (5, -50)]) == Flaw.crowded(point(5, -50), segment(0, -60, 60, 0))
expect flaw([(40, -60), (0, 0), (40, 60)]) == Flaw.pinched(point(0, 0))

test "a line has no area, however it's drawn" {
  expect flaw([(0, -60), (0, 60)]) == Flaw.no_area
  expect flaw([(20, 10), (60, 10)]) == Flaw.no_area
  expect flaw([(0, -60), (40, 0), (0, -60)]) == Flaw.no_area
  expect flaw([(30, 30), (30, 30)]) == Flaw.no_area
}

test "loops whose areas cancel are said to cross" {
  half = half_of([(0, -10), (60, 10), (60, -10), (0, 10)])
  expect mirrored(half).area() == 0.0 and flaw_of(half) == Flaw.crossing(point(30, 0))
}

test "a corner may be exactly 4 mm from an edge" {
  expect flaw([(0, 0), (45, 60), (90, 0), (20, 20), (20, -20)]) is none
  expect flaw([(0, 0), (45, 60), (90, 0), (25, 30), (20, -20)]) is some(:crowded(_, _))
}

test "a corner can't be on another, or on the edge that joins an end to its mirror image" {
  expect flaw([(0, -60), (40, 0), (40, 0), (0, 60)]) is some(:crowded(_, _))
  expect flaw([(40, -60), (20, -60), (20, 60)]) is some(:crowded(_, _))
}

// The rules as they're worded, on the whole outline, with ordinary distances.
fn is_allowed(half: [Corner]) -> Bool {
  ring = mirrored(half)
  (edges, count) = (ring.edges(), ring.corners.size)
  if ring.area() == 0.0 or half[1..half.size - 1].any(corner => corner.x == 0) { return false }
  for i in 0..count {
    for j in 0..count {
      if j == i or (j + 1) % count == i { continue }
      if edges[j].distance_to(ring.corners[i]) < 3.999999 { return false }
      if j == (i + 1) % count { continue }

      // Edges that cross come within half a millimeter, at one of these points.
      if any k in 0..=200 { edges[j].distance_to(edges[i].at(F64(k) / 200.0)) < 0.6 } {
        return false
      }
    }
  }

  true
}

test "a drawing is refused just when a plain reading of the rules refuses it" (seed: u64) {
  var dice = random.new(seed)
  half = scribble(edit dice)
  expect (flaw_of(half) is none) == is_allowed(half)
}
