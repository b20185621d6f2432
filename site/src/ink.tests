import random
import ./drawings { playable_scribble }
import ./fixtures { AnyLine, below, box, diagonal, fold_all, right_of, square, square_sheet }
import ./geometry { Point, heading, point, total_length }
import ./puzzle { Puzzle }
import ./shapes { Shape }

test "each diagonal fold halves a square's tracks" {
  once = square_sheet().folded(diagonal(45))
  twice = once.folded(diagonal(-45))
  expect [square_sheet(), once, twice].map(paper => tracks_of(paper).size) == [4, 2, 1]
  expect [square_sheet(), once, twice].map(paper => is_lined_up(paper, square()))
    == [false, false, true]
  expect total_length(strokes_of(twice)).is_near(80.0, 1e-6)
  expect clashes_of(twice).is_empty()
}

test "edges on one line with a gap between them are two strokes of one track" {
  tracks = tracks_of(Paper([box(-60, 0, -20, 30), box(20, 0, 60, 30)]))
  expect tracks.map(track => track.strokes.size).sorted() == [1, 1, 1, 1, 2, 2]
}

test "a fold that's nearly right still counts" {
  expect tracks_of(square_sheet().folded(below(0.1))).size == 3
  expect tracks_of(square_sheet().folded(below(0.5))).size == 4
}

test "ink that lands on bare paper clashes" {
  // The right edge lands at x = 0, and the flap reaches x = -60, over the left half of the square.
  clashes = clashes_of(square_sheet().folded(right_of(20)))
  expect total_length(clashes).is_near(80.0 + 80.0 + 40.0 + 40.0, 4.0)
  expect clashes_of(square_sheet().folded(right_of(75))).is_empty()
}

test "one track isn't enough if bare paper lies along it" {
  paper = square_sheet().folded(diagonal(45)).folded(diagonal(-45)).folded(right_of(-65).reversed())
  expect tracks_of(paper).size == 1 and not is_lined_up(paper, square())
}

test "waste beyond the end of the line isn't a clash, and can be folded away" {
  paper = square_sheet().folded(diagonal(45)).folded(diagonal(-45))
  crease = Line.between(point(-100, 100), point(-30, 60)) else panic("the points are apart")
  spoiled = paper.folded(crease)
  expect prospect_of(spoiled, square()) is :loses([_]) and clashes_of(spoiled).is_empty()
  expect prospect_of(spoiled.folded(Line.facing(heading(60), point(-40, 44))), square()) is :wins(_)
}

// Every point of the flat sheet that the folds bring to this spot. It knows nothing of layers.
fn points_under(spot: Point, folds: [Line]) -> List<Point> {
  var points: List<Point> = [spot]
  for crease in reverse folds {
    behind = points.filter(place => crease.height(place) < 0.0)
    points = behind + behind.map(place => crease.mirror(place))
  }

  points.filter(start => max(start.x.abs(), start.y.abs()) < 100.0)
}

test "a losing line is marked wherever it crosses bare paper, and nowhere else" {
  set_time_limit(120s)
  puzzle = each(Shape.kite, Shape.star, Shape.fish).puzzle()
  edges = puzzle.drawing.flat_map(ring => ring.edges())
  lined_up = Paper.along(puzzle.solution.creases, puzzle.drawing)
  var marked = 0
  for degrees in 0..360 by 23 {
    for offset in -90..90 by 17 {
      paper = fold_all(lined_up, [AnyLine { degrees, offset }])
      :loses(bare) = prospect_of(paper, puzzle.drawing) else continue
      line = tracks_of(paper)[0].line
      for step in -100..100 {
        spot = line.normal * line.offset + line.direction() * (F64(step) * 2.013 + 0.1)
        gaps = points_under(spot, paper.folds)
          .filter_map(start => edges.map(edge => edge.distance_to(start)).min())

        // The judge forgives 0.8 mm along an edge and across it, which is 1.14 mm at a slant.
        if bare.any(mark => mark.distance_to(spot) < 1e-6) {
          expect gaps.any(gap => gap >= 0.8)
          marked += 1
        } else {
          expect gaps.all(gap => gap < 1.14)
        }
      }
    }
  }

  expect marked > 100
}

// Makes the solution's folds, the last of them a little askew. Returns how many lines each paper
// that was ready had.
fn expect_ready_just_when_a_cut_wins(puzzle: Puzzle, edit dice: random.Rng) -> List<Size> {
  (creases, last) = (puzzle.solution.creases, puzzle.par() - 1)
  nearly = Paper.along(creases[..last], puzzle.drawing)
  var counts = List<Size>()
  for _ in 0..10 {
    normal = creases[last].normal + creases[last].direction() * (dice.float() - 0.5) * 0.02
    offset = creases[last].offset + dice.float() - 0.5
    paper = (copy nearly).folded(Line { normal: normal / normal.length(), offset })
    would_win = tracks_of(paper).any(track => {
      judge(pieces_of((copy paper).cut(track.line)), puzzle.drawing).is_success()
    })

    expect is_lined_up(paper, puzzle.drawing) == would_win
    if would_win { counts.push(tracks_of(paper).size) }
  }

  counts
}

test "the paper is ready just when a cut along one of its lines would win" {
  set_time_limit(120s)
  var dice = random.new(u64(each(0..5)))
  drawn = List.filled_by(20, _ => playable_scribble(edit dice).puzzle)
  var counts = List<Size>()
  for puzzle in Shape.all.map(shape => copy shape.puzzle()) + drawn {
    counts.append(expect_ready_just_when_a_cut_wins(puzzle, edit dice))
  }

  expect counts.has(1) and counts.has(2)
}
