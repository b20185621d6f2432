import random
import ./design { Design }
import ./drawings { flawless_scribble }
import ./fixtures { AnyLine, below, right_of }
import ./geometry { heading }
import ./ink { prospect_of, tracks_of }
import ./outline { Outline }
import ./shapes { Shape }

test "every shape's solution can be played within its limit, and wins" {
  for shape in Shape.all {
    var attempt = Attempt(:supplied(shape))
    for crease in shape.puzzle().solution.creases { expect attempt.fold(crease) }
    expect attempt.verdict() is none
    expect attempt.cut(shape.puzzle().solution.blade)
    expect attempt.verdict()?.is_success() == true
  }
}

test "so can a drawn shape's" (seed: u64) {
  var dice = random.new(seed)
  outline = Outline.of(flawless_scribble(edit dice)) else panic("it has no flaw")
  design = Design.of(outline) else return
  var attempt = Attempt(:drawn(design, "Scribble"))
  for crease in design.puzzle.solution.creases { expect attempt.fold(crease) }
  expect attempt.folds_left() == 1 and attempt.cut(design.puzzle.solution.blade)
  expect attempt.verdict()?.is_success() == true
}

test "no solution wins without its last fold" {
  for shape in Shape.all {
    var attempt = Attempt(:supplied(shape))
    creases = shape.puzzle().solution.creases
    for crease in creases[..creases.size - 1] { expect attempt.fold(crease) }
    expect attempt.cut(shape.puzzle().solution.blade)
    expect attempt.verdict()?.is_success() == false
  }
}

test "the kite allows three folds" {
  var attempt = Attempt(:supplied(:kite))
  expect [90.0, 80.0, 70.0, 60.0].map(x => attempt.fold(right_of(x))) == [true, true, true, false]
}

test "a line that misses the paper costs neither a fold nor the scissors" {
  var attempt = Attempt(:supplied(:kite))
  expect not attempt.fold(right_of(120)) and not attempt.cut(right_of(120))
  expect attempt == Attempt(:supplied(:kite))
}

type Move = fold(AnyLine) | cut(AnyLine)

test "nothing changes after the cut" (moves: List<Move>) {
  var attempt = Attempt(:supplied(:star))
  expect attempt.fold(below(0)) and attempt.cut(right_of(10))
  finished = copy attempt
  for move in moves {
    expect not match move {
      :fold(crease) => attempt.fold(crease.line())
      :cut(blade) => attempt.cut(blade.line())
    }
  }

  expect attempt == finished
}

type Wobble = Int where -40 <= it <= 40

// The coach says that the paper is ready when it's lined up, so that had better be true.
test "paper that's called lined up wins, though a fold was a little off" (
  shape: Shape,
  which: u8,
  shift: Wobble,
  twist: Wobble,
) {
  var attempt = Attempt(:supplied(shape))
  creases = shape.puzzle().solution.creases
  for i, crease in creases {
    wobbled = Line {
      normal: heading(crease.normal.y.atan2(crease.normal.x).to_degrees() + F64(twist) / 200.0),
      offset: crease.offset + F64(shift) / 100.0,
    }

    expect attempt.fold(if i == which % creases.size { wobbled } else { crease })
  }

  if prospect_of(attempt.paper, shape.puzzle().drawing) is :wins(track) {
    expect attempt.cut(track.line)
    expect attempt.verdict()?.is_success() == true
  }
}

test "the line that wins needn't be the longest, and is then the only one offered" {
  var attempt = Attempt(:supplied(:fish))
  for i, crease in Shape.fish.puzzle().solution.creases {
    expect attempt.fold(Line { ..crease, offset: crease.offset - if i == 0 { 0.27 } else { 0.0 } })
  }

  offered = prospect_of(attempt.paper, Shape.fish.puzzle().drawing).tracks_on(attempt.paper)
  expect offered.size == 1
  for (track, is_won) in [(tracks_of(attempt.paper)[0], false), (offered[0], true)] {
    var cut = copy attempt
    expect cut.cut(track.line) and cut.verdict()?.is_success() == is_won
  }
}
