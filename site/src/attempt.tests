import ./helpers { AnyLine, below, right_of }

test "every shape's solution can be played within its limit, and wins" {
  for shape in Shape.all {
    var attempt = Attempt(shape)
    for crease in shape.puzzle().solution.creases { expect attempt.fold(crease) }
    expect attempt.verdict() is none
    expect attempt.cut(shape.puzzle().solution.blade)
    expect attempt.verdict()?.is_success() == true
  }
}

test "no solution wins without its last fold" {
  for shape in Shape.all {
    var attempt = Attempt(shape)
    creases = shape.puzzle().solution.creases
    for crease in creases[..creases.size - 1] { expect attempt.fold(crease) }
    expect attempt.cut(shape.puzzle().solution.blade)
    expect attempt.verdict()?.is_success() == false
  }
}

test "the kite allows three folds" {
  var attempt = Attempt(:kite)
  expect [90.0, 80.0, 70.0, 60.0].map(x => attempt.fold(right_of(x))) == [true, true, true, false]
}

test "a line that misses the paper costs neither a fold nor the scissors" {
  var attempt = Attempt(:kite)
  expect not attempt.fold(right_of(120)) and not attempt.cut(right_of(120))
  expect attempt == Attempt(:kite)
}

type Move = fold(AnyLine) | cut(AnyLine)

test "nothing changes after the cut" (moves: List<Move>) {
  var attempt = Attempt(:star)
  expect attempt.fold(below(0)) and attempt.cut(right_of(10))
  finished = copy attempt
  for move in moves {
    expect not match move {
      :fold(crease) => attempt.fold(crease.line())
      :cut(blade) => attempt.cut(blade.line())
    }
  }

  expect attempt == finished
}
