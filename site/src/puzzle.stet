// A shape to cut out, with its limit and a way to do it.
import ./geometry { Line }
import ./ink { prospect_of }
import ./paper { Paper }
import ./pieces { pieces_of }
import ./polygon { Polygon }
import ./solver { solve }
import ./verdict { judge }

pub data Solution { creases: List<Line>, blade: Line }

pub type Puzzle {
  // The first ring is the outside, and any others are holes.
  pub readonly drawing: List<Polygon>,
  // The most folds that the player may make.
  pub readonly limit: Size,
  pub readonly solution: Solution,
}
  claim @solution.creases.size <= @limit
  claim judge(pieces_of(Paper.along(@solution.creases, @drawing).cut(@solution.blade)), @drawing)
    .is_success()

pub fn Puzzle.of(take drawing: List<Polygon>, limit: Size) -> Puzzle? {
  creases = try solve(Paper(drawing), drawing, limit)
  Puzzle.along(creases, drawing, limit)
}

// The search proposes the creases, and `prospect_of` asks the same judge that the player faces.
pub fn Puzzle.along(take creases: List<Line>, take drawing: List<Polygon>, limit: Size) -> Puzzle? {
  claim if result is some(puzzle) { identical(puzzle.drawing, drawing) and puzzle.limit == limit }

  :wins(track) = prospect_of(Paper.along(creases, drawing), drawing) else return none
  solution = Solution { creases, blade: track.line }
  if solution.creases.size > limit { return none }
  Puzzle { drawing, limit, solution }
}

// The number of folds to aim for.
pub fn Puzzle.par(self) -> Size { @solution.creases.size }

pub fn Puzzle.with_one_fold_to_spare(take self) -> Puzzle { Puzzle { ..self, limit: @par() + 1 } }
