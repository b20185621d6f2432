// One try at one shape: some folds, and then a single cut.
import ./geometry { Line }
import ./paper { Paper }
import ./pieces { pieces_of }
import ./target { Target }
import ./verdict { Verdict, judge }

pub type Attempt {
  pub readonly target: Target,
  pub readonly paper: Paper,
  // Where the scissors went, once they've been used.
  pub readonly blade: Line?,
}
  claim @paper.folds.size <= @target.puzzle().limit
  // The paper is this shape's sheet with the recorded folds in it, and no cut but the blade's.
  claim match @blade {
    none => @paper.is_folded_from(@target.puzzle().drawing)
    some(blade) => any whole: Paper {
      whole.is_folded_from(@target.puzzle().drawing) and @paper.is_cut_of(whole, blade)
    }
  }

pub fn Attempt.new(target: Target) -> Attempt {
  claim identical(result.target, target) and result.paper.folds.is_empty() and result.blade is none

  Attempt { target, paper: Paper(target.puzzle().drawing), blade: none }
}

pub fn Attempt.folds_left(self) -> Int { @target.puzzle().limit - @paper.folds.size }
pub fn Attempt.is_cut(self) -> Bool { @blade is not none }

pub fn Attempt.can_fold(self, crease: Line) -> Bool {
  claim result
    == (@blade is none
      and @paper.folds.size < @target.puzzle().limit
      and @paper.is_crossed_by(crease))

  not @is_cut() and @folds_left() > 0 and @paper.is_crossed_by(crease)
}

pub fn Attempt.fold(edit self, crease: Line) -> Bool {
  claim result == old @can_fold(crease)
  claim if result {
    identical(self, Attempt { ..old self, paper: (old @paper).folded(crease) })
  }

  claim if not result { identical(self, old self) }

  if not @can_fold(crease) { return false }
  @paper = @paper.folded(crease)
  true
}

// A cut that misses the paper doesn't use the scissors up.
pub fn Attempt.cut(edit self, blade: Line) -> Bool {
  claim result == (old @blade is none and (old @paper).is_under(blade))
  claim if result {
    identical(@paper, (old @paper).cut(blade)) and identical(@blade, some(blade))
  }

  claim if not result { identical(self, old self) }
  claim identical(@target, old @target)

  if @is_cut() or not @paper.is_under(blade) { return false }
  @paper = @paper.cut(blade)
  @blade = blade
  true
}

// A new sheet with the same folds in it, to try another cut on.
pub fn Attempt.refolded(self) -> Attempt {
  claim identical(result.target, @target) and result.blade is none
  claim identical(result.paper.folds, @paper.folds)

  Attempt {
    target: copy @target,
    paper: Paper.along(@paper.folds, @target.puzzle().drawing),
    blade: none,
  }
}

pub fn Attempt.verdict(self) -> Verdict? {
  claim (result is none) == (@blade is none)
  claim if result is some(verdict) {
    identical(verdict, judge(pieces_of(@paper), @target.puzzle().drawing))
  }

  if not @is_cut() { return none }
  judge(pieces_of(@paper), @target.puzzle().drawing)
}
