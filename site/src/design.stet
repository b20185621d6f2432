// A drawn shape that can be cut, and the search for one near a drawing that can't.
import ./geometry { Line }
import ./grid { Corner, Half, Shift, shifted, spacing }
import ./outline { Outline }
import ./paper { Paper }
import ./puzzle { Puzzle }
import ./solver { solve }

pub const most_folds = 7

// How many millimeters a corner may be moved, to make a drawing playable.
pub const furthest_shift = 15

pub type Design { pub readonly outline: Outline, pub readonly puzzle: Puzzle }
  claim identical(@puzzle.drawing, @outline.drawing())
  claim @puzzle.par() <= 7 and @puzzle.limit == @puzzle.par() + 1

// The outline is all that it's given, so par and the limit are the same for everyone.
pub fn Design.of(outline: Outline) -> Design? {
  claim if result is some(design) { identical(design.outline, outline) }

  Design.along(try creases_for(outline), outline)
}

pub fn creases_for(outline: Outline) -> List<Line>? {
  solve(Paper(outline.drawing()), outline.drawing(), most_folds)
}

// Wasm can't pass a design, so the two steps of `Design.of` can be taken apart.
pub fn Design.along(take creases: List<Line>, outline: Outline) -> Design? {
  puzzle = try Puzzle.along(creases, outline.drawing(), most_folds)
  Design { outline, puzzle: puzzle.with_one_fold_to_spare() }
}

// The shortest shift that makes the drawing playable. A tie goes to the fewest folds, and then to
// the earliest corner.
pub fn nearest_playable(half: Half) -> Shift? {
  claim if result is some(shift) { is_near_one(half, shift) }

  var best: (Shift, Size)? = none
  for shift in shifts_of(half).sorted_by(shift => squared_length(half, shift)) {
    if best is some((found, _)) and squared_length(half, found) < squared_length(half, shift) {
      break
    }

    par = par_after(half, shift) else continue
    if best is some((_, fewest)) and fewest <= par { continue }
    best = (shift, par)
  }

  best?.0
}

spec fn is_near_one(half: Half, shift: Shift) -> Bool {
  shift.index < half.size
    and squared_length(half, shift) <= 15 * 15
    and par_after(half, shift) is not none
}

fn shifts_of(half: Half) -> List<Shift> {
  claim every shift in result {
    shift.index < half.size and squared_length(half, shift) <= 15 * 15
  }

  var shifts = List<Shift>()
  for index, corner in half {
    for down in -furthest_shift..=furthest_shift by spacing {
      for across in -furthest_shift..=furthest_shift by spacing {
        shift = Shift { index, to: Corner.at(corner.x + across, corner.y + down) else continue }
        if 0 < squared_length(half, shift) <= furthest_shift * furthest_shift { shifts.push(shift) }
      }
    }
  }

  shifts
}

fn squared_length(half: Half, shift: Shift) -> Int {
  (across, down) = (shift.to.x - half[shift.index].x, shift.to.y - half[shift.index].y)
  across * across + down * down
}

fn par_after(half: Half, shift: Shift) -> Size? {
  Design.of(try Outline.of(shifted(half, shift)))?.puzzle.par()
}
