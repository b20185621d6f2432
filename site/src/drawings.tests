// Right halves for the tests to draw.
import random
import ./design { Design }
import ./flaws { flaw_of }
import ./grid { Corner, Half }
import ./outline { Outline }

pub type Places = List<(Int, Int)>

pub const diamond: Places = [(0, -60), (40, 0), (0, 60)]
pub const lozenge: Places = [(0, 60), (20, 30), (40, 0), (0, -60)]
pub const oblong: Places = [(40, -60), (40, 60)]
pub const square: Places = [(50, -50), (50, 50)]
pub const cross: Places = [(20, -60), (20, -20), (60, -20), (60, 20), (20, 20), (20, 60)]
pub const bell: Places = [(15, -65), (35, -35), (40, 20), (65, 55)]
pub const roof: Places = [(0, -30), (30, 0)]
pub const arrow: Places = [(0, -70), (50, -10), (20, -10), (20, 70)]
pub const letter_t: Places = [(60, -60), (60, -30), (15, -30), (15, 60)]

pub fn half_of(places: Places) -> Half {
  places.map(((x, y)) => Corner.at(x, y) else panic("({x}, {y}) is off the grid"))
}

pub fn outline_of(places: Places) -> Outline {
  Outline.of(half_of(places)) else panic("that drawing has a flaw")
}

pub fn design_of(places: Places) -> Design {
  Design.of(outline_of(places)) else panic("that drawing can't be cut")
}

// Some grids are coarse and some are small, so that corners often line up, meet or crowd an edge.
pub fn scribble(edit dice: random.Rng) -> Half {
  (step, count) = [(5, 18), (5, 4), (30, 3), (10, 6)][dice.below(4)]
  half_of(List.filled_by(2 + dice.below(7), _ => {
    (step * dice.below(count + 1), step * (dice.below(2 * count + 1) - count))
  }))
}

pub fn flawless_scribble(edit dice: random.Rng) -> Half {
  loop {
    half = scribble(edit dice)
    if flaw_of(half) is none { return half }
  }
}

pub fn playable_scribble(edit dice: random.Rng) -> Design {
  loop {
    outline = Outline.of(scribble(edit dice)) else continue
    if Design.of(outline) is some(design) { return design }
  }
}
