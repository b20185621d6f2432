// What's to be cut out: one of the twelve shapes, or one that a player has drawn.
import ./design { Design }
import ./names { Name }
import ./puzzle { Puzzle }
import ./shapes { Shape }

pub type Target = supplied(Shape) | drawn(Design, Name)

pub const drawn_color: Literal = "#e58fb4"

pub fn Target.puzzle(self) -> read Puzzle {
  match self {
    :supplied(shape) => shape.puzzle()
    :drawn(design, _) => design.puzzle
  }
}

pub fn Target.color(self) -> Literal {
  if self is :supplied(shape) { shape.color } else { drawn_color }
}
