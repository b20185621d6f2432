// What's to be cut out: one of the twelve shapes, or one that a player has drawn.
import ./design { Design }
import ./names { Name }
import ./outline { Outline }
import ./puzzle { Puzzle }
import ./shapes { Shape }

pub type Target = supplied(Shape) | drawn(Design, Name)

// What tells one shape from another. Unlike a target, it takes no search for a solution to make.
pub type ShapeId = supplied(Shape) | drawn(Outline)

pub const drawn_color: Literal = "#e58fb4"

pub fn Target.id(self) -> ShapeId {
  match self {
    :supplied(shape) => :supplied(shape)
    :drawn(design, _) => :drawn(design.outline)
  }
}

pub spec fn is_same_shape(target: Target, other: Target) -> Bool {
  match (target, other) {
    (:supplied(shape), :supplied(other_shape)) => shape == other_shape
    (:drawn(design, _), :drawn(other_design, _)) => design.outline == other_design.outline
    else => false
  }
}

pub fn Target.puzzle(self) -> read Puzzle {
  match self {
    :supplied(shape) => shape.puzzle()
    :drawn(design, _) => design.puzzle
  }
}

pub fn Target.color(self) -> Literal {
  if self is :supplied(shape) { shape.color } else { drawn_color }
}
