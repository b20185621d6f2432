// The shapes that come with the game, from the easiest to the hardest.
import ./geometry { heading, point }
import ./polygon { Polygon, symmetric }
import ./puzzle { Puzzle }

pub table Shape | title: Str | limit: Size | color: Literal | advice: Str {
  kite          | "Kite"     | 3           | "#f2994a"      | "Fold it down the middle, then lay one edge along the other."
  house         | "House"    | 4           | "#eb6a54"      | "A crease that halves a corner lays its two edges together."
  gem           | "Gem"      | 4           | "#45b8d8"      | "The order matters. Watch where the bare paper lands."
  star          | "Star"     | 5           | "#f5c033"      | "Betsy Ross is said to have cut hers in one snip."
  crown         | "Crown"    | 5           | "#c08be0"      | "One crease can halve a corner, and spoil an edge further off."
  fish          | "Fish"     | 5           | "#5fa8f0"      | "Not every shape stands upright."
  letter        | "Letter H" | 6           | "#7fc45c"      | "Parallel edges meet too, across a crease between them."
  jet           | "Jet"      | 6           | "#8fa3c8"      | "A fold that turns edges red now may be safe later."
  bat           | "Bat"      | 6           | "#9a86e8"      | "After the first fold, get rid of one line at a time."
  heart         | "Heart"    | 7           | "#f0678c"      | "Two edges needn't touch to be laid together."
  fox           | "Fox"      | 7           | "#f08038"      | "Pleat the chin away, and leave the ears for last."
  cottage       | "Cottage"  | 7           | "#4fc0a0"      | "The same snip has to open the window."
}

// Constants are worked out as the page is built, so a shape that has no solution stops the build.
const puzzles: List<Puzzle> = Shape.all.map(shape => {
  Puzzle.of(drawing_of(shape), shape.limit) else panic("{shape.title} has no solution")
})

pub fn Shape.puzzle(self) -> read Puzzle { puzzles[Int(self)] }
pub fn Shape.next(self) -> Shape? { Shape.all.get(Int(self) + 1) }

// When a fold takes every layer, the first one across the outline has to be along an axis of
// symmetry. So each shape has one.
fn drawing_of(shape: Shape) -> List<Polygon> {
  match shape {
    :kite => [symmetric([(0, -72), (48, -24), (0, 76)])]
    :house => [symmetric([(0, -70), (55, -15), (55, 62)])]
    :gem => [symmetric([(42, -54), (74, -16), (0, 66)])]
    :star => [five_pointed_star()]
    :crown => [symmetric([(0, -58), (24, -6), (72, -50), (48, 60)])]
    :fish => [on_its_side(symmetric([(0, -78), (46, -24), (12, 36), (42, 74)]))]
    :letter => [symmetric([(22, -16), (22, -66), (54, -66), (54, 66), (22, 66), (22, 16)])]
    :jet => [symmetric([(0, -82), (14, -24), (80, 18), (12, 16), (28, 72)])]
    :bat => [symmetric([(0, -22), (18, -44), (26, -12), (86, -36), (56, 21), (0, 44)])]
    :heart => [symmetric([(0, -30), (36, -66), (72, -30), (72, -2), (0, 70)])]
    :fox => [symmetric([(26, -34), (62, -70), (62, 6), (0, 68)])]
    :cottage => [symmetric([(0, -72), (56, -16), (56, 64)]), hole(symmetric([(20, -12), (20, 28)]))]
  }
}

fn hole(ring: Polygon) -> Polygon { Polygon { corners: ring.corners.reversed() } }

fn on_its_side(ring: Polygon) -> Polygon {
  Polygon { corners: ring.corners.map(corner => point(-corner.y, corner.x)) }
}

fn five_pointed_star() -> Polygon {
  corners = List.filled_by(10, i => {
    heading(36.0 * F64(i) - 90.0) * if i % 2 == 0 { 82.0 } else { 36.0 }
  })

  Polygon { corners }
}
