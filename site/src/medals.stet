// What the player has earned for each shape.
import json { Json }
import ./attempt { Attempt }
import ./outline { Outline, codes_differ }
import ./shapes { Shape }
import ./target { Target }

// Gold is for a shape that's cut out in par, with no help.
pub type Medal = silver | gold
pub Medal is Json

pub fn Medal.title(self) -> Str {
  if self == :gold { "Gold" } else { "Silver" }
}

// What keeps a win from gold.
pub type Shortfall = help | folds(made: Size, par: Size)

pub fn shortfalls_of(attempt: Attempt, was_helped: Bool) -> List<Shortfall> {
  claim every shortfall: Shortfall {
    result.has(shortfall) == match shortfall {
      :help => was_helped
      :folds(taken, allowed) => taken > allowed
        and taken == attempt.paper.folds.size
        and allowed == attempt.target.puzzle().solution.creases.size
    }
  }

  (made, par) = (attempt.paper.folds.size, attempt.target.puzzle().par())
  var shortfalls = List<Shortfall>()
  if was_helped { shortfalls.push(:help) }
  if made > par { shortfalls.push(:folds(made, par)) }
  shortfalls
}

pub fn medal_for(attempt: Attempt, was_helped: Bool) -> Medal? {
  claim (result is not none) == (attempt.verdict()?.is_success() == true)
  claim if result is some(medal) {
    (medal == :gold)
      == (not was_helped
        and attempt.paper.folds.size <= attempt.target.puzzle().solution.creases.size)
  }

  verdict = try attempt.verdict()
  if not verdict.is_success() { return none }
  if shortfalls_of(attempt, was_helped).is_empty() { :gold } else { :silver }
}

// Medals are kept by the shape's name, so that shapes can be added or put in another order.
pub data Medals { by_shape: Map<Text, Medal> = Map() }
pub Medals is Json

pub fn Medals.of(self, shape: Shape) -> Medal? { @by_shape.get(shape.name) }

pub fn Medals.award(edit self, shape: Shape, medal: Medal) {
  claim @of(shape) == if old @of(shape) == Medal.gold { Medal.gold } else { medal }
  claim every name, earned in old @by_shape { name == shape.name or @by_shape.get(name) == earned }
  claim every other: Shape { other == shape or @of(other) == (old self).of(other) }

  if @of(shape) != Medal.gold { @by_shape[shape.name] = medal }
}

// The better of the two medals for each shape.
pub fn Medals.joined(self, other: Medals) -> Medals {
  claim every shape: Shape {
    (result.of(shape) == Medal.gold) == (@of(shape) == Medal.gold or other.of(shape) == Medal.gold)
      and (result.of(shape) is none) == (@of(shape) is none and other.of(shape) is none)
  }

  best_where((shape, medal) => @of(shape) == medal or other.of(shape) == medal)
}

// A shape's gold and silver each have a record of their own. So whatever a tab saves, and however
// late, it can only replace a record with the same thing.
pub fn key_of(target: Target, medal: Medal) -> Text {
  match target {
    :supplied(shape) => supplied_key(shape, medal)
    :drawn(design, _) => drawn_key(design.outline, medal)
  }
}

fn supplied_key(shape: Shape, medal: Medal) -> Text { "{shape.name}-{medal.name}" }
fn drawn_key(outline: Outline, medal: Medal) -> Text { "drawn-{medal.name}-{outline.code()}" }

pub fn Medals.recorded(records: Map<Text, Medal>) -> Medals {
  // A shape's medal is the better of its own two records, whatever has become of any others.
  claim every shape: Shape {
    result.of(shape)
      == if records.get(key_of(:supplied(shape), :gold)) == Medal.gold {
        some(Medal.gold)
      } else if records.get(key_of(:supplied(shape), :silver)) == Medal.silver {
        some(Medal.silver)
      } else {
        none
      }
  }

  best_where((shape, medal) => records.get(supplied_key(shape, medal)) == medal)
}

// A drawn shape's medal goes by its outline, so it doesn't depend on the shape's being listed.
pub fn recorded_for(outline: Outline, records: Map<Text, Medal>) -> Medal? {
  claim result
    == if records.get(drawn_key(outline, :gold)) == Medal.gold {
      some(Medal.gold)
    } else if records.get(drawn_key(outline, :silver)) == Medal.silver {
      some(Medal.silver)
    } else {
      none
    }

  [Medal.gold, Medal.silver].first_where(medal => records.get(drawn_key(outline, medal)) == medal)
}

// No two awards share a record.
pub proof fn keys_differ(target: Target, medal: Medal, other: Target, other_medal: Medal) {
  claim (key_of(target, medal) == key_of(other, other_medal))
    == (is_same_shape(target, other) and medal == other_medal)

  if target is :drawn(design, _) and other is :drawn(other_design, _) {
    codes_differ(design.outline.half, other_design.outline.half)
  }
}

pub spec fn is_same_shape(target: Target, other: Target) -> Bool {
  match (target, other) {
    (:supplied(shape), :supplied(other_shape)) => shape == other_shape
    (:drawn(design, _), :drawn(other_design, _)) => design.outline == other_design.outline
    else => false
  }
}

// A parser gives up on all the medals if one is damaged, so then each is looked for by itself.
pub fn Medals.salvaged(text: Str) -> Medals {
  if json.try_decode<Medals>(text) is some(medals) { return medals }
  packed = text.words().list().join("")
  best_where((shape, medal) => packed.contains("\"{shape.name}\":\"{medal.name}\""))
}

fn best_where(is_earned: pure fn(Shape, Medal) -> Bool) -> Medals {
  claim every shape: Shape {
    (result.of(shape) == Medal.gold) == is_earned(shape, :gold)
      and (result.of(shape) is not none) == (is_earned(shape, :gold) or is_earned(shape, :silver))
  }

  var medals = Medals {}
  for done, shape in Shape.all {
    invariant every seen: Shape {
      (medals.of(seen) == Medal.gold) == (Int(seen) < done and is_earned(seen, :gold))
        and (medals.of(seen) is not none)
          == (Int(seen) < done and (is_earned(seen, :gold) or is_earned(seen, :silver)))
    }

    if is_earned(shape, :silver) { medals.award(shape, :silver) }
    if is_earned(shape, :gold) { medals.award(shape, :gold) }
  }

  medals
}

pub fn Medals.count(self) -> Int { Shape.all.count(shape => @of(shape) is not none) }

pub fn Medals.first_to_do(self) -> Shape? { Shape.all.first_where(shape => @of(shape) is none) }

// The shape to offer after a win. It's none if there's nothing left but to draw one.
pub fn Medals.next_after(self, won: Target) -> Shape? {
  if won is :supplied(shape) and shape.next() is some(next) { next } else { @first_to_do() }
}
