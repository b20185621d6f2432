// What the player has earned for each shape.
import json { Json }
import ./attempt { Attempt }
import ./legacy { LegacyMedals }
import ./outline { codes_differ }
import ./shapes { Shape }
import ./target { ShapeId, Target, is_same_shape }

// Gold is for a shape that's cut out in par, with no help.
pub type Medal = silver | gold
pub Medal is Json

pub fn Medal.title(self) -> Str {
  if self == :gold { "Gold" } else { "Silver" }
}

// What keeps a win from gold.
pub type Shortfall = help | folds(made: Size, par: Size)

pub fn shortfalls_of(attempt: Attempt, was_helped: Bool) -> List<Shortfall> {
  claim every shortfall: Shortfall {
    result.has(shortfall) == match shortfall {
      :help => was_helped
      :folds(taken, allowed) => taken > allowed
        and taken == attempt.paper.folds.size
        and allowed == attempt.target.puzzle().solution.creases.size
    }
  }

  (made, par) = (attempt.paper.folds.size, attempt.target.puzzle().par())
  var shortfalls = List<Shortfall>()
  if was_helped { shortfalls.push(:help) }
  if made > par { shortfalls.push(:folds(made, par)) }
  shortfalls
}

pub fn medal_for(attempt: Attempt, was_helped: Bool) -> Medal? {
  claim (result is not none) == (attempt.verdict()?.is_success() == true)
  claim if result is some(medal) {
    (medal == :gold)
      == (not was_helped
        and attempt.paper.folds.size <= attempt.target.puzzle().solution.creases.size)
  }

  verdict = try attempt.verdict()
  if not verdict.is_success() { return none }
  if shortfalls_of(attempt, was_helped).is_empty() { :gold } else { :silver }
}

// A shape's gold and silver each have a record of their own. So whatever a tab saves, and however
// late, it can only replace a record with the same thing.
pub fn key_of(id: ShapeId, medal: Medal) -> Text {
  match id {
    :supplied(shape) => "{shape.name}-{medal.name}"
    :drawn(outline) => "drawn-{medal.name}-{outline.code()}"
  }
}

// No two awards share a record.
pub proof fn keys_differ(target: Target, medal: Medal, other: Target, other_medal: Medal) {
  claim (key_of(target.id(), medal) == key_of(other.id(), other_medal))
    == (is_same_shape(target, other) and medal == other_medal)

  if target is :drawn(design, _) and other is :drawn(other_design, _) {
    codes_differ(design.outline.half, other_design.outline.half)
  }
}

// All that's been won, on supplied shapes and drawn ones, whether or not those are listed.
pub data Medals { records: Map<Text, Medal> = Map(), legacy: LegacyMedals = LegacyMedals {} }

pub fn Medals.of(self, id: ShapeId) -> Medal? {
  // It's the best of the shape's own two records and any legacy medal, whatever has become of
  // others.
  spec earlier = if id is :supplied(shape) { @legacy.of(shape) } else { none }
  claim result
    == if @records.get(key_of(id, :gold)) == Medal.gold or earlier == Medal.gold {
      some(Medal.gold)
    } else if @records.get(key_of(id, :silver)) == Medal.silver or earlier == Medal.silver {
      some(Medal.silver)
    } else {
      none
    }

  [Medal.gold, Medal.silver].first_where(medal => {
    @records.get(key_of(id, medal)) == medal
      or (id is :supplied(shape) and @legacy.of(shape) == medal)
  })
}

// Drawn shapes aren't counted.
pub fn Medals.count(self) -> Int { Shape.all.count(shape => @of(:supplied(shape)) is not none) }

pub fn Medals.first_to_do(self) -> Shape? {
  Shape.all.first_where(shape => @of(:supplied(shape)) is none)
}

// The shape to offer after a win. It's none if there's nothing left but to draw one.
pub fn Medals.next_after(self, won: Target) -> Shape? {
  if won is :supplied(shape) and shape.next() is some(next) { next } else { @first_to_do() }
}
