// The medals that earlier pages saved, all in one text. They're still read, and never written.
import json { Json }
import ./medals { Medal }
import ./shapes { Shape }

// They go by the shape's name.
pub data LegacyMedals { by_shape: Map<Text, Medal> = Map() }
pub LegacyMedals is Json

pub fn LegacyMedals.of(self, shape: Shape) -> Medal? { @by_shape.get(shape.name) }

fn LegacyMedals.award(edit self, shape: Shape, medal: Medal) {
  claim @of(shape) == if old @of(shape) == Medal.gold { Medal.gold } else { medal }
  claim every name, earned in old @by_shape { name == shape.name or @by_shape.get(name) == earned }
  claim every other: Shape { other == shape or @of(other) == (old self).of(other) }

  if @of(shape) != Medal.gold { @by_shape[shape.name] = medal }
}

// The better of the two medals for each shape.
pub fn LegacyMedals.joined(self, other: LegacyMedals) -> LegacyMedals {
  claim every shape: Shape {
    (result.of(shape) == Medal.gold) == (@of(shape) == Medal.gold or other.of(shape) == Medal.gold)
      and (result.of(shape) is none) == (@of(shape) is none and other.of(shape) is none)
  }

  best_where((shape, medal) => @of(shape) == medal or other.of(shape) == medal)
}

// A parser gives up on all the medals if one is damaged, so then each is looked for by itself.
pub fn LegacyMedals.salvaged(text: Str) -> LegacyMedals {
  if json.try_decode<LegacyMedals>(text) is some(medals) { return medals }
  packed = text.words().list().join("")
  best_where((shape, medal) => packed.contains("\"{shape.name}\":\"{medal.name}\""))
}

fn best_where(is_earned: pure fn(Shape, Medal) -> Bool) -> LegacyMedals {
  claim every shape: Shape {
    (result.of(shape) == Medal.gold) == is_earned(shape, :gold)
      and (result.of(shape) is not none) == (is_earned(shape, :gold) or is_earned(shape, :silver))
  }

  var medals = LegacyMedals {}
  for done, shape in Shape.all {
    invariant every seen: Shape {
      (medals.of(seen) == Medal.gold) == (Int(seen) < done and is_earned(seen, :gold))
        and (medals.of(seen) is not none)
          == (Int(seen) < done and (is_earned(seen, :gold) or is_earned(seen, :silver)))
    }

    if is_earned(shape, :silver) { medals.award(shape, :silver) }
    if is_earned(shape, :gold) { medals.award(shape, :gold) }
  }

  medals
}
