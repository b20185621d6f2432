import ./drawings { design_of, diamond, lozenge, outline_of, square }

fn medals_of(awards: [(Target, Medal)]) -> Medals {
  Medals { records: Map.of(awards, ((target, medal)) => (key_of(target.id(), medal), medal)) }
}

// Medals that have been saved depend on these spellings.
expect key_of(:supplied(:kite), :gold) == "kite-gold"

expect key_of(Target.drawn(design_of(diamond), "Kite").id(), :silver)
  == "drawn-silver-0,-60_40,0_0,60"

test "a drawn shape's medal is its outline's, whatever it's called" {
  medals = medals_of([
    (:drawn(design_of(diamond), "kite"), :gold),
    (:drawn(design_of(lozenge), "Lozenge"), :silver),
  ])

  expect medals.of(:drawn(outline_of(lozenge))) == Medal.gold
  expect medals.of(:drawn(outline_of(square))) is none
  expect medals.count() == 0
}

test "Next is the following shape, even one that's won, or else the first that isn't" {
  won = [Shape.kite, Shape.house, Shape.star]
  var medals = medals_of(won.map(shape => (Target.supplied(shape), Medal.silver)))
  drawn = Target.drawn(design_of(diamond), "Diamond")
  expect medals.next_after(:supplied(:kite)) == Shape.house
  expect medals.next_after(:supplied(:cottage)) == Shape.gem
    and medals.next_after(drawn) == Shape.gem

  medals = medals_of(Shape.all.map(shape => (Target.supplied(shape), Medal.gold)))
  expect medals.next_after(:supplied(:fox)) == Shape.cottage
  expect medals.next_after(:supplied(:cottage)) is none and medals.next_after(drawn) is none
}
