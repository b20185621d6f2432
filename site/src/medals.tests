import ./drawings { design_of, diamond, lozenge, outline_of, square }

fn records_of(awards: [(Target, Medal)]) -> Map<Text, Medal> {
  Map.of(awards, ((target, medal)) => (key_of(target, medal), medal))
}

// Medals that have been saved depend on these spellings.
expect key_of(:supplied(:kite), :gold) == "kite-gold"
expect key_of(:drawn(design_of(diamond), "Kite"), :silver) == "drawn-silver-0,-60_40,0_0,60"

test "a drawn shape's medal is its outline's, whatever it's called" {
  records = records_of([
    (:drawn(design_of(diamond), "kite"), :gold),
    (:drawn(design_of(lozenge), "Lozenge"), :silver),
  ])

  expect recorded_for(outline_of(lozenge), records) == Medal.gold
  expect recorded_for(outline_of(square), records) is none
  expect Medals.recorded(records).count() == 0
}

test "Next is the following shape, even one that's won, or else the first that isn't" {
  var medals = Medals {}
  for shape in [Shape.kite, Shape.house, Shape.star] { medals.award(shape, :silver) }
  drawn = Target.drawn(design_of(diamond), "Diamond")
  expect medals.next_after(:supplied(:kite)) == Shape.house
  expect medals.next_after(:supplied(:cottage)) == Shape.gem
    and medals.next_after(drawn) == Shape.gem

  for shape in Shape.all { medals.award(shape, :gold) }
  expect medals.next_after(:supplied(:fox)) == Shape.cottage
  expect medals.next_after(:supplied(:cottage)) is none and medals.next_after(drawn) is none
}
