import random
import ./drawings { cross, design_of, diamond, flawless_scribble }

// Links that have been sent depend on this spelling.
expect fragment_for(design_of(diamond), "A & B") == "shape=0,-60_40,0_0,60&name=A%20%26%20B&end"

test "a link gives the same outline, solution, limit and name" (seed: u64, typed: Text) {
  var dice = random.new(seed)
  outline = Outline.of(flawless_scribble(edit dice)) else panic("it has no flaw")
  design = Design.of(outline) else design_of(diamond)
  name = name_from(typed) else "Too long"
  expect shape_in(fragment_for(design, name)) == some((design, name))
}

test "a link that's cut short anywhere is refused, whatever its name" {
  name: Name = each("Cross", "end", "a&end", "%26end", "Æ🦊")
  fragment = fragment_for(design_of(cross), name)
  for size in 0..fragment.size { expect shape_in(fragment.first_bytes(size)) is none }
}

test "a link's outline and name are checked afresh" {
  expect shape_in("shape=0,60_20,30_40,0_0,-60&name=&end") == some((design_of(diamond), "My shape"))
  expect shape_in("shape=0,-70_50,-10_20,-10_20,70&name=Arrow&end") is none
  expect shape_in("shape=0,-60_60,0_5,-50&name=Crowded&end") is none
  expect shape_in("shape=0,-60_42,0_0,60&name=Astray&end") is none
  for name in ["%", "%C3", "n".repeat(25)] {
    expect shape_in("shape=0,-60_40,0_0,60&name={name}&end") is none
  }
}
