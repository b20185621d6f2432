import ./drawings { cross, diamond, lozenge, oblong, outline_of }

fn put(edit records: Map<Text, Label>, outline: Outline, name: Name) {
  records[outline.code()] = label_for(outline, name, records)
}

fn names_in(records: Map<Text, Label>) -> List<Name> { listings_of(records).map(it => it.name) }

test "the newest is first, and a new name moves nothing" {
  var records = Map<Text, Label>()
  put(edit records, outline_of(oblong), "Oblong")
  put(edit records, outline_of(diamond), "Diamond")
  put(edit records, outline_of(cross), "Cross")
  put(edit records, outline_of(lozenge), "Lozenge")
  expect names_in(records) == ["Cross", "Lozenge", "Oblong"]
}

test "a record with an odd key or the last number stops no other" {
  var records = Map<Text, Label>()
  for code in ["", "kite", "0,-60_0,60", "0,60_40,0_0,-60"] {
    records[code] = Label { name: "Odd", number: u32.max_value() }
  }

  put(edit records, outline_of(diamond), "Diamond")
  expect names_in(records) == ["Diamond"]
}
