// The drawn shapes that a player keeps. Each has a record of its own, whose key is its outline's
// code, so no save can replace another shape.
import json { Json }
import ./names { Name }
import ./outline { Outline }

// Shapes are numbered as they're added. A clock could be put back.
pub data Label { name: Name, number: u32 }
pub Label is Json

pub data Listing { key code: Text, outline: Outline, name: Name }

// The newest is first. A record whose key isn't an outline's code is left out.
pub fn listings_of(records: Map<Text, Label>) -> List<Listing> {
  labels = records.map((code, label) => (copy code, label))
  labels
    .sorted_by(((code, label)) => (-Int(label.number), code[..]))
    .filter_map(((code, label)) => {
      outline = try Outline.read(code)
      if outline.code() != code { return none }
      Listing { code, outline, name: label.name }
    })
}

// The label to save for an outline. One that's listed keeps its place.
pub fn label_for(outline: Outline, name: Name, records: Map<Text, Label>) -> Label {
  claim result.name == name
  claim if records.get(outline.code()) is some(listed) {
    result.number == listed.number
  } else {
    every _, other in records {
      other.number < result.number or other.number == u32.max_value()
    }
  }

  if records.get(outline.code()) is some(listed) { return Label { ..listed, name } }
  newest = records.values().map(label => label.number).max() else 0

  // Only a damaged record could have the last number, and that mustn't stop a save.
  Label { name, number: newest.checked_add(1) else newest }
}
