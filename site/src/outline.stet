// A drawn shape, apart from its name and from how it was drawn.
import ./flaws { flaw_of }
import ./grid { Corner, Half, mirrored, most_corners }
import ./polygon { Polygon }

// Its half runs from the top down, and has no corner along a straight edge. So two drawings of one
// shape give equal outlines, for which the search finds the same way.
pub type Outline { pub readonly half: Half }

pub fn Outline.of(drawn: Half) -> Outline? {
  claim (result is none) == (flaw_of(drawn) is not none)

  if flaw_of(drawn) is not none { return none }
  edges = mirrored(drawn).edges()
  var half = List<Corner>()
  for i, corner in drawn {
    (before, after) = (edges[(i + edges.size - 1) % edges.size], edges[i])
    if (before.to - before.from).cross(after.to - after.from) != 0.0 { half.push(corner) }
  }

  if half[0].y > half[half.size - 1].y { half.reverse() }
  Outline { half }
}

pub fn Outline.drawing(self) -> List<Polygon> { [mirrored(@half)] }

// How it's written in a link and in the keys of saved records, as in "0,-60_40,0_0,60".
pub fn Outline.code(self) -> Text { code_of(@half) }

// Any text may be given, and what it holds is checked as a new drawing is.
pub fn Outline.read(code: Str) -> Outline? {
  Outline.of(try Half.of(try corners_in(code, most_corners)))
}

fn code_of(corners: [Corner]) -> Text {
  claim not result.has('&')

  first = corners.first() else return ""
  if corners.size == 1 { word_for(first) } else { "{word_for(first)}_{code_of(corners[1..])}" }
}

fn corners_in(code: Str, room: Size) -> List<Corner>? {
  if room == 0 { return none }
  (word, rest) = code.cut('_')
  first = try corner_in(word)
  if rest is some(more) { [first] + try corners_in(more, room - 1) } else { [first] }
}

fn word_for(corner: Corner) -> Text { "{corner.x},{corner.y}" }

fn corner_in(word: Str) -> Corner? {
  (x, some(y)) = word.cut(',') else return none
  Corner.at(try x.to_int(), try y.to_int())
}

// A code is read as the very corners that were written.
pub proof fn code_reads_back(corners: [Corner], room: Size) {
  require 1 <= corners.size <= room
  claim corners_in(code_of(corners), room) is some(found) and found[..] == corners

  if corners.size > 1 { code_reads_back(corners[1..], room - 1) }
}

// No two outlines share a code.
pub proof fn codes_differ(half: [Corner], other: [Corner]) {
  claim (code_of(half) == code_of(other)) == (half == other)

  if not half.is_empty() and not other.is_empty() {
    prove corner_in(word_for(half[0])) == half[0] and corner_in(word_for(other[0])) == other[0]
    prove code_of(half).cut('_').0 == word_for(half[0])
    prove code_of(other).cut('_').0 == word_for(other[0])
  }

  if half.size > 1 and other.size > 1 { codes_differ(half[1..], other[1..]) }
}
