// A player's hands and eyes, for the page tests. Places are in the table's millimeters.
import test_tabs { BrowserTab, css, wait }
import ./drawings { Places }
import ./shapes { Shape }

pub fn mat() -> Text { css("svg.mat") }

pub fn hold(tab: BrowserTab, from: (F64, F64), to: (F64, F64)) {
  tab.point_at(mat(), from.0, from.1)
  tab.pointer_down()
  tab.point_at(mat(), to.0, to.1)
}

// Drags, lets go, and waits for the paper to settle.
pub fn drag(tab: BrowserTab, from: (F64, F64), to: (F64, F64)) {
  hold(tab, from, to)
  tab.pointer_up()
  wait(1500ms)
}

// Lays the kite's right half on its left.
pub fn halve_kite(tab: BrowserTab) { drag(tab, (90, 0), (-87, 2)) }

// Then lays its short edge on its long one.
pub fn line_up_kite(tab: BrowserTab) {
  halve_kite(tab)
  drag(tab, (-24, -48), (-33, 7))
}

// Cuts along the kite's long edge, on the left.
pub fn snip_kite(tab: BrowserTab) {
  drag(tab, (-50, -20), (-3, 72))
  wait(5s)
}

// Makes this many moves by the keys, each aimed by the right arrow or by "h" for a hint. A move is
// a fold, or the snip if the scissors are in hand, as they are once the paper is ready.
pub fn advance(tab: BrowserTab, moves: Int = 1, key: Str = "right") {
  for _ in 0..moves {
    tab.press(key)
    tab.press("enter")
  }
}

// Cuts along the first line that the arrow offers, whether or not the paper is ready.
pub fn snip_now(tab: BrowserTab) {
  tab.press("s")
  advance(tab)
}

// The arrow leads to gold on the Kite, the Diamond and the Roof, whose par is 2.
pub fn win_in_two_folds(tab: BrowserTab) {
  advance(tab, moves: 3)
  tab.click("Skip")
}

// Uses the buttons to follow hints for this many folds, and one for the snip.
pub fn win_by_hints(tab: BrowserTab, folds: Int) {
  for _ in 0..=folds {
    for label in ["Hint", css("#confirm")] { tab.click(label) }
  }

  tab.click("Skip")
}

// The uncut edges, stray holes, stray cuts and pieces.
pub fn tally(tab: BrowserTab) -> List<Text> { tab.texts(css("main dd")) }

// The folds that were made, and the lines to cut.
pub fn counts(tab: BrowserTab) -> List<Text> { tab.texts(css("#folds, #lines")) }

// Each medal on the shelf, as in "Kite gold".
pub fn shelved(tab: BrowserTab) -> List<Text> {
  Shape.all.filter_map(shape => {
    description = try tab.attribute(shape.title, "aria-description")
    medal = try description.strip_prefix("Cut out, with a ")
    "{shape.title} {try medal.strip_suffix(" medal")}"
  })
}

pub fn coaching(tab: BrowserTab) -> Text { tab.texts(css(".coach")).join("") }

pub fn path(tab: BrowserTab, selector: Str) -> Text {
  tab.attribute(css(selector), "d") else panic("{selector} is no path")
}

pub fn easel() -> Text { css("svg.easel") }

// Drags on the sheet that's being drawn on, and waits for the check. A click goes nowhere.
pub fn slide(tab: BrowserTab, from: (Int, Int), to: (Int, Int)) {
  tab.point_at(easel(), F64(from.0), F64(from.1))
  tab.pointer_down()
  tab.point_at(easel(), F64(to.0), F64(to.1))
  tab.pointer_up()
  wait(100ms)
}

pub fn draw(tab: BrowserTab, places: Places) {
  tab.click(css("nav button", text: "Draw your own"))
  for place in places { slide(tab, place, place) }
}

// The corners that have been placed, in order.
pub fn corners(tab: BrowserTab) -> Places {
  List.filled_by(tab.count(css(".corner")), i => {
    place = tab.attribute(css(".corner:nth-of-type({i + 1})"), "transform") else ""
    numbers = place.replace("translate(", "").replace(")", "").words().list()
    (numbers[0].to_int() else panic("{place}"), numbers[1].to_int() else panic("{place}"))
  })
}

// Draws by the keys, which needs no layout, and so is much quicker to test.
pub fn draw_by_keys(tab: BrowserTab, places: Places) {
  tab.click(css("nav button", text: "Draw your own"))
  var (x, y) = (0, 0)
  for place in places {
    for _ in 0..(place.0 - x).abs() / 5 {
      tab.press(if place.0 > x { "right" } else { "left" })
    }

    for _ in 0..(place.1 - y).abs() / 5 {
      tab.press(if place.1 > y { "down" } else { "up" })
    }

    tab.press("enter")
    (x, y) = place
  }

  wait(100ms)
}

pub fn save_as(tab: BrowserTab, name: Str) {
  tab.type("Name", name)
  tab.click("Save")
}

// The card's title, the folds that were made, and the lines to cut.
pub fn card(tab: BrowserTab) -> List<Text> { tab.texts(css("aside h2, #folds, #lines")) }

// Each of My shapes, as in "Diamond Gold, 4 edges".
pub fn listed(tab: BrowserTab) -> List<Text> {
  tab.click("My shapes")
  entries = tab.texts(css("dialog .about"))
  tab.click("Close")
  entries
}

pub fn answer_delete(tab: BrowserTab, row: Int, answer: Str) {
  tab.click("My shapes")
  tab.click(css("dialog li:nth-child({row}) button", text: "Delete"))
  tab.click(css("dialog.confirm button", text: answer))
  tab.click("Close")
}
