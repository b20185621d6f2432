import json
import test_tabs { BrowserTab, css, open_tab, wait }
import ./drawings { design_of, roof }
import ./geometry { Line, point }
import ./player { advance, coaching, counts, drag, halve_kite, hold, line_up_kite, listed, path }
import ./player { snip_kite, tally, win_in_two_folds }
import ./sheets { Sheet }

with test_tabs

// The area that a path of polygons covers, worked out from what's drawn.
fn area_of(outline: Str) -> Int {
  var twice = 0.0
  for ring in outline.replace("M", "").split('Z') {
    if ring.is_empty() { continue }
    corners =
      ring.split('L').list().map(pair => pair.split(' ').list().filter_map(n => n.to_float()))
    for i, corner in corners {
      next = corners[(i + 1) % corners.size]
      twice += corner[0] * next[1] - next[0] * corner[1]
    }
  }

  (twice.abs() / 20.0).round().to_int_clamped() * 10
}

test "two folds and a snip free the kite" {
  tab = open_tab("/")
  line_up_kite(tab)
  expect tab.attribute("Snip", "aria-pressed") == "true"
  snip_kite(tab)
  expect coaching(tab) == "One straight snip, and it's free!"
  expect tally(tab) == ["0 of 4", "0", "0 mm", "2"]
  expect tab.texts(css("figcaption")) == ["The target", "Your shape", "The rest of the sheet"]

  // The kite is 96 mm by 148, and so has half of 14,208 square millimeters.
  expect path(tab, "#target .drawing") == "M0 -72L48 -24L0 76L-48 -24Z"
  expect area_of(path(tab, "#freed .scrap")) == 7100
  expect area_of(path(tab, "#rest .scrap")) == 32900
  expect path(tab, "#target .uncut") == "" and path(tab, "#rest .stray") == ""
  tab.click("Next: House")
  expect tab.texts(css("h2")) == ["House"] and counts(tab) == ["0 of 4", "5"]
}

test "a snip that comes too soon leaves the short edges uncut" {
  tab = open_tab("/")
  halve_kite(tab)
  tab.click("Snip")
  hold(tab, (-50, -20), (-3, 72))
  expect coaching(tab) == "This cut follows only one of the 2 lines."
  tab.pointer_up()
  wait(5s)
  expect coaching(tab) == "Not quite. The scissors missed 2 edges."

  // Each cut runs 84.3 mm on to the top of the sheet, of which 0.8 is forgiven.
  expect tally(tab) == ["2 of 4", "0", "167 mm", "2"]
  expect path(tab, "#target .uncut").starts_with("M0 -72L47.")
  expect path(tab, "#target .uncut").split('M').list().size == 3
  expect path(tab, "#freed .uncut").contains("0 -72") and path(tab, "#rest .uncut") == ""
  expect path(tab, "#freed .stray").contains("84.48 -100")
  expect tab.is_visible("The nearest piece") and not tab.is_visible("Next: House")
  tab.click("New sheet")
  expect counts(tab) == ["0 of 3", "4"] and tab.attribute("Fold", "aria-pressed") == "true"
}

test "a cut across a folded corner makes a stray hole" {
  tab = open_tab("/")
  drag(tab, (95, 0), (45, 0))
  drag(tab, (0, 95), (0, 45))
  tab.click("Snip")
  drag(tab, (75, 55), (55, 75))
  wait(5s)
  expect coaching(tab) == "That cut followed none of the edges from end to end."

  // The hole is a diamond that reaches 10 mm each way from (70, 70).
  expect tally(tab) == ["4 of 4", "1", "57 mm", "2"]
  expect area_of(path(tab, "#rest .hole")) == 200
}

test "a snip that misses the paper doesn't use the scissors up" {
  tab = open_tab("/")
  tab.click("Snip")
  drag(tab, (115, -100), (115, 100))
  expect coaching(tab) == "Drag across the paper to cut it. You only get one snip."
}

test "when the folds run out, only the scissors are left" {
  tab = open_tab("/")
  drag(tab, (98, 0), (82, 0))
  drag(tab, (-98, 0), (-82, 0))
  expect tab.is_enabled("Fold")
  drag(tab, (0, 98), (0, 82))
  expect tab.is_disabled("Fold") and tab.attribute("Snip", "aria-pressed") == "true"
  expect coaching(tab) == "You're out of folds, with 4 lines to cut. Undo, or snip and see."
}

test "cutting every edge isn't a win if a spare fold put more paper under the blade" {
  set_time_limit(120s)
  tab = open_tab("/")
  for (from, to, words) in [
    ((-2.0, -12.0), (-50.0, 11.0), "Every edge was cut, but the scissors strayed into the shape."),
    (
      (-95.0, 95.0),
      (-10.0, 10.0),
      "The shape came free, but the scissors strayed into the rest of the sheet.",
    ),
  ] {
    line_up_kite(tab)
    tab.click("Fold")
    drag(tab, from, to)
    snip_kite(tab)
    expect coaching(tab) == words and tally(tab)[0] == "0 of 4"
    expect tab.count(css(".medal")) == 0 and path(tab, "#rest .stray") != ""
    tab.click("New sheet")
    wait(1s)
  }
}

test "a shape that's whole but still hangs on some waste isn't said to have been cut into" {
  set_time_limit(120s)
  tab = open_tab("/")
  line_up_kite(tab)
  tab.click("Fold")

  // This crease just clips the kite's tail, and the cut turns off from there into the waste.
  drag(tab, (-7, 32), (-28, 110))
  advance(tab)
  tab.press("escape")
  expect tally(tab) == ["0 of 4", "0", "84 mm", "2"]
  expect coaching(tab) == "Every edge was cut, but some waste still hangs on the shape."
}

// Moves the pointer to a pixel of the window.
fn point_at_pixel(tab: BrowserTab, x: F64, y: F64) { tab.point_at(css("html"), x, y) }

test "a small shape that's left in the sheet loses, though a sliver all round it comes loose" {
  set_time_limit(120s)
  tab = open_tab("/#shape=0,-30_30,0&name=Roof&end")
  tab.resize(1280, 813)
  advance(tab, moves: 2)
  tab.press("f")
  wait(2s)

  // This crease is almost along the line.
  point_at_pixel(tab, 230, 425)
  tab.pointer_down()
  point_at_pixel(tab, 400, 598)
  tab.pointer_up()
  expect counts(tab) == ["3 of 3", "1"]
  expect coaching(tab) == "A cut along the line would lose. Undo, or snip and see."
  advance(tab)
  tab.press("escape")
  expect coaching(tab) == "Every edge was cut, but the shape still hangs on the sheet."
  expect tally(tab) == ["0 of 3", "0", "0 mm", "2"] and not tab.is_visible("Your shape")
  tab.reload()
  expect tab.texts(css("#best")) == ["A player drew this one."] and listed(tab).is_empty()

  // Without that fold, the same snip wins.
  win_in_two_folds(tab)
  expect tab.texts(css(".award")) == ["Gold"]
}

test "a sliver that falls off beside the shape is counted as a piece, and the snip still wins" {
  tab = open_tab("/#shape=0,-30_30,0&name=Roof&end")
  tab.click("Keep")

  // No drag is this exact, so the folds come as a kept sheet.
  just_outside = Line { normal: point(0.7071067811865475, -0.7071067811865475), offset: 21.3 }
  creases = design_of(roof).puzzle.solution.creases + [just_outside]
  sheet = json.encode(Sheet { creases, was_helped: false })
  tab.store_file("one-straight-snip-sheets/drawn-0,-30_30,0", sheet)
  tab.reload()
  tab.click("Snip")
  expect counts(tab) == ["3 of 3", "1"]
  expect coaching(tab) == "Every edge is on one line. Drag the scissors along it!"
  advance(tab)
  tab.click("Skip")
  expect coaching(tab) == "One straight snip, and it's free!"
  expect tally(tab) == ["0 of 3", "0", "0 mm", "3"]
}
