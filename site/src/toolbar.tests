import test_tabs { BrowserTab, becomes_true, css, open_tab, wait }
import ./player { advance, card, coaching, counts, snip_now, win_in_two_folds }
import ./shapes { Shape }

with test_tabs

// Folds the kite once and cuts it too soon, which starts the unfolding.
fn snip_too_soon(tab: BrowserTab) {
  advance(tab)
  snip_now(tab)
}

test "a tap on Skip that comes just too late leaves the verdict up, even on a phone" {
  tab = open_tab("/")
  tab.resize(360, 800)
  tab.set_frame_rate(10)
  snip_too_soon(tab)
  tab.hover("Skip")
  expect becomes_true(5s, () => tab.is_visible("The target"))
  tab.pointer_down()
  tab.pointer_up()
  expect tab.is_visible("The target") and counts(tab)[0] == "1 of 3"
}

// Ends the film that's playing, and looks at every button that's there afterward.
fn leaves_skips_place_empty(tab: BrowserTab) -> Bool {
  skip = tab.bounding_box("Skip")
  tab.press("escape")
  tab.bounding_boxes(css("button")).all(button => not button.overlaps(skip))
}

// A film ends by itself, so whatever takes Skip's place can get a tap that was meant for it.
test "no button takes Skip's place, after any film and on any screen" {
  (width, height) = each((320, 640), (412, 800), (844, 390), (800, 1000), (1280, 800))
  tab = open_tab("/")
  tab.resize(width, height)
  tab.click("Show me")
  expect leaves_skips_place_empty(tab) and tab.is_visible("Show me")
  snip_too_soon(tab)
  expect leaves_skips_place_empty(tab)
  tab.click("Refold and try again")
  advance(tab, moves: 2)
  expect leaves_skips_place_empty(tab) and tab.is_visible("Next: House")
}

// Taps a button, this far from its left edge to its right, and then taps the same place again.
fn tap_twice(tab: BrowserTab, label: Str, across: F64, pause: Duration) {
  button = tab.bounding_box(css(".toolbar button", text: label))
  for delay in [pause, 0s] {
    page = tab.bounding_box(css("html"))
    tab.point_at(css("html"), button.x + across * button.width, button.y + 20.0 - page.y)
    tab.pointer_down()
    tab.pointer_up()
    wait(delay)
  }
}

test "a second tap on Next leaves the next shape's folds alone" {
  set_time_limit(120s)
  tab = open_tab("/")
  tab.resize(each(390, 1280), 813)
  tab.click("House")
  advance(tab, moves: 2)
  tab.click("Kite")
  win_in_two_folds(tab)
  tap_twice(tab, "Next: House", 0.3, 600ms)
  expect card(tab)[..2] == ["House", "2 of 4"] and tab.count(css(".helped")) == 0
  other = open_tab("/")
  expect card(other)[..2] == ["House", "2 of 4"] and other.count(css(".helped")) == 0
  wait(2s)
  tab.click("New sheet")
  expect card(tab)[..2] == ["House", "0 of 4"]
}

test "the keys and the other buttons work at once after a tap on Next" {
  tab = open_tab("/")
  tab.resize(1280, 813)
  win_in_two_folds(tab)
  tab.click("Next: House")
  tab.press("right")
  for label in ["Fold here", "Show me"] { tab.click(label) }
  expect card(tab)[..2] == ["House", "1 of 4"] and coaching(tab) == "Fold 1 of 3"

  // All that was done while Next's place was still covered.
  expect tab.count(css(".shield")) == 1
}

// The shape, its folds, and whether it has had help.
fn sheet(tab: BrowserTab) -> List<Text> { tab.texts(css("aside h2, #folds, .helped")) }

test "after any button under a verdict, a second tap costs no fold and isn't help" {
  set_time_limit(180s)
  (width, height) = each((320, 640), (390, 844), (844, 390), (1280, 800))
  tab = open_tab("/")
  tab.resize(width, height)
  tab.set_reduced_motion(true)
  for shape in Shape.all {
    tab.store_file("one-straight-snip-medals/{shape.name}-gold", `"gold"`.bytes)
  }

  tab.click("House")
  advance(tab, moves: 2)
  cases: List<(Str, Bool, List<Text>)> = [
    ("Next: House", true, ["House", "2 of 4"]),
    ("New sheet", true, ["Kite", "0 of 3"]),
    ("New sheet", false, ["Kite", "0 of 3"]),
    ("Refold and try again", false, ["Kite", "1 of 3"]),
  ]
  for (label, is_won, expected) in cases {
    for across in [0.1, 0.5, 0.9] {
      tab.click("Kite")
      if counts(tab)[0] != "0 of 3" { tab.click("New sheet") }
      if is_won { advance(tab, moves: 3) } else { snip_too_soon(tab) }
      tap_twice(tab, label, across, 1s)
      expect sheet(tab) == expected
      wait(1s)
    }
  }

  tab.click("Cottage")
  advance(tab, moves: 7, key: "h")
  tap_twice(tab, "Draw your own", 0.5, 1s)
  expect sheet(tab) == ["Draw your own"] and tab.count(css(".corner")) == 0
}
