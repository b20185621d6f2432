import test_tabs { BrowserTab, css, open_tab, wait }
import ./drawings { diamond }
import ./player { advance, card, coaching, corners, counts, hold, snip_now, tally }

with test_tabs

test "the kite can be cut out with keys alone" {
  tab = open_tab("/")
  advance(tab, moves: 3)
  tab.press("escape")
  expect coaching(tab) == "One straight snip, and it's free!"
  tab.press("enter")
  expect counts(tab) == ["0 of 4", "5"]
}

test "the first game in README.md runs as it's shown there" {
  tab = open_tab("/")
  tab.set_frame_rate(10)
  expect card(tab) == ["Kite", "0 of 3", "4"]
  expect coaching(tab)
    == "Pull the paper over to lay one line on another, or draw a crease in from the mat."
  for (key, words) in [
    ("right", "Line on line: that leaves 2 lines to cut."),
    ("enter", "There are 2 lines to cut. Fold them into one."),
    ("right", "Line on line: that leaves 1 line to cut."),
    ("enter", "Every edge is on one line. Drag the scissors along it!"),
    ("right", "Right on the line."),
  ] {
    tab.press(key)
    expect coaching(tab) == words
  }

  tab.press("enter")
  wait(5s)
  expect coaching(tab) == "One straight snip, and it's free!" and tab.is_visible("Next: House")
  expect tab.texts(css(".award")) == ["Gold"] and tally(tab) == ["0 of 4", "0", "0 mm", "2"]
}

test "the arrows go round the lines, both ways" {
  tab = open_tab("/")
  tab.press("left")
  expect coaching(tab) == "Line on line, but the red edges would meet bare paper."
  tab.press("right")
  expect coaching(tab) == "Line on line: that leaves 2 lines to cut."
  tab.press("s")
  tab.press("right")
  expect coaching(tab) == "This cut follows only one of the 4 lines."
}

test "keys undo a fold, but not a cut" {
  tab = open_tab("/")
  advance(tab, key: "h")
  tab.press("ctrl+z")
  expect counts(tab) == ["0 of 3", "4"]
  tab.press("ctrl+shift+z")
  snip_now(tab)
  for key in ["escape", "ctrl+z", "f", "right", "h"] { tab.press(key) }
  expect counts(tab)[0] == "1 of 3" and tab.is_visible("The target")
}

test "Escape lets go of a pull" {
  tab = open_tab("/")
  hold(tab, (90, 0), (-87, 2))
  tab.press("escape")
  tab.pointer_up()
  expect counts(tab) == ["0 of 3", "4"]
}

fn repeat(tab: BrowserTab, key: Str, count: Int) {
  for _ in 0..count { tab.press(key) }
}

test "a shape can be drawn and changed with keys alone" {
  tab = open_tab("/")
  tab.press_in("Draw your own", "enter")
  for (key, count) in [("up", 12), ("enter", 2), ("down", 12), ("right", 8), ("space", 1)] {
    repeat(tab, key, count)
  }

  // The cursor stops at the middle line.
  for (key, count) in [("left", 9), ("down", 12), ("enter", 1)] { repeat(tab, key, count) }
  wait(1s)
  expect corners(tab) == diamond and coaching(tab) == "This can be cut in 2 folds."

  for key in ["n", "n", "shift+right", "shift+right", "shift+up"] { tab.press(key) }
  expect corners(tab) == [(0, -60), (50, -5), (0, 60)]
  expect tab.texts(css(".place")) == ["Corner 2 at (50, -5)"]
  for key in ["n", "shift+left", "delete", "delete"] { tab.press(key) }
  expect corners(tab) == [(0, -60), (50, -5)]
  repeat(tab, "ctrl+z", 4)
  expect corners(tab) == diamond
  tab.press("ctrl+shift+z")
  expect corners(tab) == [(0, -60), (45, 0), (0, 60)]
}

test "Enter on a button presses it, and places no corner" {
  tab = open_tab("/")
  tab.click("Draw your own")
  tab.press("enter")
  tab.press_in("Clear", "enter")
  expect corners(tab).is_empty()
  tab.click("How to play")
  expect tab.is_visible("Point at the next corner") and not tab.is_visible("Ask for a hint")
}
