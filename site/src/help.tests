import test_tabs { BrowserTab, becomes_true, css, open_tab, wait }
import ./player { advance, coaching, counts, drag, halve_kite, hold, line_up_kite, path, tally }
import ./player { win_by_hints }
import ./shapes { Shape }

with test_tabs

test "hints alone solve every shape" {
  set_time_limit(120s)
  tab = open_tab("/")
  for shape in Shape.all {
    tab.click(shape.title)
    for _ in 0..shape.limit - 1 {
      tab.click("Hint")
      tab.click("Fold here")
    }

    expect counts(tab) == ["{shape.limit - 1} of {shape.limit}", "1"]
    tab.click("Hint")
    tab.click("Snip here")
    tab.click("Skip")
    expect coaching(tab) == "One straight snip, and it's free!"
    expect tally(tab)[1..] == ["0", "0 mm", if shape == :cottage { "3" } else { "2" }]
  }
}

test "a hint goes on from the player's own folds, and puts the scissors down" {
  tab = open_tab("/")
  halve_kite(tab)
  tab.click("Snip")
  tab.click("Hint")
  expect coaching(tab) == "Line on line: that leaves 1 line to cut."
  expect counts(tab) == ["1 of 3", "2"] and tab.is_focused("Fold here")
}

test "there's no hint after a fold that spoils the sheet" {
  tab = open_tab("/")
  drag(tab, (95, 90), (-55, 90))
  tab.click("Hint")
  expect coaching(tab) == "No way to finish from here was found. Undo a fold, and ask again."
  expect not tab.is_visible("Fold here")
  tab.click("Undo")
  tab.click("Hint")
  expect tab.is_visible("Fold here")
}

test "a sheet that a freehand fold leaves a hair out of line is still ready to cut" {
  set_time_limit(120s)
  tab = open_tab("/")
  line_up_kite(tab)
  tab.click("Fold")

  // This crease is almost square to the line, so the ink lands just beside itself.
  drag(tab, (-103, 58), (-76, 114))
  expect counts(tab) == ["3 of 3", "1"]
  expect coaching(tab) == "Every edge is on one line. Drag the scissors along it!"
  for label in ["Hint", "Snip here", "Skip"] { tab.click(label) }
  expect coaching(tab) == "One straight snip, and it's free!"
}

test "a hint is dropped when the paper or the tool changes" {
  tab = open_tab("/")
  for change in ["Snip", "House"] {
    tab.click("Hint")
    expect tab.count(css("#confirm")) == 1
    tab.click(change)
    expect tab.count(css("#confirm")) == 0
  }
}

test "a demonstration can't be touched, and leaves the player's folds alone" {
  tab = open_tab("/")
  tab.set_frame_rate(10)
  halve_kite(tab)
  tab.click("Show me")
  expect coaching(tab) == "Fold 1 of 2"
  hold(tab, (-50, 90), (-50, 20))
  tab.pointer_up()
  expect becomes_true(15s, () => coaching(tab) == "That's one way. Your turn!")
  wait(3s)
  expect counts(tab) == ["1 of 3", "2"] and tab.count(css(".layer")) == 2
}

// Halving its corners leaves 0.78 mm of the roof off the line, which the judge forgives.
test "a House whose corners have been halved is ready, and wins gold" {
  is_helped = each(false, true)
  tab = open_tab("/")
  tab.click("House")
  advance(tab, moves: 2)
  tab.press("right")
  expect coaching(tab) == "Line on line: that leaves 1 line to cut." and path(tab, ".clash") == ""
  tab.press("enter")
  wait(1s)
  expect counts(tab) == ["3 of 4", "1"] and path(tab, ".clash") == ""
  expect coaching(tab) == "Every edge is on one line. Drag the scissors along it!"
  tab.press(if is_helped { "h" } else { "left" })
  expect coaching(tab) == "Right on the line."
  for label in ["Snip here", "Skip"] { tab.click(label) }
  expect tally(tab) == ["0 of 5", "0", "0 mm", "2"]
  expect tab.texts(css(".award")) == [if is_helped { "Silver" } else { "Gold" }]
}

test "hints lead on from a House with one corner halved" {
  tab = open_tab("/")
  tab.click("House")
  advance(tab, moves: 2)
  win_by_hints(tab, 1)
  expect tab.texts(css(".award, #folds")) == ["Silver", "3 of 4"]
}

test "hints finish the Hat in five folds, which is its par" {
  tab = open_tab("/#shape=20,-30_60,-20&name=Hat&end")
  win_by_hints(tab, 5)
  expect tab.texts(css(".award, #folds")) == ["Silver", "5 of 6"]
  expect tally(tab) == ["0 of 4", "0", "0 mm", "2"]
}
