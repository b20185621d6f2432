import test_tabs { becomes_true, css, open_tab, wait }
import ./player { coaching, counts, drag, halve_kite, hold, line_up_kite, tally }
import ./shapes { Shape }

with test_tabs

test "hints alone solve every shape" {
  set_time_limit(120s)
  tab = open_tab("/")
  for shape in Shape.all {
    tab.click(shape.title)
    for _ in 0..shape.limit - 1 {
      tab.click("Hint")
      tab.click("Fold here")
    }

    expect counts(tab) == ["{shape.limit - 1} of {shape.limit}", "1"]
    tab.click("Hint")
    tab.click("Snip here")
    tab.click("Skip")
    expect coaching(tab) == "One straight snip, and it's free!"
    expect tally(tab)[1..] == ["0", "0 mm", if shape == :cottage { "3" } else { "2" }]
  }
}

test "a hint goes on from the player's own folds, and puts the scissors down" {
  tab = open_tab("/")
  halve_kite(tab)
  tab.click("Snip")
  tab.click("Hint")
  expect coaching(tab) == "Line on line: that leaves 1 line to cut."
  expect counts(tab) == ["1 of 3", "2"] and tab.is_focused("Fold here")
}

test "there's no hint after a fold that spoils the sheet" {
  tab = open_tab("/")
  drag(tab, (95, 90), (-55, 90))
  tab.click("Hint")
  expect coaching(tab) == "No way to finish from here was found. Undo a fold, and ask again."
  expect not tab.is_visible("Fold here")
  tab.click("Undo")
  tab.click("Hint")
  expect tab.is_visible("Fold here")
}

test "a sheet that a freehand fold leaves a hair out of line is still ready to cut" {
  set_time_limit(120s)
  tab = open_tab("/")
  line_up_kite(tab)
  tab.click("Fold")

  // This crease is almost square to the line, so the ink lands just beside itself.
  drag(tab, (-103, 58), (-76, 114))
  expect counts(tab) == ["3 of 3", "1"]
  expect coaching(tab) == "Every edge is on one line. Drag the scissors along it!"
  for label in ["Hint", "Snip here", "Skip"] { tab.click(label) }
  expect coaching(tab) == "One straight snip, and it's free!"
}

test "a hint is dropped when the paper or the tool changes" {
  tab = open_tab("/")
  for change in ["Snip", "House"] {
    tab.click("Hint")
    expect tab.count(css("#confirm")) == 1
    tab.click(change)
    expect tab.count(css("#confirm")) == 0
  }
}

test "a demonstration can't be touched, and leaves the player's folds alone" {
  tab = open_tab("/")
  tab.set_frame_rate(10)
  halve_kite(tab)
  tab.click("Show me")
  expect coaching(tab) == "Fold 1 of 2"
  hold(tab, (-50, 90), (-50, 20))
  tab.pointer_up()
  expect becomes_true(15s, () => coaching(tab) == "That's one way. Your turn!")
  wait(3s)
  expect counts(tab) == ["1 of 3", "2"] and tab.count(css(".layer")) == 2
}
