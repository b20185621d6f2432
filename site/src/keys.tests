import test_tabs { open_tab }
import ./player { coaching, counts, hold }

with test_tabs

test "the kite can be cut out with keys alone" {
  tab = open_tab("/")
  for key in ["right", "enter", "right", "enter", "right", "enter", "escape"] { tab.press(key) }
  expect coaching(tab) == "One straight snip, and it's free!"
  tab.press("enter")
  expect counts(tab) == ["0 of 4", "5"]
}

test "the arrows go round the lines, both ways" {
  tab = open_tab("/")
  tab.press("left")
  expect coaching(tab) == "Line on line, but the red edges would meet bare paper."
  tab.press("right")
  expect coaching(tab) == "Line on line: that leaves 2 lines to cut."
  tab.press("s")
  tab.press("right")
  expect coaching(tab) == "This cut follows only one of the 4 lines."
}

test "keys undo a fold, but not a cut" {
  tab = open_tab("/")
  for key in ["h", "enter", "ctrl+z"] { tab.press(key) }
  expect counts(tab) == ["0 of 3", "4"]
  for key in ["ctrl+shift+z", "s", "right", "enter", "escape"] { tab.press(key) }
  for key in ["ctrl+z", "f", "right", "h"] { tab.press(key) }
  expect counts(tab)[0] == "1 of 3" and tab.is_visible("The target")
}

test "Escape lets go of a pull" {
  tab = open_tab("/")
  hold(tab, (90, 0), (-87, 2))
  tab.press("escape")
  tab.pointer_up()
  expect counts(tab) == ["0 of 3", "4"]
}
