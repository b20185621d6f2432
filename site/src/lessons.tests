import test_tabs { css, open_tab, role }
import ./player { counts, drag }

with test_tabs

test "doing what the nudge shows makes the first fold" {
  tab = open_tab("/")
  expect tab.count(css(".nudge")) == 1
  drag(tab, (78, 30), (-78, 30))
  expect counts(tab) == ["1 of 3", "2"] and tab.count(css(".nudge")) == 0
}

test "the game's keys do nothing while the instructions are open" {
  tab = open_tab("/")
  tab.click("How to play")
  tab.press("s")
  expect tab.is_visible(role(:dialog))
  tab.click("Got it")
  expect not tab.is_visible(role(:dialog)) and tab.attribute("Fold", "aria-pressed") == "true"
}
