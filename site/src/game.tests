import test_tabs { css, open_tab, wait }
import ./player { coaching, counts, drag, halve_kite, line_up_kite, snip_kite }

with test_tabs

test "folds are undone last first, and can be redone" {
  set_time_limit(120s)
  tab = open_tab("/")
  expect tab.is_disabled("Undo") and tab.is_disabled("Redo") and tab.is_disabled("New sheet")
  line_up_kite(tab)
  tab.click("Undo")
  expect counts(tab) == ["1 of 3", "2"] and tab.attribute("Fold", "aria-pressed") == "true"
  tab.click("Undo")
  expect counts(tab) == ["0 of 3", "4"] and tab.is_disabled("Undo")
  tab.click("Redo")
  tab.click("Redo")
  expect counts(tab) == ["2 of 3", "1"] and tab.is_disabled("Redo")
  wait(2s)
  snip_kite(tab)
  expect coaching(tab) == "One straight snip, and it's free!"
}

test "a new fold leaves nothing to redo, and a new shape leaves nothing to undo" {
  tab = open_tab("/")
  halve_kite(tab)
  tab.click("Undo")
  wait(2s)
  drag(tab, (0, 98), (0, 82))
  expect tab.is_disabled("Redo") and tab.is_enabled("Undo")
  tab.click("Kite")
  expect counts(tab) == ["1 of 3", "4"]
  tab.click("Gem")
  expect tab.is_disabled("Undo") and counts(tab) == ["0 of 4", "5"]
}

test "after a bad snip, a new sheet can be given the same folds" {
  tab = open_tab("/")
  halve_kite(tab)
  tab.click("Snip")
  snip_kite(tab)
  expect not tab.is_visible("Undo")
  tab.click("Refold and try again")
  wait(2s)
  expect counts(tab) == ["1 of 3", "2"] and tab.count(css(".layer")) == 2
  expect tab.is_enabled("Undo") and tab.is_disabled("Redo")
  drag(tab, (-24, -48), (-33, 7))
  snip_kite(tab)
  expect coaching(tab) == "One straight snip, and it's free!"
}
