import test_tabs { BrowserTab, becomes_true, open_tab }
import ./player { counts }

with test_tabs

// Folds the kite once and cuts it too soon, which starts the unfolding.
fn snip_too_soon(tab: BrowserTab) {
  for key in ["right", "enter", "s", "right", "enter"] { tab.press(key) }
}

test "a tap on Skip that comes just too late leaves the verdict up, even on a phone" {
  tab = open_tab("/")
  tab.resize(360, 800)
  tab.set_frame_rate(10)
  snip_too_soon(tab)
  tab.hover("Skip")
  expect becomes_true(5s, () => tab.is_visible("The target"))
  tab.pointer_down()
  tab.pointer_up()
  expect tab.is_visible("The target") and counts(tab)[0] == "1 of 3"
}
