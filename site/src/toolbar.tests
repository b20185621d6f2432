import test_tabs { BrowserTab, becomes_true, css, open_tab }
import ./player { counts }

with test_tabs

// Folds the kite once and cuts it too soon, which starts the unfolding.
fn snip_too_soon(tab: BrowserTab) {
  for key in ["right", "enter", "s", "right", "enter"] { tab.press(key) }
}

test "a tap on Skip that comes just too late leaves the verdict up, even on a phone" {
  tab = open_tab("/")
  tab.resize(360, 800)
  tab.set_frame_rate(10)
  snip_too_soon(tab)
  tab.hover("Skip")
  expect becomes_true(5s, () => tab.is_visible("The target"))
  tab.pointer_down()
  tab.pointer_up()
  expect tab.is_visible("The target") and counts(tab)[0] == "1 of 3"
}

// Ends the film that's playing, and looks at every button that's there afterward.
fn leaves_skips_place_empty(tab: BrowserTab) -> Bool {
  skip = tab.bounding_box("Skip")
  tab.press("escape")
  tab.bounding_boxes(css("button")).all(button => not button.overlaps(skip))
}

// A film ends by itself, so whatever takes Skip's place can get a tap that was meant for it.
test "no button takes Skip's place, after any film and on any screen" {
  (width, height) = each((320, 640), (412, 800), (844, 390), (800, 1000), (1280, 800))
  tab = open_tab("/")
  tab.resize(width, height)
  tab.click("Show me")
  expect leaves_skips_place_empty(tab) and tab.is_visible("Show me")
  snip_too_soon(tab)
  expect leaves_skips_place_empty(tab)
  tab.click("Refold and try again")
  for key in ["right", "enter", "right", "enter"] { tab.press(key) }
  expect leaves_skips_place_empty(tab) and tab.is_visible("Next: House")
}
