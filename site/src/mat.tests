import test_tabs { BrowserTab, css, open_tab, wait }
import ./geometry { Line, Segment, point }
import ./player { coaching, counts, drag, hold, line_up_kite, path, tally }

with test_tabs

fn red(tab: BrowserTab) -> List<Segment> {
  path(tab, ".clash").split('M').list()[1..].map(mark => {
    numbers = mark.replace("L", " ").words().list().filter_map(word => word.to_float())
    Segment { from: point(numbers[0], numbers[1]), to: point(numbers[2], numbers[3]) }
  })
}

// Whether all that's red is 10 mm of the kite's long edge, continued past its tip.
fn is_red_past_the_tip(tab: BrowserTab) -> Bool {
  edge = Line.through(point(-48, -24), point(0, 76)) else panic("the corners are apart")
  [mark] = red(tab) else return false
  mark.lies_along(edge, 0.02)
    and min(mark.from.y, mark.to.y) > 76.0
    and mark.length().is_near(10.0, 0.5)
}

test "waste that's laid beyond the end of the line is red, and the cut is said to lose" {
  set_time_limit(120s)
  tab = open_tab("/")
  line_up_kite(tab)
  tab.click("Fold")
  hold(tab, (-100, 100), (-60, 10))
  expect coaching(tab).contains("would lose") and is_red_past_the_tip(tab)
  tab.pointer_up()
  wait(1s)
  expect counts(tab) == ["3 of 3", "1"]
  expect coaching(tab).contains("would lose") and is_red_past_the_tip(tab)
  hold(tab, (-50, -20), (-3, 72))
  expect coaching(tab).contains("would lose") and is_red_past_the_tip(tab)
  tab.pointer_up()
  tab.click("Skip")
  expect tally(tab) == ["0 of 4", "0", "20 mm", "3"]
}

test "undoing that fold clears the warning, and still earns gold" {
  set_time_limit(120s)
  tab = open_tab("/")
  line_up_kite(tab)
  tab.click("Fold")
  drag(tab, (-100, 100), (-60, 10))
  tab.click("Undo")
  wait(1s)
  hold(tab, (-50, -20), (-3, 72))
  expect coaching(tab) == "Right on the line." and red(tab).is_empty()
  tab.pointer_up()
  tab.click("Skip")
  expect tab.texts(css(".award")) == ["Gold"]
}
