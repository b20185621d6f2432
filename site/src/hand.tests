import test_tabs { css, open_tab, wait }
import ./player { coaching, counts, drag, halve_kite, hold, line_up_kite, mat, path }

with test_tabs

test "a pull snaps to the kite's axis, and is only a fold once it's let go" {
  tab = open_tab("/")
  hold(tab, (90, 0), (-87, 2))
  expect coaching(tab) == "Line on line: that leaves 2 lines to cut."
  expect tab.count(css(".rule.snapped")) == 1 and counts(tab) == ["0 of 3", "4"]
  expect path(tab, ".layer.face-down") == "M0 -100L-100 -100L-100 100L0 100Z"
  tab.pointer_up()
  expect counts(tab) == ["1 of 3", "2"] and tab.count(css(".rule")) == 0
  expect coaching(tab) == "There are 2 lines to cut. Fold them into one."
  expect path(tab, ".creases") == "M-100 -100L0 -100L0 100L-100 100ZM0 -100L100 -100L100 100L0 100Z"
}

test "a crease that's drawn from the mat shows where the flap will land" {
  tab = open_tab("/")
  hold(tab, (3, -115), (-2, 60))
  expect path(tab, ".rule") == "M0 1000L0 -1000"
  expect tab.count(css(".layer")) == 1
  expect path(tab, ".ghost-ink").split('M').list().size == 3
  tab.pointer_up()
  wait(1s)
  expect counts(tab) == ["1 of 3", "2"] and tab.count(css(".layer")) == 2
}

test "the ghost is of the smaller side, turned over" {
  tab = open_tab("/")
  hold(tab, (70, -115), (70, 60))
  corners = path(tab, "path.ghost").replace("M", "").replace("Z", "").split('L').list()
  expect corners
      .map(corner => corner.split(' ').list()[0].to_float()?.round())
      .count(x => x == 40.0)
    == 2
}

test "two folds line the kite up" {
  tab = open_tab("/")
  line_up_kite(tab)
  expect counts(tab) == ["2 of 3", "1"] and path(tab, ".clash") == ""
  expect tab.count(css(".pips span")) == 3 and tab.count(css(".pips .used")) == 2
  expect coaching(tab) == "Every edge is on one line. Drag the scissors along it!"
}

test "a fold that lays ink on bare paper is marked, before and after" {
  tab = open_tab("/")
  hold(tab, (95, 90), (-55, 90))
  expect coaching(tab) == "A freehand fold, but the red edges would meet bare paper."
  marked = path(tab, ".clash")
  tab.pointer_up()
  expect marked != "" and path(tab, ".clash") == marked
  expect coaching(tab).starts_with("The red edges lie against bare paper")
}

test "a click, a pull that's taken back and a crease that misses all fold nothing" {
  tab = open_tab("/")
  drag(tab, (50, 50), (50, 50))
  drag(tab, (115, -100), (115, 100))
  hold(tab, (90, 0), (-87, 2))
  tab.point_at(mat(), 89, 1)
  tab.pointer_up()
  expect counts(tab) == ["0 of 3", "4"]
  halve_kite(tab)
  expect counts(tab) == ["1 of 3", "2"]
}

test "a second finger doesn't disturb a pull" {
  tab = open_tab("/")
  tab.finger_down(mat(), 90, 0)
  tab.finger_move(mat(), -87, 2)
  tab.finger_down(mat(), -50, 50, finger: 2)
  tab.finger_move(mat(), -50, -50, finger: 2)
  tab.finger_up(finger: 2)
  expect counts(tab) == ["0 of 3", "4"]
  tab.finger_up()
  expect counts(tab) == ["1 of 3", "2"]
}

test "a touch that the browser takes over folds nothing" {
  tab = open_tab("/")
  tab.finger_down(mat(), 90, 0)
  tab.finger_move(mat(), -87, 2)
  tab.cancel_touch()
  expect counts(tab) == ["0 of 3", "4"] and tab.count(css(".layer")) == 1
}
