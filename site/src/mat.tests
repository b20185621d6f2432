import random
import test_tabs { BrowserTab, css, open_tab, wait }
import ./geometry { Line, Segment, point }
import ./player { coaching, counts, drag, hold, line_up_kite, path, tally }

with test_tabs

fn red(tab: BrowserTab) -> List<Segment> {
  path(tab, ".clash").split('M').list()[1..].map(mark => {
    numbers = mark.replace("L", " ").words().list().filter_map(word => word.to_float())
    Segment { from: point(numbers[0], numbers[1]), to: point(numbers[2], numbers[3]) }
  })
}

// Whether all that's red is 10 mm of the kite's long edge, continued past its tip.
fn is_red_past_the_tip(tab: BrowserTab) -> Bool {
  edge = Line.through(point(-48, -24), point(0, 76)) else panic("the corners are apart")
  [mark] = red(tab) else return false
  mark.lies_along(edge, 0.02)
    and min(mark.from.y, mark.to.y) > 76.0
    and mark.length().is_near(10.0, 0.5)
}

test "waste that's laid beyond the end of the line is red, and the cut is said to lose" {
  set_time_limit(120s)
  tab = open_tab("/")
  line_up_kite(tab)
  tab.click("Fold")
  hold(tab, (-100, 100), (-60, 10))
  expect coaching(tab).contains("would lose") and is_red_past_the_tip(tab)
  tab.pointer_up()
  wait(1s)
  expect counts(tab) == ["3 of 3", "1"]
  expect coaching(tab).contains("would lose") and is_red_past_the_tip(tab)
  hold(tab, (-50, -20), (-3, 72))
  expect coaching(tab).contains("would lose") and is_red_past_the_tip(tab)
  tab.pointer_up()
  tab.click("Skip")
  expect tally(tab) == ["0 of 4", "0", "20 mm", "3"]
}

test "undoing that fold clears the warning, and still earns gold" {
  set_time_limit(120s)
  tab = open_tab("/")
  line_up_kite(tab)
  tab.click("Fold")
  drag(tab, (-100, 100), (-60, 10))
  tab.click("Undo")
  wait(1s)
  hold(tab, (-50, -20), (-3, 72))
  expect coaching(tab) == "Right on the line." and red(tab).is_empty()
  tab.pointer_up()
  tab.click("Skip")
  expect tab.texts(css(".award")) == ["Gold"]
}

// Pulls on the lined-up kite. The first leaves it a hair out of line, the second clips its tail,
// the third lays the shape under the blade, and the rest are random.
fn spare_pulls() -> List<((F64, F64), (F64, F64))> {
  var pulls: List<((F64, F64), (F64, F64))> = [
    ((-103, 58), (-76, 114)), ((-7, 32), (-28, 110)), ((-2, -12), (-50, 11)),
  ]
  var dice = random.new(1)
  for _ in 0..12 {
    grip = (dice.float() * 40.0 - 100.0, dice.float() * 50.0 + 50.0)
    pulls.push((grip, (grip.0 + 15.0 + dice.float() * 40.0, grip.1 - dice.float() * 90.0)))
  }

  pulls
}

test "with one line left, the page warns at every stage just when the snip then loses" {
  set_time_limit(180s)
  tab = open_tab("/")
  tab.set_reduced_motion(true)
  var outcomes = Set<Bool>()
  for (from, to) in spare_pulls() {
    line_up_kite(tab)
    tab.click("Fold")
    hold(tab, from, to)
    aimed = (coaching(tab), red(tab))
    tab.pointer_up()
    if counts(tab) == ["3 of 3", "1"] {
      made = (coaching(tab), red(tab))
      tab.press("right")
      ready = (coaching(tab), red(tab))
      tab.press("enter")
      is_won = tab.count(css(".award")) == 1
      expect (ready.0 == "Right on the line.") == is_won
      for (words, marks) in [aimed, made, ready] {
        expect words.contains("would lose") == not is_won
        if tally(tab)[2] != "0 mm" or words.contains(" red") { expect not marks.is_empty() }
      }

      outcomes.add(is_won)
    }

    tab.click("New sheet")
    wait(100ms)
  }

  expect outcomes.size == 2
}
