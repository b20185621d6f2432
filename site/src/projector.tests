import test_tabs { becomes_true, css, open_tab, wait }
import ./player { coaching, counts, drag, halve_kite, hold, line_up_kite, mat, path }

with test_tabs

test "the folds open last first, and the verdict waits for them" {
  set_time_limit(120s)
  tab = open_tab("/")
  line_up_kite(tab)
  hold(tab, (-50, -20), (-3, 72))
  tab.pointer_up()
  var said = List<Text>()
  for _ in 0..20 {
    if said.last() != coaching(tab) { said.push(coaching(tab)) }
    expect tab.is_visible("The target") == (said.size == 5)
    wait(200ms)
  }

  expect said == [
    "Snip!",
    "Opening fold 2 of 2…",
    "Opening fold 1 of 2…",
    "Let's see…",
    "One straight snip, and it's free!",
  ]
}

test "the flat sheet shows a slit along each of the kite's edges" {
  tab = open_tab("/")
  line_up_kite(tab)
  hold(tab, (-50, -20), (-3, 72))
  tab.pointer_up()
  expect becomes_true(5s, () => coaching(tab) == "Let's see…")
  ends = path(tab, ".slits").replace("L", "M").split('M').list()
  expect ["0 -72", "48 -24", "0 76", "-48 -24"].all(corner => ends.count(end => end == corner) == 4)
}

test "the scissors can't be used again while the paper unfolds, but that can be skipped" {
  tab = open_tab("/")
  line_up_kite(tab)
  hold(tab, (-50, -20), (-3, 72))
  tab.pointer_up()
  hold(tab, (-60, 30), (10, 30))
  tab.pointer_up()
  tab.click("Skip")
  expect coaching(tab) == "One straight snip, and it's free!"
}

test "choosing another shape ends the unfolding" {
  tab = open_tab("/")
  tab.click("Snip")
  hold(tab, (-50, -20), (-3, 72))
  tab.pointer_up()
  tab.click("Star")
  expect tab.count(css(".scissors")) == 0
  wait(3s)
  expect counts(tab) == ["0 of 5", "10"] and coaching(tab).starts_with("Pull the paper over")
}

test "the view follows the paper, but not during a drag" {
  tab = open_tab("/")
  hold(tab, (90, 0), (-87, 2))
  tab.pointer_up()
  hold(tab, (-50, 50), (-50, 49))
  held = tab.attribute(mat(), "viewBox")
  wait(1s)
  expect tab.attribute(mat(), "viewBox") == held
  tab.pointer_up()
  wait(1s)
  expect tab.attribute(mat(), "viewBox") == "-172.00 -122.00 244.00 244.00"
}

test "with reduced motion, the verdict comes at once" {
  tab = open_tab("/")
  tab.set_reduced_motion(true)
  halve_kite(tab)
  tab.click("Snip")
  hold(tab, (-50, -20), (-3, 72))
  tab.pointer_up()
  expect tab.is_visible("The target")
}
