import test_tabs { BrowserTab, becomes_true, css, open_tab, wait }
import ./player { coaching, drag, line_up_kite, mat, shelved }
import ./shapes { Shape }

with test_tabs

fn standing(tab: BrowserTab) -> List<Text> { shelved(tab) + tab.texts(css("#total")) }

// Wins gold, and stops while the paper is unfolding.
fn snip_for_gold(tab: BrowserTab) {
  line_up_kite(tab)
  drag(tab, (-50, -20), (-3, 72))
  expect coaching(tab).starts_with("Opening fold")
}

type Ending = watch | skip | reload | leave

test "a medal waits for the verdict, or until the player leaves the sheet" {
  set_time_limit(120s)
  ending = each(Ending.watch, Ending.skip, Ending.reload, Ending.leave)
  tab = open_tab("/")
  tab.set_frame_rate(10)
  snip_for_gold(tab)
  expect standing(tab) == ["0 of 12 shapes cut out"] and tab.count(css(".medal")) == 0
  match ending {
    :watch => expect becomes_true(5s, () => tab.is_visible("The target"))
    :skip => tab.click("Skip")
    :reload => tab.reload()
    :leave => tab.click("House")
  }

  expect standing(tab) == ["Kite gold", "1 of 12 shapes cut out"]
  expect tab.count(css("nav .gold")) == 1
}

test "silver stays on the shelf until the verdict makes it gold" {
  set_time_limit(120s)
  tab = open_tab("/")
  tab.set_frame_rate(10)
  for key in ["h", "enter", "h", "enter", "h", "enter", "escape"] { tab.press(key) }
  tab.click("New sheet")
  wait(1s)
  snip_for_gold(tab)
  expect standing(tab) == ["Kite silver", "1 of 12 shapes cut out"]
  tab.click("Skip")
  expect standing(tab) == ["Kite gold", "1 of 12 shapes cut out"]

  // A demonstration unfolds some paper too, but holds nothing back.
  for label in ["New sheet", "Show me"] { tab.click(label) }
  expect standing(tab) == ["Kite gold", "1 of 12 shapes cut out"]
}

// Lines the shape up by hints, and cuts on the line or across it. Returns each different thing that
// the whole page then says, up to the verdict.
fn heard_while_unfolding(shape: Shape, is_on_the_line: Bool) -> Set<Text> {
  tab = open_tab("/", browser: if is_on_the_line { "winner" } else { "loser" })
  tab.set_frame_rate(10)
  tab.click(shape.title)
  for _ in 0..shape.limit - 1 {
    for key in ["h", "enter"] { tab.press(key) }
  }

  wait(2s)
  if is_on_the_line {
    for key in ["h", "enter"] { tab.press(key) }
  } else {
    tab.hover(mat())
    tab.pointer_down()
    tab.point_at(mat(), 60, 7)
    tab.pointer_up()
  }

  var heard = Set<Text>()
  while tab.is_visible("Skip") {
    heard.add(tab.screen() + shelved(tab).join(", "))
    wait(300ms)
  }

  expect tab.is_visible("The target") and shelved(tab).is_empty() == not is_on_the_line
  heard
}

test "until the verdict, the page reads the same after a win as after a loss" {
  set_time_limit(120s)
  shape = each(Shape.kite, Shape.house, Shape.star)
  expect heard_while_unfolding(shape, true) == heard_while_unfolding(shape, false)
}
