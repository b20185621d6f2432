import test_tabs { BrowserTab, becomes_true, css, open_blank_tab, open_tab, wait }
import ./drawings { diamond }
import ./player { advance, card, coaching, corners, drag, easel, line_up_kite, mat, shelved }
import ./player { win_by_hints }
import ./shapes { Shape }

with test_tabs

fn standing(tab: BrowserTab) -> List<Text> { shelved(tab) + tab.texts(css("#total")) }

// Wins gold, and stops while the paper is unfolding.
fn snip_for_gold(tab: BrowserTab) {
  line_up_kite(tab)
  drag(tab, (-50, -20), (-3, 72))
  expect coaching(tab).starts_with("Opening fold")
}

type Ending = watch | skip | reload | leave

test "a medal waits for the verdict, or until the player leaves the sheet" {
  set_time_limit(120s)
  ending = each(Ending.watch, Ending.skip, Ending.reload, Ending.leave)
  tab = open_tab("/")
  tab.set_frame_rate(10)
  snip_for_gold(tab)
  expect standing(tab) == ["0 of 12 shapes cut out"] and tab.count(css(".medal")) == 0
  match ending {
    :watch => expect becomes_true(5s, () => tab.is_visible("The target"))
    :skip => tab.click("Skip")
    :reload => tab.reload()
    :leave => tab.click("House")
  }

  expect standing(tab) == ["Kite gold", "1 of 12 shapes cut out"]
  expect tab.count(css("nav .gold")) == 1
}

test "silver stays on the shelf until the verdict makes it gold" {
  set_time_limit(120s)
  tab = open_tab("/")
  tab.set_frame_rate(10)
  win_by_hints(tab, 2)
  tab.click("New sheet")
  wait(1s)
  snip_for_gold(tab)
  expect standing(tab) == ["Kite silver", "1 of 12 shapes cut out"]
  tab.click("Skip")
  expect standing(tab) == ["Kite gold", "1 of 12 shapes cut out"]

  // A demonstration unfolds some paper too, but holds nothing back.
  for label in ["New sheet", "Show me"] { tab.click(label) }
  expect standing(tab) == ["Kite gold", "1 of 12 shapes cut out"]
}

// Lines the shape up by hints, and cuts on the line or across it. Returns each different thing that
// the whole page then says, up to the verdict.
fn heard_while_unfolding(shape: Shape, is_on_the_line: Bool) -> Set<Text> {
  tab = open_tab("/", browser: if is_on_the_line { "winner" } else { "loser" })
  tab.set_frame_rate(10)
  tab.click(shape.title)
  advance(tab, moves: shape.limit - 1, key: "h")
  wait(2s)
  if is_on_the_line {
    advance(tab, key: "h")
  } else {
    tab.hover(mat())
    tab.pointer_down()
    tab.point_at(mat(), 60, 7)
    tab.pointer_up()
  }

  var heard = Set<Text>()
  while tab.is_visible("Skip") {
    heard.add(tab.screen() + shelved(tab).join(", "))
    wait(300ms)
  }

  expect tab.is_visible("The target") and shelved(tab).is_empty() == not is_on_the_line
  heard
}

test "until the verdict, the page reads the same after a win as after a loss" {
  set_time_limit(120s)
  shape = each(Shape.kite, Shape.house, Shape.star)
  expect heard_while_unfolding(shape, true) == heard_while_unfolding(shape, false)
}

test "each button is at least 44 px each way, and the page doesn't scroll sideways" {
  set_time_limit(120s)
  tab = open_tab("/")
  for (width, height) in [
    (320, 640), (390, 844), (761, 900), (844, 390), (1081, 800), (1260, 800),
  ] {
    tab.resize(width, height)
    buttons = tab.bounding_boxes(css("nav button"))
    expect buttons.size == 14 and buttons.all(button => min(button.width, button.height) >= 44.0)
    expect buttons.all(button => button.x >= 0.0 and button.x + button.width <= F64(width))
    expect not tab.overflows_horizontally(css("html"))
  }
}

test "a diamond can be drawn by touch on a phone, and saved under the widest name" {
  set_time_limit(120s)
  tab = open_blank_tab()
  tab.add_touch_screen()
  tab.resize(390, 664)
  tab.visit("/")
  tab.tap("Draw your own")
  for (x, y) in [(-2.0, -61.0), (31.0, 1.0), (1.0, 59.0)] {
    tab.finger_down(easel(), x, y)
    tab.finger_up()
  }

  // A finger that lands beside a corner moves it by as much as it slides.
  tab.finger_down(easel(), 35, 4)
  tab.finger_move(easel(), 45, 4)
  tab.finger_up()
  wait(1s)
  expect corners(tab) == diamond and coaching(tab) == "This can be cut in 2 folds."
  expect not tab.overflows_horizontally(css("html"))

  name = "W".repeat(24)
  tab.type("Name", name)
  tab.tap("Save")
  wait(1s)
  expect card(tab) == [name, "0 of 3", "4"] and tab.bounding_box(css("main")).y > 0.0
  expect not tab.overflows_horizontally(css("html, aside"))
  tab.tap("My shapes")
  expect not tab.overflows_horizontally(css("html, dialog"))
}
