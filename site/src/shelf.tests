import test_tabs { BrowserTab, becomes_true, css, open_tab, wait }
import ./player { coaching, drag, line_up_kite, shelved }

with test_tabs

fn standing(tab: BrowserTab) -> List<Text> { shelved(tab) + tab.texts(css("#total")) }

// Wins gold, and stops while the paper is unfolding.
fn snip_for_gold(tab: BrowserTab) {
  line_up_kite(tab)
  drag(tab, (-50, -20), (-3, 72))
  expect coaching(tab).starts_with("Opening fold")
}

type Ending = watch | skip | reload | leave

test "a medal waits for the verdict, or until the player leaves the sheet" {
  set_time_limit(120s)
  ending = each(Ending.watch, Ending.skip, Ending.reload, Ending.leave)
  tab = open_tab("/")
  tab.set_frame_rate(10)
  snip_for_gold(tab)
  expect standing(tab) == ["0 of 12 shapes cut out"] and tab.count(css(".medal")) == 0
  match ending {
    :watch => expect becomes_true(5s, () => tab.is_visible("The target"))
    :skip => tab.click("Skip")
    :reload => tab.reload()
    :leave => tab.click("House")
  }

  expect standing(tab) == ["Kite gold", "1 of 12 shapes cut out"]
  expect tab.count(css("nav .gold")) == 1
}

test "silver stays on the shelf until the verdict makes it gold" {
  set_time_limit(120s)
  tab = open_tab("/")
  tab.set_frame_rate(10)
  for key in ["h", "enter", "h", "enter", "h", "enter", "escape"] { tab.press(key) }
  tab.click("New sheet")
  wait(1s)
  snip_for_gold(tab)
  expect standing(tab) == ["Kite silver", "1 of 12 shapes cut out"]
  tab.click("Skip")
  expect standing(tab) == ["Kite gold", "1 of 12 shapes cut out"]

  // A demonstration unfolds some paper too, but holds nothing back.
  for label in ["New sheet", "Show me"] { tab.click(label) }
  expect standing(tab) == ["Kite gold", "1 of 12 shapes cut out"]
}
