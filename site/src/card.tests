import test_tabs { css, open_tab }
import ./player { advance, drag, line_up_kite, snip_kite }

with test_tabs

const helped = "This sheet has had help. Take a new sheet to try for gold."

test "the card says that help has ruled out gold, and a new sheet brings it back" {
  set_time_limit(120s)
  tab = open_tab("/")
  for label in ["Show me", "Skip"] { tab.click(label) }
  expect tab.texts(css("#goal")) == [helped]
  tab.click("New sheet")
  expect tab.texts(css("#goal")) == ["For gold, use 2 folds and no help."]
  expect tab.is_disabled("New sheet")
  line_up_kite(tab)
  snip_kite(tab)
  expect tab.texts(css(".award, .reason")) == ["Gold"]
}

test "a phone shows that without scrolling, and without moving the mat" {
  (width, height) = each((320, 640), (360, 740), (412, 915), (844, 390), (1280, 800))
  tab = open_tab("/")
  tab.resize(width, height)
  mat = tab.bounding_box(css("main"))
  tab.press("h")
  goal = tab.bounding_box(css("#goal", text: helped))
  expect goal.y >= 0.0 and goal.y + goal.height <= F64(height)
  expect tab.bounding_box(css("main")) == mat
}

test "silver comes with each reason that applies" {
  set_time_limit(120s)
  (has_help, has_spare_fold) = each((false, true), (true, true), (true, false))
  tab = open_tab("/")
  var expected: List<Text> = ["Silver"]
  if has_help {
    for label in ["Show me", "Skip"] { tab.click(label) }
    expected.push("You had help.")
  }

  if has_spare_fold {
    drag(tab, (0, 98), (0, 82))
    expected.push("That took 3 folds, and gold takes 2.")
  }

  line_up_kite(tab)
  snip_kite(tab)
  expect tab.texts(css(".award, .reason")) == expected

  // The reasons leave room for the tally on a phone.
  tab.resize(360, 740)
  expect not tab.bounding_box(css("main dl")).overlaps(tab.bounding_box(css(".toolbar")))
}

test "the reason has the shape's own numbers" {
  tab = open_tab("/")
  tab.click("House")
  drag(tab, (0, 98), (0, 82))
  advance(tab, moves: 4, key: "h")
  tab.click("Skip")
  expect tab.texts(css(".reason")) == ["You had help.", "That took 4 folds, and gold takes 3."]
}
