import test_tabs { css, open_tab }

with test_tabs

test "the page opens on a flat sheet with a kite on it" {
  tab = open_tab("/")
  expect tab.texts(css("aside h2, #folds, #lines")) == ["Kite", "0 of 3", "4"]
  expect tab.attribute(css(".layer"), "d") == "M-100 -100L100 -100L100 100L-100 100Z"
  expect tab.attribute(css(".tint"), "d") == "M0 -72L48 -24L0 76L-48 -24Z"
  expect tab.attribute(css(".ink"), "d") == "M0 -72L48 -24M48 -24L0 76M0 76L-48 -24M-48 -24L0 -72"
}

test "another shape can be chosen, and edges that are in line count as one" {
  tab = open_tab("/")
  tab.click("Letter H")
  expect tab.texts(css("aside h2, #folds, #lines")) == ["Letter H", "0 of 6", "8"]
  expect tab.attribute("Letter H", "aria-current") == "true"
  expect tab.attribute("Kite", "aria-current") == "false"
}

test "nothing that's pressed at random breaks the page" {
  set_time_limit(120s)
  tab = open_tab("/")
  tab.set_frame_rate(4)
  tab.run_random_steps(120)
}

test "the page fits a phone and a tablet, with the tools in one row" {
  tab = open_tab("/")
  for width in [360, 800] {
    tab.resize(width, 760)
    expect not tab.overflows_horizontally(css("html"))
    expect (tab.bounding_box("Fold").y - tab.bounding_box("Show me").y).abs() < 5.0
  }
}
