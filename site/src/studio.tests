import test_tabs { BrowserTab, css, open_tab, wait }
import ./drawings { Places, arrow, bell, cross, diamond, letter_t, oblong, square }
import ./player { coaching, corners, counts, draw, easel, halve_kite, path, slide }

with test_tabs

fn red_place(tab: BrowserTab) -> List<Text?> {
  ["cx", "cy"].map(name => tab.attribute(css("circle.flaw"), name))
}

test "three corners are mirrored to make a diamond, which can be cut" {
  tab = open_tab("/")
  draw(tab, diamond)
  expect path(tab, ".drawing") == "M0 -60L40 0L0 60L-40 0Z" and tab.count(css(".flaw")) == 0
  expect coaching(tab) == "This can be cut in 2 folds."
}

test "each change is checked, and the answer for the drawing before it never shows" {
  tab = open_tab("/")
  draw(tab, oblong)
  expect coaching(tab) == "This can be cut in 3 folds."
  slide(tab, (40, -60), (50, -50))
  slide(tab, (40, 60), (50, 50))
  expect corners(tab) == square and coaching(tab) == "This can be cut in 2 folds."
  for _ in 0..2 { tab.click("Undo") }
  expect coaching(tab) == "Checking…"
  wait(1s)
  expect corners(tab) == oblong and coaching(tab) == "This can be cut in 3 folds."
}

test "the cross and the bell can be cut, and the arrow can't" {
  set_time_limit(120s)
  (places, words, limit) = each(
    (cross, "This can be cut in 4 folds.", "Par is 4 folds, with a limit of 5."),
    (bell, "This can be cut in 7 folds.", "Par is 7 folds, with a limit of 8."),
    (arrow, "I found no way to cut this in 7 folds.", ""),
  )

  tab = open_tab("/")
  draw(tab, places)
  expect coaching(tab) == words and tab.texts(css("#limit")).join("") == limit
}

test "a refused outline is marked in red, with the reason" {
  set_time_limit(120s)
  tab = open_tab("/")
  draw(tab, [(0, -60), (60, 40), (60, -40), (0, 60)])
  expect coaching(tab) == "The outline crosses itself at (36, 0)."
  expect red_place(tab) == ["36", "0"]

  tab.click("Clear")
  draw(tab, [(0, -60), (60, 0), (5, -50)])
  expect coaching(tab)
    == "The corner at (5, -50) is 3.5 mm from an edge, and needs to be 4 mm away."
  expect red_place(tab) == ["5", "-50"] and path(tab, "path.flaw") == "M0 -60L60 0"

  tab.click("Clear")
  draw(tab, [(0, -60), (0, 60)])
  expect coaching(tab) == "This outline has no area." and path(tab, ".flaw") == "M0 -60L0 60Z"

  draw(tab, [(40, 0)])
  expect coaching(tab) == "Only the first and last corners may be on the middle line."
  expect red_place(tab) == ["0", "60"]
}

test "a ninth corner isn't placed, and nor is one off the grid" {
  tab = open_tab("/")
  zigzag = List.filled_by(8, i => (40 + i % 2 * 20, i * 20 - 80))
  draw(tab, zigzag + [(40, 80)])
  expect corners(tab) == zigzag
  expect coaching(tab) == "A half can have only 8 corners. Move one, or remove one first."
  tab.click("Undo")
  for place in [(-40, 0), (98, 0), (40, -98)] {
    slide(tab, place, place)
    expect corners(tab) == zigzag[..7] and coaching(tab).starts_with("Corners go on the grid")
  }
}

test "adding, moving and removing are one step each, and just choosing a corner is none" {
  tab = open_tab("/")
  draw(tab, [(1, -61), (38, 2)])
  slide(tab, (20, 20), (-30, 120))
  expect corners(tab) == [(0, -60), (40, 0), (0, 90)]
  slide(tab, (1, 89), (1, 59))
  slide(tab, (41, 1), (41, 1))
  tab.click("Remove corner")
  expect corners(tab) == [(0, -60), (0, 60)] and tab.is_disabled("Remove corner")
  tab.click("Undo")
  expect corners(tab) == diamond
  tab.click("Undo")
  expect corners(tab) == [(0, -60), (40, 0), (0, 90)]
  for _ in 0..3 { tab.click("Undo") }
  expect corners(tab).is_empty() and tab.is_disabled("Undo")
  tab.click("Redo")
  expect corners(tab) == [(0, -60)]
}

test "a second finger doesn't take a corner over, and a touch that's cut off leaves none" {
  tab = open_tab("/")
  draw(tab, [])
  tab.finger_down(easel(), 40, 0)
  tab.finger_down(easel(), 60, 60, finger: 2)
  tab.finger_up(finger: 2)
  expect corners(tab) == [(40, 0)]
  tab.cancel_touch()
  expect corners(tab).is_empty() and tab.is_disabled("Undo")
}

test "the sheet that was being folded waits, untouched by the game's keys" {
  way_back = each("Back to folding", "Kite")
  tab = open_tab("/")
  halve_kite(tab)
  draw(tab, diamond)
  expect tab.attribute("Kite", "aria-current") == "false"
  for key in ["h", "ctrl+z"] { tab.press(key) }
  tab.click(way_back)
  expect counts(tab) == ["1 of 3", "2"] and tab.has_text(css("#goal"), "For gold")
}

test "a near one is found for the arrow, and can be undone" {
  set_time_limit(120s)
  tab = open_tab("/")
  draw(tab, arrow)
  tab.click("Find a near one")
  expect coaching(tab) == "Looking for a near one…"
  wait(1s)
  expect corners(tab) == [(0, -70), (50, -10), (10, -5), (20, 70)]
  expect coaching(tab) == "This can be cut in 5 folds." and tab.is_disabled("Find a near one")
  tab.click("Undo")
  wait(1s)
  expect corners(tab) == arrow and coaching(tab) == "I found no way to cut this in 7 folds."
}

test "the letter T has no near one, and stays as it's drawn" {
  set_time_limit(120s)
  tab = open_tab("/")
  draw(tab, letter_t)
  expect coaching(tab) == "I found no way to cut this in 7 folds."
  tab.click("Find a near one")
  wait(1s)
  expect coaching(tab) == "I found no near one, by moving one corner up to 15 mm."
  expect corners(tab) == letter_t
  tab.click("Undo")
  expect corners(tab) == letter_t[..3]
}

test "any edit stops the search for a near one, even if it's put back" {
  set_time_limit(120s)
  keys = each(["ctrl+z", "ctrl+shift+z"], ["n", "shift+up"], ["n", "delete"])
  var drawn = List<Places>()
  for is_searching in [false, true] {
    tab = open_tab("/")
    draw(tab, arrow)
    if is_searching { tab.click("Find a near one") }
    for key in keys { tab.press(key) }
    expect coaching(tab) != "Looking for a near one…"
    wait(1s)
    drawn.push(corners(tab))
  }

  expect drawn[0] == drawn[1]
}
