import test_tabs { BrowserTab, becomes_true, css, in_row, open_tab, wait }
import ./drawings { arrow, cross, diamond, lozenge, oblong, outline_of, square }
import ./player { advance, answer_delete, card, coaching, corners, drag, draw, draw_by_keys }
import ./player { listed, save_as, shelved, slide, tally, win_by_hints, win_in_two_folds }

with test_tabs

fn record(code: Str) -> Text { "one-straight-snip-shapes/{code}" }

test "a diamond is drawn, saved and cut out for gold, which isn't counted with the twelve" {
  set_time_limit(120s)
  tab = open_tab("/")
  expect listed(tab).is_empty()
  draw(tab, diamond)
  save_as(tab, "Diamond")
  expect card(tab) == ["Diamond", "0 of 3", "4"] and listed(tab) == ["Diamond 4 edges"]
  drag(tab, (90, 0), (-90, 0))
  drag(tab, (-50, 90), (-50, -90))
  drag(tab, (-40, 0), (0, -60))
  tab.click("Skip")
  expect tab.texts(css(".award, #total")) == ["Gold", "0 of 12 shapes cut out"]
  expect tally(tab) == ["0 of 4", "0", "0 mm", "2"] and tab.is_visible("Next: Kite")
  tab.reload()
  expect listed(tab) == ["Diamond Gold, 4 edges"] and card(tab)[0] == "Kite"
  for label in ["My shapes", "Play"] { tab.click(label) }
  expect card(tab) == ["Diamond", "0 of 3", "4"]
  expect tab.texts(css("#best")) == ["Cut out, with a gold medal."]
}

test "hints and Show me work on a drawn shape, and count as help" {
  set_time_limit(120s)
  tab = open_tab("/")
  draw_by_keys(tab, cross)
  save_as(tab, "  ")
  expect card(tab) == ["My shape", "0 of 5", "8"]
  expect tab.texts(css("#goal")) == ["For gold, use 4 folds and no help."]
  tab.click("Show me")
  expect coaching(tab) == "Fold 1 of 4"
  for label in ["Skip", "New sheet"] { tab.click(label) }
  win_by_hints(tab, 4)
  expect tab.texts(css(".award, .reason")) == ["Silver", "You had help."]
  expect tally(tab)[0] == "0 of 12" and listed(tab) == ["My shape Silver, 12 edges"]
}

test "a shape isn't saved or shared if it can't be cut, or hasn't been checked, or its name is too long" {
  tab = open_tab("/")
  draw_by_keys(tab, arrow)
  expect tab.is_disabled("Save") and tab.is_disabled("Copy link")
  tab.press_in("Name", "enter")
  tab.click("Back to folding")

  draw_by_keys(tab, diamond)
  tab.press("shift+down")
  expect coaching(tab) == "Checking…" and tab.is_disabled("Save")
  wait(1s)
  tab.type("Name", "n".repeat(25))
  expect tab.is_disabled("Save") and tab.is_visible("A name can have up to 24 characters.")
  expect listed(tab).is_empty()
  save_as(tab, "n".repeat(24))
  expect listed(tab) == ["{"n".repeat(24)} 4 edges"]
}

test "saving a listed outline only renames it" {
  tab = open_tab("/")
  draw_by_keys(tab, diamond)
  save_as(tab, "Diamond")
  win_in_two_folds(tab)
  draw_by_keys(tab, lozenge)
  expect tab.is_visible("You have this shape already, as “Diamond”. Saving renames it.")
  save_as(tab, "Lozenge")
  expect card(tab) == ["Lozenge", "0 of 3", "4"] and listed(tab) == ["Lozenge Gold, 4 edges"]
}

test "a copy leaves the original, and a shape that's deleted and drawn again has its medal" {
  set_time_limit(120s)
  tab = open_tab("/")
  draw(tab, lozenge)
  save_as(tab, "Lozenge")
  win_in_two_folds(tab)
  for label in ["My shapes", "Edit a copy"] { tab.click(label) }
  expect corners(tab) == diamond and tab.value("Name") == "Lozenge" and tab.is_disabled("Undo")
  expect tab.is_focused("The sheet to draw on")
  slide(tab, (40, 0), (50, 0))
  tab.click("Save")
  expect listed(tab) == ["Lozenge 4 edges", "Lozenge Gold, 4 edges"]
  expect tab.count(css(".medal")) == 0

  answer_delete(tab, 2, "Cancel")
  expect listed(tab).size == 2
  answer_delete(tab, 2, "Delete")
  tab.reload()
  expect listed(tab) == ["Lozenge 4 edges"]
  draw(tab, diamond)
  save_as(tab, "Back again")
  expect listed(tab) == ["Back again Gold, 4 edges", "Lozenge 4 edges"]
}

test "a drawn shape called Kite earns the supplied one nothing" {
  tab = open_tab("/")
  draw_by_keys(tab, diamond)
  save_as(tab, "Kite")
  win_in_two_folds(tab)
  tab.reload()
  expect shelved(tab).is_empty() and listed(tab) == ["Kite Gold, 4 edges"]
}

test "a drawn shape's medal waits for the verdict" {
  tab = open_tab("/")
  draw_by_keys(tab, diamond)
  save_as(tab, "Diamond")
  advance(tab, moves: 3)
  expect tab.is_visible("Skip") and tab.count(css(".medal")) == 0
  expect listed(tab) == ["Diamond Gold, 4 edges"] and tab.is_visible("The target")
  expect tab.count(css("#best .gold")) == 1
}

test "two tabs add to one list, and see each other's names" {
  (first, second) = (open_tab("/"), open_tab("/"))
  draw_by_keys(first, diamond)
  draw_by_keys(second, oblong)
  save_as(first, "Diamond")
  save_as(second, "Oblong")
  draw_by_keys(second, lozenge)
  save_as(second, "Lozenge")
  expect becomes_true(5s, () => card(first)[0] == "Lozenge")
  first.reload()
  expect listed(first) == ["Oblong 4 edges", "Lozenge 4 edges"] and listed(second) == listed(first)
}

test "a damaged shape costs no other, and can be saved again" {
  set_time_limit(120s)
  damage: List<u8> =
    each(concat([`{"name":"","number":1}`]), concat([`{"name":"Dia`]), [255, 0], [])
  tab = open_tab("/")
  tab.store_file(record(outline_of(diamond).code()), damage)
  tab.store_file(record(outline_of(square).code()), `{"name":"Square","number":2}`.bytes)
  tab.reload()
  expect listed(tab) == ["Square 4 edges"]
  draw_by_keys(tab, diamond)
  save_as(tab, "Diamond")
  tab.reload()
  expect listed(tab) == ["Diamond 4 edges", "Square 4 edges"]
}

test "a record that holds a shape with no way can't be played" {
  tab = open_tab("/")
  tab.store_file(record(outline_of(arrow).code()), `{"name":"Arrow","number":1}`.bytes)
  tab.reload()
  tab.click("My shapes")
  tab.click(in_row("Arrow", "Play"))
  expect tab.is_visible("I found no way to cut this one.") and card(tab)[0] == "Kite"
}
