import json
import random
import test_tabs { BrowserTab, becomes_true, css, open_tab, wait }
import ./drawings { diamond }
import ./player { advance, answer_delete, card, coaching, drag, draw_by_keys, line_up_kite, listed }
import ./player { path, save_as, shelved, snip_kite, snip_now, tally, win_in_two_folds }

with test_tabs

const welcome = "Your folds are as you left them."

const flat_words =
  "Pull the paper over to lay one line on another, or draw a crease in from the mat."

fn record(key: Str) -> Text { "one-straight-snip-sheets/{key}" }

// Chooses the shape, and reads its card.
fn chosen(tab: BrowserTab, title: Str) -> List<Text> {
  tab.click(title)
  card(tab)
}

test "a fold outlasts a look at another shape, and a reload" {
  tab = open_tab("/")
  advance(tab)
  expect chosen(tab, "House") == ["House", "0 of 4", "5"] and coaching(tab) == flat_words
  expect chosen(tab, "Kite") == ["Kite", "1 of 3", "2"] and coaching(tab) == welcome
  tab.reload()
  wait(1m)
  expect card(tab) == ["Kite", "1 of 3", "2"] and coaching(tab) == welcome
  tab.click("Fold")
  expect coaching(tab) == "There are 2 lines to cut. Fold them into one."
}

test "the words about kept folds outlast a dialog, and go when a tool is picked up" {
  tab = open_tab("/")
  advance(tab)
  tab.reload()
  for label in ["How to play", "Got it", "My shapes", "Close"] { tab.click(label) }
  expect coaching(tab) == welcome
  tab.press("s")
  expect coaching(tab) == "Drag across the paper to cut it. You only get one snip."
}

test "a sheet that's lined up comes back ready to snip, can be undone, and still earns gold" {
  set_time_limit(120s)
  tab = open_tab("/")
  line_up_kite(tab)
  tab.reload()
  expect card(tab) == ["Kite", "2 of 3", "1"] and tab.attribute("Snip", "aria-pressed") == "true"
  tab.click("Undo")
  expect card(tab) == ["Kite", "1 of 3", "2"] and coaching(tab) != welcome
  tab.click("Redo")
  wait(2s)
  snip_kite(tab)
  expect tab.texts(css(".award")) == ["Gold"] and tally(tab) == ["0 of 4", "0", "0 mm", "2"]
  tab.reload()
  expect card(tab)[0] == "House" and chosen(tab, "Kite") == ["Kite", "0 of 3", "4"]
}

// The paper on the mat, and the creases on the card.
fn pictures(tab: BrowserTab) -> List<Text> {
  pile = List.filled_by(tab.count(css(".pile path")), i => path(tab, ".pile :nth-child({i + 1})"))
  pile + [path(tab, "aside .creases")]
}

test "a freehand fold is drawn exactly as before" {
  set_time_limit(120s)
  tab = open_tab("/")
  drag(tab, (97, 3), (63.3, 4.7))
  before = pictures(tab)
  expect card(tab) == ["Kite", "1 of 3", "4"] and tab.count(css(".layer")) == 2
  tab.reload()
  wait(2s)
  expect card(tab) == ["Kite", "1 of 3", "4"] and pictures(tab) == before
}

test "after a bad snip, a shape starts flat unless it's refolded" {
  is_refolded = each(false, true)
  tab = open_tab("/")
  advance(tab)
  snip_now(tab)
  tab.press("escape")
  if is_refolded { tab.click("Refold and try again") }
  tab.reload()
  expect card(tab) == if is_refolded { ["Kite", "1 of 3", "2"] } else { ["Kite", "0 of 3", "4"] }
}

test "Next brings back the next shape's folds" {
  tab = open_tab("/")
  tab.click("House")
  advance(tab)
  tab.click("Kite")
  win_in_two_folds(tab)
  tab.click("Next: House")
  expect card(tab) == ["House", "1 of 4", "3"] and coaching(tab) == welcome
}

test "two tabs each go on with their own sheet, and the later change is kept" {
  (first, second) = (open_tab("/"), open_tab("/"))
  advance(first)
  second.click("House")
  advance(second)
  third = open_tab("/")
  expect chosen(third, "Kite")[1] == "1 of 3" and chosen(third, "House")[1] == "1 of 4"
  expect chosen(second, "Kite")[1] == "1 of 3"
  advance(second)
  wait(5s)
  expect card(first) == ["Kite", "1 of 3", "2"]
  first.reload()
  expect chosen(first, "Kite") == ["Kite", "2 of 3", "1"]

  // The later change wins even if it leaves fewer folds.
  second.click("Undo")
  wait(5s)
  expect card(first)[1] == "2 of 3" and chosen(third, "Kite")[1] == "1 of 3"
}

test "choosing the shape that's on the mat doesn't fetch another tab's folds" {
  (first, second) = (open_tab("/"), open_tab("/"))
  advance(second, moves: 2)
  wait(5s)
  expect chosen(first, "Kite")[1] == "0 of 3"
  advance(first)
  expect card(open_tab("/"))[..2] == ["Kite", "1 of 3"]
}

test "a hint, or leaving the shape, undoes nothing that another tab has done since" {
  (moves, kept) = each((1, "2 of 3"), (2, "0 of 3"))
  first = open_tab("/")
  advance(first)
  second = open_tab("/")
  advance(second, moves: moves)
  wait(5s)
  for label in ["Hint", "House"] { first.click(label) }
  expect chosen(first, "Kite")[1] == kept
  expect first.texts(css("#goal")) == ["For gold, use 2 folds and no help."]
}

fn sheet_with(creases: [Str]) -> List<u8> {
  concat([`{"was_helped":false,"creases":[`, creases.join(","), "]}"])
}

const middle = `{"normal":{"x":1,"y":0},"offset":0}`

fn damages() -> List<List<u8>> {
  [
    concat(["nonsense"]),
    [255, 0],
    [],
    concat([`{"creases":[`, middle, "]}"]),
    sheet_with([middle])[..40].map(byte => byte),
    sheet_with([]),
    sheet_with([middle, middle]),
    sheet_with([middle, `{"normal":{"x":0,"y":3},"offset":0}`]),
    sheet_with([`{"normal":{"x":1e999,"y":0},"offset":0}`]),
    sheet_with(List.filled(5000, middle)),
    concat([`{"deep":`, "[".repeat(100_000)]),
  ]
}

test "a damaged sheet gives a flat one, and costs no other sheet or medal" {
  set_time_limit(120s)
  tab = open_tab("/")
  tab.click("Gem")
  advance(tab, moves: 4, key: "h")
  for title in ["Kite", "House"] {
    tab.click(title)
    advance(tab)
  }

  for damage in damages() {
    expect tab.stored_file(record("house")) is not none
    tab.store_file(record("house"), damage)
    tab.reload()
    expect card(tab) == ["Kite", "1 of 3", "2"] and shelved(tab) == ["Gem silver"]
    expect chosen(tab, "House") == ["House", "0 of 4", "5"] and coaching(tab) == flat_words
    advance(tab)
    tab.reload()
    expect card(tab) == ["House", "1 of 4", "3"]
  }

  // What most of those were made from can be read.
  tab.store_file(record("star"), sheet_with([middle]))
  tab.reload()
  expect chosen(tab, "Star")[1] == "1 of 5"
}

test "with storage full, sheets last until a reload" {
  tab = open_tab("/")
  tab.click("Gem")
  advance(tab)
  tab.set_storage_full(true)
  tab.click("New sheet")
  tab.click("Kite")
  advance(tab)
  wait(1m)
  expect chosen(tab, "Gem")[1] == "0 of 4"
  expect chosen(tab, "Kite") == ["Kite", "1 of 3", "2"] and coaching(tab) == welcome
  tab.reload()
  expect card(tab) == ["Kite", "0 of 3", "4"]
}

test "the browser asks before leaving a fold that had no room, until a later one is saved" {
  is_folded_again = each(false, true)
  tab = open_tab("/")
  tab.set_storage_full(true)
  advance(tab)
  wait(1s)
  if is_folded_again {
    tab.set_storage_full(false)
    advance(tab)
    wait(1s)
    expect card(open_tab("/"))[..2] == ["Kite", "2 of 3"]
  }

  tab.reload()
  expect tab.browser_messages() == if is_folded_again { [] } else { ["Leave site?"] }
}

test "a change that failed doesn't stop New sheet from dropping another shape's folds" {
  tab = open_tab("/")
  tab.click("Gem")
  advance(tab)
  tab.set_storage_full(true)
  tab.click("House")
  advance(tab)
  for label in ["Gem", "New sheet"] { tab.click(label) }
  tab.reload()
  expect chosen(tab, "Gem")[1] == "0 of 4"
}

test "a fold that couldn't be saved doesn't replace five later ones" {
  set_time_limit(120s)
  first = open_tab("/")
  first.set_storage_full(true)
  first.click("Fox")
  advance(first)
  first.set_storage_full(false)
  second = open_tab("/")
  second.click("Fox")
  advance(second, moves: 5, key: "h")
  first.click("Kite")
  advance(first)
  for tab in [open_tab("/"), first] {
    expect chosen(tab, "Fox")[1] == "5 of 7" and chosen(tab, "Kite")[1] == "1 of 3"
  }
}

fn folds_on_mat(tab: BrowserTab) -> Int { card(tab)[1].cut(' ').0.to_int() else panic("no count") }

fn folds_on_disk(tab: BrowserTab, title: Str) -> Int {
  file = tab.stored_file(record(title.lower_ascii())) else return 0
  (json.try_decode<Sheet>(file.text()) else panic("{title}'s record is damaged")).creases.size
}

test "however tabs take turns, and storage fills, no change replaces a later one" {
  set_time_limit(180s)
  var dice = random.new(u64(each(0..4)))
  (tabs, titles) = ([open_tab("/"), open_tab("/")], ["Kite", "House", "Gem"])

  // For each shape, the folds of the latest change that had room, and of each change since.
  var allowed: List<List<Int>> = [[0], [0], [0]]
  for _ in 0..40 {
    (tab, index, is_full) = (tabs[dice.below(2)], dice.below(3), dice.below(3) == 0)
    for each_tab in tabs { each_tab.set_storage_full(is_full) }
    tab.click(titles[index])
    made = folds_on_mat(tab)
    match if made == 0 { 0 } else { dice.below(4) } {
      0 | 1 if made < 2 => advance(tab)
      2 => tab.click("Undo")
      else => tab.click("New sheet")
    }

    wait(1s)
    if not is_full { allowed[index].clear() }
    allowed[index].push(folds_on_mat(tab))
    for i, title in titles { expect allowed[i].has(folds_on_disk(tab, title)) }
  }
}

const diamond_link = "/#shape=0,-60_40,0_0,60&name=Diamond&end"
const diamond_key = "drawn-0,-60_40,0_0,60"

fn tab_with_folded_diamond() -> BrowserTab {
  tab = open_tab("/")
  draw_by_keys(tab, diamond)
  save_as(tab, "Diamond")
  advance(tab)
  tab
}

test "a saved shape's folds come back by a link, by Play and by a renaming, until it's deleted" {
  set_time_limit(120s)
  tab = tab_with_folded_diamond()
  tab.reload()
  expect card(tab) == ["Diamond", "1 of 3", "2"] and coaching(tab) == welcome
  linked = open_tab(diamond_link)
  expect card(linked) == ["Diamond", "1 of 3", "2"] and coaching(linked) == welcome
  for label in ["Kite", "My shapes", "Play"] { tab.click(label) }
  expect card(tab) == ["Diamond", "1 of 3", "2"] and coaching(tab) == welcome
  for label in ["My shapes", "Edit a copy"] { tab.click(label) }
  wait(1s)
  save_as(tab, "Lozenge")
  expect card(tab) == ["Lozenge", "1 of 3", "2"] and coaching(tab) == welcome

  tab.click("Kite")
  answer_delete(tab, 1, "Cancel")
  expect tab.stored_file(record(diamond_key)) is not none
  answer_delete(tab, 1, "Delete")
  expect tab.stored_file(record(diamond_key)) is none
  draw_by_keys(tab, diamond)
  save_as(tab, "Lozenge")
  expect card(tab) == ["Lozenge", "0 of 3", "4"]
}

test "a linked shape keeps nothing until Keep, which keeps its folds too" {
  tab = open_tab(diamond_link)
  advance(tab)
  tab.reload()
  expect card(tab) == ["Diamond", "0 of 3", "4"] and listed(tab).is_empty()
  expect tab.stored_file(record(diamond_key)) is none
  advance(tab)
  for label in ["Hint", "Keep"] { tab.click(label) }
  tab.reload()
  expect card(tab) == ["Diamond", "1 of 3", "2"] and tab.count(css(".helped")) == 1
}

test "a shape that's deleted on the mat stays folded, but keeps nothing in any tab" {
  tab = tab_with_folded_diamond()
  other = open_tab(diamond_link)
  answer_delete(tab, 1, "Delete")
  expect becomes_true(5s, () => other.is_visible("Keep"))
  for each_tab in [tab, other] {
    advance(each_tab)
    expect card(each_tab) == ["Diamond", "2 of 3", "1"]
  }

  expect tab.stored_file(record(diamond_key)) is none
}

test "a shape that's deleted on the mat and kept again has its folds" {
  tab = open_tab(diamond_link)
  tab.click("Keep")
  advance(tab)
  answer_delete(tab, 1, "Delete")
  tab.click("Keep")
  later = open_tab("/")
  expect card(later)[..2] == ["Diamond", "1 of 3"] and coaching(later) == welcome
  expect listed(later) == ["Diamond 4 edges"]
}

test "a sheet that has outlasted its shape doesn't come back" {
  tab = open_tab("/")
  tab.store_file(record(diamond_key), sheet_with([middle]))
  tab.visit(diamond_link)
  expect card(tab) == ["Diamond", "0 of 3", "4"]
  draw_by_keys(tab, diamond)
  save_as(tab, "Diamond")
  expect card(tab) == ["Diamond", "0 of 3", "4"]
  expect card(open_tab(diamond_link)) == ["Diamond", "0 of 3", "4"]
}

test "a drawn shape's damaged sheet leaves it listed and playable" {
  tab = tab_with_folded_diamond()
  tab.store_file(record(diamond_key), "nonsense".bytes)
  tab.reload()
  expect card(tab)[0] == "Kite"
  for label in ["My shapes", "Play"] { tab.click(label) }
  expect card(tab) == ["Diamond", "0 of 3", "4"] and listed(tab) == ["Diamond 4 edges"]
}

test "a sheet from when its shape's limit was higher starts flat, if it's over the new one" {
  (folds, shown) = each((6, "6 of 6"), (7, "0 of 6"))
  tab = open_tab("/#shape=20,-30_60,-20&name=Hat&end")
  tab.click("Keep")
  creases = List.filled_by(folds, i => `{"normal":{"x":1,"y":0},"offset":` + "{95 - 5 * i}}")
  tab.store_file(record("drawn-20,-30_60,-20"), sheet_with(creases.map(crease => crease[..])))
  tab.reload()
  expect card(tab)[..2] == ["Hat", shown]
}

test "a drawn shape called kite has a sheet of its own" {
  tab = open_tab("/")
  draw_by_keys(tab, diamond)
  save_as(tab, "kite")
  advance(tab)
  expect chosen(tab, "Kite") == ["Kite", "0 of 3", "4"]
}

test "the page opens on the last shape if that has folds, and otherwise on the first to do" {
  tab = open_tab("/")
  advance(tab)
  tab.click("House")
  advance(tab)
  tab.reload()
  expect card(tab) == ["House", "1 of 4", "3"] and coaching(tab) == welcome
  tab.click("New sheet")
  tab.reload()
  expect card(tab) == ["Kite", "1 of 3", "2"] and chosen(tab, "House")[1] == "0 of 4"
  for label in ["Kite", "Undo"] { tab.click(label) }
  tab.reload()
  expect card(tab) == ["Kite", "0 of 3", "4"] and coaching(tab) == flat_words
}

test "the last shape is the one last chosen, and not the one last folded" {
  tab = open_tab("/")
  for title in ["House", "Gem"] {
    tab.click(title)
    advance(tab)
  }

  tab.click("House")
  tab.close()
  later = open_tab("/")
  expect card(later) == ["House", "1 of 4", "3"]
  later.click("Star")
  later.reload()
  expect card(later) == ["Kite", "0 of 3", "4"]
}

test "a good link opens its own shape, and a bad one says so over the usual shape's folds" {
  tab = open_tab("/")
  tab.click("House")
  advance(tab)
  fresh = open_tab("/#shape=")
  tab.visit("/#shape=")
  for opened in [fresh, tab] {
    expect card(opened) == ["House", "1 of 4", "3"]
    expect coaching(opened) == "This link doesn't hold a shape that can be cut."
  }

  expect card(open_tab("/"))[0] == "House"
  expect card(open_tab(diamond_link)) == ["Diamond", "0 of 3", "4"]
  expect card(open_tab("/"))[0] == "Kite" and chosen(fresh, "House")[1] == "1 of 4"
}

test "a damaged note of the last shape costs no sheet" {
  damage = each("nonsense", `"castle"`, `"drawn-0,0"`, "7")
  tab = open_tab("/")
  tab.click("House")
  advance(tab)
  tab.store_file("one-straight-snip-mat/last", damage.bytes)
  tab.reload()
  expect card(tab)[0] == "Kite" and chosen(tab, "House")[1] == "1 of 4"
}
