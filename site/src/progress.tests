import test_tabs { BrowserTab, becomes_true, css, open_tab }
import ./player { drag, halve_kite, line_up_kite, shelved, snip_kite, snip_now, win_by_hints }
import ./player { win_in_two_folds }
import ./shapes { Shape }

with test_tabs

fn standing(tab: BrowserTab) -> List<Text> { tab.texts(css(".award, #total")) }

test "par with no help earns gold, which a later try can't take away" {
  set_time_limit(120s)
  tab = open_tab("/")
  expect tab.texts(css("#goal")) == ["For gold, use 2 folds and no help."]
  tab.click("Hint")
  tab.click("Fold here")
  tab.click("New sheet")
  line_up_kite(tab)
  snip_kite(tab)
  expect standing(tab) == ["Gold", "1 of 12 shapes cut out"]
  tab.click("New sheet")
  win_by_hints(tab, 2)
  expect standing(tab) == ["Silver", "1 of 12 shapes cut out"]
  expect tab.attribute("Kite", "aria-description") == "Cut out, with a gold medal"
}

test "a spare fold earns silver" {
  set_time_limit(120s)
  tab = open_tab("/")
  drag(tab, (0, 98), (0, 82))
  halve_kite(tab)
  drag(tab, (-24, -48), (-33, 7))
  snip_kite(tab)
  expect standing(tab) == ["Silver", "1 of 12 shapes cut out"]
}

test "watching the solution earns nothing, and counts as help" {
  set_time_limit(120s)
  tab = open_tab("/")
  tab.click("Show me")
  tab.click("Skip")
  expect standing(tab) == ["0 of 12 shapes cut out"]
  line_up_kite(tab)
  snip_kite(tab)
  expect standing(tab) == ["Silver", "1 of 12 shapes cut out"]
}

test "a bad snip earns nothing, even after a good one" {
  tab = open_tab("/")
  win_by_hints(tab, 2)
  tab.click("Next: House")
  snip_now(tab)
  tab.press("escape")
  expect standing(tab) == ["1 of 12 shapes cut out"] and tab.count(css("nav .medal")) == 1
}

test "two tabs add to the same medals, and a reload opens the first shape that's left" {
  (first, second) = (open_tab("/"), open_tab("/"))
  second.click("House")
  win_by_hints(first, 2)
  win_by_hints(second, 3)
  first.reload()
  expect first.texts(css("h2, #total")) == ["Gem", "2 of 12 shapes cut out"]
}

test "damaged medals are taken as none" {
  tab = open_tab("/")
  tab.store(:local, "one-straight-snip", "not medals")
  tab.reload()
  expect tab.texts(css("h2, #total")) == ["Kite", "0 of 12 shapes cut out"]
}

test "a damaged medal hides no other, and can be won again" {
  tab = open_tab("/")
  tab.store(
    :local,
    "one-straight-snip",
    `{"by_shape":{"kite":"gold","gem":"silver","house":"bronze"}}`,
  )
  tab.reload()
  expect tab.texts(css("h2, #total")) == ["House", "2 of 12 shapes cut out"]
  expect shelved(tab) == ["Kite gold", "Gem silver"]
  win_by_hints(tab, 3)
  tab.reload()
  expect tab.texts(css("h2, #total")) == ["Star", "3 of 12 shapes cut out"]
  expect shelved(tab) == ["Kite gold", "House silver", "Gem silver"]
}

// A medal for two shapes in every three. The three turns give each shape each medal, and none.
fn dealt(turn: Int) -> List<(Shape, Medal)> {
  Shape.all.filter_map(shape => (shape, try Medal.all.get((Int(shape) + turn) % 3)))
}

// Some of these are other JSON, and some aren't JSON at all.
const damages: List<Text> = [
  `"bronze"`,
  `"golden"`,
  "7",
  "null",
  `["gold"]`,
  "gold",
  `"gol`,
  "}",
  "",
]

test "whichever medal is damaged, and however, the others all show" {
  set_time_limit(120s)
  awards = dealt(each(0..3))
  tab = open_tab("/")
  for i, damage in damages {
    victim = awards[i % awards.size].0
    entries = awards.map(((shape, medal)) => {
      "\"{shape.name}\":" + if shape == victim { damage } else { "\"{medal.name}\"" }
    })

    tab.store(:local, "one-straight-snip", `{"by_shape":{` + entries.join(",") + "}}")
    tab.reload()
    others = awards.filter(((shape, _)) => shape != victim)
    expect shelved(tab) == others.map(((shape, medal)) => "{shape.title} {medal.name}")
  }
}

test "medals that an earlier page put aside as unreadable come back, however they're spaced" {
  tab = open_tab("/")
  aside = `{ "by_shape": { "kite": "gold", "gem" : "silver", "house": "bronze" } }`
  tab.store(:local, "one-straight-snip.unread", aside)
  tab.store(:local, "one-straight-snip", `{"by_shape":{"kite":"silver","gem":"gold"}}`)
  tab.reload()
  expect shelved(tab) == ["Kite gold", "Gem gold"]
}

fn record(key: Str) -> Text { "one-straight-snip-medals/{key}" }

test "gold outranks silver in both tabs, whichever is won last" {
  set_time_limit(120s)
  (tabs, golden) = ([open_tab("/"), open_tab("/")], each(0, 1))
  for i, tab in tabs {
    if i == golden { win_in_two_folds(tab) } else { win_by_hints(tab, 2) }
  }

  for tab in tabs {
    expect becomes_true(5s, () => shelved(tab) == ["Kite gold"])
    tab.reload()
    expect shelved(tab) == ["Kite gold"]
  }
}

test "a damaged record counts as none for its own shape, which can be won again" {
  set_time_limit(120s)
  damage: List<u8> =
    each(concat([`"bronze"`]), concat([`"silver"`]), concat([`{"a":1}`]), [255, 0], [])
  tab = open_tab("/")
  tab.store_file(record("kite-gold"), damage)
  tab.store_file(record("house-silver"), `"silver"`.bytes)
  tab.reload()
  expect shelved(tab) == ["House silver"]
  win_in_two_folds(tab)
  tab.reload()
  expect shelved(tab) == ["Kite gold", "House silver"] and tab.texts(css("h2")) == ["Gem"]
}

test "full storage is reported, and the medal is saved with the next one" {
  set_time_limit(120s)
  notice = "Your changes couldn't be saved on this device."
  tab = open_tab("/")
  tab.set_storage_full(true)
  expect not tab.is_visible(notice)
  win_in_two_folds(tab)
  expect tab.is_visible(notice) and shelved(tab) == ["Kite gold"]
  tab.set_storage_full(false)
  tab.click("House")
  win_by_hints(tab, 3)
  tab.reload()
  expect shelved(tab) == ["Kite gold", "House silver"]
}

test "with all twelve won, Next gives way to drawing your own" {
  set_time_limit(120s)
  tab = open_tab("/")
  for shape in Shape.all[..11] {
    tab.store_file(record("{shape.name}-silver"), `"silver"`.bytes)
  }

  tab.reload()
  win_by_hints(tab, 6)
  expect tab.texts(css(".toolbar button")) == ["New sheet", "Draw your own"]
  tab.press("enter")
  expect tab.texts(css("h2")) == ["Draw your own"] and tab.count(css(".corner")) == 0
}

test "after the Cottage, Next offers the first shape without a medal" {
  set_time_limit(120s)
  tab = open_tab("/")
  win_in_two_folds(tab)
  tab.click("Cottage")
  win_by_hints(tab, 6)
  tab.click("Next: House")
  expect tab.texts(css("h2, #total")) == ["House", "2 of 12 shapes cut out"]
}
