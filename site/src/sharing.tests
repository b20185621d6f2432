import test_tabs { BrowserTab, css, in_row, open_tab, wait }
import ./drawings { arrow, cross, design_of, diamond, outline_of }
import ./player { advance, card, coaching, draw_by_keys, listed, mat, save_as, shelved }
import ./player { win_in_two_folds }

with test_tabs

const refusal = "This link doesn't hold a shape that can be cut."

// The copied address, from its path on.
fn copied_link(tab: BrowserTab) -> Text {
  address = tab.copied() else panic("nothing was copied")
  expect address.starts_with("http")
  "/#{address.cut_text("/#").1 else ""}"
}

fn diamond_link() -> Text {
  "/#{links.fragment_for(design_of(diamond), "From a friend")}"
}

test "a friend gets the shape and its name, without the medal, and has to keep it or win it" {
  set_time_limit(120s)
  (name, is_won) = (`<b>Æ & ?#100%</b>`, each(false, true))
  tab = open_tab("/")
  draw_by_keys(tab, diamond)
  save_as(tab, name)
  win_in_two_folds(tab)
  expect not tab.is_visible("Keep")
  tab.click("Copy link")
  expect tab.is_visible("The link is copied.")

  friend = open_tab(copied_link(tab), browser: "friend")
  friend.reload()
  expect card(friend) == [name, "0 of 3", "4"] and friend.count(css(".medal, h2 b")) == 0
  expect listed(friend).is_empty()
  if is_won { win_in_two_folds(friend) } else { friend.click("Keep") }
  expect not friend.is_visible("Keep")
  friend.visit("/")
  expect listed(friend) == [if is_won { "{name} Gold, 4 edges" } else { "{name} 4 edges" }]
}

test "a drawing and a listed shape have the same link, and copying saves nothing" {
  tab = open_tab("/")
  draw_by_keys(tab, diamond)
  tab.type("Name", "From a friend")
  tab.click("Copy link")
  expect copied_link(tab) == diamond_link() and listed(tab).is_empty()
  for label in ["Save", "Kite", "My shapes"] { tab.click(label) }
  tab.set_clipboard("")
  tab.click(in_row("From a friend", "Copy link"))
  expect copied_link(tab) == diamond_link()
}

test "a listed outline keeps its name, even when its link is won" {
  tab = open_tab("/")
  draw_by_keys(tab, diamond)
  save_as(tab, "Diamond")
  other = open_tab(diamond_link())
  expect card(other) == ["Diamond", "0 of 3", "4"] and not other.is_visible("Keep")
  win_in_two_folds(other)
  expect listed(other) == ["Diamond Gold, 4 edges"]
}

test "a link that's cut short or rewritten is refused, and the page opens as usual" {
  set_time_limit(120s)
  link = "/#{links.fragment_for(design_of(cross), "Cross")}"
  rewritten = link.replace(outline_of(cross).code(), outline_of(arrow).code())
  bad = each(link.first_bytes(link.size - 1), link.first_bytes(link.size - 10), rewritten, "/#sh%E")
  tab = open_tab(link)
  expect card(tab) == ["Cross", "0 of 5", "8"] and coaching(tab) != refusal
  tab.store_file("one-straight-snip-medals/kite-gold", `"gold"`.bytes)

  // It's the same in a new tab, and in one that has the page open.
  fresh = open_tab(bad)
  tab.visit(bad)
  for opened in [fresh, tab] {
    expect coaching(opened) == refusal and card(opened) == ["House", "0 of 4", "5"]
    expect listed(opened).is_empty() and shelved(opened) == ["Kite gold"]
  }
}

test "an unlisted shape's link gives a new sheet each time, and leaves the address when another shape is chosen" {
  tab = open_tab("/")
  tab.click("Draw your own")
  for _ in 0..2 {
    tab.visit(diamond_link())
    expect card(tab) == ["From a friend", "0 of 3", "4"]
    advance(tab)
  }

  expect tab.address() == diamond_link()
  tab.click("House")
  expect tab.address() == "/" and card(tab)[0] == "House"
}

test "until the verdict, a linked shape's card reads the same after a win as after a loss" {
  set_time_limit(120s)
  winner = open_tab(diamond_link(), browser: "winner")
  advance(winner, moves: 3)
  after_win = winner.texts(css("aside"))
  loser = open_tab(diamond_link(), browser: "loser")
  advance(loser, moves: 2)
  wait(2s)
  loser.hover(mat())
  loser.pointer_down()
  loser.point_at(mat(), 60, 7)
  loser.pointer_up()
  expect loser.is_visible("Skip") and loser.texts(css("aside")) == after_win
  loser.click("Skip")
  expect loser.is_visible("Keep") and listed(loser).is_empty()
}
