import random
import sim { always }
import test_tabs { BrowserTab, css, open_tab }
import ./geometry { Line }
import ./ink { tracks_of }
import ./paper { Paper }
import ./paths
import ./pieces { pieces_of }
import ./player { counts, path, tally }
import ./shapes { Shape }
import ./snapping { guides_of }
import ./verdict { judge }

with test_tabs

test "the page opens on a flat sheet with a kite on it" {
  tab = open_tab("/")
  expect tab.texts(css("aside h2, #folds, #lines")) == ["Kite", "0 of 3", "4"]
  expect tab.attribute(css(".layer"), "d") == "M-100 -100L100 -100L100 100L-100 100Z"
  expect tab.attribute(css(".tint"), "d") == "M0 -72L48 -24L0 76L-48 -24Z"
  expect tab.attribute(css(".ink"), "d") == "M0 -72L48 -24M48 -24L0 76M0 76L-48 -24M-48 -24L0 -72"
}

test "another shape can be chosen, and edges that are in line count as one" {
  tab = open_tab("/")
  tab.click("Letter H")
  expect tab.texts(css("aside h2, #folds, #lines")) == ["Letter H", "0 of 6", "8"]
  expect tab.attribute("Letter H", "aria-current") == "true"
  expect tab.attribute("Kite", "aria-current") == "false"
}

test "nothing that's pressed at random breaks the page" {
  set_time_limit(120s)
  tab = open_tab("/")
  tab.set_frame_rate(4)
  always(() => shows_fair_play(tab), () => tab.run_random_steps(120))
}

// The folds are within their limit, and an award shows just when the tally has no flaw.
fn shows_fair_play(tab: BrowserTab) -> Bool {
  is_within_limit = tab.texts(css("#folds")).all(folds => {
    numbers = folds.words().list().filter_map(word => word.to_int())
    numbers[0] <= numbers[1]
  })

  is_flawless = tally(tab) is [uncut, "0", "0 mm", _] and uncut.starts_with("0 of")
  is_within_limit and is_flawless == (tab.count(css(".award")) == 1)
}

test "the page fits a phone and a tablet, with the tools in one row" {
  tab = open_tab("/")
  for width in [360, 800] {
    tab.resize(width, 760)
    expect not tab.overflows_horizontally(css("html"))
    expect (tab.bounding_box("Fold").y - tab.bounding_box("Show me").y).abs() < 5.0
  }
}

// What the page ought to show, worked out from the README's rules with no session or attempt.
data Model {
  shape: Shape,
  made: List<Line> = [],
  undone: List<Line> = [],
  is_cut: Bool = false,
  was_helped: Bool = false,
  award: Text? = none,
}

fn Model.paper(self) -> Paper { Paper.along(@made, @shape.puzzle().drawing) }

fn Model.way_on(self) -> List<Line>? {
  solver.solve(@paper(), @shape.puzzle().drawing, @shape.limit - @made.size)
}

fn Model.goal(self) -> Text {
  if @was_helped {
    return "This sheet has had help. Take a new sheet to try for gold."
  }

  "For gold, use {@shape.limit - 1} folds and no help."
}

fn Model.reasons(self) -> List<Text> {
  var reasons = List<Text>()
  if @award is none { return reasons }
  if @was_helped { reasons.push("You had help.") }
  if @made.size == @shape.limit {
    reasons.push("That took {@made.size} folds, and gold takes {@shape.limit - 1}.")
  }

  reasons
}

// Folds along one of the guides, by the keys.
fn Model.fold(edit self, tab: BrowserTab, index: Int) {
  if @made.size == @shape.limit { return }
  guide = guides_of(@paper()).get(index) else return
  tab.press("f")
  for _ in 0..=index { tab.press("right") }
  expect tab.is_visible("Fold here") == not @is_cut
  if @is_cut { return }
  tab.press("enter")
  @made.push(guide.crease)
  @undone.clear()
}

// Cuts along the first line that the keys offer, which wins if any would.
fn Model.snip(edit self, tab: BrowserTab) {
  for key in ["s", "right"] { tab.press(key) }
  expect tab.is_visible("Snip here") == not @is_cut
  if @is_cut { return }
  tab.press("enter")
  @is_cut = true
  verdicts = tracks_of(@paper())
    .map(track => judge(pieces_of(@paper().cut(track.line)), @shape.puzzle().drawing))
  if verdicts.any(verdict => verdict.is_success()) {
    @award = if @was_helped or @made.size == @shape.limit { "Silver" } else { "Gold" }
  }
}

type Move =
  | advance
  | stray_fold
  | snip
  | undo
  | redo
  | hint
  | watch
  | try_again
  | reload
  | look_away

fn Model.play(edit self, tab: BrowserTab, move: Move) {
  match move {
    :advance => if @way_on() is some([crease, ..]) {
      index = guides_of(@paper()).find_where(guide => guide.crease == crease)
      @fold(tab, index else panic("the search only tries guides"))
    } else {
      @snip(tab)
    }
    :stray_fold => @fold(tab, 1)
    :snip => @snip(tab)
    :undo => {
      tab.press("ctrl+z")
      if not @is_cut and @made.pop() is some(crease) { @undone.push(crease) }
    }
    :redo => {
      tab.press("ctrl+shift+z")
      if not @is_cut and @undone.pop() is some(crease) { @made.push(crease) }
    }
    :hint => {
      tab.press("h")
      if not @is_cut and @way_on() is not none { @was_helped = true }
    }
    :watch => if not @is_cut {
      for label in ["Show me", "Skip"] { tab.click(label) }
      @was_helped = true
    }
    :try_again => if @is_cut and @award is none and not @made.is_empty() {
      tab.click("Refold and try again")
      @is_cut = false
    } else if @is_cut {
      tab.click("New sheet")
      self = Model { shape: @shape }
    }
    :reload => {
      tab.reload()
      tab.click(@shape.title)
      @come_back()
    }
    :look_away => {
      for label in ["Fox", @shape.title] { tab.click(label) }
      @come_back()
    }
  }
}

// An unfinished sheet has its folds and its help, and nothing to redo.
fn Model.come_back(edit self) {
  if @is_cut or @made.is_empty() { self = Model { shape: @shape } } else { @undone.clear() }
}

// Reads the page back after each move, and returns the awards that were shown.
fn compare_with_model(shape: Shape, moves: [Move]) -> Set<Text> {
  tab = open_tab("/")
  tab.set_reduced_motion(true)
  tab.click(shape.title)
  var model = Model { shape }, awards = Set<Text>()
  for move in moves {
    model.play(tab, move)
    if model.award is some(award) { awards.add(award) }
    expect counts(tab)[0] == "{model.made.size} of {shape.limit}" and shows_fair_play(tab)
    expect tab.is_visible("The target") == model.is_cut
    expect tab.texts(css(".award")).first() == model.award
    expect tab.texts(css("#goal")) == [model.goal()]
    expect tab.texts(css(".reason")) == model.reasons()
    best = ["Gold", "Silver"].first_where(award => awards.has(award))
    expect tab.attribute(shape.title, "aria-description")
      == best.map(award => "Cut out, with a {award.lower_ascii()} medal")
    expect tab.count(css("nav .medal")) == min(awards.size, 1)
    if model.is_cut { continue }
    expect path(tab, ".backing") == paths.covering(model.paper().layers.map(layer => layer.outline))
    expect tab.is_disabled("Undo") == model.made.is_empty()
    expect tab.is_disabled("Redo") == model.undone.is_empty()
    expect tab.is_enabled("New sheet") == (model.was_helped or not model.made.is_empty())
  }

  awards
}

test "a long game of random moves agrees with the model" {
  set_time_limit(180s)
  shape = each(Shape.kite, Shape.house, Shape.gem)

  // Good moves come more often, so that some sheets are won.
  choices = Move.all + List.filled(6, Move.advance) + List.filled(3, Move.try_again)
  var dice = random.new(u64(Int(shape)))
  moves = List.filled_by(70, _ => choices[dice.below(choices.size)])
  expect not compare_with_model(shape, moves).is_empty()
}

test "help still counts after an undo, a bad snip and a refold" {
  help = each(Move.hint, Move.watch)
  moves: List<Move> = [:advance, help, :undo, :redo, :snip, :undo, :try_again, :advance, :advance]
  expect compare_with_model(:kite, moves) == Set.of(["Silver"])
}

test "help still counts after a reload or a look at another shape" {
  set_time_limit(120s)
  (help, absence) = (each(Move.hint, Move.watch), each(Move.reload, Move.look_away))
  expect compare_with_model(:kite, [:advance, help, absence, :advance, absence, :advance])
    == Set.of(["Silver"])
}

test "gold replaces silver, despite a bad snip and a hint that found nothing" {
  helped: List<Move> = [:hint, :advance, :advance, :advance, :try_again]
  fumbled: List<Move> = [:stray_fold, :hint, :undo, :advance, :snip, :hint, :try_again]
  finished: List<Move> = [:advance, :advance, :hint, :undo, :reload]
  expect compare_with_model(:kite, helped + fumbled + finished) == Set.of(["Silver", "Gold"])
}

test "a fold that was undone can't be redone over a cut" {
  expect compare_with_model(:kite, [:advance, :advance, :undo, :snip, :redo, :advance]).is_empty()
}
