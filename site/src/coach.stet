// The line above the mat, which says what's happening and what to do next.
import ./design { most_folds }
import ./drag { Aim }
import ./flaws { Flaw, clearance }
import ./game
import ./geometry { Segment }
import ./hand
import ./ink
import ./paper { Paper }
import ./paths { in_words }
import ./projector
import ./studio
import ./verdict { Verdict }

pub live words = choose_words()

fn choose_words() -> Text {
  if studio.is_open { return about_drawing() }
  if projector.caption is some(caption) { return caption }
  if hand.notice is some(notice) { return notice }
  if game.verdict is some(verdict) { return about_verdict(verdict) }
  aim = hand.aim else return about_paper()
  if hand.preview is some(folded) { about_fold(aim, folded) } else { about_cut(aim) }
}

fn about_verdict(verdict: Verdict) -> Text {
  loss = verdict.loss else return "One straight snip, and it's free!"
  match loss {
    :cut_waste => "The shape came free, but the scissors strayed into the rest of the sheet."
    :missed_every_edge => "That cut followed none of the edges from end to end."
    :missed_edges(count) => "Not quite. The scissors missed {count.with_noun("edge", "edges")}."
    :cut_into_shape => "Every edge was cut, but the scissors strayed into the shape."
    :hangs_on_sheet => "Every edge was cut, but the shape still hangs on the sheet."
    :holds_waste => "Every edge was cut, but some waste still hangs on the shape."
    :shaved => "Every edge was cut, but a double cut shaved a sliver off the shape."
  }
}

fn about_cut(aim: Aim) -> Text {
  if not aim.is_snapped { return "This cut is off the outline." }
  match game.prospect {
    :too_soon => "This cut follows only one of the {game.tracks.size} lines."
    :wins(_) => "Right on the line."
    :loses(bare) => "This cut {would_lose(bare)}."
  }
}

// A cut can lose with no stray, if a crease runs almost along it.
fn would_lose(bare: [Segment]) -> Str {
  if bare.is_empty() { "would lose" } else { "would lose, since the red is bare paper" }
}

fn about_fold(aim: Aim, folded: Paper) -> Text {
  lines = hand.prospect.tracks_on(folded).size.with_noun("line", "lines")
  kind = if aim.is_snapped { "Line on line" } else { "A freehand fold" }
  if hand.prospect is :loses(_) {
    "{kind}: that leaves 1 line, but a cut along it would lose."
  } else if hand.prospect.warnings_on(folded).is_empty() {
    "{kind}: that leaves {lines} to cut."
  } else {
    "{kind}, but the red edges would meet bare paper."
  }
}

fn about_paper() -> Text {
  paper = game.attempt.paper
  lines = game.tracks.size.with_noun("line", "lines")
  if game.prospect is :wins(_) {
    if game.tool == :snip {
      "Every edge is on one line. Drag the scissors along it!"
    } else {
      "Every edge is on one line. Pick up the scissors!"
    }
  } else if game.prospect is :loses(bare) {
    can_mend = game.attempt.folds_left() > 0 and ink.clashes_of(paper).is_empty()
    advice = if can_mend { "Undo, or fold again." } else { "Undo, or snip and see." }
    "A cut along the line {would_lose(bare)}. {advice}"
  } else if not ink.clashes_of(paper).is_empty() {
    "The red edges lie against bare paper, so a cut there could stray. You can undo."
  } else if game.attempt.folds_left() == 0 {
    "You're out of folds, with {lines} to cut. Undo, or snip and see."
  } else if game.tool == :snip {
    "Drag across the paper to cut it. You only get one snip."
  } else if paper.folds.is_empty() {
    "Pull the paper over to lay one line on another, or draw a crease in from the mat."
  } else {
    "There are {lines} to cut. Fold them into one."
  }
}

fn about_drawing() -> Text {
  if studio.notice is some(notice) { return notice }
  if studio.find_near.running { return "Looking for a near one…" }
  if studio.flaw is some(flaw) { return about_flaw(flaw) }
  if studio.is_checking { return "Checking…" }
  design = studio.design else return "I found no way to cut this in {most_folds} folds."
  "This can be cut in {design.puzzle.par()} folds."
}

fn about_flaw(flaw: Flaw) -> Text {
  match flaw {
    :unfinished => "Place the corners of the right half on the grid, in order."
    :pinched(_) => "Only the first and last corners may be on the middle line."
    :no_area => "This outline has no area."
    :crossing(place) => "The outline crosses itself at {in_words(place)}."
    :crowded(corner, edge) => {
      // It's never rounded up to a gap that would be allowed.
      gap = min(edge.distance_to(corner).round_to(1), clearance - 0.1)
      "The corner at {in_words(corner)} is {gap} mm from an edge, and needs to be {clearance} mm away."
    }
  }
}
