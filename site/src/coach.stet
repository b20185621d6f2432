// The line above the mat, which says what's happening and what to do next.
import ./drag { Aim }
import ./game
import ./hand
import ./ink
import ./paper { Paper }

pub live words = if hand.aim is some(aim) and hand.preview is some(folded) {
  about_fold(aim, folded)
} else {
  about_paper()
}

fn about_fold(aim: Aim, folded: Paper) -> Text {
  lines = ink.tracks_of(folded).size.with_noun("line", "lines")
  kind = if aim.is_snapped { "Line on line" } else { "A freehand fold" }
  if ink.clashes_of(folded).is_empty() {
    "{kind}: that leaves {lines} to cut."
  } else {
    "{kind}, but the red edges would meet bare paper."
  }
}

fn about_paper() -> Text {
  paper = game.attempt.paper
  lines = game.tracks.size.with_noun("line", "lines")
  if paper.folds.is_empty() {
    "Pull the paper over to lay one line on another, or draw a crease in from the mat."
  } else if ink.is_lined_up(paper) {
    "Every edge is on one line. Drag the scissors along it!"
  } else if not ink.clashes_of(paper).is_empty() {
    "The red edges lie against bare paper, so a cut there would stray. You can undo."
  } else if game.attempt.folds_left() == 0 {
    "You're out of folds, with {lines} to cut. Undo, or snip and see."
  } else {
    "There are {lines} to cut. Fold them into one."
  }
}
