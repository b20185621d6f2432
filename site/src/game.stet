// The attempt that's on the table, and everything that changes it.
import extra/undo { History }
import ./attempt { Attempt }
import ./drag { Tool }
import ./film
import ./geometry { Line }
import ./hand
import ./ink
import ./medals { Medal, medal_for }
import ./progress
import ./projector
import ./shapes { Shape }
import ./snapping

pub var attempt = Attempt(progress.earned.first_to_do())
pub var tool = Tool.fold

// What the latest cut earned.
pub var medal: Medal? = none

var was_helped = false

// Only folds are in the history. A cut can't be taken back.
var history = History<Attempt>.new()

pub live tracks = ink.tracks_of(@attempt.paper)
pub live guides = snapping.guides_of(@attempt.paper)

// The verdict is held back until the paper has been unfolded.
pub live verdict = if projector.shot is none { @attempt.verdict() } else { none }

pub live can_undo = @history.can_undo() and not @attempt.is_cut()
pub live can_redo = @history.can_redo() and not @attempt.is_cut()

pub fn start(shape: Shape) {
  @attempt = Attempt(shape)
  @history.clear()
  @was_helped = false
  settle()
}

pub fn refold() {
  @attempt = @attempt.refolded()
  settle()
}

pub fn undo_fold() {
  if not @can_undo { return }
  shot = film.opening(@attempt.paper)
  @history.undo(edit @attempt)
  settle()
  projector.flourish([shot])
}

pub fn redo_fold() {
  if not @can_redo { return }
  @history.redo(edit @attempt)
  settle()
  projector.flourish([film.closing(@attempt.paper)])
}

pub fn note_help() { @was_helped = true }

pub fn pick_up(chosen: Tool) {
  hand.let_go()
  if chosen == :snip or @attempt.folds_left() > 0 { @tool = chosen }
}

// Folds or cuts along the line, whichever the tool in hand does.
pub fn use_tool(line: Line, is_already_turned: Bool = false) {
  match @tool {
    :fold => fold(line, is_already_turned)
    :snip => snip(line)
  }
}

fn fold(crease: Line, is_already_turned: Bool) {
  before = copy @attempt
  if not @attempt.fold(crease) { return }
  @history.record(before)
  settle()
  if not is_already_turned { projector.flourish([film.closing(@attempt.paper)]) }
}

fn snip(blade: Line) {
  whole = copy @attempt.paper
  if not @attempt.cut(blade) { return }
  @medal = medal_for(@attempt, @was_helped)
  if @medal is some(medal) { progress.award(@attempt.shape, medal) }
  settle()
  projector.flourish(film.snip_and_unfold(whole, blade))
}

// The paper has changed, so whatever was aimed at it no longer applies.
fn settle() {
  hand.let_go()
  projector.stop()
  @tool = if @attempt.folds_left() == 0 or ink.is_lined_up(@attempt.paper) { :snip } else { :fold }
}
