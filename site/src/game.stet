// The attempt that's on the table, and everything that changes it.
import ./drag { Tool }
import ./film
import ./geometry { Line }
import ./hand
import ./ink
import ./medals { Medal, medal_for }
import ./progress
import ./projector
import ./session { Session }
import ./shapes { Shape }
import ./snapping

var current = Session(progress.earned.first_to_do())
pub var tool = Tool.fold

// What the latest cut earned.
pub var medal: Medal? = none

pub live attempt = @current.attempt
pub live tracks = ink.tracks_of(@attempt.paper)
pub live guides = snapping.guides_of(@attempt.paper)

// The verdict is held back until the paper has been unfolded.
pub live verdict = if projector.shot is none { @attempt.verdict() } else { none }

pub live can_undo = @current.can_undo()
pub live can_redo = @current.can_redo()

pub fn start(shape: Shape) {
  @current = Session(shape)
  settle()
}

pub fn refold() {
  @current.refold()
  settle()
}

pub fn undo_fold() {
  if not @can_undo { return }
  shot = film.opening(@attempt.paper)
  @current.undo()
  settle()
  projector.flourish([shot])
}

pub fn redo_fold() {
  if not @can_redo { return }
  @current.redo()
  settle()
  projector.flourish([film.closing(@attempt.paper)])
}

pub fn note_help() { @current.note_help() }

pub fn pick_up(chosen: Tool) {
  hand.let_go()
  if chosen == :snip or @attempt.folds_left() > 0 { @tool = chosen }
}

// Folds or cuts along the line, whichever the tool in hand does.
pub fn use_tool(line: Line, is_already_turned: Bool = false) {
  match @tool {
    :fold => fold(line, is_already_turned)
    :snip => snip(line)
  }
}

fn fold(crease: Line, is_already_turned: Bool) {
  if not @current.fold(crease) { return }
  settle()
  if not is_already_turned { projector.flourish([film.closing(@attempt.paper)]) }
}

fn snip(blade: Line) {
  whole = copy @attempt.paper
  if not @current.cut(blade) { return }
  @medal = medal_for(@current.attempt, @current.was_helped)
  if @medal is some(medal) { progress.award(@attempt.shape, medal) }
  settle()
  projector.flourish(film.snip_and_unfold(whole, blade))
}

// The paper has changed, so whatever was aimed at it no longer applies.
fn settle() {
  hand.let_go()
  projector.stop()
  @tool = if @attempt.folds_left() == 0 or ink.is_lined_up(@attempt.paper) { :snip } else { :fold }
}
