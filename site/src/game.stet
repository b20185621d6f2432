// The attempt that's on the table, and everything that changes it.
import extra/undo { History }
import ./attempt { Attempt }
import ./drag { Tool }
import ./geometry { Line }
import ./hand
import ./ink
import ./shapes { Shape }
import ./snapping

pub var attempt = Attempt(:kite)
pub var tool = Tool.fold

// Only folds are in the history. A cut can't be taken back.
var history = History<Attempt>.new()

pub live tracks = ink.tracks_of(@attempt.paper)
pub live guides = snapping.guides_of(@attempt.paper)
pub live verdict = @attempt.verdict()
pub live can_undo = @history.can_undo() and not @attempt.is_cut()
pub live can_redo = @history.can_redo() and not @attempt.is_cut()

pub fn start(shape: Shape) {
  @attempt = Attempt(shape)
  @history.clear()
  settle()
}

pub fn refold() {
  @attempt = @attempt.refolded()
  settle()
}

pub fn undo_fold() {
  if not @can_undo { return }
  @history.undo(edit @attempt)
  settle()
}

pub fn redo_fold() {
  if not @can_redo { return }
  @history.redo(edit @attempt)
  settle()
}

pub fn pick_up(chosen: Tool) {
  hand.let_go()
  if chosen == :snip or @attempt.folds_left() > 0 { @tool = chosen }
}

// Folds or cuts along the line, whichever the tool in hand does.
pub fn use_tool(line: Line) {
  match @tool {
    :fold => fold(line)
    :snip => snip(line)
  }
}

fn fold(crease: Line) {
  before = copy @attempt
  if not @attempt.fold(crease) { return }
  @history.record(before)
  settle()
}

fn snip(blade: Line) {
  if not @attempt.cut(blade) { return }
  settle()
}

// The paper has changed, so whatever was aimed at it no longer applies.
fn settle() {
  hand.let_go()
  @tool = if @attempt.folds_left() == 0 or ink.is_lined_up(@attempt.paper) { :snip } else { :fold }
}
