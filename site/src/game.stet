// The attempt that's on the table, and everything that changes it.
import ./attempt { Attempt }
import ./drag { Tool }
import ./geometry { Line }
import ./hand
import ./ink
import ./shapes { Shape }
import ./snapping

pub var attempt = Attempt(:kite)
pub var tool = Tool.fold

pub live tracks = ink.tracks_of(@attempt.paper)
pub live guides = snapping.guides_of(@attempt.paper)
pub live verdict = @attempt.verdict()

pub fn start(shape: Shape) {
  @attempt = Attempt(shape)
  settle()
}

pub fn pick_up(chosen: Tool) {
  hand.let_go()
  if chosen == :snip or @attempt.folds_left() > 0 { @tool = chosen }
}

// Folds or cuts along the line, whichever the tool in hand does.
pub fn use_tool(line: Line) {
  is_done = match @tool {
    :fold => @attempt.fold(line)
    :snip => @attempt.cut(line)
  }

  if is_done { settle() }
}

// The paper has changed, so whatever was aimed at it no longer applies.
fn settle() {
  hand.let_go()
  @tool = if @attempt.folds_left() == 0 or ink.is_lined_up(@attempt.paper) { :snip } else { :fold }
}
