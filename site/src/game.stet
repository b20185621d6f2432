// The attempt that's on the table, and everything that changes it.
import ./attempt { Attempt }
import ./geometry { Line }
import ./hand
import ./ink
import ./shapes { Shape }
import ./snapping

pub var attempt = Attempt(:kite)

pub live tracks = ink.tracks_of(@attempt.paper)
pub live guides = snapping.guides_of(@attempt.paper)

pub fn start(shape: Shape) {
  hand.let_go()
  @attempt = Attempt(shape)
}

pub fn fold(crease: Line) { _ = @attempt.fold(crease) }
