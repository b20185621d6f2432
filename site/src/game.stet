// The attempt that's on the table, and everything that changes it.
import ./attempt { Attempt }
import ./ink
import ./shapes { Shape }

pub var attempt = Attempt(:kite)

pub live tracks = ink.tracks_of(@attempt.paper)

pub fn start(shape: Shape) { @attempt = Attempt(shape) }
