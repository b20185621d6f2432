// The searches that run while a player draws. They're built as Wasm, since the slowest drawings
// take a whole second as JavaScript. Only workers call them, so the page doesn't wait for that.
import ./design
import ./geometry { Line }
import ./grid { Half, Shift }
import ./outline { Outline }

export fn creases_for(half: Half) -> List<Line>? { design.creases_for(try Outline.of(half)) }
export fn nearest_playable(half: Half) -> Shift? { design.nearest_playable(half) }
