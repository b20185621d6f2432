// Shows what a fold would do, before it's made.
import ./drag { Aim }
import ./game
import ./hand
import ./paths

pub view Aiming() {
  <g class="aiming" class.snipping={game.tool == :snip}>
    if hand.aim is some(aim) {
      if game.tool == :fold { <Crease aim={aim}/> } else { <Rule aim={aim}/> }
    }
    if hand.drag is some(drag) and drag.manner != :pull {
      <path class="trail" d={paths.of_segments([drag.path])}/>
    }
  </g>
}

view Crease(aim: Aim) {
  live flap = (hand.preview?.layers else []).filter(layer => layer.was_just_turned())

  // A flap that's being pulled is there to see. Otherwise a ghost shows where it will land.
  if hand.drag?.manner != :pull {
    <path class="ghost" d={paths.covering(@flap.map(layer => layer.outline))}/>
    <path class="ghost-ink" d={paths.of_segments(@flap.flat_map(layer => layer.ink))}/>
  }
  <Rule aim={aim}/>
}

// The line has a pale edge, so that it shows on both the mat and the paper.
view Rule(aim: Aim) {
  <path class="halo" class.snapped={aim.is_snapped} d={paths.of_line(aim.line)}/>
  <path class="rule" class.snapped={aim.is_snapped} d={paths.of_line(aim.line)}/>
}
