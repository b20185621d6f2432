// The cutting mat, with the paper on it.
import ./aiming { Aiming }
import ./footage { Footage }
import ./game
import ./hand
import ./lessons { Nudge }
import ./paths
import ./pile { Pile }
import ./projector

pub view Mat() {
  <svg
    class="mat"
    class.snipping={game.tool == :snip}
    class.pulling={hand.is_pulling}
    viewBox={projector.camera.view_box()}
    role="img"
    aria-label="The paper on the cutting mat"
    on.pointerdown={hand.press(event)}
    on.pointermove={hand.move(event)}
    on.pointerup={hand.release(event)}
    on.pointercancel={hand.interrupt(event)}
  >
    <Backdrop radius={projector.camera.radius}/>
    if projector.shot is some(shot) { <Footage shot={shot}/> } else { <Workpiece/> }
  </svg>
}

view Workpiece() {
  // Paper that's being pulled follows the pointer.
  live paper = (if hand.is_pulling { hand.preview } else { none }) else game.attempt.paper
  live red = hand.prospect.warnings_on(hand.preview else game.attempt.paper)

  <g class="paper"><Pile layers={@paper.layers}/></g>
  <Aiming/>
  <Nudge/>
  <path class="clash" d={paths.of_segments(@red)}/>
}

// The grid is ruled in centimeters, and so shows how far the view has closed in.
view Backdrop(radius: F64) {
  <defs>
    <pattern id="grid" width="50" height="50" patternUnits="userSpaceOnUse">
      <path class="fine" d="M10 0V50M20 0V50M30 0V50M40 0V50M0 10H50M0 20H50M0 30H50M0 40H50"/>
      <path class="bold" d="M0 0H50V50H0Z"/>
    </pattern>
    <filter id="shadow" x="-30%" y="-30%" width="160%" height="160%">
      <feDropShadow dx="0" dy={radius / 70.0} stdDeviation={radius / 60.0} flood-opacity="0.4"/>
    </filter>
  </defs>
  <rect x="-1000" y="-1000" width="2000" height="2000" fill="url(#grid)"/>
}
