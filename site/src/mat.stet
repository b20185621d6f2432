// The cutting mat, with the paper on it.
import ./camera { Camera }
import ./game
import ./pile { Pile }

pub view Mat() {
  live camera = Camera.framing(game.attempt.paper.corners())

  <svg
    class="mat"
    viewBox={@camera.view_box()}
    role="img"
    aria-label="The paper on the cutting mat"
  >
    <Backdrop radius={@camera.radius}/>
    <Pile layers={game.attempt.paper.layers}/>
  </svg>
}

// The grid is ruled in centimeters, and so shows how far the view has closed in.
view Backdrop(radius: F64) {
  <defs>
    <pattern id="grid" width="50" height="50" patternUnits="userSpaceOnUse">
      <path class="fine" d="M10 0V50M20 0V50M30 0V50M40 0V50M0 10H50M0 20H50M0 30H50M0 40H50"/>
      <path class="bold" d="M0 0H50V50H0Z"/>
    </pattern>
    <filter id="shadow" x="-30%" y="-30%" width="160%" height="160%">
      <feDropShadow dx="0" dy={radius / 70.0} stdDeviation={radius / 60.0} flood-opacity="0.4"/>
    </filter>
  </defs>
  <rect x="-1000" y="-1000" width="2000" height="2000" fill="url(#grid)"/>
}
