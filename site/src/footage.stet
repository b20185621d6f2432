// Draws one frame of a film.
import ./film { Shot }
import ./geometry { Segment }
import ./paths
import ./pile { Pile }
import ./projector

pub view Footage(shot: Shot) {
  live layers = shot.layers(projector.share, projector.camera)

  // The flap is darkest when it's upright.
  live shade = 0.3 * (1.0 - (2.0 * film.eased(projector.share) - 1.0).abs())

  <Pile layers={@layers.0 + @layers.1}/>
  <path class="shade" opacity={@shade} d={paths.covering(@layers.1.map(layer => layer.outline))}/>
  if shot.motion is :snipping(path) { <Scissors path={path}/> }
}

view Scissors(path: Segment) {
  live tip = path.at(projector.share)
  live step = path.to - path.from
  live degrees = @step.y.atan2(@step.x).to_degrees()

  // The blades open and close three times on the way.
  live spread = 13.0 + 9.0 * (projector.share * 18.0).cos()

  <path class="gash" d={paths.of_segments([Segment { from: path.from, to: @tip }])}/>
  <g
    class="scissors"
    transform="translate({paths.place(@tip)}) rotate({@degrees}) scale({projector.camera.radius / 110.0})"
  >
    for side in [1.0, -1.0] key side > 0.0 {
      <g transform="translate(-6 0) scale(1 {side}) rotate({@spread})">
        <path class="blade" d="M-15 -4L-1 -2L34 0Q20 6 -2 3L-15 -1Z"/>
        <ellipse class="handle" cx="-22" cy="-4.5" rx="8" ry="5"/>
      </g>
    }
    <circle class="screw" cx="-6" r="1.4"/>
  </g>
}
