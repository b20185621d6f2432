// Plays films of the paper moving, and keeps the paper in view.
import ./camera { Camera }
import ./film { Shot }
import ./game
import ./hand
import ./paper { sheet_outline }

const glide_milliseconds = 550.0

pub var shot: Shot? = none

// How much of the shot has passed, from 0 to 1.
pub var share = 0.0

pub var camera = Camera.framing(sheet_outline().corners)

pub live caption = @shot?.caption

live wanted_camera = @shot?.camera() else Camera.framing(game.attempt.paper.corners())

pub action play(shots: List<Shot>) {
  restart if running

  for next in shots {
    @shot = next
    @share = 0.0
    var last_frame = await Window.next_frame()
    while @share < 1.0 {
      now = await Window.next_frame()
      @share = min(@share + gap(last_frame, now) / next.milliseconds, 1.0)
      last_frame = now
    }
  }

  @shot = none
}

pub fn stop() {
  play.stop()
  @shot = none
}

// The view holds still during a drag, so that the paper stays under the pointer.
task glide {
  run while hand.drag is none
  restart on @wanted_camera

  (from, to) = (@camera, @wanted_camera)
  var passed = if prefers_stillness() { 1.0 } else { 0.0 }
  var last_frame = await Window.next_frame()
  while @camera != to {
    now = await Window.next_frame()
    passed += gap(last_frame, now) / glide_milliseconds
    last_frame = now
    @camera = if passed < 1.0 { from + (to - from) * film.eased(passed) } else { to }
  }
}

// Plays a film that's only for show, unless the player has asked for less motion.
pub fn flourish(take shots: List<Shot>) {
  if prefers_stillness() { stop() } else { play(shots) }
}

fn prefers_stillness() -> Bool { Window.matches_media("(prefers-reduced-motion: reduce)") }

// A hidden tab gets no frames, so a long gap counts as a short one.
fn gap(last_frame: F64, now: F64) -> F64 { min(now - last_frame, 100.0) }
