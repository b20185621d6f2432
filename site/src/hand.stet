// What the player is in the middle of doing, before it changes the paper.
import ./drag { Drag }
import ./game
import ./geometry { Point, point }
import ./projector

const reach_in_pixels = 14.0

pub var drag: Drag? = none

// Only the pointer that began a drag can move it or end it.
var pointer_id = 0

pub live is_pulling = @drag?.manner == :pull
pub live aim = @drag?.aim(game.attempt.paper, game.tracks, game.guides)

// The paper as it will be if the fold that's aimed is made.
pub live preview = if game.tool == :fold and @aim is some(aim) {
  some((copy game.attempt.paper).folded(aim.line))
} else {
  none
}

pub fn press(event: PointerEvent) {
  if @drag is not none or event.button != 0 or game.attempt.is_cut() { return }
  projector.stop()
  reach = reach_in_pixels * projector.camera.pixel(point(event.width, event.height))
  @drag = Drag.begin(game.tool, game.attempt.paper, point_of(event), reach)
  @pointer_id = event.id
}

pub fn move(event: PointerEvent) {
  if event.id == @pointer_id and edit @drag is some(drag) { drag.path.to = point_of(event) }
}

pub fn release(event: PointerEvent) {
  if @drag is none or event.id != @pointer_id { return }
  move(event)
  if @aim is some(aim) { game.use_tool(aim.line, is_already_turned: @is_pulling) }
  let_go()
}

pub fn interrupt(event: PointerEvent) {
  if event.id == @pointer_id { let_go() }
}

pub fn let_go() { @drag = none }

// A button that's released in another window is never reported.
task let_go_on_leaving {
  loop {
    await Window.wait_for(["blur"])
    let_go()
  }
}

fn point_of(event: PointerEvent) -> Point {
  projector.camera.point_under(point(event.x, event.y), point(event.width, event.height))
}
