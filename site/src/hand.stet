// What the player is in the middle of doing, before it changes the paper.
import ./drag { Aim, Drag }
import ./game
import ./geometry { Line, Point, point }
import ./ink
import ./projector

const reach_in_pixels = 14.0

pub var drag: Drag? = none

// Only the pointer that began a drag can move it or end it.
var pointer_id = 0

// A line that was aimed by a key or a hint, and waits to be confirmed.
pub var chosen: Line? = none

// Something to tell the player, until they next do anything.
pub var notice: Text? = none

pub live is_pulling = @drag?.manner == :pull

pub live aim = if @drag is some(drag) {
  drag.aim(game.attempt.paper, game.tracks, game.guides)
} else {
  @chosen.map(line => Aim { line, is_snapped: true })
}

// The paper as it will be if the fold that's aimed is made.
pub live preview = if game.tool == :fold and @aim is some(aim) {
  some((copy game.attempt.paper).folded(aim.line))
} else {
  none
}

// What a cut would come to, after any fold that's aimed.
pub live prospect = if @preview is some(folded) {
  ink.prospect_of(folded, game.attempt.target.puzzle().drawing)
} else {
  game.prospect
}

pub fn press(event: PointerEvent) {
  is_second_pointer = @drag is not none and event.id != @pointer_id
  if is_second_pointer or event.button != 0 or is_only_watching() { return }
  let_go()
  projector.stop()
  reach = reach_in_pixels * projector.camera.pixel(point(event.width, event.height))
  @drag = Drag.begin(game.tool, game.attempt.paper, point_of(event), reach)
  @pointer_id = event.id
}

pub fn move(event: PointerEvent) {
  if event.id == @pointer_id and edit @drag is some(drag) { drag.path.to = point_of(event) }
}

pub fn release(event: PointerEvent) {
  if @drag is none or event.id != @pointer_id { return }
  move(event)
  if @aim is some(aim) { game.use_tool(aim.line, is_already_turned: @is_pulling) }
  let_go()
}

pub fn interrupt(event: PointerEvent) {
  if event.id == @pointer_id { let_go() }
}

pub fn let_go() {
  @drag = none
  @chosen = none
  @notice = none
}

pub fn remark(words: Str) {
  let_go()
  @notice = words
}

pub fn choose(line: Line) {
  let_go()
  projector.stop()
  @chosen = line
  Window.focus("confirm")
}

// Aims at the next or the previous of the lines that a drag would snap to.
pub fn step(by: Int) {
  lines = match game.tool {
    :fold => game.guides.map(guide => guide.crease)
    :snip => game.tracks.map(track => track.line)
  }

  if is_only_watching() or lines.is_empty() { return }
  current = lines.find_where(line => line == @chosen) else if by > 0 { -1 } else { 0 }
  choose(lines[(current + by).floor_mod(lines.size)])
}

pub fn confirm() {
  if @chosen is some(line) { game.use_tool(line) }
}

// The paper that's on show has been cut, or belongs to a demonstration.
fn is_only_watching() -> Bool { game.attempt.is_cut() or projector.caption is not none }

// A button that's released in another window is never reported.
task let_go_on_leaving {
  loop {
    await Window.wait_for(["blur"])
    @drag = none
  }
}

fn point_of(event: PointerEvent) -> Point {
  projector.camera.point_under(point(event.x, event.y), point(event.width, event.height))
}
