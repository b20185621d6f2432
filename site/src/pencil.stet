// Where the player is pointing on the drawing, and which corner they're holding.
import ./camera { Camera }
import ./geometry { Point, point }
import ./grid { Corner, Shift, spacing }
import ./studio

pub const framing = Camera { center: point(0, 0), radius: 104.0 }

// A corner is picked up from this many pixels away.
const mouse_reach = 7.0
const finger_reach = 14.0

// However small the sheet is shown, a new corner can be placed two squares from another.
const longest_reach = 9.0

// Only the pointer that began a drag can move it or end it.
data Grip { shift: Shift, pointer_id: Int, offset: Point }

var grip: Grip? = none

pub var cursor = Corner { x: 0, y: 0 }

// The corner that Remove would take away.
pub var selected: Size? = none

pub live shift = @grip?.shift

// Picks up a corner, or else places a new one, which can be slid about until it's let go.
pub fn press(event: PointerEvent) {
  is_second_pointer = @grip is some(grip) and event.id != grip.pointer_id
  if is_second_pointer or event.button != 0 { return }
  studio.settle()
  spot = point_of(event)
  pixels = if event.touch { finger_reach } else { mouse_reach }
  reach = min(pixels * framing.pixel(point(event.width, event.height)), longest_reach)
  if grid.corner_near(studio.half, spot, reach) is some(index) {
    corner = studio.half[index]
    hold(Shift { index, to: corner }, event.id, corner.point() - spot)
  } else if not grid.is_near(spot, reach) {
    studio.remark("Corners go on the grid, and the page mirrors them for the left half.")
  } else if studio.has_room() {
    hold(Shift { index: studio.half.size, to: Corner.nearest(spot) }, event.id, point(0, 0))
  }
}

fn hold(shift: Shift, pointer_id: Int, offset: Point) {
  @grip = Grip { shift, pointer_id, offset }
  @selected = shift.index
  @cursor = shift.to
}

pub fn move(event: PointerEvent) {
  if edit @grip is some(grip) {
    if event.id != grip.pointer_id { return }
    grip.shift.to = Corner.nearest(point_of(event) + grip.offset)
    @cursor = grip.shift.to
  } else {
    @cursor = Corner.nearest(point_of(event))
  }
}

pub fn release(event: PointerEvent) {
  if @grip?.pointer_id != event.id { return }
  move(event)
  if @shift is some(shift) { studio.apply(shift) }
}

pub fn interrupt(event: PointerEvent) {
  if @grip?.pointer_id == event.id { let_go() }
}

pub fn let_go() {
  @grip = none
  @selected = none
}

pub fn recenter() {
  @cursor = Corner { x: 0, y: 0 }
  Window.focus("easel")
}

pub fn select(index: Size) {
  @selected = index
  @cursor = studio.half[index]
}

// A corner that's still being placed isn't in the drawing yet, so it's just dropped.
pub fn remove_selected() {
  if @grip is not none { let_go() }
  if @selected is some(index) { studio.remove(index) }
}

// Moves the cursor by one square, and selects any corner that's there.
pub fn step(across: Int, down: Int) {
  studio.settle()
  @cursor = beside(@cursor, across, down) else @cursor
  @selected = studio.half.find(@cursor)
  Window.focus("easel")
}

pub fn select_next() {
  index = if @selected is some(current) { current + 1 } else { 0 }
  studio.settle()
  if not studio.half.is_empty() { select(index % studio.half.size) }
  Window.focus("easel")
}

pub fn nudge_selected(across: Int, down: Int) {
  if @grip is not none { return }
  index = @selected else return
  studio.apply(Shift { index, to: beside(studio.half[index], across, down) else return })
}

pub fn place_at_cursor() {
  studio.settle()
  if studio.half.find(@cursor) is some(index) {
    select(index)
  } else if studio.has_room() {
    studio.apply(Shift { index: studio.half.size, to: @cursor })
  }
}

fn beside(corner: Corner, across: Int, down: Int) -> Corner? {
  Corner.at(corner.x + across * spacing, corner.y + down * spacing)
}

// A button that's released in another window is never reported.
task let_go_on_leaving {
  loop {
    await Window.wait_for(["blur"])
    if @grip is not none { let_go() }
  }
}

fn point_of(event: PointerEvent) -> Point {
  framing.point_under(point(event.x, event.y), point(event.width, event.height))
}
