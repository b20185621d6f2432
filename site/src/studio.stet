// The drawing that a player is making, and whether it can be cut.
import worker
import extra/undo { History }
import ./collection
import ./design { Design, furthest_shift }
import ./flaws { flaw_of }
import ./game
import ./grid { Half, Shift, most_corners, shifted }
import ./hand
import ./names { name_from }
import ./outline { Outline }
import ./pencil
import ./projector
import ./searches

// The game's sheet stays as it is meanwhile, out of sight.
pub var is_open = false

var placed: Half = []
var history = History<Half>.new()

pub var typed_name = ""

// Something to tell the player, until they next do anything.
pub var notice: Text? = none

// The latest outline that was searched, and what came of it.
var searched: (Outline, Design?)? = none

// A corner that's being dragged is shown and checked where it would land.
pub live half = if pencil.shift is some(shift) { shifted(@placed, shift) } else { @placed }
pub live flaw = flaw_of(@half)
pub live outline = Outline.of(@half)
pub live is_checking = @outline is not none and @outline != @searched?.0

// It's none until this very outline has been found to be playable.
pub live design = if @searched is some((known, found)) and known == @outline { found } else { none }

pub live is_unplayable = @half.size >= 2 and not @is_checking and @design is none
pub live name = name_from(@typed_name)
pub live can_undo = @history.can_undo()
pub live can_redo = @history.can_redo()

task check {
  restart on @outline

  wanted = @outline else return

  // If the worker can't be loaded, one search is short enough to do here.
  found = await worker.run(() => design_in_wasm(wanted)) else Design.of(wanted)
  @searched = (wanted, found)
}

fn design_in_wasm(wanted: Outline) -> Design? {
  Design.along(try searches.creases_for(wanted.half), wanted)
}

pub action find_near() {
  skip if running

  settle()
  drawn = @placed
  match await worker.run(() => searches.nearest_playable(drawn)) {
    some(some(shift)) => {
      apply(shift)
      Window.focus("easel")
    }
    some(none) => remark("I found no near one, by moving one corner up to {furthest_shift} mm.")
    none => remark("The search couldn't be loaded. Check your connection, and try again.")
  }
}

// What it found would be for another drawing.
task stop_finding {
  restart on @half, @is_open

  find_near.stop()
}

pub fn open(take start: Half = [], called: Str = "") {
  hand.let_go()
  projector.stop()
  @is_open = true
  @placed = start
  @typed_name = called
  @history.clear()
  settle()
  pencil.recenter()
}

pub fn close() {
  // On a phone, the buttons that lead here are below the mat.
  if @is_open { Window.scroll_to("top") }
  @is_open = false
  settle()
}

pub fn type_name(text: Str) { @typed_name = text }

pub fn save() {
  (some(playable), some(chosen)) = (@design, @name) else return
  collection.save(playable, chosen)
  game.choose(:drawn(playable, chosen))
}

// If there's no room for another corner, this says so.
pub fn has_room() -> Bool {
  if @placed.size < most_corners { return true }
  remark("A half can have only {most_corners} corners. Move one, or remove one first.")
  false
}

pub fn apply(shift: Shift) {
  @history.change(edit @placed, half => half = shifted(half, shift))
  settle()
  pencil.select(shift.index)
}

pub fn remove(index: Size) {
  @history.change(edit @placed, half => _ = half.remove(index))
  settle()
}

pub fn clear() {
  @history.change(edit @placed, half => half.clear())
  settle()
}

pub fn undo_edit() {
  @history.undo(edit @placed)
  settle()
}

pub fn redo_edit() {
  @history.redo(edit @placed)
  settle()
}

pub fn remark(words: Str) { @notice = words }

// The drawing has changed, so whatever was held or said no longer applies.
pub fn settle() {
  pencil.let_go()
  @notice = none
}
