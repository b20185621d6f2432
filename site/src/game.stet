// The attempt that's on the table, and everything that changes it.
import ./collection
import ./drag { Tool }
import ./film
import ./geometry { Line }
import ./hand
import ./ink
import ./kept_sheets
import ./medals { Medal, Medals, medal_for, shortfalls_of }
import ./progress
import ./projector
import ./reading
import ./session { Session }
import ./snapping
import ./studio
import ./target { Target }

var current = first_session()
pub var tool = Tool.fold

// Whether the player has chosen a shape, changed a sheet or had help.
var has_played = false

// What the latest cut earned.
pub var medal: Medal? = none

// What the player had before that cut.
var earlier_medals = Medals {}

pub live attempt = @current.attempt
live is_flat = @attempt.paper.folds.is_empty()
pub live was_helped = @current.was_helped
pub live shortfalls = shortfalls_of(@attempt, @was_helped)
pub live prospect = ink.prospect_of(@attempt.paper, @attempt.target.puzzle().drawing)
pub live tracks = @prospect.tracks_on(@attempt.paper)
pub live guides = snapping.guides_of(@attempt.paper)

// The verdict is held back until the paper has been unfolded.
pub live verdict = if projector.shot is none { @attempt.verdict() } else { none }

// So is its medal, though that's saved at the snip.
pub live is_unfolding = @attempt.is_cut() and @verdict is none
pub live shown_medals = if @is_unfolding { @earlier_medals } else { progress.earned }

pub live can_undo = @current.can_undo()
pub live can_redo = @current.can_redo()

// The page tests check these after every event.
tested claim if @attempt.is_cut() { @medal == medal_for(@attempt, @current.was_helped) }
tested claim if @attempt.folds_left() == 0 { @tool == :snip }
tested claim @can_undo == (not @attempt.is_cut() and not @attempt.paper.folds.is_empty())

// This is only for the first value of `current`. To a claim, whoever reads that var uses it.
fn first_session() -> Session { Session(first_to_do()) }

fn first_to_do() -> Target { :supplied(progress.earned.first_to_do() else :kite) }

// The medals and the sheets are read a moment after the page opens. A player who has settled on a
// shape by then stays, and gets any folds that were kept for it.
task catch_up {
  await until reading.stage != :loading and not kept_sheets.is_catching_up

  // If reading the sheets failed, it may still work later.
  if reading.stage == :refused { show_what_was_read(has_kept_folds: false) }
  await until reading.stage == :arrived and not kept_sheets.is_catching_up
  show_what_was_read(has_kept_folds: kept_sheets.take_in(@attempt))
}

fn show_what_was_read(has_kept_folds: Bool = false) {
  is_busy = hand.drag is not none or hand.chosen is not none or studio.is_open
  has_settled = @has_played or is_busy

  // A verdict stays up, and any kept folds wait behind it.
  if @attempt.is_cut() or (has_settled and not has_kept_folds) { return }

  // What was said of a bad link still applies.
  notice = if @is_flat { hand.notice } else { none }
  if has_settled { lay_out(@attempt.target) } else { open_as_usual() }
  if notice is some(words) { hand.remark(words) }
}

// The last shape is passed over unless its folds come back.
pub fn open_as_usual() {
  studio.close()
  if kept_sheets.last_on_mat() is some(last) {
    lay_out(last)
    if not @is_flat { return }
  }

  lay_out(first_to_do())
}

pub fn choose(target: Target) {
  @has_played = true
  studio.close()
  lay_out(target)
  kept_sheets.note_on_mat(target)
}

// Puts the shape's kept sheet on the mat, or else a flat one.
fn lay_out(target: Target) {
  // Whatever a record holds, reading it changes nothing that's saved.
  claim never uses Storage.set

  @current = kept_sheets.take_out(target) else Session(target)
  settle()
  if not @is_flat { hand.remark("Your folds are as you left them.") }
}

pub fn take_new_sheet() {
  @current = Session(@attempt.target)
  save_and_settle()
}

pub fn refold() {
  @current.refold()
  save_and_settle()
}

// Neither this nor a redo gets round a cut by taking a new sheet.
pub fn undo_fold() {
  claim never uses Session.new except [first_session]
  claim never uses Session.refold

  if not @can_undo { return }
  shot = film.opening(@attempt.paper)
  @current.undo()
  save_and_settle()
  projector.flourish([shot])
}

pub fn redo_fold() {
  claim never uses Session.new except [first_session]
  claim never uses Session.refold

  if not @can_redo { return }
  @current.redo()
  save_and_settle()
  projector.flourish([film.closing(@attempt.paper)])
}

pub fn note_help() {
  @has_played = true
  @current.note_help()
  kept_sheets.note_help(@current)
}

// Adds a drawn shape to My shapes, with the folds that it has so far.
pub fn keep_shape() {
  :drawn(design, name) = @attempt.target else return
  collection.keep(design, name)

  // If the list is late, the shape may be on it already, with folds that a flat sheet would drop.
  if not @is_flat { save() }
}

pub fn pick_up(chosen: Tool) {
  hand.let_go()
  if chosen == :snip or @attempt.folds_left() > 0 { @tool = chosen }
}

// Folds or cuts along the line, whichever the tool in hand does.
pub fn use_tool(line: Line, is_already_turned: Bool = false) {
  match @tool {
    :fold => fold(line, is_already_turned)
    :snip => snip(line)
  }
}

fn fold(crease: Line, is_already_turned: Bool) {
  if not @current.fold(crease) { return }
  save_and_settle()
  if not is_already_turned { projector.flourish([film.closing(@attempt.paper)]) }
}

fn snip(blade: Line) {
  whole = copy @attempt.paper
  if not @current.cut(blade) { return }
  @earlier_medals = progress.earned
  @medal = medal_for(@current.attempt, @current.was_helped)
  if @medal is some(medal) {
    progress.award(@current, medal)
    if @current.attempt.target is :drawn(design, name) { collection.keep(design, name) }
  }

  save_and_settle()
  projector.flourish(film.snip_and_unfold(whole, blade))
}

fn save_and_settle() {
  save()
  settle()
}

fn save() {
  @has_played = true
  kept_sheets.save(@current)
}

// The paper has changed, so whatever was aimed at it no longer applies.
fn settle() {
  hand.let_go()
  projector.stop()
  @tool = if @attempt.folds_left() == 0 or @prospect is :wins(_) { :snip } else { :fold }
}
