// The unfinished sheets that are kept in the browser. Every change to the sheet on the mat comes
// here, and `fate_of` says whether it's written, held back or dropped.
import router
import ./attempt { Attempt }
import ./collection
import ./outline { Outline }
import ./reading
import ./session { Session }
import ./sheet_files
import ./sheets { Sheet, drawn_key, key_of, sheet_of, target_with }
import ./target { Target }
import ./vault

// Until the kept sheets have been taken in, each shape's latest change waits here.
var held = Map<Text, Session>()

// Whether the verdict that's on show is of a snip that was made before its shape's kept folds came.
var are_folds_waiting = false

// Whether anything that the player has done is still waiting for the list of shapes.
pub live is_catching_up = collection.is_saving or hold_for_list.running

// Why a change is being looked at. One that's held back is looked at again when its wait is over.
type Occasion = play | help | list_came | sheets_came

type Fate = written | written_unless_changed | held_for_list | held_for_sheets | dropped

// The first arm that matches wins.
fn fate_of(session: Session, occasion: Occasion) -> Fate {
  target = session.attempt.target
  match occasion {
    // New sheet and Refold don't replace kept folds that are waiting, unseen, behind the verdict.
    :play if @are_folds_waiting => :dropped

    // Help changes no fold, so it mustn't replace what another tab has done since.
    :help if sheet_of(session) is none => :dropped
    :help if reading.stage == :taken_in and not @is_catching_up => {
      has_same_folds = kept_for(target)?.creases == session.attempt.paper.folds
      if has_same_folds { :written_unless_changed } else { :dropped }
    }

    // A drawn shape only keeps a sheet if it's listed. Once the list is there, this takes no time.
    :play | :help if target is :drawn(_, _) => :held_for_list
    :list_came if not can_keep(target) => :dropped

    // Nothing that was done before the sheets were read replaces kept folds.
    :play | :help | :list_came if reading.stage != :taken_in => :held_for_sheets
    :sheets_came => if has_folds(target) { :dropped } else { :written_unless_changed }
    :play | :help | :list_came => :written
  }
}

fn deal_with(session: Session, occasion: Occasion) -> ignorable Fate {
  // A change that was held for the sheets only goes to a shape with no kept folds, and gives way.
  claim before write(_) { occasion != :sheets_came }
  claim before write_unless_changed(_) {
    occasion != :sheets_came or has_folds(session.attempt.target) returned false
  }

  fate = fate_of(session, occasion)
  match fate {
    :written => write(session)
    :written_unless_changed => write_unless_changed(session)
    :held_for_list => hold_for_list(session)
    :held_for_sheets => hold_for_sheets(session)
    :dropped => {}
  }

  fate
}

// The player has changed this sheet, or has listed its shape.
pub fn save(session: Session) {
  if deal_with(session, :play) != :dropped { note_on_mat(session.attempt.target) }

  // With a whole sheet on the mat, the verdict has gone, and the next change is like any other.
  if not session.attempt.is_cut() { @are_folds_waiting = false }
}

pub fn note_help(session: Session) {
  if deal_with(session, :help) != :dropped { note_on_mat(session.attempt.target) }
}

action hold_for_list(session: Session) {
  queue if running

  await until reading.stage != :loading and not collection.is_saving
  deal_with(session, :list_came)
}

fn hold_for_sheets(session: Session) {
  @held[key_of(session.attempt.target)] = session
  sheet_files.retry_reading()
}

// Deals with the changes that were held for the sheets, now that those have arrived. Returns
// whether there are kept folds to take the place of the sheet that's on the mat.
pub fn take_in(on_mat: Attempt) -> Bool {
  reading.note_sheets_taken_in()
  had_folds = has_folds(on_mat.target)
  for _, session in replace(edit @held, Map()) { deal_with(session, :sheets_came) }

  // Until the list was read, a drawn shape was laid out flat even if it had been folded here.
  are_folds_due = had_folds or (on_mat.paper.folds.is_empty() and has_folds(on_mat.target))
  @are_folds_waiting = are_folds_due and on_mat.is_cut()
  are_folds_due
}

fn write(session: Session) {
  // Only this shape's record is touched, and it gets just these folds.
  claim before sheet_files.save(saved_key, saved) {
    saved_key == key_of(session.attempt.target) and saved.is_of(session)
  }

  claim before sheet_files.drop(dropped_key) { dropped_key == key_of(session.attempt.target) }
  claim if sheet_of(session) is none {
    sheet_files.drop called
  } else {
    sheet_files.drop never called and sheet_files.save called
  }

  key = key_of(session.attempt.target)
  if sheet_of(session) is some(sheet) {
    sheet_files.save(key, sheet)
  } else {
    sheet_files.drop(key)
  }
}

fn write_unless_changed(session: Session) {
  // Only this shape's record is touched, and it gets just these folds.
  claim before sheet_files.save_unless_changed(saved_key, saved) {
    saved_key == key_of(session.attempt.target) and saved.is_of(session)
  }

  sheet = sheet_of(session) else return
  sheet_files.save_unless_changed(key_of(session.attempt.target), sheet)
}

// The shape has been deleted.
pub fn forget(outline: Outline) {
  _ = @held.swap_remove(drawn_key(outline))
  sheet_files.drop(drawn_key(outline))
}

// The shape is about to be saved. A sheet can outlast its shape, if another tab folded it just as
// that was deleted.
pub fn drop_leftover(outline: Outline) {
  if collection.name_of(outline) is none and not vault.is_list_unavailable {
    sheet_files.drop(drawn_key(outline))
  }
}

task ask_before_leaving {
  run while sheet_files.has_unsaved or not @held.is_empty()

  await router.ask_before_leaving("Your folds haven't been saved. Leave anyway?")
}

// The shape's kept sheet, if it has one. Either way, any verdict is about to leave the mat.
pub fn take_out(target: Target) -> Session? {
  @are_folds_waiting = false
  (try kept_for(target)).resumed(target)
}

fn has_folds(target: Target) -> Bool { kept_for(target)?.fits(target) == true }

fn kept_for(target: Target) -> Sheet? {
  if not can_keep(target) { return none }
  if reading.stage == :taken_in {
    sheet_files.sheet(key_of(target))
  } else {
    sheet_of(try @held.get(key_of(target)))
  }
}

fn can_keep(target: Target) -> Bool {
  match target {
    :supplied(_) => true

    // If the list couldn't be read, a sheet shows that its shape is on it.
    :drawn(design, _) => collection.name_of(design.outline) is not none
      or (vault.is_list_unavailable and sheet_files.sheet(key_of(target)) is not none)
  }
}

// The shape that was last on the mat, in any tab.
pub fn last_on_mat() -> Target? { target_with(try vault.last_sheet_key, collection.all) }

// A shape with no kept sheet is noted as none, so looking through flat ones writes nothing.
pub action note_on_mat(target: Target) {
  restart if running

  await until reading.stage is :refused | :taken_in and not @is_catching_up
  if kept_for(target) is not none {
    vault.save_last_sheet_key(key_of(target))
  } else if vault.last_sheet_key is not none {
    vault.drop_last_sheet_key()
  }
}
