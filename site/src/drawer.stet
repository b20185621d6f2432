// The unfinished sheets, which are kept in the browser.
import router
import ./attempt { Attempt }
import ./collection
import ./outline { Outline }
import ./reading
import ./session { Session }
import ./sheet_files
import ./sheets { Sheet, drawn_key, key_of, sheet_of, target_with }
import ./target { Target }
import ./vault

// Until the kept sheets have been taken in, each shape's latest change waits here.
var early = Map<Text, Session>()

// Whether a change that was made meanwhile is still waiting for the list of shapes to be read.
pub live is_catching_up = collection.is_saving or save_if_listed.running

pub fn resumed(target: Target) -> Session? { (try kept_for(target)).resumed(target) }

fn has_folds(target: Target) -> Bool { kept_for(target)?.fits(target) == true }

fn kept_for(target: Target) -> Sheet? {
  if not can_keep(target) { return none }
  if reading.stage == :taken_in {
    sheet_files.sheet(key_of(target))
  } else {
    sheet_of(try @early.get(key_of(target)))
  }
}

fn can_keep(target: Target) -> Bool {
  match target {
    :supplied(_) => true

    // If the list couldn't be read, a sheet shows that its shape is on it.
    :drawn(design, _) => collection.name_of(design.outline) is not none
      or (vault.is_list_unavailable and sheet_files.sheet(key_of(target)) is not none)
  }
}

// The sheets have been read, so the early changes can be dealt with. Returns whether there are kept
// folds to take the place of the sheet that's on the mat.
pub fn take_in(on_mat: Attempt) -> Bool {
  reading.note_sheets_taken_in()
  had_folds = has_folds(on_mat.target)
  for _, session in replace(edit @early, Map()) { write_early(session) }

  // Until the list was read, a drawn shape was laid out flat even if it had been folded here.
  had_folds or (on_mat.paper.folds.is_empty() and has_folds(on_mat.target))
}

fn write_early(session: Session) {
  // Only a shape with no kept folds gets these ones.
  claim before write_unless_changed(_) { has_folds(session.attempt.target) returned false }

  if not has_folds(session.attempt.target) { write_unless_changed(session) }
}

task ask_before_leaving {
  run while sheet_files.has_unsaved or not @early.is_empty()

  await router.ask_before_leaving("Your folds haven't been saved. Leave anyway?")
}

// The shape has been deleted.
pub fn forget(outline: Outline) {
  _ = @early.swap_remove(drawn_key(outline))
  sheet_files.drop(drawn_key(outline))
}

// The shape that was last on the mat, in any tab.
pub fn last_on_mat() -> Target? { target_with(try vault.last_sheet_key, collection.all) }

// A shape with no kept sheet is noted as none, so looking through flat ones writes nothing.
pub action note_on_mat(target: Target) {
  restart if running

  await until reading.stage is :refused | :taken_in and not @is_catching_up
  if kept_for(target) is not none {
    vault.save_last_sheet_key(key_of(target))
  } else if vault.last_sheet_key is not none {
    vault.drop_last_sheet_key()
  }
}

// The player has changed this sheet, so it replaces whatever was kept for its shape.
pub fn save(session: Session) {
  if session.attempt.target is :supplied(_) { put_away(session) } else { save_if_listed(session) }
  note_on_mat(session.attempt.target)
}

action save_if_listed(session: Session) {
  queue if running

  await until reading.stage != :loading and not collection.is_saving
  if can_keep(session.attempt.target) { put_away(session) }
}

fn put_away(session: Session) {
  if reading.stage == :taken_in {
    write(session)
  } else {
    @early[key_of(session.attempt.target)] = session
    sheet_files.retry_reading()
  }
}

// Help changes no fold, so it mustn't replace what another tab has done since.
pub fn note_help(session: Session) {
  sheet = sheet_of(session) else return
  if reading.stage != :taken_in or @is_catching_up {
    save(session)
  } else if kept_for(session.attempt.target)?.creases == sheet.creases {
    write_unless_changed(session)
    note_on_mat(session.attempt.target)
  }
}

fn write_unless_changed(session: Session) {
  // Only this shape's record is touched, and it gets just these folds.
  claim before sheet_files.save_unless_changed(saved_key, saved) {
    saved_key == key_of(session.attempt.target) and saved.is_of(session)
  }

  sheet = sheet_of(session) else return
  sheet_files.save_unless_changed(key_of(session.attempt.target), sheet)
}

fn write(session: Session) {
  // Only this shape's record is touched, and it gets just these folds.
  claim before sheet_files.save(saved_key, saved) {
    saved_key == key_of(session.attempt.target) and saved.is_of(session)
  }

  claim before sheet_files.drop(dropped_key) { dropped_key == key_of(session.attempt.target) }
  claim if sheet_of(session) is none {
    sheet_files.drop called
  } else {
    sheet_files.drop never called and sheet_files.save called
  }

  key = key_of(session.attempt.target)
  if sheet_of(session) is some(sheet) {
    sheet_files.save(key, sheet)
  } else {
    sheet_files.drop(key)
  }
}
