// The unfinished sheets, which are kept in the browser.
import ./collection
import ./session { Session }
import ./sheets { Sheet, key_of, sheet_of, target_with }
import ./target { Target }
import ./vault

// It's true once the records have been read, and every save that waited for them has been made.
pub live is_ready = collection.is_ready and not save_if_listed.running

pub fn resumed(target: Target) -> Session? { (try kept_for(target)).resumed(target) }

pub fn kept_for(target: Target) -> Sheet? {
  if can_keep(target) { vault.sheet(key_of(target)) } else { none }
}

fn can_keep(target: Target) -> Bool {
  match target {
    :supplied(_) => true
    :drawn(design, _) => collection.name_of(design.outline) is not none
  }
}

// The shape that was last on the mat, in any tab.
pub fn last_on_mat() -> Target? { target_with(try vault.last_sheet_key, collection.all) }

// A shape with no kept sheet is noted as none, so looking through flat ones writes nothing.
pub action note_on_mat(target: Target) {
  restart if running

  await until @is_ready
  if kept_for(target) is not none {
    vault.save_last_sheet_key(key_of(target))
  } else if vault.last_sheet_key is not none {
    vault.drop_last_sheet_key()
  }
}

// The player has changed this sheet, so it replaces whatever was kept for its shape.
pub fn save(session: Session) {
  if session.attempt.target is :supplied(_) { write(session) } else { save_if_listed(session) }
  note_on_mat(session.attempt.target)
}

action save_if_listed(session: Session) {
  queue if running

  await until collection.is_ready
  if can_keep(session.attempt.target) { write(session) }
}

// Help changes no fold, so it mustn't replace what another tab has done since.
pub fn note_help(session: Session) {
  sheet = sheet_of(session) else return
  if not @is_ready or kept_for(session.attempt.target)?.creases == sheet.creases { save(session) }
}

fn write(session: Session) {
  // Only this shape's record is touched, and it gets just these folds.
  claim before vault.save_sheet(saved_key, saved) {
    saved_key == key_of(session.attempt.target) and saved.is_of(session)
  }

  claim before vault.drop_sheet(dropped_key) { dropped_key == key_of(session.attempt.target) }
  claim if sheet_of(session) is none {
    vault.drop_sheet called
  } else {
    vault.drop_sheet never called and vault.save_sheet called
  }

  key = key_of(session.attempt.target)
  if sheet_of(session) is some(sheet) {
    vault.save_sheet(key, sheet)
  } else {
    vault.drop_sheet(key)
  }
}
