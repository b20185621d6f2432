// The unfinished sheets, which are kept in the browser.
import ./session { Session }
import ./sheets { key_of, sheet_of }
import ./target { Target }
import ./vault

pub fn resumed(target: Target) -> Session? {
  (try vault.sheets.get(key_of(target))).resumed(target)
}

// The player has changed this sheet, so it replaces whatever was kept for its shape.
pub fn save(session: Session) {
  if session.attempt.target is :supplied(_) { write(session) }
}

// Help changes no fold, so it mustn't replace what another tab has done since.
pub fn note_help(session: Session) {
  sheet = sheet_of(session) else return
  if vault.sheets.get(key_of(session.attempt.target))?.creases == sheet.creases { save(session) }
}

fn write(session: Session) {
  key = key_of(session.attempt.target)
  if sheet_of(session) is some(sheet) {
    vault.save_sheet(key, sheet)
  } else {
    vault.drop_sheet(key)
  }
}
