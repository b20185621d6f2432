// How far the page has got with reading what's kept in the browser.
import ./vault

// The stages come in this order, though most pages skip `refused`.
pub type Stage =
  // It's a moment after the page opened, and any record may still be missing.
  | loading
  // The browser wouldn't read the sheets. Each change to one makes another try.
  | refused
  // The sheets have been read, and the changes that were held back are yet to be dealt with.
  | arrived
  // Only now may a change replace a kept sheet.
  | taken_in

var stage_of_sheets = Stage.loading

pub live stage = if vault.is_loading { Stage.loading } else { @stage_of_sheets }

// The sheets are read again whenever another tab changes one, which makes no difference here.
pub fn note_sheets_read(has_worked: Bool) {
  if @stage_of_sheets is :loading | :refused {
    @stage_of_sheets = if has_worked { :arrived } else { :refused }
  }
}

pub fn note_sheets_taken_in() { @stage_of_sheets = :taken_in }
