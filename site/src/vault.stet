// All that's kept in the browser. package.stet lets no other file use its storage.
//
// A claim can't name the storage library's `set` or `remove`. So each use of those is a function of
// its own here, with nothing else in it, and the claims in app.stet say who may call that.
import storage
import ./design { Design }
import ./listings { Label }
import ./medals { Medal, Medals }
import ./outline { Outline }
import ./sheets { Sheet }

live medal_records = storage.records<Medal>("one-straight-snip-medals")
live shape_records = storage.records<Label>("one-straight-snip-shapes")

// A notice at every fold would get in the way of play.
live sheet_records = storage.records<Sheet>("one-straight-snip-sheets", shows_notice: false)
live mat_records = storage.records<Text>("one-straight-snip-mat", shows_notice: false)

// Earlier pages kept all the medals in one text, and put it aside if they couldn't read it.
live older = storage.slot("one-straight-snip", Medals {}, from_text: salvage)
live set_aside = storage.slot("one-straight-snip.unread", Medals {}, from_text: salvage)

pub live medals = @medal_records.all
pub live shapes = @shape_records.all
pub live sheets = @sheet_records.all
pub live last_sheet_key = @mat_records.all.get("last")
pub live older_medals = @older.value.joined(@set_aside.value)

// It's true for a moment after the page opens, and some records may be missing until then.
pub live is_loading = @medal_records.is_loading
  or @shape_records.is_loading
  or @sheet_records.is_loading
  or @mat_records.is_loading

fn salvage(text: Str) -> Medals? { Medals.salvaged(text) }

pub fn save_medal(key: Str, medal: Medal) { @medal_records.set(key, medal) }

// It takes a design, so only a shape that can be cut is saved.
pub fn save_shape(design: Design, label: Label) { @shape_records.set(design.outline.code(), label) }

pub fn delete_shape(outline: Outline) { @shape_records.remove(outline.code()) }

pub fn save_sheet(key: Str, sheet: Sheet) { @sheet_records.set(key, sheet) }
pub fn drop_sheet(key: Str) { @sheet_records.remove(key) }

pub fn save_last_sheet_key(key: Str) { @mat_records.set("last", key) }
pub fn drop_last_sheet_key() { @mat_records.remove("last") }
