// Every call to the browser's storage. package.stet lets no other file make one. Nothing here
// decides what's saved, or when.
//
// A claim can't name the storage library's `set` or `remove`. So each use of those is a function of
// its own here, with nothing else in it, and the claims in app.stet say who may call that.
import browser
import json
import storage
import ./design { Design }
import ./legacy { LegacyMedals }
import ./listings { Label }
import ./medals { Medal }
import ./outline { Outline }
import ./sheets { Sheet }

live medal_records = storage.records<Medal>("one-straight-snip-medals")
live shape_records = storage.records<Label>("one-straight-snip-shapes")

// A notice at every fold would get in the way of play.
live mat_records = storage.records<Text>("one-straight-snip-mat", shows_notice: false)

// Earlier pages kept all the medals in one text, and put it aside if they couldn't read it.
live legacy_slot = storage.slot("one-straight-snip", LegacyMedals {}, from_text: salvage)
live unread_slot = storage.slot("one-straight-snip.unread", LegacyMedals {}, from_text: salvage)

pub live medals = @medal_records.all
pub live shapes = @shape_records.all
pub live is_list_unavailable = @shape_records.is_unavailable
pub live last_sheet_key = @mat_records.all.get("last")
pub live legacy_medals = @legacy_slot.value.joined(@unread_slot.value)

// It leaves out the sheets. `reading.stage` covers everything.
pub live is_loading =
  @medal_records.is_loading or @shape_records.is_loading or @mat_records.is_loading

fn salvage(text: Str) -> LegacyMedals? { LegacyMedals.salvaged(text) }

pub fn save_medal(key: Str, medal: Medal) { @medal_records.set(key, medal) }

// It takes a design, so only a shape that can be cut is saved.
pub fn save_shape(design: Design, label: Label) { @shape_records.set(design.outline.code(), label) }

pub fn delete_shape(outline: Outline) { @shape_records.remove(outline.code()) }

pub fn save_last_sheet_key(key: Str) { @mat_records.set("last", key) }
pub fn drop_last_sheet_key() { @mat_records.remove("last") }

// The sheets are files like any other record, but aren't left to the library. It tries a failed
// save again, by when another tab may have saved later folds. So `sheet_files` queues them itself,
// and package.stet lets no other file read or write one.
const sheet_folder = "one-straight-snip-sheets/"

pub helper watch_sheets(on.outside_change) {
  live files = storage.watch(sheet_folder, on.outside_change: on.outside_change())
}

// It's none if the browser refuses. A damaged sheet is left out.
pub fn read_sheets() -> Map<Text, Sheet>? {
  files = try await Storage.files(sheet_folder)
  var found = Map<Text, Sheet>()
  for (path, file) in files {
    if await sheet_in(file) is some(sheet) { found[path[sheet_folder.size..]] = sheet }
  }

  found
}

pub fn is_on_disk(key: Str, sheet: Sheet?) -> Bool {
  match await Storage.get_file(sheet_folder + key) {
    :found(file) => await sheet_in(file) == sheet
    :missing => sheet is none
    :failed(_) => false
  }
}

// With no sheet, it drops the file. Returns whether that worked.
pub fn write_sheet(key: Str, sheet: Sheet?) -> Bool {
  // It makes one try, at this sheet's own file.
  claim never uses Storage.set except [Storage.set_file]
  claim Storage.set_file.calls.size <= 1
  claim before Storage.set_file(path, _) { path == sheet_folder + key }

  file = sheet.map(kept => Files.from_bytes("", "", json.encode(kept)))
  await Storage.set_file(sheet_folder + key, file)
}

// Every tab's changes wait in one line, so however slow storage is, the latest lands last. A page
// that's served by plain HTTP has no locks, and nor has one that's refused storage.
pub fn in_turn(work: fn()) {
  _ = await window.navigator.locks.request(sheet_folder, _ => await work()) catch _ {
    await work()
    none
  }
}

fn sheet_in(file: File) -> Sheet? { json.try_decode<Sheet>(try await Files.read_text(file)) }
