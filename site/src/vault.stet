// All that's kept in the browser. package.stet lets no other file use its storage.
//
// A claim can't name the storage library's `set` or `remove`. So each use of those is a function of
// its own here, with nothing else in it, and the claims in app.stet say who may call that.
import browser
import json
import storage
import ./design { Design }
import ./listings { Label }
import ./medals { Medal, Medals }
import ./outline { Outline }
import ./reading
import ./sheets { Sheet }

live medal_records = storage.records<Medal>("one-straight-snip-medals")
live shape_records = storage.records<Label>("one-straight-snip-shapes")

// A notice at every fold would get in the way of play.
live mat_records = storage.records<Text>("one-straight-snip-mat", shows_notice: false)

// Earlier pages kept all the medals in one text, and put it aside if they couldn't read it.
live older = storage.slot("one-straight-snip", Medals {}, from_text: salvage)
live set_aside = storage.slot("one-straight-snip.unread", Medals {}, from_text: salvage)

pub live medals = @medal_records.all
pub live shapes = @shape_records.all
pub live is_list_unavailable = @shape_records.is_unavailable
pub live last_sheet_key = @mat_records.all.get("last")
pub live older_medals = @older.value.joined(@set_aside.value)

// It leaves out the sheets. `reading.stage` covers everything.
pub live is_loading =
  @medal_records.is_loading or @shape_records.is_loading or @mat_records.is_loading

fn salvage(text: Str) -> Medals? { Medals.salvaged(text) }

pub fn save_medal(key: Str, medal: Medal) { @medal_records.set(key, medal) }

// It takes a design, so only a shape that can be cut is saved.
pub fn save_shape(design: Design, label: Label) { @shape_records.set(design.outline.code(), label) }

pub fn delete_shape(outline: Outline) { @shape_records.remove(outline.code()) }

pub fn save_last_sheet_key(key: Str) { @mat_records.set("last", key) }
pub fn drop_last_sheet_key() { @mat_records.remove("last") }

// The sheets are files like any other record, but aren't left to the library. It tries a failed
// save again, by when another tab may have saved later folds.
const sheet_folder = "one-straight-snip-sheets/"

data Change {
  // It's none if the record is to be dropped.
  sheet: Sheet?,
  number: Int,
  // What the record has, unless another tab has changed it.
  expected: Sheet?,
  has_failed: Bool = false,
}

// What's on disk, and this tab's latest change to each sheet if that isn't.
var stored = Map<Text, Sheet>()
var unsaved = Map<Text, Change>()
var changes_made = 0

live other_tabs = storage.watch(sheet_folder, on.outside_change: read_sheets())

task read_at_first { read_sheets() }

pub live has_unsaved_sheets = not @unsaved.is_empty()

pub fn sheet(key: Str) -> Sheet? {
  if @unsaved.get(key) is some(change) { change.sheet } else { @stored.get(key) }
}

pub fn save_sheet(key: Str, take sheet: Sheet) { change_sheet(key, sheet) }
pub fn drop_sheet(key: Str) { change_sheet(key, none) }

// It's for folds that aren't new, and gives way to any change that this tab hasn't heard of.
pub fn save_older_sheet(key: Str, take sheet: Sheet) { change_sheet(key, sheet, gives_way: true) }

pub fn retry_reading_sheets() {
  if not read_sheets.running { read_sheets() }
}

action change_sheet(key: Text, sheet: Sheet?, gives_way: Bool = false) {
  overlap if running

  @changes_made += 1
  number = @changes_made
  @unsaved[key] = Change { sheet, number, expected: @stored.get(key) }
  await in_turn(() => await write_sheet(key, number, gives_way))
}

// Every tab's changes wait in one line, so however slow storage is, the latest lands last. A page
// that's served by plain HTTP has no locks, and nor has one that's refused storage.
fn in_turn(work: fn()) {
  _ = await window.navigator.locks.request(sheet_folder, _ => await work()) catch _ {
    await work()
    none
  }
}

fn write_sheet(key: Str, number: Int, gives_way: Bool) {
  // It makes one try, at this sheet's own file.
  claim never uses Storage.set except [Storage.set_file]
  claim Storage.set_file.calls.size <= 1
  claim before Storage.set_file(path, _) { path == sheet_folder + key }

  change = unsaved_change(key, number) else return
  if gives_way and not await is_on_disk(key, change.expected) {
    if unsaved_change(key, number) is not none { _ = @unsaved.swap_remove(key) }
    return
  }

  file = change.sheet.map(sheet => Files.from_bytes("", "", json.encode(sheet)))
  if not await Storage.set_file(sheet_folder + key, file) {
    if unsaved_change(key, number) is not none { @unsaved[key].has_failed = true }
    return
  }

  if change.sheet is some(sheet) { @stored[key] = sheet } else { _ = @stored.swap_remove(key) }
  if unsaved_change(key, number) is not none { _ = @unsaved.swap_remove(key) }
  if edit @unsaved.get(key) is some(later) { later.expected = change.sheet }

  // What's being read is from before this.
  if read_sheets.running { read_sheets() }
}

// It's none once this tab has made a later change to that sheet.
fn unsaved_change(key: Str, number: Int) -> Change? {
  change = try @unsaved.get(key)
  if change.number == number { change } else { none }
}

fn is_on_disk(key: Str, sheet: Sheet?) -> Bool {
  match await Storage.get_file(sheet_folder + key) {
    :found(file) => await sheet_in(file) == sheet
    :missing => sheet is none
    :failed(_) => false
  }
}

action read_sheets() {
  restart if running

  files = await Storage.files(sheet_folder) else {
    reading.note_sheets_read(false)
    return
  }

  var found = Map<Text, Sheet>()
  for (path, file) in files {
    if await sheet_in(file) is some(sheet) { found[path[sheet_folder.size..]] = sheet }
  }

  // A change that failed gives way to what another tab has saved since.
  earlier = replace(edit @stored, copy found)
  @unsaved.retain((key, change) => not change.has_failed or found.get(key) == earlier.get(key))
  reading.note_sheets_read(true)
}

fn sheet_in(file: File) -> Sheet? { json.try_decode<Sheet>(try await Files.read_text(file)) }
