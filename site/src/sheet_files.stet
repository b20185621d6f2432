// The sheets' files as this tab knows them, and its queue of changes to them.
import ./reading
import ./sheets { Sheet }
import ./vault

data Change {
  // It's none if the file is to be dropped.
  sheet: Sheet?,
  number: Int,
  // What the file has, unless another tab has changed it.
  expected: Sheet?,
  // Whether it's given up if the file has anything else.
  gives_way: Bool,
  has_failed: Bool = false,
}

type Ending = written | gave_way | failed

// What's on disk, and this tab's latest change to each sheet if that isn't.
var stored = Map<Text, Sheet>()
var unsaved = Map<Text, Change>()
var changes_made = 0

pub live has_unsaved = not @unsaved.is_empty()

live other_tabs = vault.watch_sheets(on.outside_change: read_all())

task read_at_first { read_all() }

pub fn sheet(key: Str) -> Sheet? {
  if @unsaved.get(key) is some(change) { change.sheet } else { @stored.get(key) }
}

pub fn save(key: Str, take sheet: Sheet) { enqueue(key, sheet) }
pub fn drop(key: Str) { enqueue(key, none) }

// It gives way to any change that this tab hasn't heard of.
pub fn save_unless_changed(key: Str, take sheet: Sheet) { enqueue(key, sheet, gives_way: true) }

pub fn retry_reading() {
  if not read_all.running { read_all() }
}

action enqueue(key: Text, sheet: Sheet?, gives_way: Bool = false) {
  overlap if running

  @changes_made += 1
  number = @changes_made
  @unsaved[key] = Change { sheet, number, expected: @stored.get(key), gives_way }
  await vault.in_turn(() => await take_turn(key, number))
}

// This tab may change the sheet again while a change waits for its turn, or while it's being
// written. Then `unsaved` holds that later change, which has a turn of its own.
fn take_turn(key: Str, number: Int) {
  // It makes one try, at this sheet's own file.
  claim never uses Storage.set except [Storage.set_file]
  claim vault.write_sheet.calls.size <= 1
  claim before vault.write_sheet(written_key, _) { written_key == key }

  change = latest_change(key, number) else return
  ending = await try_to_write(key, change)
  if ending == :written { note_written(key, change.sheet) }
  if latest_change(key, number) is none { return }
  if ending == :failed { @unsaved[key].has_failed = true } else { _ = @unsaved.swap_remove(key) }
}

// The change that has this number, if it's still the latest to its sheet.
fn latest_change(key: Str, number: Int) -> Change? {
  change = try @unsaved.get(key)
  if change.number == number { change } else { none }
}

fn try_to_write(key: Str, change: Change) -> Ending {
  if change.gives_way and not await vault.is_on_disk(key, change.expected) { return :gave_way }
  if await vault.write_sheet(key, change.sheet) { :written } else { :failed }
}

fn note_written(key: Str, written: Sheet?) {
  if written is some(sheet) { @stored[key] = sheet } else { _ = @stored.swap_remove(key) }
  if edit @unsaved.get(key) is some(waiting) { waiting.expected = written }

  // What's being read is from before this.
  if read_all.running { read_all() }
}

action read_all() {
  restart if running

  found = await vault.read_sheets() else {
    reading.note_sheets_read(false)
    return
  }

  // A change that failed gives way to what another tab has saved since.
  earlier = replace(edit @stored, copy found)
  @unsaved.retain((key, change) => not change.has_failed or found.get(key) == earlier.get(key))
  reading.note_sheets_read(true)
}
