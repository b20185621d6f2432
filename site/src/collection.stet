// My shapes, which are kept in the browser.
import widgets/dialog
import ./design { Design }
import ./kept_sheets
import ./listings { label_for, listings_of }
import ./names { Name }
import ./outline { Outline }
import ./reading
import ./vault

pub live all = listings_of(vault.shapes)

// Whether a shape that's been saved or kept is still waiting to go on the list.
pub live is_saving = save.running or keep.running

pub fn name_of(outline: Outline) -> Name? { vault.shapes.get(outline.code())?.name }

// Until the list has been read, there's no telling whether the outline is on it.
pub action save(design: Design, name: Name) {
  queue if running

  await until reading.stage != :loading
  kept_sheets.drop_leftover(design.outline)
  vault.save_shape(design, label_for(design.outline, name, vault.shapes))
}

// It's the same, except that an outline that's listed keeps its name.
pub action keep(design: Design, name: Name) {
  queue if running

  await until reading.stage != :loading
  if name_of(design.outline) is none { save(design, name) }
}

pub action delete(outline: Outline, name: Name) {
  skip if running

  detail = "Any medal is kept, in case you draw this shape again."
  if await dialog.confirm(
    "Delete “{name}”?",
    detail: detail,
    accept: "Delete",
    is_destructive: true,
  ) {
    vault.delete_shape(outline)
    kept_sheets.forget(outline)
  }
}
