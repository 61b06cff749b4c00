// All the sheets in this browser. Beginning a sheet never costs an earlier one.
import page
import storage
import ../rules/change { Change }
import ../rules/entry { Entry }
import ../rules/sheet { Sheet }

var outside_changes = 0

live store = storage.records<Entry>("sheets", on.outside_change: @outside_changes += 1)
live chosen = storage.slot<Text>("open-sheet", "", area: :session)

pub live is_loading = @store.is_loading
pub live entries = @store.all

pub live newest_first =
  @entries.map((id, entry) => (-entry.begun.ms(), id)).sorted().map(pair => pair.1)

pub live open_id: Text = if @entries.has(@chosen.value) {
  @chosen.value
} else {
  @newest_first.first() else ""
}

pub live open_entry = @entries.get(@open_id)

// This changes when another sheet is opened, or another tab saves. A selection or an Undo from
// before then may no longer fit the sheet.
pub live sitting = "{@open_id} {@outside_changes}"

pub fn open(id: Str) { @chosen.set(id) }

pub fn add(title: Str, sheet: Sheet, laid_over: Text? = none) {
  id = page.uuid()
  @store.set(id, Entry(title, Clock.now(), sheet, laid_over))
  open(id)
}

pub fn remove(id: Str) { @store.remove(id) }

pub fn rename(title: Str) { @store.change(@open_id, entry => entry.rename(title)) }

pub fn change(wanted: Change) { @store.change(@open_id, entry => entry.apply(wanted)) }
