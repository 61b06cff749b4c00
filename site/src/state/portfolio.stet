// All the sheets in this browser. Beginning a sheet never costs an earlier one.
import page
import storage
import ../rules/change { Change }
import ../rules/entry { Entry }
import ../rules/sheet { Sheet }

// The open sheet as this tab last left it, and how often another tab has changed that.
var last_seen: Sheet? = none
var outside_changes = 0

live store = storage.records<Entry>("sheets", on.outside_change: notice_outside_change())
live chosen = storage.slot<Text>("open-sheet", "", area: :session)

pub live is_loading = @store.is_loading
pub live entries = @store.all
pub live unreadable_count = @store.unreadable.size

pub live newest_first =
  @entries.map((id, entry) => (-entry.begun.ms(), id)).sorted().map(pair => pair.1)

pub live open_id: Text = if @entries.has(@chosen.value) {
  @chosen.value
} else {
  @newest_first.first() else ""
}

pub live open_entry = @entries.get(@open_id)

// This changes when another sheet is opened, or another tab changes this one. A selection or an
// Undo from before then may no longer fit the sheet.
pub live sitting = "{@open_id} {@outside_changes}"

// A tab that opens on the newest sheet stays on it, even once there's a newer one.
task stay_on_sheet {
  restart on @open_id

  if @open_id != "" { open(@open_id) }
  @last_seen = @open_entry?.sheet
}

fn notice_outside_change() {
  if @open_entry?.sheet != @last_seen { @outside_changes += 1 }
  @last_seen = @open_entry?.sheet
}

pub fn open(id: Str) { @chosen.set(id) }

pub fn add(title: Str, sheet: Sheet, laid_over: Text? = none) {
  id = page.uuid()
  @store.set(id, Entry(title, Clock.now(), sheet, laid_over))
  open(id)
}

pub fn remove(id: Str) { @store.remove(id) }

pub fn rename(title: Str) { @store.change(@open_id, entry => entry.rename(title)) }

pub fn change(wanted: Change) {
  @store.change(@open_id, entry => entry.apply(wanted))
  @last_seen = @open_entry?.sheet
}
