// All the sheets in this browser. Beginning a sheet never costs an earlier one, and no save costs
// another tab its work.
import page
import storage
import ../rules/change { Change }
import ../rules/entry { Entry }
import ../rules/sheet { Sheet }
import ../rules/versions { Version }

// The open sheet as this tab last left it, and how often another tab has changed that.
var last_seen: Sheet? = none
var outside_changes = 0
var sheets_opened = 0

// The open sheet's id before and after it last turned out to be the other version.
pub var id_change: (Text, Text)? = none

// The keys of the versions that this tab has saved since all of its saves were last on disk.
var awaiting_disk = Set<Text>()

// The versions that this tab went by before its latest read or save.
var last_known = Map<Text, Entry>()

live store = storage.records<Entry>("sheets", on.outside_change: notice_outside_change())
live chosen = storage.slot<Text>("open-sheet", "", area: :session)
live chosen_version = storage.slot<Text>("open-version", "", area: :session)

live known = versions.known(@last_known, @store.all)

// The versions that have gone from storage, and may have been either replaced or deleted.
live missing_keys = @known.keys().filter(store_key => not @store.all.has(store_key))

pub live is_loading = @store.is_loading
pub live sheets = versions.listed(@known)
pub live unreadable_count = @store.unreadable.size

pub live newest_first =
  @sheets.map((id, kept) => (-kept.entry.begun.ms(), id)).sorted().map(pair => pair.1)

live followed: Text? = versions.follow(@sheets, @chosen.value, @chosen_version.value)

pub live open_id: Text = @followed else (@newest_first.first() else "")
pub live open_entry = @sheets.get(@open_id)?.entry

// Any other sheet can be the open one's earlier try, for as long as it's kept.
pub live other_ids = @newest_first.filter(id => id != @open_id)
pub live earlier_id: Text? = @other_ids.first_where(id => id == @open_entry?.laid_over)
pub live earlier_entry = @sheets.get(@earlier_id else "")?.entry

// This changes when another sheet is opened. Unlike the id, it stays the same when the open sheet
// turns out to be the other version.
pub live visit: Int? = if @followed is none { none } else { @sheets_opened }

// This changes when another sheet is opened, or another tab changes this one. A selection or an
// Undo from before then may no longer fit the sheet.
pub live sitting = "{@visit else -1} {@outside_changes}"

// A tab that opens on the newest sheet stays on it, even once there's a newer one.
task stay_on_sheet {
  restart on @open_id, @sheets.get(@open_id)?.store_key

  open(@open_id)
}

task remember_versions {
  restart on @known.keys()

  @last_known = @known
}

// A sheet that's missing has been deleted if storage holds nothing that this tab has yet to read.
// Mostly its next version comes within a moment, so there's no need to look.
task drop_deleted {
  run while not @missing_keys.is_empty()
  restart on @missing_keys

  var pause = 50ms
  loop {
    await sleep(pause)
    pause = pause * 2
    files = await Storage.files("sheets/") else continue
    read = Set.of((@store.all.keys() + @store.unreadable).map(store_key => "sheets/{store_key}"))
    if files.all(((name, _)) => read.has(name)) { forget(@missing_keys) }
  }
}

fn forget(store_keys: [Text]) {
  @last_known.retain((store_key, _) => not store_keys.has(store_key))
}

task look_at_sheet {
  restart on @visit

  @last_seen = @open_entry?.sheet
}

fn notice_outside_change() {
  if @open_entry?.sheet != @last_seen { @outside_changes += 1 }
  @last_seen = @open_entry?.sheet
}

pub fn open(id: Str) {
  store_key = copy (@sheets.get(id) else return).store_key
  if @followed != id {
    @sheets_opened += 1
  } else if @chosen.value != id {
    @id_change = (@chosen.value, id)
  }

  @chosen.set(id)
  @chosen_version.set(store_key)
}

pub fn add(title: Str, sheet: Sheet, laid_over: Text? = none) {
  open(put(Entry(title, Clock.now(), sheet, laid_over)))
}

pub fn remove(id: Str) {
  before = copy @sheets
  removed = before.get(id) else return

  // Its other versions are stored as sheets of their own first, or one would take its place.
  for other, kept in before {
    if other != id and kept.saved_id() == id { _ = put_successor(other, kept) }
  }

  store_keys = removed.keys(@store.all)
  for store_key in store_keys { @store.remove(store_key) }
  forget(store_keys)
}

pub fn rename(title: Str) { save(entry => entry.rename(title)) }

pub fn choose_earlier(id: Text?) { save(entry => entry.lay_over(id)) }

pub fn change(wanted: Change) {
  save(entry => entry.apply(wanted))
  @last_seen = @open_entry?.sheet
}

fn save(make_change: fn(edit Entry)) {
  id = copy @open_id
  var kept = copy (@sheets.get(id) else return)
  make_change(edit kept.entry)
  if kept.entry != @open_entry { @chosen_version.set(put_successor(id, kept)) }
}

fn put_successor(id: Str, take kept: Version) -> Text {
  earlier = copy kept.store_key
  store_key = put(kept.successor(id, @store.all))

  // While storage is full, the versions that wait for it mustn't pile up.
  if @awaiting_disk.swap_remove(earlier) { @store.remove(earlier) }
  store_key
}

// Returns its key, which is new, so that nothing is written over.
fn put(take entry: Entry) -> Text {
  store_key = page.uuid()
  @store.set(store_key, entry)
  @awaiting_disk.add(store_key)
  store_key
}

// A version stays on disk until its successor is there, since a full store may still remove one.
task remove_replaced {
  run while @store.is_saved and not @awaiting_disk.is_empty()

  for store_key in replace(edit @awaiting_disk, Set()) {
    for earlier in copy (@store.all.get(store_key)?.replaces else []) { @store.remove(earlier) }
  }
}
