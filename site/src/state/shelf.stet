// Stores the versions of the sheets, and clears away those that have been replaced or deleted. No
// save costs another tab its work, for the reasons that rules/versions.stet gives.
import page
import storage
import ../rules/entry { Entry }
import ../rules/versions { Version }

// `on.outside_change` runs once what another tab has saved is in `sheets`.
pub helper shelf(on.outside_change) {
  live store = storage.records<Entry>("sheets", on.outside_change: on.outside_change())

  pub live is_loading = @store.is_loading
  pub live unreadable_count = @store.unreadable.size

  // Reading. `last_known` has the versions that this tab went by before its latest read or save.
  var last_known = Map<Text, Entry>()
  live known = versions.known(@last_known, @store.all)
  pub live sheets = versions.listed(@known)

  task remember_versions {
    restart on @known.keys()

    @last_known = @known
  }

  // The versions that have gone from storage, and may have been either replaced or deleted.
  live missing_keys = @known.keys().filter(store_key => not @store.all.has(store_key))

  // A sheet that's missing has been deleted if storage holds nothing that this tab has yet to read.
  // Mostly its next version comes within a moment, so there's no need to look.
  task drop_deleted {
    run while not @missing_keys.is_empty()
    restart on @missing_keys

    var pause = 50ms
    loop {
      await sleep(pause)
      pause = pause * 2
      files = await Storage.files("sheets/") else continue
      read = Set.of((@store.all.keys() + @store.unreadable).map(store_key => "sheets/{store_key}"))
      if files.all(((name, _)) => read.has(name)) { forget(@missing_keys) }
    }
  }

  fn forget(store_keys: [Text]) {
    @last_known.retain((store_key, _) => not store_keys.has(store_key))
  }

  // Saving. These are the keys that this tab has saved since all of its saves were last on disk.
  var awaiting_disk = Set<Text>()

  // Returns its key, which is new, so that nothing is written over.
  pub fn put(take entry: Entry) -> Text {
    store_key = page.uuid()
    @store.set(store_key, entry)
    @awaiting_disk.add(store_key)
    store_key
  }

  // Returns the key of the sheet's new version, or none if the change left it as it was.
  pub fn save(id: Str, make_change: fn(edit Entry)) -> Text? {
    var kept = copy (try @sheets.get(id))
    make_change(edit kept.entry)
    if kept.entry == @sheets.get(id)?.entry { none } else { put_successor(id, kept) }
  }

  fn put_successor(id: Str, take kept: Version) -> Text {
    earlier = copy kept.store_key
    store_key = put(kept.successor(id, @store.all))

    // While storage is full, the versions that wait for it mustn't pile up.
    if @awaiting_disk.swap_remove(earlier) { @store.remove(earlier) }
    store_key
  }

  // A version stays on disk until its successor is there, since a full store may still remove one.
  task remove_replaced {
    run while @store.is_saved and not @awaiting_disk.is_empty()

    for store_key in replace(edit @awaiting_disk, Set()) {
      for earlier in copy (@store.all.get(store_key)?.replaces else []) { @store.remove(earlier) }
    }
  }

  pub fn remove(id: Str) {
    before = copy @sheets
    removed = before.get(id) else return

    // Its other versions are stored as sheets of their own first, or one would take its place.
    for other, kept in before {
      if other != id and kept.saved_id() == id { _ = put_successor(other, kept) }
    }

    store_keys = removed.keys(@store.all)
    for store_key in store_keys { @store.remove(store_key) }
    forget(store_keys)
  }
}
