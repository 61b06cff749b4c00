// How tabs share a sheet without a lock. What's stored under a key never changes: a save stores the
// sheet under a new key, and replaces just the versions that it was made from. So tabs that take
// turns leave one version, and two that each save from the same one leave two, which are both
// listed.
import ./entry { Entry }

pub data Version { store_key: Text, entry: Entry }

// The id that it was saved with, which its other versions have too.
pub fn Version.saved_id(self) -> Text { @entry.id else @store_key }

// Its own key, and those of the versions that it has replaced which are still stored.
pub fn Version.keys(self, stored: Map<Text, Entry>) -> List<Text> {
  [copy @store_key] + @entry.replaces.filter(earlier => stored.has(earlier))
}

// What to store under a new key, in this version's place. `id` is the one that it's listed under.
pub fn Version.successor(take self, id: Str, stored: Map<Text, Entry>) -> Entry {
  claim result.sheet == old @entry.sheet

  // It takes the place of no version that it wasn't made from.
  claim every earlier in result.replaces {
    earlier == old @store_key or (old @entry.replaces).has(earlier)
  }

  replaces = @keys(stored)
  @entry.succeed(id, replaces)
  @entry
}

spec fn is_replaced(store_key: Str, stored: Map<Text, Entry>) -> Bool {
  stored.any((_, later) => later.replaces.has(store_key))
}

fn latest_keys(stored: Map<Text, Entry>) -> List<Text> {
  claim result == stored.keys().filter(store_key => not is_replaced(store_key, stored))

  replaced = Set.of(stored.values().flat_map(entry => entry.replaces))
  prove every store_key in stored.keys() {
    replaced.has(store_key) == is_replaced(store_key, stored)
  }

  stored.keys().filter(store_key => not replaced.has(store_key))
}

// The sheets by id, from what's stored by key. Of several versions of one sheet, that with the most
// saves keeps its id and its title, so working on it doesn't lose it them. Any other is listed as
// a sheet of its own, and is stored as one at its next save.
pub fn listed(stored: Map<Text, Entry>) -> Map<Text, Version> {
  // Whatever is stored is listed with its writing and its marks, unless a later version has them.
  claim every store_key, entry in stored {
    is_replaced(store_key, stored) or any _, version in result {
      version.store_key == store_key and version.entry.sheet == entry.sheet
    }
  }

  // Nothing else is, so tabs that take turns get no copy.
  claim result.size == stored.keys().count(store_key => not is_replaced(store_key, stored))

  ranked = latest_keys(stored).sorted_by(key => (-stored[key].saves, copy key))
  prove every store_key, _ in stored { is_replaced(store_key, stored) or ranked.has(store_key) }
  var versions = Map<Text, Version>()
  for rank, store_key in ranked {
    invariant versions.size == rank
    invariant every earlier in ranked[..rank] {
      any _, version in versions {
        version.store_key == earlier and version.entry.sheet == stored[earlier].sheet
      }
    }

    var version = Version { store_key, entry: stored[store_key] }
    var id = version.saved_id()
    if versions.has(id) {
      id = other_id(store_key)
      while versions.has(id) { id = other_id(id) }
      version.entry.call_other_version()
    }

    versions[id] = version
  }

  versions
}

// What a tab goes by, once it has read storage again. It reads only the keys that it has heard of,
// so it can find a version gone before it hears of the one that took its place. A sheet's version
// is kept until a later one has been read, since its absence alone doesn't show that it's deleted.
pub fn known(before: Map<Text, Entry>, take read: Map<Text, Entry>) -> Map<Text, Entry> {
  claim every store_key, entry in old read { result.get(store_key) == entry }

  for id, version in listed(before) {
    is_in_sight = read.has(version.store_key)
      or read.any((_, later) => later.id == id and later.saves > version.entry.saves)
    if not is_in_sight { read[version.store_key] = before[version.store_key] }
  }

  read
}

// Every tab works out the same one.
fn other_id(store_key: Str) -> Text { "{store_key}-other" }

// The id now of the sheet that a tab last showed. It stays with that very version, even if that has
// turned out to be the other one, and then with what another tab has made of it.
pub fn follow(versions: Map<Text, Version>, id: Str, store_key: Str) -> Text? {
  for now, version in versions {
    if version.store_key == store_key { return now }
  }

  if versions.has(other_id(store_key)) { return other_id(store_key) }
  if versions.has(id) { return id }

  // A tab that hadn't yet heard that it was the other version saved it under its old id.
  versions.keys().first_where(now => versions[now].entry.replaces.has(store_key))
}
