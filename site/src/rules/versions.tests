// Tabs on one store, each of which saves and hears of the others' saves whenever it happens to.
import ./helpers { sheet_of, upright }
import ./ink { Span }
import ./sheet { Remark }

// `heard` is the store as it last read it, and `unsaved` has none for a key that's to be removed.
data Tab {
  heard: Map<Text, Entry>,
  unsaved: Map<Text, Entry?> = Map(),
  last_known: Map<Text, Entry> = Map(),
  id: Text = "first",
  store_key: Text = "first",
}

fn with_changes(take stored: Map<Text, Entry>, changes: Map<Text, Entry?>) -> Map<Text, Entry> {
  for store_key, change in changes {
    if change is some(entry) { stored[store_key] = entry } else { stored.swap_remove(store_key) }
  }

  stored
}

fn Tab.sheets(edit self) -> Map<Text, Version> {
  @last_known = known(@last_known, with_changes(@heard, @unsaved))
  listed(@last_known)
}

fn Tab.look(edit self) -> Version {
  versions = @sheets()
  @id = follow(versions, @id, @store_key) else versions.keys()[0]
  @store_key = versions[@id].store_key
  versions[@id]
}

fn Tab.pin(edit self, new_key: Str) {
  var version = @look()
  version.entry.apply(:add_remark(Remark { id: new_key, span: Span.between(0, 0, 3), text: "" }))
  @unsaved[new_key] = version.successor(@id, with_changes(@heard, @unsaved))
  if @unsaved.has(@store_key) { @unsaved[@store_key] = none }
  @store_key = new_key
}

fn Tab.save(edit self, edit stored: Map<Text, Entry>) {
  stored = with_changes(stored, @unsaved)
  @heard = with_changes(@heard, @unsaved)
  replaced = @unsaved.values().flat_map(entry => entry?.replaces else [])
  @unsaved = Map.of(replaced, store_key => (store_key, none))
}

fn first_stored() -> Map<Text, Entry> {
  entry = Entry("Exercise", Clock.now(), sheet_of([(upright(1000), :stem)]), none)
  Map.of([entry], only => ("first", only))
}

fn remark_ids(version: Version) -> List<Text> {
  version.entry.sheet.marks.remarks.map(remark => remark.id)
}

type Which = Int where 0 <= it < 3
type Event = pin(key_order: u8) | save | hear

test "in any order of saving and hearing, every remark is kept, and no tab loses its own" (
  events: List<(Which, Event)>,
) {
  var stored = first_stored()
  var tabs = List.filled(3, Tab { heard: stored }), pinned = List<Text>()
  for i, (which, event) in events {
    edit tab = tabs[which]
    before = tab.look()
    match event {
      :pin(key_order) => {
        pinned.push("{key_order} {i}")
        tab.pin("{key_order} {i}")
      }
      :save => tab.save(edit stored)
      :hear => tab.heard = stored
    }

    if tab.unsaved.any((_, entry) => entry is not none) {
      expect remark_ids(tab.look()).starts_with(remark_ids(before))
    }
  }

  for edit tab in tabs { tab.save(edit stored) }
  kept = listed(stored).values()
  expect Set.of(kept.flat_map(remark_ids)) == Set.of(pinned)
  expect kept.count(version => version.entry.title == "Exercise") == 1
  expect kept.count(version => version.entry.title.ends_with(" (other version)")) == kept.size - 1

  // None is only an earlier state of another.
  for one in kept {
    expect kept.count(other => remark_ids(other).starts_with(remark_ids(one))) == 1
  }
}

// A tab that only shows a sheet. It reads just the keys that a save touched, and maybe much later.
data Onlooker { tab: Tab, news: List<List<Text>> = [] }

fn Onlooker.read_next(edit self, stored: Map<Text, Entry>) {
  if @news.is_empty() { return }
  touched = Map.of(@news.remove(0), store_key => (store_key, stored.get(store_key)))
  @tab.heard = with_changes(@tab.heard, touched)
}

// A sheet, its other version, and a different sheet.
fn three_stored() -> Map<Text, Entry> {
  var stored = first_stored()
  for new_key in ["one", "other"] {
    var tab = Tab { heard: first_stored() }
    tab.pin(new_key)
    for _ in 0..2 { tab.save(edit stored) }
  }

  stored["apart"] = Entry("Apart", Clock.now(), sheet_of([(upright(2000), :stem)]), none)
  stored
}

type Turn = pin | save | read

test "however late a tab reads another's saves, it lists the same sheets and stays on its own" (
  turns: List<Turn>,
) {
  var stored = three_stored()
  ids = Set.of(listed(stored).keys())
  id = each("first", "other-other", "apart")
  var changing = Tab { heard: stored, id, store_key: listed(stored)[id].store_key }
  var onlooker = Onlooker { tab: changing }
  for i, turn in turns + [:save, :save] + List.filled(turns.size + 2, Turn.read) {
    before = onlooker.tab.look()
    match turn {
      :pin => changing.pin("{i}")
      :save => {
        onlooker.news.push(changing.unsaved.keys())
        changing.save(edit stored)
      }
      :read => onlooker.read_next(stored)
    }

    expect remark_ids(onlooker.tab.look()).starts_with(remark_ids(before))
    expect onlooker.tab.id == id and Set.of(onlooker.tab.sheets().keys()) == ids
  }

  expect onlooker.tab.look() == changing.look()
}

test "a tab follows the other version when one that hasn't heard of the parting saves it" {
  var stored = three_stored()
  var unaware = Tab { heard: copy stored, store_key: "other" }
  unaware.heard.swap_remove("one")
  unaware.pin("next")
  for _ in 0..2 { unaware.save(edit stored) }
  versions = listed(stored)
  expect versions.get(follow(versions, "other-other", "other") else "")?.store_key == "next"
}
