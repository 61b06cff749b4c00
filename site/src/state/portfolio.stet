// The sheets in this browser, and which of them this tab has open. Beginning a sheet never costs an
// earlier one.
import storage
import ../rules/change { Change }
import ../rules/entry { Entry }
import ../rules/sheet { Sheet }
import ../rules/versions
import ./shelf { shelf }
import ./sitting

// One spell of having a sheet open. The sheet's id changes during it if that turns out to be the
// other version, and `former_id` is then the one that it had just before.
pub data Visit { number: Int, former_id: Text? = none }

var latest_visit = Visit { number: 0 }

live stored = shelf(on.outside_change: sitting.see_outside_save(@open_entry?.sheet))
live chosen = storage.slot<Text>("open-sheet", "", area: :session)
live chosen_version = storage.slot<Text>("open-version", "", area: :session)

pub live is_loading = @stored.is_loading
pub live sheets = @stored.sheets
pub live unreadable_count = @stored.unreadable_count

pub live newest_first =
  @sheets.map((id, kept) => (-kept.entry.begun.ms(), id)).sorted().map(pair => pair.1)

live followed: Text? = versions.follow(@sheets, @chosen.value, @chosen_version.value)

pub live open_id: Text = @followed else (@newest_first.first() else "")
pub live open_entry = @sheets.get(@open_id)?.entry
pub live visit: Visit? = if @followed is none { none } else { @latest_visit }

// Any other sheet can be the open one's earlier try, for as long as it's kept.
pub live other_ids = @newest_first.filter(id => id != @open_id)
pub live earlier_id: Text? = @other_ids.first_where(id => id == @open_entry?.laid_over)
pub live earlier_entry = @sheets.get(@earlier_id else "")?.entry

// A tab that opens on the newest sheet stays on it, even once there's a newer one.
task stay_on_sheet {
  restart on @open_id, @sheets.get(@open_id)?.store_key

  open(@open_id)
}

task begin_sitting {
  restart on @visit?.number

  sitting.begin(@open_entry?.sheet)
}

pub fn open(id: Str) {
  store_key = copy (@sheets.get(id) else return).store_key
  if @followed != id {
    @latest_visit = Visit { number: @latest_visit.number + 1 }
  } else if @chosen.value != id {
    @latest_visit = Visit { ..@latest_visit, former_id: @chosen.value }
  }

  @chosen.set(id)
  @chosen_version.set(store_key)
}

pub fn add(title: Str, sheet: Sheet, laid_over: Text? = none) {
  open(@stored.put(Entry(title, Clock.now(), sheet, laid_over)))
}

pub fn remove(id: Str) { @stored.remove(id) }

pub fn rename(title: Str) { save(entry => entry.rename(title)) }

pub fn choose_earlier(id: Text?) { save(entry => entry.lay_over(id)) }

pub fn change(wanted: Change) {
  save(entry => entry.apply(wanted))
  sitting.see_own_change(@open_entry?.sheet)
}

fn save(make_change: fn(edit Entry)) {
  @chosen_version.set(@stored.save(copy @open_id, make_change) else return)
}
