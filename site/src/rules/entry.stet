// A sheet as the portfolio keeps it. No other module can assign to its sheet, so the only way to
// edit one that's kept is by a Change.
import json { Json }
import ./change { Change, keeps_remarks, keeps_writing, takes_effect }
import ./sheet { Sheet }

pub type Entry {
  pub readonly title: Text,
  pub readonly begun: Moment,
  pub readonly sheet: Sheet,
  // The id of its earlier try, which may since have been deleted.
  pub readonly laid_over: Text? = none,
  // All of a sheet's versions have one id. Until it's saved again, that's the key that it's under.
  pub readonly id: Text? = none,
  pub readonly saves: Size = 0,
  // The keys of the versions that this was made from, if they may still be stored.
  pub readonly replaces: List<Text> = [],
  pub readonly is_other_version: Bool = false,
}
  claim every method except [apply] { @sheet == old @sheet }

pub Entry is Json { is_saved = true }

pub fn Entry.new(title: Str, begun: Moment, sheet: Sheet, laid_over: Text?) -> Entry {
  claim result.sheet == sheet

  Entry { title, begun, sheet, laid_over }
}

pub fn Entry.name(self) -> Text {
  if @title.is_blank() { "Untitled sheet" } else { @title.trim() }
}

pub fn Entry.rename(edit self, title: Str) { @title = title }

pub fn Entry.lay_over(edit self, id: Text?) { @laid_over = id }

pub fn Entry.call_other_version(edit self) {
  @title = "{@name()} (other version)"
  @is_other_version = true
}

pub fn Entry.succeed(edit self, id: Str, replaces: [Text]) {
  @id = id
  @replaces = replaces
  @saves += 1
}

pub fn Entry.apply(edit self, change: Change) {
  claim takes_effect(old @sheet, @sheet, change)
  claim keeps_writing(old @sheet, @sheet)
  claim keeps_remarks(old @sheet, @sheet, change)

  change.apply_to(edit @sheet)
}
