// Decides when a selection or an Undo has gone stale. Each belongs to one sitting, which lasts
// until another sheet is opened or another tab changes this one.
import ../rules/sheet { Sheet }

pub var number = 0

// The open sheet as this tab last left it.
var last_seen: Sheet? = none

pub fn begin(sheet: Sheet?) {
  @number += 1
  @last_seen = sheet
}

pub fn see_own_change(sheet: Sheet?) { @last_seen = sheet }

// The other tab may have saved another sheet, or only retitled this one.
pub fn see_outside_save(sheet: Sheet?) {
  if sheet != @last_seen { @number += 1 }
  @last_seen = sheet
}
