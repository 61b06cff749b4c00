// What the calligrapher has typed, and has yet to pin or save. It waits for her in this browser.
import json { Json }
import storage
import ./portfolio

// `rewordings` are by their remarks' ids.
data Typing is Json { remark: Text = "", rewordings: Map<Text, Text> = Map() }

live by_sheet = storage.slot("unfinished", Map<Text, Typing>())
live typing: Typing = @by_sheet.value.get(portfolio.open_id) else Typing {}

pub live remark: Text = @typing.remark
pub live rewordings: Map<Text, Text> = @typing.rewordings

// Both tabs showed what had been typed before their versions parted, so both versions keep it.
task carry_typing {
  restart on portfolio.visit?.former_id

  (before, after) = (portfolio.visit?.former_id else return, portfolio.open_id)
  if not @by_sheet.value.has(after) and @by_sheet.value.get(before) is some(typed) { keep(typed) }
}

pub fn set_remark(text: Str) { keep(Typing { ..@typing, remark: text }) }

pub fn set_rewording(id: Str, text: Str) {
  var next = copy @typing
  next.rewordings[id] = text
  keep(next)
}

pub fn end_rewording(id: Str) {
  var next = copy @typing
  next.rewordings.swap_remove(id)
  keep(next)
}

fn keep(next: Typing) {
  sheet_id = copy portfolio.open_id
  @by_sheet.change(all => all[sheet_id] = next)
}

pub fn forget(sheet_id: Str) {
  @by_sheet.change(all => all.retain((id, _) => id != sheet_id))
}
