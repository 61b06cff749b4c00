// Says when two versions of a sheet have been kept, in every tab, until someone has read that.
import json { Json }
import storage
import widgets/toasts
import ./portfolio

data Told is Json { ids: List<Text> = [] }

live told = storage.slot("told-of-versions", Told {})
live ids = portfolio.sheets.keys().filter(id => portfolio.sheets[id].entry.is_other_version)
live untold = @ids.filter(id => not @told.value.ids.has(id)).sorted()

task tell {
  run while not @untold.is_empty()
  restart on @untold

  names = @untold.map(id => "“{portfolio.sheets[id].entry.name()}”").join(" and ")
  text =
    "Two tabs changed the same sheet, so both versions were kept. Look under Sheets for {names}."
  _ = await toasts.show_with_button(text, "OK", kind: :warning, duration: 0s)
  @told.set(Told { ids: @ids })
}
