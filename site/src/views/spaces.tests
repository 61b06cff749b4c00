// Which spaces the critique counts.
import test_tabs { BrowserTab, css }
import ../fixtures { tab_with }
import ../rules/helpers { sheet_of, through, upright }
import ../rules/ink { Stroke }
import ../rules/sheet { GapMark, Part, Sheet }

with test_tabs

// The rhythm's gauge, and then the departures.
fn verdicts(tab: BrowserTab) -> List<Text> {
  tab.texts(css(".gauges section:last-child b")) + tab.texts(css("#departures b"))
}

fn joined(last_stem: Int, join: Stroke, part: Part? = :join) -> Sheet {
  stems = [1000, 1400, 1800, last_stem].map(x => (upright(x), some(Part.stem)))
  sheet_of(stems + [(join, part)])
}

fn sagging_or_wavering() -> Stroke {
  each(
    through([(1800, 1600), (2125, 2040), (2450, 1600)]),
    through([(1800, 2400), (2080, 1990), (2170, 2010), (2450, 1600)]),
  )
}

test "a space counts across a join that sags or wavers over the midline, and can be matched" {
  tab = tab_with(joined(2450, sagging_or_wavering()), "Critique")
  expect verdicts(tab) == ["2 of 3 good", "2.5 mm too wide"]
  tab.click("Label")
  for key in ["shift+p", "m"] { tab.press(key) }
  tab.click("Critique")
  expect tab.texts(css(".gauges section:last-child small")) == ["Matching 6.5 mm"]
}

test "it doesn't if that join is unlabelled, or a gap is marked there" {
  (join, is_marked) = (sagging_or_wavering(), each(true, false))
  var sheet = joined(2450, join, part: if is_marked { :join } else { none })
  if is_marked { sheet.mark_gap(GapMark { line: 0, x: 2125 }) }
  expect verdicts(tab_with(sheet, "Critique")) == ["2 of 2 good"]
}

test "a space as wide as a word gap counts if its sagging join connects the two sides" {
  end = each(2700, 2500)
  tab = tab_with(joined(2700, through([(1800, 1600), (2250, 2040), (end, 1600)])), "Critique")
  expect verdicts(tab)
    == if end == 2700 { ["2 of 3 good", "5.0 mm too wide"] } else { ["2 of 2 good"] }
}
