// Which spaces the critique counts.
import test_tabs { BrowserTab, css }
import ../fixtures { tab_with }
import ../rules/helpers { rising, sheet_of, stems, through, upright }
import ../rules/ink { Stroke }
import ../rules/sheet { GapMark, Part, Sheet }

with test_tabs

// The rhythm's gauge, and then the departures.
fn verdicts(tab: BrowserTab) -> List<Text> {
  tab.texts(css(".gauges section:last-child b")) + tab.texts(css("#departures b"))
}

fn joined(last_stem: Int, join: Stroke, part: Part? = :join) -> Sheet {
  parts = [1000, 1400, 1800, last_stem].map(x => (upright(x), some(Part.stem)))
  sheet_of(parts + [(join, part)])
}

fn sagging_or_wavering() -> Stroke {
  each(
    through([(1800, 1600), (2125, 2040), (2450, 1600)]),
    through([(1800, 2400), (2080, 1990), (2170, 2010), (2450, 1600)]),
  )
}

test "a space counts across a join that sags or wavers over the midline, and can be matched" {
  tab = tab_with(joined(2450, sagging_or_wavering()), "Critique")
  expect verdicts(tab) == ["2 of 3 good", "2.5 mm too wide"]
  tab.click("Label")
  for key in ["shift+p", "m"] { tab.press(key) }
  tab.click("Critique")
  expect tab.texts(css(".gauges section:last-child small")) == ["Matching 6.5 mm"]
}

test "it doesn't if that join is unlabelled, or a gap is marked there" {
  (join, is_marked) = (sagging_or_wavering(), each(true, false))
  var sheet = joined(2450, join, part: if is_marked { :join } else { none })
  if is_marked { sheet.mark_gap(GapMark { line: 0, x: 2125 }) }
  expect verdicts(tab_with(sheet, "Critique")) == ["2 of 2 good"]
}

test "a space as wide as a word gap counts if its sagging join connects the two sides" {
  end = each(2700, 2500)
  tab = tab_with(joined(2700, through([(1800, 1600), (2250, 2040), (end, 1600)])), "Critique")
  expect verdicts(tab)
    == if end == 2700 { ["2 of 3 good", "5.0 mm too wide"] } else { ["2 of 2 good"] }
}

test "a stem that stops short of the midline has no space beside it, and none across it" {
  height = each(390, 410)
  sheet = stems([upright(1000), upright(1300), rising(1600, height), upright(1900), upright(2200)])
  expect verdicts(tab_with(sheet, "Critique"))
    == if height == 390 {
      ["2 of 2 good", "4.1 mm too short"]
    } else {
      ["4 of 4 good", "3.9 mm too short"]
    }
}

test "one that's within 1 mm of another stem stops no space" {
  descender = through([(1450, 2400), (1450, 3400)])
  sheet = stems([upright(1000), upright(1400), upright(1800), descender])
  expect verdicts(tab_with(sheet, "Critique"))[0] == "2 of 2 good"
}
