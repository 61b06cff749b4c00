// A small sheet whose critique has been worked out by hand.
import json
import test_tabs { BrowserTab, css, open_tab, wait }
import time
import ./rules/entry { Entry }
import ./rules/helpers { backward, oval_at, rising, sheet_of, stems, through, upright }
import ./rules/ink { Span, Stroke }
import ./rules/matching { choice_at }
import ./rules/midline { Place }
import ./rules/sheet { Remark, Sheet }

// It's held to 90 degrees. Its spaces are 4, 4, 5.5 and 4 mm, with a word gap of 16.5 mm before the
// last. The second stem is drawn upward at 76 degrees, and the last is 1.8 mm short.
pub fn exercise() -> Sheet {
  sheet_of([
    (upright(1000), :stem),
    (through([(1300, 2400), (1500, 1600)]), :stem),
    (upright(1800), :stem),
    (upright(2350), :stem),
    (oval_at(4200), :oval),
    (through([(4800, 1780), (4800, 2400)]), :stem),
  ])
}

// Its departures are "14.0° too slanted", "1.8 mm too short" and "1.5 mm too wide".
pub fn first_try() -> Sheet {
  leaning = through([(1500, 1600), (1300, 2400)])
  var sheet =
    stems([upright(1000), leaning, upright(1800), upright(2350), rising(2750, 620), upright(3150)])
  sheet.add_remark(Remark { id: "heavy", span: Span.between(0, 0, 20), text: "Heavy" })
  sheet
}

// It puts the lean and the space right, and its fifth stroke is still 1 mm short.
pub fn second_try() -> List<Stroke> {
  [
    upright(1050), upright(1450), backward(upright(1850)), upright(2250), rising(2650, 700),
    upright(3050),
  ]
}

// Its spaces are 4, 6, 6 and 6 mm.
pub fn spread() -> Sheet { stems([1000, 1400, 2000, 2600, 3200].map(upright)) }

// The sheet, once the space at this place on its first line has been chosen.
pub fn matching_at(take sheet: Sheet, x: Int) -> Sheet {
  sheet.choose_space(choice_at(sheet, Place { line: 0, x }) else panic("no space is there"))
  sheet
}

// As the page keeps it today. It was begun an hour before a test's clock starts.
pub fn saved(sheet: Sheet, title: Str = "Exercise") -> Text {
  begun = time.parse("2027-03-01T08:00:00Z") else panic("that's a time")
  json.encode(Entry(title, begun, sheet, none))
}

pub fn tab_with(sheet: Sheet, step: Str) -> BrowserTab {
  tab = open_tab("/")
  tab.store_file("sheets/exercise", saved(sheet).bytes)
  wait(1s)
  tab.click("Sheets")
  tab.click("Open Exercise")
  tab.click(step)
  tab
}

pub fn choose_earlier(tab: BrowserTab, name: Str) {
  tab.click(css(".earlier-try"))
  tab.click(css("[role=menuitemradio] b", text: name))
}

// Exercise is open, and has a sheet called First as its earlier try.
pub fn tab_with_tries(earlier: Sheet, sheet: Sheet, step: Str) -> BrowserTab {
  tab = tab_with(sheet, step)
  tab.store_file("sheets/first", saved(earlier, title: "First").bytes)
  wait(1s)
  choose_earlier(tab, "First")
  tab
}
