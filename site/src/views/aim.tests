import test_tabs { BrowserTab, css, open_tab, wait }
import ../fixtures { tab_with }
import ../rules/helpers { sheet_of, through }

with test_tabs

// Its one stem is selected. The waist line is at 1600, and the baseline at 2400.
fn tab_with_stem(top: Int, foot: Int) -> BrowserTab {
  tab = tab_with(sheet_of([(through([(1000, top), (1000, foot)]), :stem)]), "Label")
  tab.press("n")
  tab
}

fn faults(tab: BrowserTab) -> List<Text> {
  tab.click("Critique")
  found = tab.texts(css("#departures b"))
  tab.click("Label")
  found
}

test "a tall small letter is measured from the waist line once that's chosen, until Undo" {
  (top, unaimed, aimed) =
    each((1300, "2.0 mm too short", "3.0 mm too tall"), (1100, "", "5.0 mm too tall"))
  tab = tab_with_stem(top, 2400)
  expect faults(tab).join("") == unaimed
  tab.click("Top: waist line")
  expect faults(tab) == [aimed]
  tab.click("Critique")
  expect tab.count(css(`#paper .ghost-stroke[d^="M1000 1600 "][d$=" 1000 2400h0"]`)) == 1
  tab.click("Label")
  tab.click("Undo")
  expect faults(tab).join("") == unaimed
  tab.click("Redo")
  expect faults(tab) == [aimed]
}

test "a foot's guide lasts through labelling it again, a reload and a saved file" {
  set_time_limit(120s)
  tab = tab_with_stem(1600, 2800)
  expect faults(tab) == ["4.0 mm too low"]
  tab.click("Foot: descender line")
  expect faults(tab) == ["6.0 mm too high"]
  for key in ["o", "s", "s"] {
    tab.press(key)
    expect faults(tab) == ["6.0 mm too high"]
  }

  wait(1s)
  tab.reload()
  expect faults(tab) == ["6.0 mm too high"]

  tab.click("Save file")
  other = open_tab("/", browser: "the assistant's")
  other.add_file("sent.json", "application/json", tab.downloads()[0].body)
  other.click("Sheets")
  other.drop_files(css(".drop-zone"), ["sent.json"])
  expect faults(other) == ["6.0 mm too high"]
}
