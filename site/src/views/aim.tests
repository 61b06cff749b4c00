import test_tabs { BrowserTab, css, open_tab, wait }
import ../fixtures { exercise, tab_with }
import ../gestures { open_file, save_file }
import ../rules/helpers { sheet_of, through }

with test_tabs

// Its one stem is selected. The waist line is at 1600, and the baseline at 2400.
fn tab_with_stem(top: Int, foot: Int) -> BrowserTab {
  tab = tab_with(sheet_of([(through([(1000, top), (1000, foot)]), :stem)]), "Label")
  tab.press("n")
  tab
}

fn faults(tab: BrowserTab) -> List<Text> {
  tab.click("Critique")
  found = tab.texts(css("#departures b"))
  tab.click("Label")
  found
}

test "a tall small letter is measured from the waist line once that's chosen, until Undo" {
  (top, unaimed, aimed) =
    each((1300, "2.0 mm too short", "3.0 mm too tall"), (1100, "", "5.0 mm too tall"))
  tab = tab_with_stem(top, 2400)
  expect faults(tab).join("") == unaimed
  tab.click("Top: waist line")
  expect faults(tab) == [aimed]
  tab.click("Critique")
  expect tab.count(css(`#paper .ghost-stroke[d^="M1000 1600 "][d$=" 1000 2400h0"]`)) == 1
  tab.click("Label")
  tab.click("Undo")
  expect faults(tab).join("") == unaimed
  tab.click("Redo")
  expect faults(tab) == [aimed]
}

test "a foot's guide lasts through labelling it again, a reload and a saved file" {
  set_time_limit(120s)
  tab = tab_with_stem(1600, 2800)
  expect faults(tab) == ["4.0 mm too low"]
  tab.click("Foot: descender line")
  expect faults(tab) == ["6.0 mm too high"]
  for key in ["o", "s", "s"] {
    tab.press(key)
    expect faults(tab) == ["6.0 mm too high"]
  }

  wait(1s)
  tab.reload()
  expect faults(tab) == ["6.0 mm too high"]

  file = save_file(tab)
  other = open_tab("/", browser: "the assistant's")
  open_file(other, file.body)
  expect faults(other) == ["6.0 mm too high"]
}

fn chosen(tab: BrowserTab) -> List<Text> { tab.texts(css(".aim [aria-pressed=true]")) }

test "T and F step through the guides, and the choice shows whenever its portion is selected" {
  tab = tab_with(exercise(), "Label")
  tab.press("n")
  expect chosen(tab) == ["nearest", "nearest"]
  for (key, top, foot) in [
    ("t", "waist line", "nearest"),
    ("f", "waist line", "baseline"),
    ("t", "t line", "baseline"),
    ("n", "nearest", "nearest"),
    ("p", "t line", "baseline"),
    ("t", "ascender line", "baseline"),
    ("f", "ascender line", "descender line"),
    ("t", "nearest", "descender line"),
    ("f", "nearest", "nearest"),
  ] {
    tab.press(key)
    expect chosen(tab) == [top, foot]
  }

  tab.press_in("Top: t line", "enter")
  expect tab.texts(css(".reading.departs")) == ["Height. Its top is 5.0 mm below the t line."]
  tab.click("Top: nearest")
  expect tab.count(css(".reading.departs")) == 0
}

test "a join or unlabelled ink has no guides to choose, and a new label begins with none" {
  tab = tab_with_stem(1300, 2400)
  tab.press("t")
  match each("j", "x", "trim") {
    "trim" => tab.type("First point", "1")
    key => tab.press(key)
  }

  tab.press("f")
  expect tab.count(css(".aim")) == 0
  tab.click("Stem")
  expect chosen(tab) == ["nearest", "nearest"]
}
