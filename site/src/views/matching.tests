// "Match this space", in the Label step.
import test_tabs { BrowserTab, css, open_tab, wait }
import ../fixtures { exercise, spread, tab_with }
import ../gestures { click_at, open_file, save_file }
import ../rules/helpers { stems, through, upright }

with test_tabs

fn match_at(tab: BrowserTab, x: Int) {
  tab.click("Label")
  click_at(tab, x, 2000)
  tab.press("m")
}

fn matching_first() -> BrowserTab {
  tab = tab_with(spread(), "Label")
  match_at(tab, 1200)
  tab
}

fn gauge(tab: BrowserTab) -> Text {
  tab.texts(css(".gauges section:last-child :is(b, small)")).join(", ")
}

fn rhythm(tab: BrowserTab) -> Text {
  tab.click("Critique")
  gauge(tab)
}

fn is_held_to_first(tab: BrowserTab) -> Bool {
  expect tab.texts(css(".gauges b")) == ["5 of 5 good", "5 of 5 good", "1 of 4 good"]
  expect tab.texts(css("#departures b")) == List.filled(3, Text("2.0 mm too wide"))
  expect tab.count(css("#paper .ghost-stroke")) == 3
  for x in [1800, 2400, 3000] {
    expect tab.count(css("#paper .ghost-stroke[d^='M{x} 1600 '][d$=' {x} 2400h0']")) == 1
  }

  gauge(tab) == "1 of 4 good, Matching 4.0 mm"
}

test "the space that she points to takes the median's place" {
  tab = tab_with(spread(), "Critique")
  tab.press("m")
  expect gauge(tab) == "3 of 4 good, Usually 6.0 mm"
  expect tab.texts(css("#departures b")) == ["2.0 mm too tight"]
  match_at(tab, 1200)
  tab.click("Critique")
  expect is_held_to_first(tab)
  expect tab.texts(css(".gauges small"))[..2] == ["Usually 90.0°", "Usually 0.0 mm off"]
}

test "the Label step shows which space it is" {
  tab = tab_with(spread(), "Label")
  click_at(tab, 2300, 2000)
  expect tab.has_text(css("#selected"), "This space is 6.0 mm.")
  expect tab.count(css(".matched-space")) == 0
  tab.click("Match this space")
  expect tab.texts(css("#selected h2")) == ["The space to match"]
  expect tab.attribute("Match this space", "aria-pressed") == "true"
  click_at(tab, 2900, 2000)
  expect tab.attribute("Match this space", "aria-pressed") == "false"
  expect tab.attribute(css(".matched-space path"), "d") == "M2000 1500H2600l0 1000H2000Z"
  expect tab.is_visible("Matching 6.0 mm, on line 1")
}

test "another choice replaces it, M again clears it, and each can be undone and redone" {
  tab = matching_first()
  match_at(tab, 2300)
  expect rhythm(tab) == "3 of 4 good, Matching 6.0 mm"
  match_at(tab, 2400)
  expect rhythm(tab) == "3 of 4 good, Usually 6.0 mm"
  for (key, shown) in [
    ("ctrl+z", "3 of 4 good, Matching 6.0 mm"),
    ("ctrl+z", "1 of 4 good, Matching 4.0 mm"),
    ("ctrl+z", "3 of 4 good, Usually 6.0 mm"),
    ("ctrl+shift+z", "1 of 4 good, Matching 4.0 mm"),
  ] {
    tab.press(key)
    expect gauge(tab) == shown
  }
}

test "it can be chosen by the keys, and holds every line to the same allowance" {
  second_line = [1000, 1500, 2010].map(x => through([(x, 4600), (x, 5400)]))
  tab = tab_with(stems(spread().strokes + second_line), "Label")
  for key in ["shift+n", "m"] { tab.press(key) }
  expect rhythm(tab) == "2 of 6 good, Matching 4.0 mm"
  expect tab.texts(css("#departures b"))[3..] == ["1.1 mm too wide"]
  tab.click("Gentle")
  expect gauge(tab) == "3 of 6 good, Matching 4.0 mm"
}

test "the median is used while a side has no label" {
  tab = matching_first()
  click_at(tab, 1000, 2000)
  tab.click("Remove label")
  expect tab.count(css(".matched-space")) == 0
  expect tab.has_text(css("aside"), "The median is used until the space that you chose on line 1")
  expect rhythm(tab) == "3 of 3 good, Usually 6.0 mm"
  tab.click("Label")
  tab.click(each("Undo", "Stem"))
  expect not tab.has_text(css("aside"), "The median is used")
  tab.click("Critique")
  expect is_held_to_first(tab)
}

test "nothing, ink and the paper beyond the last stem can't be matched" {
  (x, is_matching) = (each(0, 1400, 5000), each(false, true))
  tab = if is_matching { matching_first() } else { tab_with(spread(), "Label") }
  if x == 0 { tab.press("escape") } else { click_at(tab, x, 2000) }
  expect tab.is_disabled("Match this space")
  tab.press("m")
  expect tab.is_enabled("Undo") == is_matching
  expect rhythm(tab)
    == if is_matching { "1 of 4 good, Matching 4.0 mm" } else { "3 of 4 good, Usually 6.0 mm" }
}

test "nor can a word gap, found or marked" {
  tab = tab_with(exercise(), "Label")
  match_at(tab, 3200)
  expect tab.is_disabled("Match this space") and tab.is_disabled("Undo")
  match_at(tab, 2080)
  tab.press("g")
  expect tab.is_disabled("Match this space") and tab.texts(css("#selected h2")) == ["A word gap"]
  expect rhythm(tab) == "3 of 3 good, Usually 4.0 mm"
}

test "it's the same after a reload, in print, and as a file in another browser" {
  set_time_limit(120s)
  tab = matching_first()
  wait(1s)
  tab.reload()
  expect is_held_to_first(tab)
  file = save_file(tab)
  tab.set_printing(true)
  expect is_held_to_first(tab) and tab.is_visible("Matching 4.0 mm")

  other = open_tab("/", browser: "the assistant's")
  open_file(other, file.body)
  expect is_held_to_first(other)
}

test "a sheet that was saved or kept before a space could be chosen has none" {
  strokes = [1000, 1400, 2000, 2600, 3200].map(
    x => `{"points":[{"x":` + "{x}" + `,"y":1600},{"x":` + "{x}" + `,"y":2400}]}`
  )
  labels = List.filled_by(
    5,
    i => `{"span":{"stroke":` + "{i}" + `,"first":0,"last":1},"part":"stem","aim":{}}`,
  )

  sheet = `"sheet":{"strokes":[`
    + strokes.join(",")
    + `],"is_sealed":true,`
    + `"marks":{"stet_version":2,"labels":[`
    + labels.join(",")
    + `],"gaps":[],"remarks":[]},`
    + `"standard":{"slant_degrees":90,"strictness":"fair","word_gap_mm":7}}`
  tab = open_tab("/")
  if each(true, false) {
    open_file(tab, (`{"title":"Spread",` + sheet + "}").bytes)
  } else {
    tab.store_file(
      "sheets/old",
      (`{"title":"Spread","begun":"2027-03-01T08:00:00Z",` + sheet + "}").bytes,
    )
    wait(1s)
    for button in ["Sheets", "Open Spread"] { tab.click(button) }
  }

  expect gauge(tab) == "3 of 4 good, Usually 6.0 mm"
}
