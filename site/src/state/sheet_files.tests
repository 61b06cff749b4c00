import test_tabs { css, open_tab, wait }
import ../fixtures { exercise, first_try, matching_at, tab_with }
import ../gestures { blank_tab, drag, open_file, open_files, save_file, shown }
import ../rules/ink { Point, Span, Stroke }
import ../rules/sheet { Remark }
import ../sample/example

with test_tabs

test "a saved sheet opens in another browser, unless it's damaged" {
  tab = tab_with(exercise(), "Critique")
  file = save_file(tab)
  expect file.name == "Exercise.sheet.json"

  other = open_tab("/", browser: "the assistant's")
  open_file(other, file.text().replace(`"last":20`, `"last":99`).bytes)
  expect other.is_visible("That isn't a sheet that was saved from this page.")
  expect other.count(css(".sheets li")) == 1
  open_file(other, file.body)
  expect other.value("Sheet title") == "Exercise"
  expect other.texts(css("#departures li")) == tab.texts(css("#departures li"))
}

test "of several files, each good one opens, and the list stays open to tell of a bad one" {
  [one, two] = ["One", "Two"].map(title => json.encode(SheetFile { title, sheet: exercise() }))
    else panic("there are two")
  tab = open_tab("/")
  wait(1s)
  open_files(tab, [one.bytes, "not a sheet".bytes, two.bytes])
  expect tab.count(css(".toast"), showing: "That isn't a sheet that was saved from this page.") == 1
  expect tab.texts(css(".sheets b")) == ["Two", "One", example.title]
  tab.click("Close")
  expect tab.value("Sheet title") == "Two"
}

test "an untitled sheet that wasn't handed over can be finished in another browser" {
  set_time_limit(120s)
  tab = blank_tab()
  tab.click("Upright")
  for x in [1000, 1400] { drag(tab, [(x, 1600), (x, 2400)]) }
  tab.type("Sheet title", "   ")
  file = save_file(tab)
  tab.click("Sheets")
  expect tab.texts(css(".current b")) == ["Untitled sheet"]
  expect file.name == "Untitled sheet.sheet.json"

  other = open_tab("/", browser: "the assistant's")
  open_file(other, file.body)
  expect other.texts(css("[role=tab][aria-selected=true]")) == ["Write"]
  drag(other, [(1800, 1600), (1800, 2400)])
  other.click("Hand it over")
  for key in ["n", "s", "n", "s", "n", "s"] { other.press(key) }
  other.click("Critique")
  expect other.texts(css(".gauges b")) == ["3 of 3 good", "3 of 3 good", "2 of 2 good"]
}

test "a file in which two remarks share an id isn't opened" {
  var sheet = exercise()
  sheet.add_remark(Remark { id: "a", span: Span.between(0, 0, 3), text: "Heavy" })
  sheet.add_remark(Remark { id: "b", span: Span.between(1, 5, 9), text: "Shaky" })
  text = json.encode(SheetFile { title: "Twins", sheet })
  (second_id, opens) = each(("a", false), ("c", true))

  tab = open_tab("/")
  open_file(tab, text.replace(`"b"`, json.encode(second_id)).bytes)
  expect tab.is_visible("That isn't a sheet that was saved from this page.") != opens
  expect (tab.texts(css("#remarks q")) == ["Heavy", "Shaky"]) == opens
}

test "a kept sheet is saved as a file just as it is, with its chosen space and its remarks' ids" {
  sheet = matching_at(first_try(), 1600)
  expect shown(tab_with(sheet, "Label")) == SheetFile { title: "Exercise", sheet }
}

// As the first version kept it, with its one stem labelled twice and one id for both remarks.
const twins = """
  \{"title":"Twins","begun":"2027-03-01T08:00:00Z","sheet":\{"is_sealed":true,"standard":\{},
  "strokes":[\{"points":[\{"x":1000,"y":1600},\{"x":1000,"y":2400}]}],"marks":\{
  "labels":[\{"span":\{"stroke":0,"first":0,"last":1},"part":"oval"},
  \{"span":\{"stroke":0,"first":0,"last":1},"part":"stem"}],"gaps":[\{"line":0,"x":2000}],
  "remarks":[\{"id":"a","span":\{"stroke":0,"first":0,"last":0},"text":"Heavy"},
  \{"id":"a","span":\{"stroke":0,"first":1,"last":1},"text":"Shaky"}]}}}
  """

test "a sheet of the first version is mended, whether it was kept or comes as a file" {
  tab = open_tab("/")
  if each("kept", "a file") == "kept" {
    tab.store_file("sheets/twins", twins.bytes)
    wait(1s)
    for button in ["Sheets", "Open Twins"] { tab.click(button) }
  } else {
    wait(1s)
    open_file(tab, twins.replace(`"begun":"2027-03-01T08:00:00Z",`, "").bytes)
  }

  tab.click("Label")
  expect tab.texts(css(".tally li"))
    == ["1 stem", "0 ovals", "0 joins", "0 letter spaces", "Word gaps: 0 found, 1 marked"]
  expect tab.texts(css("#remarks q")) == ["Heavy", "Shaky"]
  tab.click("Remove remark B")
  wait(1s)
  tab.reload()
  expect tab.texts(css("#remarks q")) == ["Heavy"]
  expect tab.attribute(css("#paper .remark .wash"), "d") == "M1000 1600h0"
}

test "a sheet with 85 m of ink opens in another browser" {
  set_time_limit(300s)
  strokes = List.filled_by(500, row => Stroke {
    points: List.filled_by(341, step => Point { x: 500 + 50 * step, y: 1000 + 16 * row }),
  })

  tab = tab_with(Sheet.sealed(strokes), "Label")
  file = save_file(tab)
  expect file.body.size > 5_000_000

  other = open_tab("/", browser: "the assistant's")
  open_file(other, file.body)
  expect other.value("Sheet title") == "Exercise"
  expect shown(other).sheet.strokes == strokes
}

test "a file opens at any size up to 20,000,000 bytes, and over that it's called too large" {
  set_time_limit(120s)
  size = each(5_000_001, 20_000_000, 20_000_001)
  text = json.encode(SheetFile { title: "Padded", sheet: exercise() })
  tab = open_tab("/")
  open_file(tab, (text + " ".repeat(size - text.size)).bytes)
  if size <= 20_000_000 {
    expect tab.value("Sheet title") == "Padded" and tab.count(css(".toast")) == 0
  } else {
    expect tab.is_visible("That file is over 20 MB, which is too large to open.")
    expect tab.count(css(".toast")) == 1 and tab.count(css(".sheets li")) == 1
  }
}
