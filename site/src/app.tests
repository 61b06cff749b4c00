import test_tabs { BrowserTab, css, open_tab, wait }
import ./fixtures { exercise, tab_with }
import ./gestures { click_at }
import ./sample/example

with test_tabs

fn shows_fresh_example(tab: BrowserTab) -> Bool {
  expect tab.texts(css(".gauges b")) == ["36 of 39 good", "44 of 46 good", "30 of 31 good"]
  expect tab.texts(css("#departures b")) == [
    "12.6° too upright",
    "12.5° too upright",
    "2.1 mm too tall",
    "11.7° too upright",
    "1.5 mm too tall",
    "1.9 mm too tight",
  ]

  tab.texts(css("#remarks q"))
    == ["Lovely. Make every oval like this one.", "Keep every hairline as light as this."]
}

test "a first visit has the example's critique, and a welcome until there's another sheet" {
  tab = open_tab("/")
  expect shows_fresh_example(tab)
  expect tab.texts(css(".welcome"))[0].ends_with("This one has been done for you.")
  tab.click("Blank sheet")
  expect tab.count(css(".welcome")) == 0
}

test "deleting the only sheet lays out a fresh example" {
  tab = open_tab("/")
  for button in ["Remove remark A", "Upright", "Sheets", "Delete {example.title}", "Delete"] {
    tab.click(button)
  }

  wait(1s)
  expect tab.texts(css(".sheets b")) == [example.title]
  tab.click("Close")
  expect shows_fresh_example(tab)
}

test "each step fits a phone, where the paper slides and can still be selected from" {
  tab = tab_with(exercise(), "Write")
  tab.resize(390, 800)
  for step in ["Write", "Critique", "Label"] {
    tab.click(css("[role=tab]", text: step))
    expect not tab.overflows_horizontally(css("html"))
  }

  tab.type("Slide the paper", "30")
  expect tab.bounding_box(css("#paper")).x < -80.0
  click_at(tab, 4000, 2000)
  expect tab.texts(css("#selected h2")) == ["This oval"]
}

test "nothing that's pressed at random breaks the page" {
  set_time_limit(120s)
  open_tab("/").run_random_steps(60)
}

test "README.md's first critique goes as it says" {
  set_time_limit(120s)
  tab = open_tab("/")
  tab.click("Sample")
  for (field, text) in [("Name", "ill"), ("Street", ""), ("Town", ""), ("Written by", "A master")] {
    tab.type(field, text)
  }

  tab.click("Write it")
  for x in [8552, 9000, 9448] {
    click_at(tab, x, 2000)
    tab.press("s")
  }

  tab.click("See the critique")
  expect tab.is_visible("None. All that's labelled is true to the standard.")
  tab.click("Italic")
  expect tab.texts(css(".gauges b")) == ["0 of 3 good", "3 of 3 good", "2 of 2 good"]
  expect tab.texts(css("#departures b"))
    == ["28.2° too slanted", "28.2° too slanted", "27.9° too slanted"]
  expect tab.texts(css("#departures li small"))[0]
    == "This stem stands at 54.8°, and the aim is 83.0°."
  expect tab.count(css("#paper .ghost-stroke")) == 3
}
