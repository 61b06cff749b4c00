import test_tabs { css, open_tab }
import ../fixtures { exercise, tab_with }
import ../rules/helpers { sheet_of, two_words, upright }

with test_tabs

test "a first visit shows a marked example" {
  tab = open_tab("/")
  expect tab.count(css("#departures li")) == 6 and tab.count(css("#paper .ghost-stroke")) == 6
}

test "the departures are listed from the worst, and tagged on the sheet" {
  tab = tab_with(exercise(), "Critique")
  expect tab.texts(css("#departures b"))
    == ["14.0° too slanted", "1.8 mm too short", "1.5 mm too wide"]
  expect tab.texts(css("#departures li small")) == [
    "This stem stands at 76.0°, and the aim is 90.0°.",
    "Its top is 1.8 mm below the waist line.",
    "The space before it is 5.5 mm, and the usual one is 4.0 mm.",
  ]
  expect tab.texts(css(".tag-caption")) == tab.texts(css("#departures b"))
  expect tab.count(css(`#paper .wash[d^="M1300 2400 "][d$=" 1500 1600h0"]`)) == 1
  expect tab.count(css(`#paper .calipers[d^="M1800 "][d*="H2350"]`)) == 1
}

test "each ghost stands where its stroke belonged, and they can be hidden" {
  tab = tab_with(exercise(), "Critique")
  for (from, to) in [
    ("1400 2400", "1400 1600"), ("4800 1600", "4800 2400"), ("2200 1600", "2200 2400"),
  ] {
    expect tab.count(css("#paper .ghost-stroke[d^='M{from} '][d$=' {to}h0']")) == 1
  }

  tab.click("Ghost strokes")
  expect tab.count(css("#paper .ghost-stroke")) == 0
}

test "the critique follows the standard" {
  tab = tab_with(exercise(), "Critique")
  tab.click("Gentle")
  expect tab.texts(css("#departures b")) == ["14.0° too slanted", "1.8 mm too short"]
  tab.type("Slant to aim for", "76")
  expect tab.count(css("#departures b", text: "14.0° too upright")) == 4
  expect tab.is_visible("5 of 5")
}

test "a sheet with no labels isn't called faultless" {
  is_labelled = each(true, false)
  tab = tab_with(sheet_of([(upright(1000), if is_labelled { :stem } else { none })]), "Critique")
  expect tab.is_visible("None. All that's labelled is true to the standard.") == is_labelled
  expect tab.is_visible("Nothing is measured until some stems or ovals are labelled.")
    != is_labelled
}

test "the gauges sum up each measure" {
  tab = tab_with(exercise(), "Critique")
  expect tab.texts(css(".gauges b")) == ["4 of 5 good", "5 of 6 good", "3 of 4 good"]
  expect tab.texts(css(".gauges small"))
    == ["Usually 90.0°", "Usually 0.0 mm off", "Usually 4.0 mm"]
  expect tab.count(css(".tick")) == 15 and tab.count(css(".tick.departs")) == 3
  for path in ["M0 0L17.9 -71.8", "M110.0 40v30", "M75.0 40v-18"] {
    expect tab.count(css(".tick.departs[d='{path}']")) == 1
  }

  tab.click("Sheets")
  expect tab.texts(css(".current .progress")) == ["12 of 15 measures good"]
}

test "the table has every measurement, and each leads to its portion" {
  tab = tab_with(exercise(), "Critique")
  expect tab.texts(css("tbody tr"))[..4] == [
    "Line 1, stem at 14 mm Slant 76.0° 14.0° too slanted",
    "Line 1, stem at 48 mm Height 6.2 mm 1.8 mm too short",
    "Line 1, stem at 23 mm Rhythm 5.5 mm 1.5 mm too wide",
    "Line 1, stem at 10 mm Slant 90.0° Good",
  ]

  tab.click(css("tbody tr:first-child button"))
  expect tab.count(css(`.selection[d^="M1300 2400 "]`)) == 1
}

test "a departure's loupe, leader and spotlight are all on its own ink" {
  tab = tab_with(exercise(), "Critique")
  expect tab.attribute(css("#departures li:nth-child(2) .loupe"), "viewBox")
    == "4200 1400 1200 1200"
  tab.hover(css("#departures li:nth-child(2)"))
  expect tab.texts(css(".spotlighting .spotlit .tag-caption")) == ["1.8 mm too short"]
  expect tab.count(css(`.spotlit .leader[d$="L4800 1780"]`)) == 1
  tab.hover("Print")
  expect tab.count(css(".spotlighting")) == 0
}

test "the page says what's allowed, and how many departures it has left unmarked" {
  tab = tab_with(exercise(), "Critique")
  tab.click("Copperplate")
  expect tab.is_visible("6 of 7")
  expect tab.has_text(css(".controls"), "4.0° of slant, 0.7 mm of height and 1.0 mm of spacing")
}

test "a word gap that an exit stroke trails into isn't called a wide space" {
  (join_end, second_word, tally, faults) = each(
    (2400, 2750, "4 of 4 good", ""),
    (2670, 2750, "4 of 5 good", "5.5 mm too wide"),
    (2200, 2490, "4 of 5 good", "2.9 mm too wide"),
  )

  tab = tab_with(two_words(join_end, second_word), "Critique")
  expect tab.texts(css(".gauges b"))[2] == tally
  expect tab.texts(css("#departures b")).join(", ") == faults
}

test "a printout has the marked sheet and its notes, and no controls" {
  tab = open_tab("/")
  expect tab.is_visible("Print") and tab.is_visible("Reword remark A")
  tab.set_printing(true)
  expect not tab.is_visible("Print") and not tab.is_visible("Reword remark A")
  expect tab.is_visible(css("#paper")) and tab.texts(css(".notes li")).size == 8
}
