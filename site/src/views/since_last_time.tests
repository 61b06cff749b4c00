import test_tabs { BrowserTab, css, open_tab, wait }
import ../fixtures { choose_earlier, first_try, second_try, spread, tab_with, tab_with_tries }
import ../gestures { click_at, drag, open_file }
import ../rules/helpers { rising, stems, unlabelled, upright }
import ../rules/sheet { Sheet }

with test_tabs

fn carried(sheet: Sheet) -> BrowserTab {
  tab = tab_with_tries(first_try(), sheet, "Label")
  tab.press("c")
  tab.click("Critique")
  tab
}

fn measures(tab: BrowserTab) -> List<Text> { tab.texts(css("#since .measures li")) }

// Each departure's verdict, its outcome, and any verdict of its counterpart's.
fn follow_ups(tab: BrowserTab) -> List<Text> {
  List.filled_by(tab.count(css(".follow-ups li")), i => {
    tab.texts(css(".follow-ups li:nth-child({i + 1}) > div > *")).join(", ")
  })
}

fn shows_second_try_at_fair(tab: BrowserTab) -> Bool {
  expect tab.is_visible("Compared with “First”, by this sheet's slant and strictness.")
  expect measures(tab) == [
    "Slant: 5 of 6 good, now 6 of 6",
    "Height: 5 of 6 good, now 5 of 6",
    "Rhythm: 4 of 5 good, now 5 of 5",
  ]

  expect follow_ups(tab) == [
    "14.0° too slanted, Put right",
    "1.8 mm too short, Better, now 1.0 mm too short",
    "1.5 mm too wide, Put right",
  ]

  not tab.is_visible("New")
}

test "both tries are judged by this sheet's standard, which leaves the earlier one's alone" {
  tab = carried(unlabelled(second_try()))
  expect shows_second_try_at_fair(tab)
  tab.click("Gentle")
  expect measures(tab)[2] == "Rhythm: 5 of 5 good, now 5 of 5"
  expect follow_ups(tab) == ["14.0° too slanted, Put right", "1.8 mm too short, Put right"]

  for button in ["Sheets", "Open First"] { tab.click(button) }
  expect tab.texts(css("#departures b"))
    == ["14.0° too slanted", "1.8 mm too short", "1.5 mm too wide"]
  expect tab.count(css("#since")) == 0
}

fn third_try() -> Sheet {
  unlabelled([rising(1000, 1000), upright(1800), upright(2350), rising(2750, 620), upright(3150)])
}

test "a departure that was good last time is New, and one that's as it was is No better" {
  tab = carried(third_try())
  expect tab.is_visible("Carried over 5 of 6 labels.")
  expect follow_ups(tab) == [
    "14.0° too slanted, Not compared",
    "1.8 mm too short, No better, now 1.8 mm too short",
    "1.5 mm too wide, No better, now 1.5 mm too wide",
  ]

  expect tab.texts(css("#departures b"))
    == ["2.0 mm too tall", "1.8 mm too short", "1.5 mm too wide"]
  expect tab.texts(css("#departures .badge")) == ["New"]
  expect tab.is_visible(css("#departures li:first-child .badge"))
}

test "only a departure that has a counterpart has a second close-up" {
  tab = carried(third_try())
  expect [1, 2, 3].map(row => tab.count(css(".follow-ups li:nth-child({row}) .loupe"))) == [1, 2, 2]
}

test "each close-up is of its own try's ink" {
  tab = tab_with_tries(stems([rising(2000, 620)]), stems([upright(2300)]), "Critique")
  expect tab.count(css(`.follow-ups figure:nth-child(1) .wash[d^="M2000 1780 "]`)) == 1
  expect tab.count(css(`.follow-ups figure:nth-child(2) .wash[d^="M2300 1600 "]`)) == 1
  expect tab.count(css(".follow-ups .ghost-stroke")) == 1
}

fn own_critique(tab: BrowserTab) -> List<Text?> {
  ghosts =
    [1, 2, 3].map(row => tab.attribute(css("#departures li:nth-child({row}) .ghost-stroke"), "d"))
  ghosts + tab.texts(css("#departures b, .gauges b, tbody tr")).map(text => some(text))
}

test "a sheet's own readings, ranks and ghosts don't depend on its earlier try" {
  tab = carried(third_try())
  with_earlier = own_critique(tab)
  choose_earlier(tab, "None")
  expect own_critique(tab) == with_earlier and not tab.is_visible("New")
}

test "a stem that has grown to another guide is compared once its guide is chosen" {
  tab = tab_with_tries(stems([rising(2000, 1000)]), stems([rising(2000, 1300)]), "Critique")
  expect follow_ups(tab) == ["2.0 mm too tall, Not compared"]
  for button in ["Label", "Next portion", "Top: waist line", "Critique"] { tab.click(button) }
  expect follow_ups(tab) == ["2.0 mm too tall, No better, now 5.0 mm too tall"]
}

test "a chosen space isn't carried over, and one that's chosen here holds both tries" {
  set_time_limit(120s)
  tab = tab_with(spread(), "Label")
  click_at(tab, 1200, 2000)
  for button in ["Match this space", "Critique", "Try it again"] { tab.click(button) }
  expect tab.count(css(".beneath .ghost-stroke")) == 3
  for x in [1000, 1400, 1800, 2400, 3000] { drag(tab, [(x, 1600), (x, 2400)]) }
  for button in ["Label", "Carry labels over", "Critique"] { tab.click(button) }
  expect tab.is_visible("Usually 5.0 mm") and not tab.has_text(css("#since"), "Both tries")
  expect measures(tab)[2] == "Rhythm: 3 of 4 good, now 4 of 4"
  expect follow_ups(tab) == ["2.0 mm too tight, Put right"]

  tab.click("Label")
  click_at(tab, 1200, 2000)
  for button in ["Match this space", "Critique"] { tab.click(button) }
  expect tab.is_visible("Both tries are held to the 4.0 mm space that you chose on this one.")
  expect measures(tab)[2] == "Rhythm: 1 of 4 good, now 2 of 4"
  no_better = "2.0 mm too wide, No better, now 2.0 mm too wide"
  expect follow_ups(tab) == ["2.0 mm too wide, Put right", no_better, no_better]
  for row, x in [2000, 2600, 3200] {
    earlier = ".follow-ups li:nth-child({row + 1}) figure:first-child"
    expect tab.count(css("{earlier} .wash[d^='M{x} 1600 ']")) == 1
    expect tab.count(css("{earlier} .ghost-stroke[d^='M{x - 200} 1600 ']")) == 1
  }
}

test "it follows a change that another tab makes to the earlier try" {
  tab = tab_with_tries(stems([rising(2000, 620)]), stems([upright(2000)]), "Critique")
  expect follow_ups(tab) == ["1.8 mm too short, Put right"]
  other = open_tab("/")
  for button in ["Sheets", "Open First", "Label", "Next portion", "Remove label"] {
    other.click(button)
  }

  wait(1s)
  expect follow_ups(tab) == [] and measures(tab)[1] == "Height: 0 of 0 good, now 1 of 1"
  expect tab.has_text(css("#since"), "Nothing was measured on that try")
}

test "tries that come as files are compared once one is chosen, until it's deleted" {
  set_time_limit(120s)
  tab = carried(unlabelled(second_try()))
  for button in ["Save file", "Sheets", "Open First", "Save file"] { tab.click(button) }
  other = open_tab("/", browser: "the calligrapher's")
  for file in tab.downloads().reversed() { open_file(other, file.body) }
  expect other.value("Sheet title") == "Exercise" and not other.is_visible("Since last time")
  other.click("Label")
  expect other.is_disabled("Carry labels over")
  other.click("Critique")
  choose_earlier(other, "First")
  expect other.is_visible("Since last time") and shows_second_try_at_fair(other)
  wait(1s)
  other.reload()
  expect shows_second_try_at_fair(other)
  other.set_printing(true)
  expect shows_second_try_at_fair(other) and other.is_visible(css(".follow-ups"))
  expect not other.is_visible(css(".earlier-try"))
  other.set_printing(false)

  for button in ["Sheets", "Delete First", "Delete", "Close"] { other.click(button) }
  expect not other.is_visible("Since last time")
  other.click("Label")
  expect other.is_visible("6 stems")
}
