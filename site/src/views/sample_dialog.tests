import test_tabs { open_tab, role }
import ../gestures { stroke_count }

with test_tabs

test "a sample is written only once its lines can be" {
  tab = open_tab("/")
  tab.click("Sample")
  for field in ["Name", "Street", "Town"] { tab.type(field, " ") }
  expect tab.is_disabled("Write it")
  tab.type("Street", "Zoë")
  expect tab.texts(role(:alert)) == ["The sample hand has no “ë”."] and tab.is_disabled("Write it")
  tab.type("Street", "i")
  tab.click("Write it")

  // That's a lead-in, a stem and a dot.
  expect tab.value("Sheet title") == "i" and stroke_count(tab) == 3
}

test "a sample has the hand that was asked for, and opens at the step that it needs" {
  is_labelled = each(true, false)
  tab = open_tab("/")
  tab.click("Sample")
  tab.type("Written by", "A master")
  tab.type(role(:field, "Slant"), "Italic, 83°")
  if is_labelled { tab.click("Label its stems, ovals and joins for me") }
  tab.click("Write it")
  expect tab.is_visible("0 stems") != is_labelled
  expect tab.is_visible("None. All that's labelled is true to the standard.") == is_labelled
  tab.click(role(:tab, "Critique"))
  expect tab.value("Slant to aim for") == "83"
}
