import test_tabs { css, open_tab }
import ./fixtures { exercise, tab_with }
import ./gestures { click_at }

with test_tabs

test "each step fits a phone, where the paper slides and can still be selected from" {
  tab = tab_with(exercise(), "Write")
  tab.resize(390, 800)
  for step in ["Write", "Critique", "Label"] {
    tab.click(css("[role=tab]", text: step))
    expect not tab.overflows_horizontally(css("html"))
  }

  tab.type("Slide the paper", "30")
  expect tab.bounding_box(css("#paper")).x < -80.0
  click_at(tab, 4000, 2000)
  expect tab.texts(css("#selected h2")) == ["This oval"]
}

test "nothing that's pressed at random breaks the page" {
  set_time_limit(120s)
  open_tab("/").run_random_steps(60)
}
