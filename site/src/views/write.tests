import test_tabs { css, open_tab, wait }
import ../fixtures { exercise, tab_with }
import ../gestures { blank_tab, click_at, drag, open_file, point_at, save_file, stroke_count }

with test_tabs

test "each press leaves a stroke, which can be taken back" {
  tab = blank_tab()
  expect tab.is_disabled("Take back a stroke")
  drag(tab, [(2000, 1600), (2000, 2400)])
  point_at(tab, 2500, 2000)
  drag(tab, [(3000, 1200)])
  expect stroke_count(tab) == 2
  tab.click("Take back a stroke")
  expect stroke_count(tab) == 1
}

test "a second finger doesn't write, and an interrupted stroke leaves nothing" {
  tab = blank_tab()
  tab.finger_down(css("#paper"), 2000.0, 1600.0)
  tab.finger_down(css("#paper"), 6000.0, 1600.0, finger: 2)
  tab.finger_up(finger: 2)
  tab.finger_move(css("#paper"), 2000.0, 2400.0)
  expect stroke_count(tab) == 1
  tab.cancel_touch()
  expect stroke_count(tab) == 0
}

test "the sloping guides follow the slant to aim for" {
  tab = blank_tab()
  tab.type("Slant to aim for", "45")
  expect tab.count(css(`#paper [d*="M0 3400l2800 -2800"]`)) == 1
  tab.click("Upright")
  expect tab.count(css(`#paper [d*="M0 3400l0 -2800"]`)) == 1
}

test "another try is a new sheet, with the first one showing through" {
  tab = tab_with(exercise(), "Critique")
  tab.click("Try it again")
  drag(tab, [(1400, 1600), (1400, 2400)])
  expect stroke_count(tab) == 1
  expect tab.count(css(".beneath .ink path")) == 6 and tab.count(css(".beneath .ghost-stroke")) == 3
  tab.click("Sheets")
  tab.click("Open Exercise")
  expect stroke_count(tab) == 6
}

test "a stroke that's under way when another tab seals the sheet isn't added" {
  set_time_limit(120s)
  tab = blank_tab()
  drag(tab, [(2000, 1600), (2000, 2400)])
  ink = tab.attribute(css("#paper > .ink path"), "d")
  wait(1s)
  other = open_tab("/")
  other.click("Label")
  click_at(other, 2000, 2000)

  point_at(tab, 4000, 1600)
  tab.pointer_down()
  point_at(tab, 4000, 2400)
  expect stroke_count(tab) == 2
  other.click("Stem")
  wait(1s)
  tab.pointer_up()
  wait(1s)
  for either in [tab, other] {
    expect stroke_count(either) == 1 and either.attribute(css("#paper > .ink path"), "d") == ink
  }
}

test "a click on writing that has been handed over selects it, even after a reload" {
  tab = blank_tab()
  drag(tab, [(2000, 1600), (2000, 2400)])
  tab.click("Hand it over")
  wait(1s)
  tab.reload()
  click_at(tab, 2000, 2000)
  expect stroke_count(tab) == 1 and tab.is_enabled("Stem")
}

test "writing that has been handed over can't be altered, however it's reached" {
  set_time_limit(120s)
  var tab = blank_tab()
  drag(tab, [(2000, 1600), (2000, 2400)])
  tab.click("Hand it over")
  wait(1s)
  match each("here", "undo", "another tab", "a file") {
    "undo" => tab.press("ctrl+z")
    "another tab" => tab = open_tab("/")
    "a file" => {
      file = save_file(tab)
      tab = open_tab("/", browser: "the calligrapher's")
      open_file(tab, file.body)
    }
    else => {}
  }

  tab.click("Write")
  drag(tab, [(4000, 1600), (4000, 2400)])
  expect stroke_count(tab) == 1
  tab.press("ctrl+z")
  expect stroke_count(tab) == 1
}

test "writing that's wiped by holding Ctrl+Z can be put back" {
  tab = blank_tab()
  for x in [2000, 3000, 4000] { drag(tab, [(x, 1600), (x, 2400)]) }
  for key in ["ctrl", "z"] { tab.key_down(key) }
  for _ in 0..5 { tab.key_repeat("z") }
  for key in ["z", "ctrl"] { tab.key_up(key) }
  expect stroke_count(tab) == 0
  for _ in 0..5 { tab.press("ctrl+shift+z") }
  expect stroke_count(tab) == 3
}

test "a stroke that's taken back can be put back as it was, whatever comes between" {
  set_time_limit(120s)
  tab = blank_tab()
  drag(tab, [(2000, 1600), (2000, 2400)])
  ink = tab.attribute(css("#paper > .ink path"), "d")
  tab.click("Take back a stroke")
  between = each("a step", "a stray dot", "a sheet")
  match between {
    "a step" => for step in ["Label", "Write"] { tab.click(step) }
    "a stray dot" => click_at(tab, 6000, 2000)
    else => {
      tab.click("Blank sheet")
      tab.press("ctrl+shift+z")
      expect stroke_count(tab) == 0
      for button in ["Sheets", "Open Practice 1"] { tab.click(button) }
    }
  }

  tab.click("Put it back")
  expect tab.is_disabled("Put it back")
  expect stroke_count(tab) == 1 + Int(between == "a stray dot")
  expect tab.attribute(css("#paper > .ink path:last-child"), "d") == ink
}

test "a stroke that's under way doesn't follow the writer to the next sheet" {
  tab = blank_tab()
  point_at(tab, 2000, 1600)
  tab.pointer_down()
  expect stroke_count(tab) == 1
  tab.press_in("Blank sheet", "enter")
  tab.pointer_up()
  expect tab.value("Sheet title") == "Practice 2" and stroke_count(tab) == 0
}
