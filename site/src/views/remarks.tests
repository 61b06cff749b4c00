import test_tabs { css, open_tab, wait }
import ../fixtures { exercise, tab_with }
import ../gestures { click_at, drag, pin }

with test_tabs

test "a remark stays on its points, whatever else is done" {
  tab = tab_with(exercise(), "Label")
  click_at(tab, 1000, 2000)
  pin(tab, "Good")
  drag(tab, [(2350, 1800), (2350, 2200)])
  pin(tab, "Shaky")
  tab.click("Join")
  tab.click("Remove remark A")
  tab.click("Reword remark A")
  tab.type("Remark A", "Steadier")
  tab.click("Save")
  tab.click("Remove remark A")
  tab.click("Undo")
  tab.resize(1100, 700)
  wait(1s)
  tab.reload()
  tab.click("Italic")
  expect tab.texts(css("#remarks q")) == ["Steadier"]
  expect tab.count(css(`#paper .remark .wash[d^="M2350 1800 "][d$=" 2350 2200h0"]`)) == 1
}

test "a half-written remark waits on its own sheet, and a blank one can't be pinned" {
  tab = tab_with(exercise(), "Label")
  click_at(tab, 1000, 2000)
  tab.type("Your remark", "  ")
  expect tab.is_disabled("Pin")
  tab.type("Your remark", "Nearly")
  tab.click("Critique")
  tab.click("Label")
  expect tab.value("Your remark") == "Nearly"
  tab.click("Blank sheet")
  drag(tab, [(1000, 1600), (1000, 2400)])
  tab.click("Label")
  click_at(tab, 1000, 2000)
  expect tab.value("Your remark") == ""
}

test "Undo in one tab can't erase a remark from another" {
  set_time_limit(120s)
  tab = tab_with(exercise(), "Label")
  click_at(tab, 1000, 2000)
  pin(tab, "Mine")
  wait(1s)
  other = open_tab("/")
  for button in ["Sheets", "Open Exercise", "Label"] { other.click(button) }
  click_at(other, 1800, 2000)
  pin(other, "Theirs")
  wait(1s)
  expect tab.texts(css("#remarks q")) == ["Mine", "Theirs"] and tab.is_disabled("Undo")
}

test "a half-written remark is still there after a look at another sheet" {
  tab = tab_with(exercise(), "Label")
  tab.press("n")
  tab.type("Your remark", "Nearly")
  for button in ["Blank sheet", "Sheets", "Open Exercise", "Label", "Next portion"] {
    tab.click(button)
  }

  expect tab.value("Your remark") == "Nearly"
}

test "no way of leaving loses what she has typed, in a new remark or a reworded one" {
  set_time_limit(120s)
  field = each("Remark A", "Your remark")
  var tab = open_tab("/")
  for button in ["Label", "Next portion", "Reword remark A"] { tab.click(button) }
  tab.type(field, "Nearly")
  wait(1s)
  match each("step", "sheet", "reload", "close") {
    "step" => tab.click("Write")
    "sheet" => {
      for button in ["Blank sheet", "Sheets", "Open Example: the Linden envelope"] {
        tab.click(button)
      }
    }
    "reload" => tab.reload()
    else => {
      tab.close()
      tab = open_tab("/")
    }
  }

  for button in ["Label", "Next portion"] { tab.click(button) }
  expect tab.value(field) == "Nearly"
}

test "a rewording takes the focus, and ends when it's cancelled or saved" {
  tab = open_tab("/")
  (key, kept) = each(("escape", "Lovely. Make every oval like this one."), ("enter", "Better"))
  tab.click("Reword remark A")
  expect tab.is_focused("Remark A")
  tab.type("Remark A", "Better")
  tab.press(key)
  wait(1s)
  tab.reload()
  expect tab.texts(css("#remarks q"))[0] == kept
}

test "a remark can be typed and pinned while the browser's storage is full" {
  tab = tab_with(exercise(), "Label")
  tab.set_storage_full(true)
  for key in ["n", "r", "s", "o", "enter"] { tab.press(key) }
  expect tab.texts(css("#remarks q")) == ["so"] and tab.value("Your remark") == ""
}

test "what was typed on a sheet is deleted with it" {
  tab = tab_with(exercise(), "Label")
  tab.press("n")
  tab.type("Your remark", "Nearly")
  expect (tab.stored(:local, "unfinished") else "").contains("Nearly")
  for button in ["Sheets", "Delete Exercise", "Delete"] { tab.click(button) }
  expect tab.stored(:local, "unfinished") == "\{}"
}
