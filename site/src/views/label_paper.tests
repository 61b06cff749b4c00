// Selecting ink with the pointer.
import math { tau }
import test_tabs { BrowserTab, css, open_tab, wait }
import ../fixtures { tab_with }
import ../gestures { blank_tab, click_at, drag, pin, shown }
import ../rules/helpers { unlabelled, upright }
import ../sample/example

with test_tabs

// Its one stroke is 8 mm long, and has a point every 0.4 mm.
fn tab_with_stroke() -> BrowserTab { tab_with(unlabelled([upright(4000)]), "Label") }

fn selected_points(tab: BrowserTab) -> (Text, Text) {
  (tab.value("First point"), tab.value("Last point"))
}

test "a finger selects ink from further off than a mouse does" {
  set_time_limit(120s)
  tab = tab_with_stroke()
  for (tool, x, heading) in [
    ("mouse", 4150, "A portion of a stroke"),
    ("mouse", 4250, "Bare paper"),
    ("finger", 4250, "A portion of a stroke"),
    ("finger", 4350, "Bare paper"),
  ] {
    if tool == "mouse" {
      click_at(tab, x, 2000)
    } else {
      tab.finger_down(css("#paper"), F64(x), 2000.0)
      tab.finger_up()
    }

    expect tab.texts(css("#selected h2")) == [heading]
    if heading != "Bare paper" { expect selected_points(tab) == ("0", "20") }
  }
}

test "a press that moves 1.1 mm is a click, and one that moves 1.6 mm is a drag" {
  tab = tab_with_stroke()
  drag(tab, [(4000, 1920), (4000, 2030)])
  expect selected_points(tab) == ("0", "20")
  drag(tab, [(4000, 1920), (4000, 2080)])
  expect selected_points(tab) == ("8", "12")
}

test "a remark goes on the side of an oval that was dragged down" {
  set_time_limit(120s)
  sheet = example.marked_sheet()
  oval = sheet.marks.labels.filter(label => label.part == :oval)[0].span
  points = oval.points(sheet.strokes).map(point => (Int(point.x), Int(point.y)))
  foot = points.find(points.max_by(point => point.1) else panic("it has points"))
    else panic("its foot is one of them")
  expect (points[0], points[foot]) == ((8852, 1626), (8278, 2400))

  tab = open_tab("/")
  wait(1s)
  tab.click("Label")
  for (path, side) in [
    (points[..=foot], Span.between(oval.stroke, 0, foot)),
    (points[foot..].reversed(), Span.between(oval.stroke, foot, oval.last)),
  ] {
    drag(tab, path)
    pin(tab, "Flat")
    expect shown(tab).sheet.marks.remarks.last()?.span == side
  }
}

// This many fortieths of an oval that's 5 mm wide, anticlockwise from its top.
fn round_oval(steps: Int) -> List<(Int, Int)> {
  List.filled_by(steps + 1, step => {
    turn = tau * F64(step) / 40.0
    point = Point.near(4000.0 - 250.0 * turn.sin(), 2000.0 - 400.0 * turn.cos())
    (Int(point.x), Int(point.y))
  })
}

test "a drag all the way round an oval selects it all, and one that stops short what it went along" {
  set_time_limit(120s)
  tab = blank_tab()
  drag(tab, round_oval(40))
  tab.click("Hand it over")
  points = shown(tab).sheet.strokes[0].points
  for path in [round_oval(40), round_oval(40).reversed()] {
    tab.press("escape")
    drag(tab, path)
    expect selected_points(tab) == ("0", "{points.size - 1}")
  }

  drag(tab, round_oval(32))
  tab.press("o")
  span = shown(tab).sheet.marks.labels[0].span
  expect span.first == 0 and points[span.last].distance_to(Point { x: 4238, y: 1876 }) < 30.0
  expect tab.texts(css(".reading")) == ["Height. Its top is on the waist line."]
}
