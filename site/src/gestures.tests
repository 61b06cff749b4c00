// What a person does on the paper, in its own hundredths of a millimetre. The first line's waist
// is at 1600, and its baseline at 2400.
import test_tabs { BrowserTab, css, open_tab, wait }

pub fn blank_tab() -> BrowserTab {
  tab = open_tab("/")
  wait(1s)
  tab.click("Blank sheet")
  tab
}

pub fn point_at(tab: BrowserTab, x: Int, y: Int) { tab.point_at(css("#paper"), F64(x), F64(y)) }

pub fn drag(tab: BrowserTab, corners: [(Int, Int)]) {
  point_at(tab, corners[0].0, corners[0].1)
  tab.pointer_down()
  for (x, y) in corners[1..] { point_at(tab, x, y) }
  tab.pointer_up()
}

pub fn click_at(tab: BrowserTab, x: Int, y: Int) { drag(tab, [(x, y)]) }

pub fn stroke_count(tab: BrowserTab) -> Int { tab.count(css("#paper > .ink path")) }
