// What a person does on the page. Places are in the paper's own hundredths of a millimetre. The
// first line's waist is at 1600, and its baseline at 2400.
import json
import test_tabs { BrowserTab, TestFile, css, open_tab, wait }
import ./state/sheet_files { SheetFile }

pub fn blank_tab() -> BrowserTab {
  tab = open_tab("/")
  wait(1s)
  tab.click("Blank sheet")
  tab
}

pub fn point_at(tab: BrowserTab, x: Int, y: Int) { tab.point_at(css("#paper"), F64(x), F64(y)) }

pub fn drag(tab: BrowserTab, corners: [(Int, Int)]) {
  point_at(tab, corners[0].0, corners[0].1)
  tab.pointer_down()
  for (x, y) in corners[1..] { point_at(tab, x, y) }
  tab.pointer_up()
}

pub fn click_at(tab: BrowserTab, x: Int, y: Int) { drag(tab, [(x, y)]) }

pub fn stroke_count(tab: BrowserTab) -> Int { tab.count(css("#paper > .ink path")) }

// Pins a remark to whatever is selected.
pub fn pin(tab: BrowserTab, text: Str) {
  tab.type("Your remark", text)
  tab.click("Pin")
}

pub fn save_file(tab: BrowserTab) -> TestFile {
  tab.click("Save file")
  tab.downloads().last() else panic("nothing was downloaded")
}

// The open sheet and its title, as they're saved to a file.
pub fn shown(tab: BrowserTab) -> SheetFile { json.decode<SheetFile>(save_file(tab).text()) }

// Drops these files on the list of sheets, which is opened unless an earlier file left it open.
pub fn open_files(tab: BrowserTab, bodies: [List<u8>]) {
  names = List.filled_by(bodies.size, i => "{i}.json")
  for i, body in bodies { tab.add_file(names[i], "application/json", body) }
  if not tab.is_visible(css(".drop-zone")) { tab.click("Sheets") }
  tab.drop_files(css(".drop-zone"), names)
}

pub fn open_file(tab: BrowserTab, body: [u8]) { open_files(tab, [body]) }
