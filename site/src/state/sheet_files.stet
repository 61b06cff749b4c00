// Sheets as files, so that the assistant and the calligrapher needn't share a browser.
import browser
import json { Json }
import widgets/toasts
import ../rules/sheet { Sheet }
import ./portfolio

const largest_file = 20_000_000

pub data SheetFile { title: Text, sheet: Sheet }
pub SheetFile is Json { is_saved = true }

pub fn download() {
  entry = portfolio.open_entry else return
  text = json.encode(SheetFile { title: entry.title, sheet: entry.sheet })
  Files.download(File([text], "{entry.name()}.sheet.json"))
}

// It's opened as a new sheet. Returns false, and says why, if it can't be.
pub fn open(file: File) -> Bool {
  if Files.size(file) > largest_file {
    toasts.show("That file is over 20 MB, which is too large to open.", kind: :error)
    return false
  }

  text = await Files.read_text(file)
  opened = json.try_decode<SheetFile>(text else "") else {
    toasts.show("That isn't a sheet that was saved from this page.", kind: :error)
    return false
  }

  portfolio.add(opened.title, opened.sheet)
  true
}
