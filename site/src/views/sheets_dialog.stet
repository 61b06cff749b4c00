// The list of sheets, to open or to delete.
import icons { Icon }
import uploads
import widgets/dialog
import widgets/relative_time { RelativeTime }
import ../drawing/wording { share_good }
import ../rules/critique { measure }
import ../rules/entry { Entry }
import ../rules/ink { paper_height, paper_width }
import ../rules/sheet { Sheet }
import ../state/portfolio
import ../state/sheet_files
import ../state/unfinished
import ./paper { Ink }

pub view SheetsDialog(on.close) {
  action open_files(files: List<File>) {
    queue if running

    var are_all_open = true
    for file in files {
      if not await sheet_files.open(file) { are_all_open = false }
    }

    if are_all_open { await on.close() }
  }

  <dialog.Sheet side={:right} aria-label="Your sheets" on.close={on.close()}>
    <div class="stack">
      <header class="with-value">
        <h2>"Your sheets"</h2>
        <button class="ghost icon" aria-label="Close" on.click={on.close()}>
          <Icon name={icons.x}/>
        </button>
      </header>
      <uploads.DropZone on.files={open_files(value)}>
        <uploads.FileButton accept=".json" on.files={open_files(value)}>
          <Icon name={icons.folder_open}/>"Open a sheet file"
        </uploads.FileButton>
      </uploads.DropZone>
      if portfolio.unreadable_count > 0 {
        sheets = portfolio.unreadable_count.with_noun("sheet", "sheets")
        <p class="danger" role="alert">
          "This browser also holds {sheets} that this page can't read."
        </p>
      }
      <ul class="sheets" tabindex="-1">
        for id in portfolio.newest_first {
          entry = portfolio.sheets.get(id)?.entry else continue
          <SheetRow id={id} entry={entry} on.open={on.close()}/>
        }
      </ul>
    </div>
  </dialog.Sheet>
}

view SheetRow(id: Str, entry: Entry, on.open) {
  fn open() {
    portfolio.open(id)
    on.open()
  }

  <li class.current={id == portfolio.open_id}>
    <button class="plain" aria-label="Open {entry.name()}" on.click={open()}>
      <svg viewBox="0 0 {paper_width} {paper_height}" aria-hidden="true">
        <Ink strokes={entry.sheet.strokes}/>
      </svg>
      <span>
        <b>{entry.name()}</b>
        <small class="progress">{progress(entry.sheet)}</small>
        <small><RelativeTime at={entry.begun} is_past={true}/></small>
      </span>
    </button>
    <button
      class="ghost icon"
      aria-label="Delete {entry.name()}"
      on.click={ask_to_delete(id, entry.name())}
    >
      <Icon name={icons.trash}/>
    </button>
  </li>
}

pub fn progress(sheet: Sheet) -> Text {
  readings = measure(sheet)
  if readings.is_empty() { return "Not measured yet" }
  "{share_good(readings)} measures good"
}

action ask_to_delete(id: Text, name: Text) {
  skip if running

  detail = "Its writing and its marks will be gone for good."
  if await dialog.confirm("Delete “{name}”?", detail, accept: "Delete", is_destructive: true) {
    portfolio.remove(id)
    unfinished.forget(id)
  }
}
