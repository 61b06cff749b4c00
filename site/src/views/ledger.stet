// A table of every measurement, for the departures that the sheet has no room to mark.
import fields
import extra/data_table { column }
import ../drawing/wording { degrees, millimetres, verdict }
import ../rules/critique { Reading }
import ../rules/ink { Bounds, mm }
import ../rules/ruling { line_nearest }
import ../rules/sheet { Sheet }
import ../state/desk
import ../state/marking

pub data Row {
  label: Int,
  place: Text,
  measure: Text,
  measured: Text,
  verdict: Text,
  severity: Int,
}

pub Row is fields.Fields

fn row_for(sheet: Sheet, reading: Reading) -> Row {
  label = sheet.marks.labels[reading.label]
  bounds = Bounds.around(label.span.points(sheet.strokes))
  Row {
    label: reading.label,
    place: "Line {line_nearest(bounds.middle_y()) + 1}, {label.part.name} at {bounds.middle_x() / mm} mm",
    measure: reading.measure().title,
    measured: match reading.value {
      :slant(angle) => degrees(angle)
      :height(_) => millimetres(bounds.height())
      :space(stretch) => millimetres(stretch.width())
    },
    verdict: if reading.departs() { verdict(reading) } else { "Good" },
    severity: reading.severity(),
  }
}

pub view Ledger() {
  live rows = desk.readings.map(reading => row_for(desk.sheet, reading))
  live columns = [
    column("place", "Portion"),
    column("measure", "Measure"),
    column("measured", "Measured", sortable: false, numeric: true),
    column("severity", "Verdict"),
  ]

  var query = data_table.Query { page_size: 10 }
  live table = data_table.table(
    @rows,
    row => "{row.label} {row.measure}",
    @columns,
    @query,
    default_sort: "-severity",
    on.query: @query = value,
  )

  <section class="ledger">
    <h2>"Every measurement"</h2>
    <data_table.Table table={@table} label="Every measurement" cards={false}>
      view cell(row, field) {
        match field {
          "place" => <button class="link" on.click={show(row.label)}>{row.place}</button>
          "severity" => "{row.verdict}"
          else => "{@table.cell_text(row, field)}"
        }
      }
    </data_table.Table>
    <data_table.Footer table={@table}/>
  </section>
}

fn show(label: Int) {
  marking.select(:ink(desk.sheet.marks.labels[label].span))
  desk.go_to(:label)
  Window.scroll_to("top")
}
