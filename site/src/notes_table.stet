// The notes that the person may read, gathered under the grid so that none is overlooked.
import extra/data_table { DataTable, FilterOption, column }
import ../../share/coverage { Sight }
import ../../src/report_log
import ./sights { SightBadge }

pub view NotesTable(revision: Int) {
  live notes = Server.report_log.notes(revision)

  // With these, a search goes by the words that are shown for a view, and not by its case's name.
  live views = Sight.all.map(sight => FilterOption { value: sight.name, label: sight.label })
  live columns = [
    column("point", "Point"),
    column("desk", "Desk", filter: true),
    column("report.sight", "View", options: @views),
    column("report.note", "Note", sortable: false, cell_class: "wrap"),
    column("report.author", "Author", filter: true),
  ]
  live table = data_table.table(@notes, noted => "{noted.position}", @columns)

  if @notes?.is_empty() == false {
    <section class="notes">
      <h2>"Notes from the desks"</h2>
      <DataTable table={@table} label="Notes">
        view cell(noted, field) {
          match field {
            "report.sight" => <SightBadge sight={noted.report.sight}/>
            else => "{@table.cell_text(noted, field)}"
          }
        }
      </DataTable>
    </section>
  }
}
