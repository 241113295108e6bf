// The grid as a spreadsheet, to go in a design review's papers.
import browser
import csv
import ../../share/coverage { Grid }
import ./sights { sight_label }

// Without this, Excel misreads letters that aren't ASCII.
const byte_order_mark = "\u{feff}"

pub fn download_grid(revision: Int, grid: Grid) {
  var sheet = csv.Writer.for_people(',', List.filled(grid.desks.size + 1, csv.ColumnFormat.words))
  sheet.write_row([Text("Point")] + grid.desks.map(desk => Text(desk.details.name)))
  for row in grid.rows {
    views = grid.desks.map(desk => sight_label(row.tally_from(desk.id).worst()))
    sheet.write_row([Text(row.point.details.name)] + views)
  }

  Files.download(File([byte_order_mark + sheet.take_text()], "coverage-revision-{revision}.csv"))
}
