// The grid has a row for each point, and a column for each desk.
import browser
import fields
import extra/data_table
import ../../share/coverage { Grid, Sightline, Tally }
import ../../share/layout { max_points }
import ./markers { DeskMarker, PointLabel }
import ./sightline_dialog { SightlineDialog }
import ./sights { SightIcon, sight_class, sight_label }

// What a row can be sorted by. `position` is its place in the grid.
pub data SortKeys { position: Int, seen_from: Int }

pub SortKeys is fields.Fields

fn sort_keys(grid: Grid) -> List<SortKeys> {
  List.filled_by(grid.rows.size, position => SortKeys {
    position,
    seen_from: grid.rows[position].cells.count(cell => cell.tally.meets(:may_stand)),
  })
}

// A desk's column goes by the desk's id.
fn columns_of(grid: Grid) -> List<data_table.Column> {
  var columns: List<data_table.Column> = [
    data_table.column("position", "Point", cell_class: "wrap"),
  ]
  for desk in grid.desks {
    columns.push(data_table.column("{desk.id}", desk.details.name, has_data: false))
  }

  columns.push(data_table.column("seen_from", "Seen from"))
  columns
}

pub view CoverageGrid(revision: Int, grid: Grid) {
  var opened: (Sightline, Text)? = none
  var query = data_table.Query { page_size: max_points }  // One page holds every point.
  live columns = columns_of(grid)
  live table = data_table.table(
    sort_keys(grid),
    keys => "{keys.position}",
    @columns,
    @query,
    on.query: @query = value,
  )

  <div class="coverage-grid">
    <data_table.Table
      table={@table}
      label="Coverage"
      cards={false}
      class="rows pin-first"
      on.mount={keep_headings_clear(element)}
    >
      view header(index, column) {
        if column.has_data {
          <data_table.Header table={@table} index={index} column={column}/>
        } else {
          <th scope="col" class="desk-heading">
            <DeskMarker position={index - 1}/><span>{column.label}</span>
          </th>
        }
      }
      view cell(keys, field) {
        row = grid.rows[keys.position]
        if grid.desks.first_where(it => "{it.id}" == field) is some(desk) {
          line = Sightline { revision, desk_id: desk.id, point_id: row.point.id }
          name: Text = "{row.point.details.name} from {desk.details.name}"
          <GridCell name={name} tally={row.tally_from(desk.id)} on.open={@opened = (line, name)}/>
        } else if field == "position" {
          <PointLabel position={keys.position} point={row.point.details}/>
        } else {
          <SeenFrom desks={keys.seen_from}/>
        }
      }
    </data_table.Table>
  </div>
  if @opened is some((line, name)) {
    <SightlineDialog line={line} name={name} tally={grid.tally(line)} on.close={@opened = none}/>
  }
}

// The headings stick to the top of the grid's own box, but the page can scroll that under the app's
// bar. They then move down by as much.
fn keep_headings_clear(box: HTMLElement) {
  lower_headings(box)
  window.on_scroll(_ => lower_headings(box))
  window.on_resize(_ => lower_headings(box))
}

// Set on the box, the variable would have the browser restyle every cell at each step of a scroll.
fn lower_headings(box: HTMLElement) {
  bar = document.query_selector(".shell > header") else panic("each screen is under the bar")
  headings = box.query_selector("thead")?.as<HTMLElement>() else panic("a table has headings")
  covered = bar.get_bounding_client_rect().bottom - box.get_bounding_client_rect().top
  room = F64(box.client_height - headings.offset_height)
  headings.style.set_property("--under-bar", "{max(0.0, min(covered, room))}px")
}

view GridCell(name: Str, tally: Tally, on.open) {
  live worst = tally.worst()

  <button
    class="plain cell {sight_class(@worst)}"
    aria-label="{name}: {sight_label(@worst)}"
    on.click={on.open()}
  >
    <b><SightIcon sight={@worst}/><span>{sight_label(@worst)}</span></b>
    if @worst is some(worst) {
      reports = tally.total().with_noun("report", "reports")
      <small>
        if tally.is_disputed() { "{tally.count(worst)} of {reports}" } else { {reports} }
      </small>
    }
  </button>
}

// A point that only one desk sees is lost as soon as that desk is empty.
view SeenFrom(desks: Int) {
  match desks {
    0 => <span class="badge danger">"No desk"</span>
    1 => <span class="badge warning">"1 desk"</span>
    else => <span class="muted">"{desks} desks"</span>
  }
}
