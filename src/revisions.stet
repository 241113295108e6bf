// The published layouts and their coverage, which everyone who is signed in may read.
import fields
import server/backend { User }
import ../share/changes { changes_between }
import ../share/coverage { Cell, Figures, Grid, Row, Sightline }
import ../share/layout { Layout }
import ../share/night { Criteria, Night }
import ../share/staffing { ranked_pairs }
import ./access
import ./account
import ./report_specs { is_seen_and_always_seated, is_seen_and_never_hidden, is_tally_of }
import ./state { Revision, State }

// What a screen says about the revision that it shows.
pub data Heading {
  key number: Int,
  summary: Text,
  publisher: Text,
  published: Moment,
  is_current: Bool,
}

fn heading(db: State, number: Int, revision: Revision) -> Heading {
  Heading {
    number,
    summary: revision.summary,
    publisher: account.name_of(db, revision.publisher_id),
    published: revision.published,
    is_current: number == db.current_number(),
  }
}

// A revision, and what has been found out about it.
pub data Survey { heading: Heading, grid: Grid, night: Night }

// With no number, this gives the current revision, or none before the first is published.
export query survey(_: User, db: State, wanted: Int?) -> Survey? {
  spec asked = wanted else db.revisions.size()
  spec is_unpublished = wanted is none and asked == 0
  claim succeeds == (is_unpublished or db.revisions.row(asked) is not none)
  claim if succeeds and not is_unpublished {
    db.revisions.row(asked) is some(saved)
      and result is some(found)
      and found.heading.number == asked
      and found.heading.is_current == (asked == db.revisions.size())
      and is_grid_of(found.grid, db, asked, saved.layout)
  }

  claim if succeeds and result is some(found) {
    found.night.standard == db.saved_night(asked).standard and every id: Int {
      found.night.staffed.has(id) == db.saved_night(asked).staffed.has(id)
        and found.night.critical.has(id) == db.saved_night(asked).critical.has(id)
        and found.night.required.has(id) == db.saved_night(asked).required.has(id)
    }
  }

  if wanted is none and db.current_number() == 0 { return none }
  number = wanted else db.current_number()
  revision = access.revision(db, number)
  Survey {
    heading: heading(db, number, revision),
    grid: grid(db, number, revision.layout),
    night: db.night(number),
  }
}

// Whether there's a row for each point and a cell for each desk, in the layout's order, and each
// cell holds just that revision's reports for its desk and point.
spec fn is_grid_of(shown: Grid, db: State, revision: Int, layout: Layout) -> Bool {
  shown.desks == layout.desks
    and shown.rows.size == layout.points.size
    and every at in 0..shown.rows.size {
      shown.rows[at].point == layout.points[at] and is_row_of(shown.rows[at], db, revision, layout)
    }
}

spec fn is_row_of(row: Row, db: State, revision: Int, layout: Layout) -> Bool {
  row.cells.size == layout.desks.size and every at in 0..row.cells.size {
    Cell { desk_id, tally } = row.cells[at]
    desk_id == layout.desks[at].id
      and is_tally_of(tally, db, Sightline { revision, desk_id, point_id: row.point.id })
  }
}

fn grid(db: State, revision: Int, layout: Layout) -> Grid {
  claim is_grid_of(result, db, revision, layout)

  rows = layout.points.map(point => {
    cells = layout.desks.map(desk => {
      line = Sightline { revision, desk_id: desk.id, point_id: point.id }
      Cell { desk_id: desk.id, tally: access.tally(db, line) }
    })

    Row { point, cells }
  })

  Grid { desks: layout.desks, rows }
}

// The harm to rule out is a quiet night that relies on a view which nobody has had in this
// revision, or which somebody has found hidden. This goes from the saved reports to the verdict.
pub proof fn a_point_in_view_has_been_seen(
  row: Row,
  db: State,
  revision: Int,
  layout: Layout,
  night: Night,
) {
  require is_row_of(row, db, revision, layout)
  claim if staffing.outcome(row, night.staffed, night.criteria()) is :seated | :standing {
    any cell in row.cells {
      line = Sightline { revision, desk_id: cell.desk_id, point_id: row.point.id }
      night.staffed.has(cell.desk_id) and is_seen_and_never_hidden(db, line)
    }
  }
}

// A critical point is held to more: at some staffed desk, every saved report of it says seated.
pub proof fn a_critical_point_in_view_is_seen_seated(
  row: Row,
  db: State,
  revision: Int,
  layout: Layout,
  night: Night,
) {
  require is_row_of(row, db, revision, layout) and night.critical.has(row.point.id)
  claim if staffing.outcome(row, night.staffed, night.criteria()) is :seated | :standing {
    any cell in row.cells {
      line = Sightline { revision, desk_id: cell.desk_id, point_id: row.point.id }
      night.staffed.has(cell.desk_id) and is_seen_and_always_seated(db, line)
    }
  }
}

// ## The history

pub data BestPair { names: List<Text>, covered: Int }

// `changes` are those since the revision before it.
pub data HistoryEntry {
  heading: Heading,
  changes: List<Text>,
  figures: Figures,
  best_pair: BestPair?,
}

pub HistoryEntry is fields.Fields

// The newest comes first.
export query history(_: User, db: State) -> List<HistoryEntry> {
  db.revisions.all().reversed().map(row => history_entry(db, row.key(), row.value()))
}

// Standing always counts here and marks don't, so that one revision can be compared with another.
fn history_entry(db: State, number: Int, revision: Revision) -> HistoryEntry {
  found = grid(db, number, revision.layout)
  best = ranked_pairs(found, Criteria {}).first_where(pair => pair.score.covered > 0)
  HistoryEntry {
    heading: heading(db, number, revision),
    changes: changes_between(db.layout(number - 1), revision.layout),
    figures: found.figures(),
    best_pair: best.map(pair => BestPair { names: pair.names(found), covered: pair.score.covered }),
  }
}
