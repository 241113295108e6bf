// The published layouts and their coverage, which everyone who is signed in may read.
import fields
import server/backend { User }
import ../share/changes { changes_between }
import ../share/coverage { Cell, Figures, Grid, Row, Sightline }
import ../share/layout { Layout }
import ../share/night { Night }
import ../share/staffing { ranked_pairs }
import ./access
import ./account
import ./state { Revision, State }

// What a screen says about the revision that it shows.
pub data Heading {
  key number: Int,
  summary: Text,
  publisher: Text,
  published: Moment,
  is_current: Bool,
}

fn heading(db: State, number: Int, revision: Revision) -> Heading {
  Heading {
    number,
    summary: revision.summary,
    publisher: account.name_of(db, revision.publisher_id),
    published: revision.published,
    is_current: number == db.current_number(),
  }
}

// A revision, and what has been found out about it.
pub data Survey { heading: Heading, grid: Grid, night: Night }

// With no number, this gives the current revision, or none before the first is published.
export query survey(_: User, db: State, wanted: Int?) -> Survey? {
  if wanted is none and db.current_number() == 0 { return none }
  number = wanted else db.current_number()
  revision = access.revision(db, number)
  Survey {
    heading: heading(db, number, revision),
    grid: grid(db, number, revision.layout),
    night: db.night(number),
  }
}

fn grid(db: State, revision: Int, layout: Layout) -> Grid {
  rows = layout.points.map(point => {
    cells = layout.desks.map(desk => {
      line = Sightline { revision, desk_id: desk.id, point_id: point.id }
      Cell { desk_id: desk.id, tally: access.tally(db, line) }
    })

    Row { point, cells }
  })

  Grid { desks: layout.desks, rows }
}

// ## The history

pub data BestPair { name: Text, covered: Int }

// `changes` are those since the revision before it.
pub data HistoryEntry {
  heading: Heading,
  changes: List<Text>,
  figures: Figures,
  best_pair: BestPair?,
}

pub HistoryEntry is fields.Fields

// The newest comes first.
export query history(_: User, db: State) -> List<HistoryEntry> {
  db.revisions.all().reversed().map(row => history_entry(db, row.key(), row.value()))
}

// Standing always counts here, so that one revision can be compared with another.
fn history_entry(db: State, number: Int, revision: Revision) -> HistoryEntry {
  found = grid(db, number, revision.layout)
  best = ranked_pairs(found, :may_stand).first_where(pair => pair.covered > 0)
  HistoryEntry {
    heading: heading(db, number, revision),
    changes: changes_between(db.layout(number - 1), revision.layout),
    figures: found.figures(),
    best_pair: best.map(pair => BestPair { name: pair.name(found), covered: pair.covered }),
  }
}
