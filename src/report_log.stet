// Reports with their authors and notes. A lead gets everyone's, and a controller just their own.
import fields
import server/backend { User }
import ../share/coverage { Sight, Sightline }
import ./access
import ./account
import ./state { State }

pub data SignedReport { author: Text, sight: Sight, note: Text, reported: Moment }

fn signed(db: State, author_id: Str, report: state.Report) -> SignedReport {
  state.Report { sight, note, reported } = report
  SignedReport { author: account.name_of(db, author_id), sight, note, reported }
}

// The worst views come first, since they're the ones that decide.
export query about(user: User, db: State, line: Sightline) -> List<SignedReport> {
  db.reports_about(line)
    .filter_map(stored => signed(db, stored.owner, try access.read_report(user, stored)))
    .sorted_by(report => -Int(report.sight))
}

pub data NotedReport { position: Int, point: Text, desk: Text, report: SignedReport }

pub NotedReport is fields.Fields

// The reports that have a note, in the order of the grid.
export query notes(user: User, db: State, revision: Int) -> List<NotedReport> {
  layout = access.revision(db, revision).layout
  var noted = List<NotedReport>()
  for point in layout.points {
    for desk in layout.desks {
      line = Sightline { revision, desk_id: desk.id, point_id: point.id }
      for report in about(user, db, line).filter(it => not it.note.is_blank()) {
        position = noted.size
        noted.push(NotedReport {
          position,
          point: point.details.name,
          desk: desk.details.name,
          report,
        })
      }
    }
  }

  noted
}
