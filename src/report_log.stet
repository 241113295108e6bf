// Reports with their authors and notes. A lead gets everyone's, and a controller just their own.
import fields
import server/backend { User }
import ../share/coverage { Sight, Sightline }
import ./access
import ./account
import ./report_queries { reports_about }
import ./report_specs { contents }
import ./state { State }

pub data SignedReport { author: Text, sight: Sight, note: Text, reported: Moment }

fn signed(db: State, author_id: Str, report: state.Report) -> SignedReport {
  state.Report { sight, note, reported } = report
  SignedReport { author: account.name_of(db, author_id), sight, note, reported }
}

// Whether it's one of the user's saved reports, under their own name.
spec fn is_own(sent: SignedReport, user: User, db: State) -> Bool {
  any row in db.reports.entries() {
    row.1.owner == user.id and contents(row.1) is some(own) and sent == signed(db, user.id, own)
  }
}

// The worst views come first, since they're the ones that decide.
export query about(user: User, db: State, line: Sightline) -> List<SignedReport> {
  claim if succeeds and not access.is_lead(user) {
    every sent in result { is_own(sent, user, db) }
  }

  reports_about(db, line)
    .filter_map(stored => signed(db, stored.owner, try access.read_report(user, stored)))
    .sorted_by(report => -Int(report.sight))
}

pub data NotedReport { position: Int, point: Text, desk: Text, report: SignedReport }

pub NotedReport is fields.Fields

// The reports that have a note, in the order of the grid.
export query notes(user: User, db: State, revision: Int) -> List<NotedReport> {
  claim if succeeds and not access.is_lead(user) {
    every sent in result { is_own(sent.report, user, db) }
  }

  layout = access.revision(db, revision).layout
  var noted = List<NotedReport>()
  for point in layout.points {
    for desk in layout.desks {
      line = Sightline { revision, desk_id: desk.id, point_id: point.id }
      for report in about(user, db, line).filter(it => not it.note.is_blank()) {
        position = noted.size
        noted.push(NotedReport {
          position,
          point: point.details.name,
          desk: desk.details.name,
          report,
        })
      }
    }
  }

  noted
}
