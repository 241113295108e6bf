// Reports with their authors and notes. A lead gets everyone's, and a controller just their own.
import server/backend { User }
import ../share/coverage { Sight, Sightline }
import ./access
import ./account
import ./state { State }

pub data SignedReport { author: Text, sight: Sight, note: Text, reported: Moment }

fn signed(db: State, author_id: Str, report: state.Report) -> SignedReport {
  state.Report { sight, note, reported } = report
  SignedReport { author: account.name_of(db, author_id), sight, note, reported }
}

// The worst views come first, since they're the ones that decide.
export query about(user: User, db: State, line: Sightline) -> List<SignedReport> {
  db.reports_about(line)
    .filter_map(stored => signed(db, stored.owner, try access.read_report(user, stored)))
    .sorted_by(report => -Int(report.sight))
}
