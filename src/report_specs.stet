// The words that claims use for the saved reports. Only a proof can call these, so they reveal
// nothing. They spell out a report's key, so that a slip in the code's isn't in its claim too.
import server/private_rows { Private }
import ../share/coverage { Sight, Sightline, Tally }
import ./state { Report, ReportKey, State }

pub spec fn is_about(key: ReportKey, line: Sightline) -> Bool {
  key.0 == line.revision and key.1 == line.desk_id and key.2 == line.point_id
}

pub spec fn contents(stored: Private<Report>) -> Report? {
  stored.read(private_rows.read_as(stored.owner))
}

// ## One person's report

pub spec fn saved_row(db: State, line: Sightline, author_id: Str) -> Private<Report>? {
  db.reports.row((line.revision, line.desk_id, line.point_id, author_id))
}

pub spec fn saved_report(db: State, line: Sightline, author_id: Str) -> Report? {
  contents(try saved_row(db, line, author_id))
}

// Whether every report is as it was, apart from the author's own on this line.
pub spec fn changes_only(db: State, was: State, line: Sightline, author_id: Str) -> Bool {
  every key: ReportKey {
    key == (line.revision, line.desk_id, line.point_id, author_id)
      or identical(db.reports.row(key), was.reports.row(key))
  }
}

// ## Everyone's reports

// How many of all the saved reports are about this line, and give this view.
spec fn times_reported(db: State, line: Sightline, sight: Sight) -> Int {
  db.reports.entries().count(row => is_about(row.0, line) and contents(row.1)?.sight == sight)
}

// Whether the tally counts each report about this line once, and no other.
pub spec fn is_tally_of(counts: Tally, db: State, line: Sightline) -> Bool {
  counts.seated == times_reported(db, line, :seated)
    and counts.standing == times_reported(db, line, :standing)
    and counts.hidden == times_reported(db, line, :hidden)
}

pub spec fn is_from(key: ReportKey, revision: Int, desk_id: Int) -> Bool {
  key.0 == revision and key.1 == desk_id
}

// The rest of a key is the point, so each of these reports is about a different one.
pub spec fn points_reported(db: State, revision: Int, desk_id: Int, author_id: Str) -> Int {
  db.reports.entries().count(row => is_from(row.0, revision, desk_id) and row.0.3 == author_id)
}

pub spec fn is_seen_and_never_hidden(db: State, line: Sightline) -> Bool {
  (any row in db.reports.entries() { is_about(row.0, line) })
    and every row in db.reports.entries() {
      not is_about(row.0, line) or contents(row.1)?.sight != :hidden
    }
}

pub spec fn is_seen_and_always_seated(db: State, line: Sightline) -> Bool {
  is_seen_and_never_hidden(db, line) and every row in db.reports.entries() {
    not is_about(row.0, line) or contents(row.1)?.sight != :standing
  }
}

pub proof fn gathering_keeps_the_count(
  rows: [(ReportKey, Private<Report>)],
  line: Sightline,
  sight: Sight,
) {
  spec gathered = rows.filter(row => is_about(row.0, line)).map(row => row.1)
  claim gathered.filter_map(stored => contents(stored)?.sight).count(it => it == sight)
    == rows.count(row => is_about(row.0, line) and contents(row.1)?.sight == sight)
}

pub proof fn narrowing_keeps_the_count(
  rows: [(ReportKey, Private<Report>)],
  revision: Int,
  desk_id: Int,
  author_id: Str,
) {
  spec keys = rows.map(row => row.0).filter(key => is_from(key, revision, desk_id))
  claim keys.count(key => key.3 == author_id)
    == rows.count(row => is_from(row.0, revision, desk_id) and row.0.3 == author_id)
}
