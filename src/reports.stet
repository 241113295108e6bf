// A person's own reports. Each call names the revision that was on their screen, and the server
// never puts the current one in its place.
import calls { Edit, Seen }
import server/backend { Tx, User }
import server/private_rows { Private }
import ../share/coverage { Sight, Sightline }
import ./access
import ./report_specs { changes_only, saved_report, saved_row }
import ./state { Note, Report, State, report_key }

pub data OwnReport { line: Sightline, sight: Sight, note: Note }

fn shown(line: Sightline, report: Report) -> OwnReport {
  OwnReport { line, sight: report.sight, note: report.note }
}

// With no number, this gives those in the current revision.
export query mine(user: User, db: State, wanted: Int?) -> List<OwnReport> {
  revision = wanted else db.current_number()
  keys = db.reports.all_with_key(it => it.author, (user.id, revision)).keys()
  keys.filter_map(((_, desk_id, point_id, _)) => {
    line = Sightline { revision, desk_id, point_id }
    shown(line, try access.own_report(db, user, line))
  })
}

// This replaces the view that they reported before, if any, and keeps its note.
export mutation set_sight(user: User, edit db: State, edit tx: Tx, line: Sightline, sight: Sight) {
  claim succeeds == access.is_open(old db, line)
  claim changes_only(db, old db, line, tx.user_id)
  claim if succeeds { saved_report(db, line, tx.user_id)?.sight == sight }

  access.check_may_report(db, line)
  note: Note = access.own_report(db, user, line)?.note else ""
  save(edit db, tx.user_id, line, Report { sight, note, reported: tx.now })
}

export mutation set_note(
  user: User,
  edit db: State,
  edit tx: Tx,
  line: Sightline,
  change: Edit<Note>,
) -> Note {
  claim if succeeds { access.is_open(old db, line) }
  claim changes_only(db, old db, line, tx.user_id)
  claim if succeeds { saved_report(db, line, tx.user_id)?.note == result }

  // A note never changes what was seen.
  claim if user.id == tx.user_id {
    saved_report(db, line, user.id)?.sight == saved_report(old db, line, user.id)?.sight
  }

  access.check_may_report(db, line)
  report = access.own_report(db, user, line)
    else fail calls.invalid("Say what you can see before you add a note.")
  note = change.over(report.note)
  save(edit db, tx.user_id, line, Report { ..report, note })
  note
}

export mutation withdraw(user: User, edit db: State, edit tx: Tx, seen: Seen<OwnReport>) {
  claim if succeeds { access.is_open(old db, seen.value.line) }
  claim changes_only(db, old db, seen.value.line, tx.user_id)

  // No report of theirs is left there.
  claim if succeeds and user.id == tx.user_id {
    saved_row(db, seen.value.line, user.id)?.owner != user.id
  }

  line = seen.value.line
  access.check_may_report(db, line)
  report = access.own_report(db, user, line) else return
  seen.check_unchanged(shown(line, report))
  db.reports.remove(report_key(line, tx.user_id))
}

fn save(edit db: State, author_id: Str, line: Sightline, take report: Report) {
  db.reports.put(report_key(line, author_id), Private(author_id, report))
}
