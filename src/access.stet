// Who may see and do what. Queries and mutations get their rows from these functions, and don't
// test the user themselves. An export that's only for design leads takes a `Staff` caller.
import calls
import server/backend { User }
import server/members { Members }
import server/private_rows { Private }
import ../share/coverage { Sightline, Tally }
import ./report_queries { reports_about }
import ./report_specs { contents, gathering_keeps_the_count, is_tally_of }
import ./roles { Role }
import ./state { Report, Revision, State, report_key }

pub fn is_lead(user: User) -> Bool {
  // A rank is saved with each account, so it can't change. A controller's is 0.
  claim result == (user.role >= 1)

  user.role >= Role.lead.rank()
}

pub fn is_admin(user: User) -> Bool { user.role >= Role.admin.rank() }

// ## Invitations

// Whether the sender, as they are now, could invite the invitee to the role that's waiting for
// them.
pub fn could_invite(everyone: Members, sender_id: Str, invitee_id: Str) -> Bool {
  sender = everyone.get(sender_id) else return false
  invitee = everyone.get(invitee_id) else return false
  not sender.disabled and sender.role >= roles.with_rank(invitee.role).least_inviter().rank()
}

// ## Revisions

pub fn revision(db: State, number: Int) -> Revision {
  db.revisions.get(number) else fail calls.not_found("There's no revision {number}.")
}

// Only the current revision takes changes.
pub fn open_revision(db: State, number: Int) -> Revision {
  found = revision(db, number)
  if number != db.current_number() {
    fail calls.invalid(
      "Revision {db.current_number()} has replaced this layout, so that wasn't saved."
    )
  }

  found
}

// ## Reports

// Whether the line names the current revision, and one of its desks and points.
pub spec fn is_open(db: State, line: Sightline) -> Bool {
  line.revision == db.revisions.size()
    and db.revisions.row(line.revision) is some(current)
    and (any desk in current.layout.desks { desk.id == line.desk_id })
    and (any point in current.layout.points { point.id == line.point_id })
}

pub fn check_may_report(db: State, line: Sightline) {
  // `State.rules` would hold if every report were refused, so this says just when one is taken.
  claim succeeds == is_open(db, line)

  layout = open_revision(db, line.revision).layout
  if not (layout.has_desk(line.desk_id) and layout.has_point(line.point_id)) {
    fail calls.not_found("That desk or point isn't in revision {line.revision}.")
  }
}

// Returns none if the user may not read it.
pub fn read_report(user: User, stored: Private<Report>) -> Report? {
  claim if result is not none { stored.owner == user.id or user.role >= Role.lead.rank() }

  copy try stored.read(private_rows.read_as(if is_lead(user) { stored.owner } else { user.id }))
}

pub fn own_report(db: State, user: User, line: Sightline) -> Report? {
  read_report(user, try db.reports.get(report_key(line, user.id)))
}

// Whether the user may be told which desks this person has tried, and how many points from each.
pub fn may_know_of_reports_by(user: User, author_id: Str) -> Bool {
  is_lead(user) or author_id == user.id
}

// Everyone may have this, since it says nothing of who reported what.
pub fn tally(db: State, line: Sightline) -> Tally {
  claim is_tally_of(result, db, line)

  reports = reports_about(db, line)
  sights = reports.filter_map(stored => stored.read(private_rows.read_as(stored.owner))?.sight)
  prove identical(sights, reports.filter_map(stored => contents(stored)?.sight))
  proof gathering_keeps_the_count(db.reports.entries(), line, :seated)
  proof gathering_keeps_the_count(db.reports.entries(), line, :standing)
  proof gathering_keeps_the_count(db.reports.entries(), line, :hidden)
  Tally(sights)
}
