// What the server saves. Rows are held in memory, and each change is synced to a log on disk before
// the reply is sent.
import server/members
import server/private_rows { Private }
import server/saved_state
import server/store
import ../share/coverage { Sight, Sightline }
import ../share/layout { Layout }
import ../share/night { Night }
import ./access
import ./report_specs
import ./roles { Role }
import ./well_formed { all_differ, is_well_formed }

part state_rules

// A form shows the message that follows each `where`.
pub type UserName = Text
  where not it.is_blank() and it.char_count() <= 100, "Enter a name of up to 100 characters."

pub type Summary = Text where it.char_count() <= 200, "Keep the summary to 200 characters."

// A layout as it was published. `summary` is the lead's account of what's new in it.
pub data Revision { layout: Layout, summary: Summary, publisher_id: Text, published: Moment }
  where not layout.desks.is_empty() and not layout.points.is_empty()

pub type Note = Text where it.char_count() <= 200, "Keep the note to 200 characters."
pub data Report { sight: Sight, note: Note, reported: Moment }

// The revision, the desk, the point and the author, so each person has one report for a sightline.
pub type ReportKey = (Int, Int, Int, Text)

pub fn report_key(line: Sightline, author_id: Str) -> ReportKey {
  (line.revision, line.desk_id, line.point_id, author_id)
}

pub data ReportIndexes { author: store.Index<(Text, Int)> }

pub ReportIndexes is store.Indexes<ReportKey, Private<Report>> {
  fn add_keys(edit self, key: ReportKey, _report: Private<Report>) {
    (number, _, _, author_id) = key
    @author.add((author_id, number))
  }
}

pub type State {
  // By user id. Show these to others, and not email addresses.
  pub names: store.Table<Text, UserName> = store.Table(),

  // The id of whoever last sent each open invitation or changed its role, by the invitee's id. An
  // invitation that was saved before this table was added has no row.
  pub senders: store.Table<Text, Text> = store.Table(),

  // By number, counting from 1. The last is the one that's being tested.
  pub revisions: store.Table<Int, Revision> = store.Table(),

  // What the next revision will be. Publishing leaves it as it is, ready for the one after.
  pub draft: Layout = Layout {},
  pub last_id: Int = 0,  // The newest id that a desk or a point was given.

  pub reports: store.Table<ReportKey, Private<Report>, store.InMemory, ReportIndexes> =
    store.Table(),

  pub nights: store.Table<Int, Night> = store.Table(),  // By revision.
}

pub State is store.Tables

// This is 0 until a layout has been published.
pub fn State.current_number(self) -> Int { @revisions.size() }

// The layout before revision 1 is empty.
pub fn State.layout(self, revision: Int) -> Layout {
  @revisions.get(revision)?.layout else Layout {}
}

// Until a lead has changed it, nobody is staffed, standing counts and nothing is marked.
pub spec fn State.saved_night(self, revision: Int) -> Night {
  @nights.row(revision) else Night { staffed: [], standard: :may_stand, critical: [], required: [] }
}

// Nights aren't checked at a start, and an earlier release could save a desk twice. So this drops
// any repeat.
pub fn State.night(self, revision: Int) -> Night {
  saved = @nights.get(revision) else Night {}
  Night {
    ..saved,
    staffed: Set.of(saved.staffed).into_list(),
    critical: Set.of(saved.critical).into_list(),
    required: Set.of(saved.required).into_list(),
  }
}

pub const database = saved_state.Database<State>.new()

// Users sign in with an email address that they've shown is theirs. Their session is in a cookie.
pub const store_options: saved_state.Options = saved_state.Options {
  members: members.Options {
    token_transport: :cookie,
    names: :confirmed_emails,
    // So that an admin who leaves can be removed by another. Any admin can then demote or disable
    // the rest.
    top_role: Role.admin.rank(),
  },
}
