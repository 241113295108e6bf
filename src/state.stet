// What the server saves, and the rules that it follows. Rows are held in memory, and each change is
// synced to a log on disk before the reply is sent.
import server/members
import server/private_rows { Private }
import server/saved_state
import server/store
import ../share/coverage { Sight, Sightline }
import ../share/layout { Layout }
import ../share/night { Night }
import ./access
import ./report_specs { is_about, is_from, narrowing_keeps_the_count, points_reported }
import ./roles { Role }
import ./well_formed { all_differ, is_well_formed }

// A form shows the message that follows each `where`.
pub type UserName = Text
  where not it.is_blank() and it.char_count() <= 100, "Enter a name of up to 100 characters."

pub type Summary = Text where it.char_count() <= 200, "Keep the summary to 200 characters."

// A layout as it was published. `summary` is the lead's account of what's new in it.
pub data Revision { layout: Layout, summary: Summary, publisher_id: Text, published: Moment }
  where not layout.desks.is_empty() and not layout.points.is_empty()

pub type Note = Text where it.char_count() <= 200, "Keep the note to 200 characters."
pub data Report { sight: Sight, note: Note, reported: Moment }

// The revision, the desk, the point and the author, so each person has one report for a sightline.
pub type ReportKey = (Int, Int, Int, Text)

pub fn report_key(line: Sightline, author_id: Str) -> ReportKey {
  (line.revision, line.desk_id, line.point_id, author_id)
}

pub data ReportIndexes { author: store.Index<(Text, Int)> }

pub ReportIndexes is store.Indexes<ReportKey, Private<Report>> {
  fn add_keys(edit self, key: ReportKey, _report: Private<Report>) {
    (number, _, _, author_id) = key
    @author.add((author_id, number))
  }
}

pub type State {
  // By user id. Show these to others, and not email addresses.
  pub names: store.Table<Text, UserName> = store.Table(),

  // The id of whoever last sent each open invitation or changed its role, by the invitee's id. An
  // invitation that was saved before this table was added has no row.
  pub senders: store.Table<Text, Text> = store.Table(),

  // By number, counting from 1. The last is the one that's being tested.
  pub revisions: store.Table<Int, Revision> = store.Table(),

  // What the next revision will be. Publishing leaves it as it is, ready for the one after.
  pub draft: Layout = Layout {},
  pub last_id: Int = 0,  // The newest id that a desk or a point was given.

  pub reports: store.Table<ReportKey, Private<Report>, store.InMemory, ReportIndexes> =
    store.Table(),

  pub nights: store.Table<Int, Night> = store.Table(),  // By revision.
}

pub State is store.Tables

// This is 0 until a layout has been published.
pub fn State.current_number(self) -> Int { @revisions.size() }

// The layout before revision 1 is empty.
pub fn State.layout(self, revision: Int) -> Layout {
  @revisions.get(revision)?.layout else Layout {}
}

// Until a lead has changed it, nobody is staffed, standing counts and nothing is marked.
pub spec fn State.saved_night(self, revision: Int) -> Night {
  @nights.row(revision) else Night { staffed: [], standard: :may_stand, critical: [], required: [] }
}

// Nights aren't checked at a start, and an earlier release could save a desk twice. So this drops
// any repeat.
pub fn State.night(self, revision: Int) -> Night {
  saved = @nights.get(revision) else Night {}
  Night {
    ..saved,
    staffed: Set.of(saved.staffed).into_list(),
    critical: Set.of(saved.critical).into_list(),
    required: Set.of(saved.required).into_list(),
  }
}

spec fn State.is_valid(self) -> Bool {
  is_well_formed(@draft, @last_id) and @has_well_formed_revisions()
}

spec fn State.has_well_formed_revisions(self) -> Bool {
  every number: Int {
    if @revisions.row(number) is some(revision) { is_well_formed(revision.layout, @last_id) }
  }
}

pub proof fn a_new_state_is_valid() { claim State {}.is_valid() }

fn State.all_revisions_pass(self) -> Bool {
  claim if result { @has_well_formed_revisions() }

  @revisions.all().values().all(revision => well_formed.passes(revision.layout, @last_id))
}

pub const database = saved_state.Database<State>.new()

// Users sign in with an email address that they've shown is theirs. Their session is in a cookie.
pub const store_options: saved_state.Options = saved_state.Options {
  members: members.Options {
    token_transport: :cookie,
    names: :confirmed_emails,
    // So that an admin who leaves can be removed by another. Any admin can then demote or disable
    // the rest.
    top_role: Role.admin.rank(),
  },
}

pub State is saved_state.Stored {
  keeps_members = true
  keeps_jobs = true
  staff_role = Role.lead.rank()  // The lowest rank for an export that takes `Staff`.

  // This runs after every change, whichever mutation, job or sign-up made it. If a rule is broken,
  // nothing is saved. `proved require` has the prover show that no change breaks one.
  fn rules(before: State, after: State, edit tx: saved_state.Tx) {
    // A new table won't compile until it's listed here. Give it a rule, or write `name: _`.
    State { names, senders, revisions, draft, last_id: _, reports, nights } = after
    is_lead = tx.role >= Role.lead.rank()

    only_own_name = names.all_changes(before.names, (member_id, _, _) => member_id == tx.user_id)
    tx.guard_rule("only a lead can set someone else's name", only_own_name or is_lead)

    are_signed = senders.all_changes(before.senders, (invitee_id, _, sender_id) => {
      if sender_id is some(id) {
        is_lead and id == tx.user_id
      } else {
        is_lead or invitee_id == tx.user_id
      }
    })

    kept_signed = tx.keeps_rule("an invitation's sender is the lead who saved it", are_signed)
    proved require kept_signed

    // Accepting is a change that's made for the invitee. So this keeps them out even if some later
    // way of removing a sender forgets to end their invitations.
    if before.senders.get(tx.user_id) is some(sender_id) {
      still_stands = access.could_invite(tx.members, sender_id, tx.user_id)
      tx.guard_rule(
        "nobody gets in by an invitation that its sender couldn't send now",
        still_stands,
      )
    }

    are_fixed = revisions.all_old_rows(before.revisions, _ => false)
    kept_fixed = tx.keeps_rule("a published layout never changes", are_fixed)
    proved require kept_fixed

    are_in_turn = revisions.all_changes(before.revisions, (number, _, _) => {
      is_lead and number == before.current_number() + 1
    })

    kept_in_turn = tx.keeps_rule("only a lead publishes, and takes the next number", are_in_turn)
    proved require kept_in_turn

    kept_draft = tx.keeps_rule("only a lead changes the draft", is_lead or draft == before.draft)
    proved require kept_draft

    are_own = reports.all_changes(before.reports, ((_, _, _, author_id), _, report) => {
      author_id == tx.user_id and (report is none or report?.owner == author_id)
    })

    kept_own = tx.keeps_rule("nobody makes, changes or withdraws someone else's report", are_own)
    proved require kept_own

    are_current = reports.all_changes(before.reports, ((number, _, _, _), _, _) => {
      number == before.current_number()
    })

    kept_current = tx.keeps_rule("only the current revision's reports change", are_current)
    proved require kept_current

    are_in_layout = reports.all_changes(before.reports, ((number, desk_id, point_id, _), _, _) => {
      revisions.get(number) is some(revision)
        and revision.layout.has_desk(desk_id)
        and revision.layout.has_point(point_id)
    })

    kept_in_layout = tx.keeps_rule("a report is about its revision's desk and point", are_in_layout)
    proved require kept_in_layout

    are_open = nights.all_changes(before.nights, (number, _, _) => {
      is_lead and number == after.current_number()
    })

    kept_open = tx.keeps_rule("only a lead changes a night, and only the current one", are_open)
    proved require kept_open

    are_real_desks = nights.all_changes(before.nights, (number, _, changed) => {
      plan = changed else return true
      revisions.get(number) is some(revision)
        and plan.staffed.all(id => revision.layout.has_desk(id))
    })

    kept_real_desks = tx.keeps_rule("a night staffs only its revision's desks", are_real_desks)
    proved require kept_real_desks

    have_no_repeats = nights.all_changes(before.nights, (_, _, changed) => {
      plan = changed else return true
      all_differ(plan.staffed)
    })

    kept_no_repeats = tx.keeps_rule("a night lists each desk once", have_no_repeats)
    proved require kept_no_repeats

    are_real_marks = nights.all_changes(before.nights, (number, _, changed) => {
      plan = changed else return true
      revisions.get(number) is some(revision)
        and plan.critical.all(id => revision.layout.has_point(id))
        and plan.required.all(id => revision.layout.has_desk(id))
    })

    kept_real_marks = tx.keeps_rule("a mark is on its revision's point or desk", are_real_marks)
    proved require kept_real_marks

    are_marked_once = nights.all_changes(before.nights, (_, _, changed) => {
      plan = changed else return true
      all_differ(plan.critical) and all_differ(plan.required)
    })

    kept_marked_once = tx.keeps_rule("a night lists each mark once", are_marked_once)
    proved require kept_marked_once

    // Every change keeps the layouts well formed by itself, and not because `invariants` stops it.
    if not tx.skips_proof {
      proved require if before.is_valid() { after.is_valid() and after.last_id >= before.last_id }
    }
  }

  // This runs after every change too, and on all the rows when a release starts on another's data.
  fn invariants(before: State, after: State, edit checks: saved_state.Checks) {
    State { revisions, draft, last_id, .. } = after
    checks.guard_rule("the count of ids never goes back", last_id >= before.last_id)

    draft_passes = draft == before.draft or well_formed.passes(draft, last_id)
    checks.guard_rule("the draft is well formed", draft_passes)
    prove if before.is_valid() and checks.have_passed() { is_well_formed(draft, last_id) }

    // The proof for a start, whose `before` is empty, needs to see every row walked.
    revisions_pass = if before.revisions.size() == 0 {
      after.all_revisions_pass()
    } else {
      revisions.all_new_values(
        before.revisions,
        revision => revision.layout,
        layout => well_formed.passes(layout, last_id),
      )
    }

    checks.guard_rule("a published layout is well formed", revisions_pass)
    prove if before.is_valid() and checks.have_passed() {
      last_id >= before.last_id and revisions_pass and draft_passes
    }

    prove if before.revisions.size() == 0 and revisions_pass { after.has_well_formed_revisions() }
    proved require if before.is_valid() and checks.have_passed() { after.is_valid() }
  }
}
