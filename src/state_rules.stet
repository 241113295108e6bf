// The rules that every change to the saved data has to pass.
part of state

pub State is saved_state.Stored {
  keeps_members = true
  keeps_jobs = true
  staff_role = Role.lead.rank()  // The lowest rank for an export that takes `Staff`.

  // This runs after every change, whichever mutation or job made it. If a rule is broken, nothing
  // is saved. `proved require` has the prover show that no change breaks one.
  fn rules(before: State, after: State, edit tx: saved_state.Tx) {
    // A new table won't compile until it's listed here, so that it isn't left without a rule.
    State { names, senders: _, revisions, draft, last_id: _, reports: _, nights: _ } = after
    is_lead = tx.role >= Role.lead.rank()

    only_own_name = names.all_changes(before.names, (member_id, _, _) => member_id == tx.user_id)
    tx.guard_rule("only a lead can set someone else's name", only_own_name or is_lead)

    are_signed = senders_are_signed(before, after, tx.user_id, is_lead)
    kept_signed = tx.keeps_rule("an invitation's sender is the lead who saved it", are_signed)
    proved require kept_signed

    still_stands = any_invitation_stands(before, tx.members, tx.user_id)
    tx.guard_rule("nobody gets in by an invitation that its sender couldn't send now", still_stands)

    are_fixed = revisions.all_old_rows(before.revisions, _ => false)
    kept_fixed = tx.keeps_rule("a published layout never changes", are_fixed)
    proved require kept_fixed

    are_in_turn = revisions_are_in_turn(before, after, is_lead)
    kept_in_turn = tx.keeps_rule("only a lead publishes, and takes the next number", are_in_turn)
    proved require kept_in_turn

    kept_draft = tx.keeps_rule("only a lead changes the draft", is_lead or draft == before.draft)
    proved require kept_draft

    are_own = reports_are_own(before, after, tx.user_id)
    kept_own = tx.keeps_rule("nobody makes, changes or withdraws someone else's report", are_own)
    proved require kept_own

    are_current = reports_are_current(before, after)
    kept_current = tx.keeps_rule("only the current revision's reports change", are_current)
    proved require kept_current

    are_in_layout = reports_are_in_layout(before, after)
    kept_in_layout = tx.keeps_rule("a report is about its revision's desk and point", are_in_layout)
    proved require kept_in_layout

    are_open = nights_are_open(before, after, is_lead)
    kept_open = tx.keeps_rule("only a lead changes a night, and only the current one", are_open)
    proved require kept_open

    do_fit = nights_fit_their_layouts(before, after)
    kept_fitting = tx.keeps_rule("a night lists only its own desks and points, each once", do_fit)
    proved require kept_fitting

    // Every change keeps the layouts well formed by itself, and not because `invariants` stops it.
    if not tx.skips_proof {
      proved require if before.is_valid() { after.is_valid() and after.last_id >= before.last_id }
    }
  }

  // This runs after every change too, and on all the rows when a release starts on another's data.
  fn invariants(before: State, after: State, edit checks: saved_state.Checks) {
    State { revisions, draft, last_id, .. } = after
    checks.guard_rule("the count of ids never goes back", last_id >= before.last_id)

    draft_passes = draft == before.draft or well_formed.passes(draft, last_id)
    checks.guard_rule("the draft is well formed", draft_passes)
    prove if before.is_valid() and checks.have_passed() { is_well_formed(draft, last_id) }

    // The proof for a start, whose `before` is empty, needs to see every row walked.
    revisions_pass = if before.revisions.size() == 0 {
      after.all_revisions_pass()
    } else {
      revisions.all_new_values(
        before.revisions,
        revision => revision.layout,
        layout => well_formed.passes(layout, last_id),
      )
    }

    checks.guard_rule("a published layout is well formed", revisions_pass)
    prove if before.is_valid() and checks.have_passed() {
      last_id >= before.last_id and revisions_pass and draft_passes
    }

    prove if before.revisions.size() == 0 and revisions_pass { after.has_well_formed_revisions() }
    proved require if before.is_valid() and checks.have_passed() { after.is_valid() }
  }
}

// ## Invitations

fn senders_are_signed(before: State, after: State, user_id: Str, is_lead: Bool) -> Bool {
  after.senders.all_changes(before.senders, (invitee_id, _, sender_id) => {
    if sender_id is some(id) { is_lead and id == user_id } else { is_lead or invitee_id == user_id }
  })
}

// Accepting is a change that's made for the invitee. So this keeps them out even if some later way
// of removing a sender forgets to end their invitations.
fn any_invitation_stands(before: State, everyone: members.Members, user_id: Str) -> Bool {
  sender_id = before.senders.get(user_id) else return true
  access.could_invite(everyone, sender_id, user_id)
}

// ## Layouts

fn revisions_are_in_turn(before: State, after: State, is_lead: Bool) -> Bool {
  after.revisions.all_changes(before.revisions, (number, _, _) => {
    is_lead and number == before.current_number() + 1
  })
}

spec fn State.is_valid(self) -> Bool {
  is_well_formed(@draft, @last_id) and @has_well_formed_revisions()
}

spec fn State.has_well_formed_revisions(self) -> Bool {
  every number: Int {
    if @revisions.row(number) is some(revision) { is_well_formed(revision.layout, @last_id) }
  }
}

pub proof fn a_new_state_is_valid() { claim State {}.is_valid() }

fn State.all_revisions_pass(self) -> Bool {
  claim if result { @has_well_formed_revisions() }

  @revisions.all().values().all(revision => well_formed.passes(revision.layout, @last_id))
}

// ## Reports

fn reports_are_own(before: State, after: State, user_id: Str) -> Bool {
  after.reports.all_changes(before.reports, ((_, _, _, author_id), _, report) => {
    author_id == user_id and (report is none or report?.owner == author_id)
  })
}

fn reports_are_current(before: State, after: State) -> Bool {
  after.reports.all_changes(before.reports, ((number, _, _, _), _, _) => {
    number == before.current_number()
  })
}

fn reports_are_in_layout(before: State, after: State) -> Bool {
  after.reports.all_changes(before.reports, ((number, desk_id, point_id, _), _, _) => {
    after.revisions.get(number) is some(revision)
      and revision.layout.has_desk(desk_id)
      and revision.layout.has_point(point_id)
  })
}

// ## Nights

fn nights_are_open(before: State, after: State, is_lead: Bool) -> Bool {
  after.nights.all_changes(before.nights, (number, _, _) => {
    is_lead and number == after.current_number()
  })
}

fn nights_fit_their_layouts(before: State, after: State) -> Bool {
  after.nights.all_changes(before.nights, (number, _, changed) => {
    night = changed else return true
    after.revisions.get(number) is some(revision) and fits(night, revision.layout)
  })
}

fn fits(night: Night, layout: Layout) -> Bool {
  Night { staffed, required, critical, standard: _ } = night
  staffed.all(id => layout.has_desk(id))
    and required.all(id => layout.has_desk(id))
    and critical.all(id => layout.has_point(id))
    and all_differ(staffed)
    and all_differ(required)
    and all_differ(critical)
}
