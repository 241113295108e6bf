// The layout that the leads are working on. Nobody else sees it until it's published.
import calls { Edit, Seen }
import extra/sortable/moves { Move }
import server/backend { Staff, Tx }
import ../share/changes { changes_between }
import ../share/layout { Desk, DeskDetails, Layout, Point, PointDetails, max_desks, max_points }
import ./naming
import ./state { Revision, State, Summary }

// `number` is the one that the draft would be published under.
pub data Proposal { number: Int, layout: Layout }

fn proposal(db: State) -> Proposal {
  Proposal { number: db.current_number() + 1, layout: db.draft }
}

export query get(_: Staff, db: State) -> Proposal { proposal(db) }

// The number is part of what was seen, so two leads who publish at once make only one revision.
// allow(mass-assignment): the layout that's sent is only compared with the saved draft.
export mutation publish(
  _: Staff,
  edit db: State,
  edit tx: Tx,
  seen: Seen<Proposal>,
  summary: Summary,
) {
  // What's published is the layout that the lead sent, under the number that they sent.
  claim if succeeds {
    (old db).revisions.row(seen.value.number) is none
      and db.revisions.row(seen.value.number)?.layout == seen.value.layout
  }

  // The new night has the ticks and marks of the desks and points that remain, and no others.
  claim if succeeds {
    was = (old db).saved_night(seen.value.number - 1)
    carried = db.saved_night(seen.value.number)
    carried.standard == was.standard and every id: Int {
      is_desk = any desk in seen.value.layout.desks { desk.id == id }
      is_point = any point in seen.value.layout.points { point.id == id }
      carried.staffed.has(id) == (was.staffed.has(id) and is_desk)
        and carried.required.has(id) == (was.required.has(id) and is_desk)
        and carried.critical.has(id) == (was.critical.has(id) and is_point)
    }
  }

  // The marks that go are just those that `dropped_marks` warns of.
  claim if succeeds {
    (was, carried) =
      ((old db).saved_night(seen.value.number - 1), db.saved_night(seen.value.number))
    every id: Int {
      (was.critical.has(id) and not carried.critical.has(id)) == drops_critical(old db, id)
        and (was.required.has(id) and not carried.required.has(id)) == drops_required(old db, id)
    }
  }

  Proposal { number, layout: draft } = proposal(db)
  if seen.value.number < number {
    fail calls.invalid("Revision {seen.value.number} has already been published.")
  }

  seen.check_unchanged(proposal(db), message: "The draft has changed. Check it, and publish again.")
  if draft.desks.is_empty() or draft.points.is_empty() {
    fail calls.invalid("A layout needs at least one desk and one point.")
  }

  revision = Revision { layout: draft, summary, publisher_id: tx.user_id, published: tx.now }
  db.revisions.insert(number, revision)

  // The night is a choice and not a finding, so unlike the reports, it carries over.
  var night = db.night(number - 1)
  night.staffed.retain(id => draft.has_desk(id))
  night.required.retain(id => draft.has_desk(id))
  night.critical.retain(id => draft.has_point(id))
  prove night.staffed.all_distinct(id => id) and night.lists_each_mark_once()
  db.nights.put(number, night)
}

// How the draft differs from the current revision.
export query changes(_: Staff, db: State) -> List<Text> {
  changes_between(db.layout(db.current_number()), db.draft)
}

// The current revision's critical points and required desks that the draft doesn't have. They
// aren't part of the Proposal, or a change to a mark would stop a lead from publishing.
pub data DroppedMarks { points: List<Point>, desks: List<Desk> }

spec fn drops_critical(db: State, point_id: Int) -> Bool {
  db.saved_night(db.revisions.size()).critical.has(point_id) and not db.draft.has_point(point_id)
}

spec fn drops_required(db: State, desk_id: Int) -> Bool {
  db.saved_night(db.revisions.size()).required.has(desk_id) and not db.draft.has_desk(desk_id)
}

export query dropped_marks(_: Staff, db: State) -> DroppedMarks {
  claim if succeeds and db.revisions.row(db.revisions.size()) is some(current) {
    result.points == current.layout.points.filter(point => drops_critical(db, point.id))
      and result.desks == current.layout.desks.filter(desk => drops_required(db, desk.id))
  }

  Layout { desks, points } = db.layout(db.current_number())
  night = db.night(db.current_number())
  prove every id: Int {
    night.critical.has(id) == db.saved_night(db.revisions.size()).critical.has(id)
      and night.required.has(id) == db.saved_night(db.revisions.size()).required.has(id)
  }

  DroppedMarks {
    points: points.filter(it => night.critical.has(it.id) and not db.draft.has_point(it.id)),
    desks: desks.filter(it => night.required.has(it.id) and not db.draft.has_desk(it.id)),
  }
}

// allow(mass-assignment): the layout that's sent is only compared with the saved draft.
export mutation discard_changes(_: Staff, edit db: State, seen: Seen<Proposal>) {
  seen.check_unchanged(proposal(db))
  db.draft = db.layout(db.current_number())
}

// ## Desks

export mutation add_desk(_: Staff, edit db: State, details: DeskDetails) {
  if db.draft.desks.size >= max_desks {
    fail calls.invalid("A layout can have up to {max_desks} desks.")
  }

  naming.check_new(details.name, db.draft.desks.map(desk => desk.details.name), "desk")
  id = new_id(edit db)
  db.draft.desks.push(Desk { id, details })
}

export mutation update_desk(
  _: Staff,
  edit db: State,
  id: Int,
  change: Edit<DeskDetails>,
) -> DeskDetails {
  at = db.draft.desks.find_where(desk => desk.id == id)
    else fail calls.not_found("That desk has been removed from the draft.")
  details = change.over(db.draft.desks[at].details)
  naming.check_change(details.name, db.draft.desks.map(desk => desk.details.name), at, "desk")
  db.draft.desks[at].details = details
  details
}

export mutation remove_desk(_: Staff, edit db: State, seen: Seen<Desk>) {
  at = db.draft.desks.find_where(desk => desk.id == seen.value.id) else return
  seen.check_unchanged(db.draft.desks[at])
  _ = db.draft.desks.remove(at)
}

export mutation reorder_desks(_: Staff, edit db: State, move: Move<Int>) {
  move.apply(edit db.draft.desks, desk => desk.id)
}

// ## Points

export mutation add_point(_: Staff, edit db: State, details: PointDetails) {
  if db.draft.points.size >= max_points {
    fail calls.invalid("A layout can have up to {max_points} points.")
  }

  naming.check_new(details.name, db.draft.points.map(point => point.details.name), "point")
  id = new_id(edit db)
  db.draft.points.push(Point { id, details })
}

export mutation update_point(
  _: Staff,
  edit db: State,
  id: Int,
  change: Edit<PointDetails>,
) -> PointDetails {
  at = db.draft.points.find_where(point => point.id == id)
    else fail calls.not_found("That point has been removed from the draft.")
  details = change.over(db.draft.points[at].details)
  naming.check_change(details.name, db.draft.points.map(point => point.details.name), at, "point")
  db.draft.points[at].details = details
  details
}

export mutation remove_point(_: Staff, edit db: State, seen: Seen<Point>) {
  at = db.draft.points.find_where(point => point.id == seen.value.id) else return
  seen.check_unchanged(db.draft.points[at])
  _ = db.draft.points.remove(at)
}

export mutation reorder_points(_: Staff, edit db: State, move: Move<Int>) {
  move.apply(edit db.draft.points, point => point.id)
}

// ## Ids

// Desks and points share a counter, so one's id can never be mistaken for the other's.
fn new_id(edit db: State) -> Int {
  db.last_id += 1
  db.last_id
}
