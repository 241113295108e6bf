// These tests break each rule on purpose. The mutations never do, so nothing else would notice if
// a rule were weakened or removed.
import ../share/layout { Desk, DeskDetails, Point, PointDetails }
import ./testing/actions { desk_at, point_at }

const air = 1
const apron = 2

fn small_revision() -> Revision {
  desk = Desk { id: air, details: DeskDetails { name: "Air", bearing: 0, row: :window } }
  point = Point { id: apron, details: PointDetails { name: "Apron", bearing: 0, distance: 90 } }
  Revision {
    layout: Layout { desks: [desk], points: [point] },
    summary: "",
    publisher_id: "lee",
    published: Moment.epoch(),
  }
}

fn report_by(author_id: Str, sight: Sight) -> Private<Report> {
  Private(author_id, Report { sight, note: "", reported: Moment.epoch() })
}

fn key_in(number: Int, author_id: Str) -> ReportKey { (number, air, apron, author_id) }

// Revision 2 has replaced revision 1, and Ann has a report in each. Lee has invited Pat.
fn sample_state() -> State {
  var sample = State { last_id: apron }
  sample.senders.put("pat", "lee")
  for number in 1..=2 {
    sample.revisions.insert(number, small_revision())
    sample.reports.insert(key_in(number, "ann"), report_by("ann", :hidden))
  }

  sample
}

// Lee is a design lead, and everyone else is a controller.
fn is_allowed(user_id: Str, make_edit: fn(edit State)) -> Bool {
  role: Role = if user_id == "lee" { :lead } else { :controller }
  before = sample_state()
  var after = copy before, tx = saved_state.fake_tx(user_id, Moment.epoch(), role.rank())
  make_edit(edit after)
  saved_state.run_rules(before, after, edit tx)
  tx.broken_rule is none
}

test "only a lead can set someone else's name" {
  expect is_allowed(each("ann", "lee"), db => db.names.put("ann", "Ann"))
  expect not is_allowed("bo", db => db.names.put("ann", "Ann"))
}

test "an invitation's sender is the lead who saved it" {
  expect is_allowed("lee", db => db.senders.put("sam", "lee"))
  expect not is_allowed("lee", db => db.senders.put("sam", "bo"))
  expect not is_allowed("ann", db => db.senders.put("sam", "ann"))

  // Only a lead, or the invitee as they accept, can take an invitation's sender away.
  expect is_allowed("lee", db => db.senders.remove("pat"))
  expect not is_allowed("ann", db => db.senders.remove("pat"))
}

fn add_member(edit tx: saved_state.Tx, name: Str, role: Role) -> Text {
  id = copy members.add_account(edit tx, name, members.no_password(), database).id
  members.set_role(edit tx, id, role.rank(), members.allowed_by_app(), database)
  id
}

// The sender is as a route would leave them if it forgot to end their invitations.
fn may_accept(role: Role, sender_role: Role, is_sender_disabled: Bool = false) -> Bool {
  var tx = saved_state.fake_tx("", Moment.epoch())
  (bea, sam) = (add_member(edit tx, "bea", sender_role), add_member(edit tx, "sam", role))
  if is_sender_disabled {
    members.disable(edit tx, bea, members.allowed_by_app(), database)
  }

  var before = State {}, accepting = saved_state.fake_tx(sam, Moment.epoch())
  before.senders.put(sam, bea)
  accepting.members = tx.members
  saved_state.run_rules(before, State {}, edit accepting)
  accepting.broken_rule is none
}

test "nobody gets in by an invitation that its sender couldn't send now" {
  expect Role.all.filter(role => may_accept(role, :admin)) == [:controller, :lead, :admin]
  expect Role.all.filter(role => may_accept(role, :lead)) == [:controller]
  expect not Role.all.any(role => may_accept(role, :controller))
  expect not Role.all.any(role => may_accept(role, :admin, is_sender_disabled: true))
}

test "a published layout never changes" {
  number = each(1, 2)
  reworded = Revision { ..small_revision(), summary: "Reworded" }
  expect not is_allowed("lee", db => db.revisions.put(number, reworded))
  expect not is_allowed("lee", db => db.revisions.remove(number))
}

test "only a lead publishes, and takes the next number" {
  expect is_allowed("lee", db => db.revisions.put(3, small_revision()))
  expect not is_allowed("ann", db => db.revisions.put(3, small_revision()))
  expect not is_allowed("lee", db => db.revisions.put(each(0, 4), small_revision()))
}

test "only a lead changes the draft" {
  expect is_allowed("lee", db => { db.draft = small_revision().layout })
  expect not is_allowed("ann", db => { db.draft = small_revision().layout })
}

test "nobody makes, changes or withdraws someone else's report" {
  expect is_allowed("bo", db => db.reports.put(key_in(2, "bo"), report_by("bo", :seated)))
  expect is_allowed("ann", db => db.reports.remove(key_in(2, "ann")))

  other = each("bo", "lee")
  expect not is_allowed(other, db => db.reports.remove(key_in(2, "ann")))
  expect not is_allowed(other, db => db.reports.put(key_in(2, "ann"), report_by(other, :seated)))
  expect not is_allowed(other, db => db.reports.put(key_in(2, other), report_by("ann", :seated)))
}

test "only the current revision's reports change" {
  expect not is_allowed("ann", db => db.reports.remove(key_in(1, "ann")))
  author = each("ann", "bo")
  expect not is_allowed(author, db => db.reports.put(key_in(1, author), report_by(author, :seated)))
}

test "a report is about its revision's desk and point" {
  id = each(air, apron)
  expect not is_allowed("bo", db => db.reports.put((2, id, id, "bo"), report_by("bo", :seated)))
}

test "only a lead changes a night, and only the current one" {
  expect is_allowed("lee", db => db.nights.put(2, Night { staffed: [air] }))
  expect not is_allowed("ann", db => db.nights.put(2, Night { staffed: [air] }))
  expect not is_allowed("lee", db => db.nights.put(1, Night { staffed: [air] }))
}

test "a night staffs only its revision's desks" {
  expect not is_allowed("lee", db => db.nights.put(2, Night { staffed: [air, apron] }))
}

test "a night lists each desk once" {
  expect not is_allowed("lee", db => db.nights.put(2, Night { staffed: [air, air] }))
}

test "a mark is on its revision's point or desk" {
  expect is_allowed("lee", db => db.nights.put(2, Night { critical: [apron], required: [air] }))
  expect not is_allowed("lee", db => db.nights.put(2, Night { critical: [air] }))
  expect not is_allowed("lee", db => db.nights.put(2, Night { required: [apron] }))
}

test "a night lists each mark once" {
  expect not is_allowed("lee", db => db.nights.put(2, Night { critical: [apron, apron] }))
  expect not is_allowed("lee", db => db.nights.put(2, Night { required: [air, air] }))
}

test "a night that was saved with a desk twice is read with it once" {
  var db = sample_state()
  db.nights.put(2, Night { staffed: [air, air], standard: :seated_only })
  expect db.night(2) == Night { staffed: [air], standard: :seated_only }
}

// ## Well-formed layouts

const first_point_id = 101
const newest_id = 200

// Returns a well-formed layout, unless it's too large.
fn layout_of(desks: Size, points: Size) -> Layout {
  Layout {
    desks: List.filled_by(desks, at => Desk { id: 1 + at, details: desk_at("Desk {at}", 0) }),
    points: List.filled_by(points, at => Point {
      id: first_point_id + at,
      details: point_at("Point {at}", 0, 1),
    }),
  }
}

// Tries the layout both as the draft and as a revision, and counts how many of those are allowed.
fn times_allowed(layout: Layout) -> Int {
  [true, false].count(is_draft => is_allowed("lee", db => {
    db.last_id = newest_id
    if is_draft {
      db.draft = layout
    } else {
      db.revisions.put(3, Revision { ..small_revision(), layout })
    }
  }))
}

test "no layout has over 26 desks or 99 points" {
  expect times_allowed(layout_of(26, 99)) == 2
  expect times_allowed(layout_of(27, 99)) == 0 and times_allowed(layout_of(26, 100)) == 0
}

test "each desk and point has an id of its own, which has been given out" {
  var layout = layout_of(2, 2)
  id = each(1, first_point_id, newest_id + 1)
  if each(true, false) { layout.desks[1].id = id } else { layout.points[1].id = id }
  expect times_allowed(layout) == 0
}

test "no two desks share a name, and nor do two points" {
  var layout = layout_of(2, 2)
  if each(true, false) {
    layout.desks[1].details.name = " DESK 0"
  } else {
    layout.points[1].details.name = "point 0 "
  }

  expect times_allowed(layout) == 0
}

// A release checks the saved layouts by these rules before it starts.
test "a layout that was saved with a blank name, or two that read alike, still passes" {
  var layout = layout_of(3, 3)
  blank = each("\u{2800}", "\u{1}")
  (layout.desks[1].details.name, layout.desks[2].details.name) = ("Desk 0{blank}", "{blank}")
  (layout.points[1].details.name, layout.points[2].details.name) = ("Point 0{blank}", "{blank}")
  expect times_allowed(layout) == 2
}

test "the count of ids never goes back" {
  expect not is_allowed("lee", db => { db.last_id -= 1 })
}
