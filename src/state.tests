// These tests break each rule on purpose. The mutations never do, so nothing else would notice if
// a rule were weakened or removed.
import ../share/layout { Desk, DeskDetails, Point, PointDetails }

const desk_id = 1
const point_id = 2

fn small_revision() -> Revision {
  desk = Desk { id: desk_id, details: DeskDetails { name: "Air", bearing: 0, row: :window } }
  point = Point { id: point_id, details: PointDetails { name: "Apron", bearing: 0, distance: 90 } }
  Revision {
    layout: Layout { desks: [desk], points: [point] },
    summary: "",
    publisher_id: "lee",
    published: Moment.epoch(),
  }
}

// Revision 2 has replaced revision 1.
fn sample_state() -> State {
  var sample = State {}
  for number in 1..=2 { sample.revisions.insert(number, small_revision()) }

  sample
}

// Lee is a design lead, and everyone else is a controller.
fn is_allowed(user_id: Str, make_edit: fn(edit State)) -> Bool {
  role: Role = if user_id == "lee" { :lead } else { :controller }
  before = sample_state()
  var after = copy before, tx = saved_state.fake_tx(user_id, Moment.epoch(), role.rank())
  make_edit(edit after)
  saved_state.run_rules(before, after, edit tx)
  tx.broken_rule is none
}

test "only a lead can set someone else's name" {
  expect is_allowed(each("ann", "lee"), db => db.names.put("ann", "Ann"))
  expect not is_allowed("bo", db => db.names.put("ann", "Ann"))
}

test "a published layout never changes" {
  number = each(1, 2)
  reworded = Revision { ..small_revision(), summary: "Reworded" }
  expect not is_allowed("lee", db => db.revisions.put(number, reworded))
  expect not is_allowed("lee", db => db.revisions.remove(number))
}

test "only a lead publishes, and takes the next number" {
  expect is_allowed("lee", db => db.revisions.put(3, small_revision()))
  expect not is_allowed("ann", db => db.revisions.put(3, small_revision()))
  expect not is_allowed("lee", db => db.revisions.put(each(0, 4), small_revision()))
}

test "only a lead changes the draft" {
  expect is_allowed("lee", db => { db.draft = small_revision().layout })
  expect not is_allowed("ann", db => { db.draft = small_revision().layout })
}
