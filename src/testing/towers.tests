// The mock-ups that the scenes share.
import calls { Edit, Seen }
import server/scenarios { TestClient }
import ../../share/coverage { Sight, Sightline }
import ../../share/layout { PointDetails }
import ../draft
import ../nights
import ./accounts { invited, signed_in }
import ./actions { desk_at, drafted, point_at, publish_draft, report }

// The ids that `published_mock_up` gives its desks, and then its points.
pub const air = 1
pub const ground = 2
pub const delivery = 3
pub const threshold = 4
pub const hold = 5
pub const apron = 6
pub const helipad = 7
pub const fuel_farm = 8
pub const supervisor = 9  // `revised_mock_up` adds this desk.

// Publishes revision 1, and returns its lead.
pub fn published_mock_up() -> TestClient {
  lead = invited("lee", :lead)
  for desk in [desk_at("Air", 0), desk_at("Ground", 90), desk_at("Delivery", 180)] {
    lead.send(Server.draft.add_desk(desk))
  }

  points = [
    point_at("Threshold", 0, 2000),
    point_at("Hold", 90, 500),
    point_at("Apron", 180, 125),
    point_at("Helipad", 270, 500),
    point_at("Fuel farm", 225, 900),
  ]

  for point in points { lead.send(Server.draft.add_point(point)) }
  publish_draft(lead, "First try")
  lead
}

// Publishes revision 1, and has Ann and Bo report on it. Returns the lead and Ann. Where there are
// two views, Ann's comes first.
//
//               Air               Ground            Delivery
//   Threshold   seated, seated    hidden, seated    -
//   Hold        seated, standing  seated            hidden
//   Apron       hidden            seated            seated
//   Helipad     -                 hidden            standing
//   Fuel farm   hidden            -                 -
pub fn tried_mock_up() -> (TestClient, TestClient) {
  (lead, ann, bo) = (published_mock_up(), invited("ann"), invited("bo"))
  for (desk_id, point_id) in [
    (air, threshold),
    (air, hold),
    (ground, hold),
    (ground, apron),
    (delivery, apron),
  ] {
    report(ann, desk_id, point_id, :seated)
  }

  for (desk_id, point_id) in [
    (ground, threshold),
    (delivery, hold),
    (air, apron),
    (ground, helipad),
    (air, fuel_farm),
  ] {
    report(ann, desk_id, point_id, :hidden)
  }

  report(ann, delivery, helipad, :standing)
  report(bo, air, threshold, :seated)
  report(bo, ground, threshold, :seated)
  report(bo, air, hold, :standing)
  (lead, ann)
}

// Follows `tried_mock_up` with revision 2, where no desk's or point's id matches its position, so a
// screen that mixes those up, or that assumes revision 1, gives a wrong answer. Returns the lead
// and Ann, whose view comes first. Then come Bo's and the lead's.
//
//               Ground                  Delivery   Supervisor
//   Hold        hidden, seated, seated  seated     seated
//   Apron       seated                  hidden     -
//   Helipad     standing                -          seated
//   Fuel farm   hidden                  hidden     hidden
pub fn revised_mock_up() -> (TestClient, TestClient) {
  (lead, ann) = tried_mock_up()
  first = drafted(lead)
  lead.send(Server.draft.remove_desk(Seen.of(first.desks[0])))
  lead.send(Server.draft.remove_point(Seen.of(first.points[0])))
  lead.send(Server.draft.add_desk(layout.DeskDetails { ..desk_at("Supervisor", 270), row: :back }))
  publish_draft(lead, "No air desk")

  views: [(Int, Int, Sight)] = [
    (ground, hold, :hidden),
    (delivery, hold, :seated),
    (supervisor, hold, :seated),
    (ground, apron, :seated),
    (delivery, apron, :hidden),
    (ground, helipad, :standing),
    (supervisor, helipad, :seated),
    (ground, fuel_farm, :hidden),
    (delivery, fuel_farm, :hidden),
    (supervisor, fuel_farm, :hidden),
  ]

  for (desk_id, point_id, sight) in views { report(ann, desk_id, point_id, sight, revision: 2) }
  report(signed_in("bo"), ground, hold, :seated, revision: 2)
  report(lead, ground, hold, :seated, revision: 2)
  (lead, ann)
}

// ## A tower with two thresholds

// The ids that `published_tower` gives its desks, and then its points.
pub data TowerIds {
  air: Int = 1,
  ground: Int = 2,
  delivery: Int = 3,
  supervisor: Int = 4,
  west: Int = 5,
  east: Int = 6,
  hold: Int = 7,
}

pub const tower = TowerIds {}

// A point's views are from Air, Ground, Delivery and Supervisor.
const tower_views: List<(layout.Name, List<Sight?>)> = [
  ("West threshold", [:standing, :hidden, :hidden, :seated]),
  ("East threshold", [:standing, :seated, :seated, :hidden]),
  ("Hold", [:seated, :hidden, none, :hidden]),
  ("Apron", [:hidden, :standing, :seated, :hidden]),
  ("Helipad", [:hidden, :seated, :hidden, :seated]),
  ("Fuel farm", [:seated, :hidden, :hidden, none]),
]

// Publishes revision 1 with Air and Ground ticked, and returns its lead.
pub fn published_tower() -> TestClient {
  lead = invited("lee", :lead)
  desks: [layout.Name] = ["Air", "Ground", "Delivery", "Supervisor"]
  for at, name in desks { lead.send(Server.draft.add_desk(desk_at(name, at * 90))) }
  for at, (name, _) in tower_views {
    lead.send(Server.draft.add_point(point_at(name, 300 - at * 55, 1800 - at * 250)))
  }

  publish_draft(lead)
  lead.send(Server.nights.update(1, :staff_pair(tower.air, tower.ground)))
  lead
}

pub fn report_tower_views(author: TestClient) {
  for row, (_, sights) in tower_views {
    for column, sight in sights {
      if sight is some(seen) { report(author, tower.air + column, tower.west + row, seen) }
    }
  }
}

// Ann has reported those views, and both thresholds are critical. Returns the lead and Ann.
pub fn marked_tower() -> (TestClient, TestClient) {
  (lead, ann) = (published_tower(), invited("ann"))
  report_tower_views(ann)
  for id in [tower.west, tower.east] { lead.send(Server.nights.update(1, :mark_critical(id))) }
  (lead, ann)
}

// Requires Air and Supervisor. Then publishes revision 2, which has no West threshold or
// Supervisor, and calls East threshold "Runway 27".
pub fn revise_marked_tower(lead: TestClient) {
  for id in [tower.air, tower.supervisor] { lead.send(Server.nights.update(1, :mark_required(id))) }
  first = drafted(lead)
  lead.send(Server.draft.remove_point(Seen.of(first.points[0])))
  lead.send(Server.draft.remove_desk(Seen.of(first.desks[3])))
  east = first.points[1].details
  renaming = Edit.of(east, PointDetails { ..east, name: "Runway 27" })
  _ = lead.send(Server.draft.update_point(tower.east, renaming))
  publish_draft(lead)
}

// ## A small airfield with marks

// The ids that `marked_airfield` gives its desks, and then its points.
pub data AirfieldIds {
  air: Int = 1,
  ground: Int = 2,
  threshold: Int = 3,
  hold: Int = 4,
  apron: Int = 5,
}

pub const small = AirfieldIds {}

// Publishes revision 1, and returns its lead. Threshold and Hold are critical, Ground is required,
// and only Air is ticked.
pub fn marked_airfield() -> TestClient {
  lead = invited("lee", :lead)
  for desk in [desk_at("Air", 0), desk_at("Ground", 180)] { lead.send(Server.draft.add_desk(desk)) }
  points = [
    point_at("Threshold", 155, 2000), point_at("Hold", 100, 1500), point_at("Apron", 270, 300),
  ]
  for point in points { lead.send(Server.draft.add_point(point)) }
  publish_draft(lead)
  for id in [small.threshold, small.hold] { lead.send(Server.nights.update(1, :mark_critical(id))) }
  lead.send(Server.nights.update(1, :mark_required(small.ground)))
  lead.send(Server.nights.update(1, :tick(small.air)))
  lead
}
