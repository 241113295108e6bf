// The three towers that the scenes share. Lee is the lead of each.
import server/scenarios { TestClient }
import ../../share/coverage { Sight }
import ../../share/layout { Desk, DeskDetails, Layout, Point, PointDetails }
import ../draft
import ../nights
import ../state
import ./accounts { invited, signed_in }
import ./actions {
  desk_at, point_at, publish_draft, publish_layout, remove_from_draft, rename_in_draft, report,
}

// A desk or a point has the same id in every tower that has it. A tower's ids have to count from 1,
// so those of the smallest come first.
pub const air = 1
pub const ground = 2
pub const threshold = 3
pub const hold = 4
pub const apron = 5
pub const delivery = 6
pub const helipad = 7
pub const fuel_farm = 8
pub const supervisor = 9
pub const east_threshold = 10
pub const west_threshold = threshold  // That's its name in the tower that has two.

fn published_by_lee(tower: Layout, summary: state.Summary = "") -> TestClient {
  lead = invited("lee", :lead)
  publish_layout(lead, tower, summary)
  lead
}

// ## The mock-up, which most scenes use

pub const mock_up = Layout {
  desks: [
    Desk { id: air, details: desk_at("Air", 0) },
    Desk { id: ground, details: desk_at("Ground", 90) },
    Desk { id: delivery, details: desk_at("Delivery", 180) },
  ],
  points: [
    Point { id: threshold, details: point_at("Threshold", 0, 2000) },
    Point { id: hold, details: point_at("Hold", 90, 500) },
    Point { id: apron, details: point_at("Apron", 180, 125) },
    Point { id: helipad, details: point_at("Helipad", 270, 500) },
    Point { id: fuel_farm, details: point_at("Fuel farm", 225, 900) },
  ],
}

// Publishes revision 1, and returns its lead.
pub fn published_mock_up() -> TestClient { published_by_lee(mock_up, "First try") }

// Publishes revision 1, and has Ann and Bo report on it. Returns the lead and Ann. Where there are
// two views, Ann's comes first.
//
//               Air               Ground            Delivery
//   Threshold   seated, seated    hidden, seated    -
//   Hold        seated, standing  seated            hidden
//   Apron       hidden            seated            seated
//   Helipad     -                 hidden            standing
//   Fuel farm   hidden            -                 -
pub fn tried_mock_up() -> (TestClient, TestClient) {
  (lead, ann, bo) = (published_mock_up(), invited("ann"), invited("bo"))
  for (desk_id, point_id) in [
    (air, threshold),
    (air, hold),
    (ground, hold),
    (ground, apron),
    (delivery, apron),
  ] {
    report(ann, desk_id, point_id, :seated)
  }

  for (desk_id, point_id) in [
    (ground, threshold),
    (delivery, hold),
    (air, apron),
    (ground, helipad),
    (air, fuel_farm),
  ] {
    report(ann, desk_id, point_id, :hidden)
  }

  report(ann, delivery, helipad, :standing)
  report(bo, air, threshold, :seated)
  report(bo, ground, threshold, :seated)
  report(bo, air, hold, :standing)
  (lead, ann)
}

// Follows `tried_mock_up` with revision 2, where no desk's or point's id matches its position, so a
// screen that mixes those up, or that assumes revision 1, gives a wrong answer. Returns the lead
// and Ann, whose view comes first. Then come Bo's and the lead's.
//
//               Ground                  Delivery   Supervisor
//   Hold        hidden, seated, seated  seated     seated
//   Apron       seated                  hidden     -
//   Helipad     standing                -          seated
//   Fuel farm   hidden                  hidden     hidden
pub fn revised_mock_up() -> (TestClient, TestClient) {
  (lead, ann) = tried_mock_up()
  for id in [air, threshold] { remove_from_draft(lead, id) }
  lead.send(Server.draft.add_desk(DeskDetails { ..desk_at("Supervisor", 270), row: :back }))
  publish_draft(lead, "No air desk")

  views: [(Int, Int, Sight)] = [
    (ground, hold, :hidden),
    (delivery, hold, :seated),
    (supervisor, hold, :seated),
    (ground, apron, :seated),
    (delivery, apron, :hidden),
    (ground, helipad, :standing),
    (supervisor, helipad, :seated),
    (ground, fuel_farm, :hidden),
    (delivery, fuel_farm, :hidden),
    (supervisor, fuel_farm, :hidden),
  ]

  for (desk_id, point_id, sight) in views { report(ann, desk_id, point_id, sight, revision: 2) }
  report(signed_in("bo"), ground, hold, :seated, revision: 2)
  report(lead, ground, hold, :seated, revision: 2)
  (lead, ann)
}

// ## A tower with two thresholds, for marks and suggestions

const two_thresholds = Layout {
  desks: mock_up.desks + [Desk { id: supervisor, details: desk_at("Supervisor", 270) }],
  points: [
    Point { id: west_threshold, details: point_at("West threshold", 300, 1800) },
    Point { id: east_threshold, details: point_at("East threshold", 245, 1550) },
    Point { id: hold, details: point_at("Hold", 190, 1300) },
    Point { id: apron, details: point_at("Apron", 135, 1050) },
    Point { id: helipad, details: point_at("Helipad", 80, 800) },
    Point { id: fuel_farm, details: point_at("Fuel farm", 25, 550) },
  ],
}

// Publishes revision 1 with Air and Ground ticked, and returns its lead.
pub fn published_two_thresholds() -> TestClient {
  lead = published_by_lee(two_thresholds)
  lead.send(Server.nights.update(1, :staff_pair(air, ground)))
  lead
}

pub fn report_on_two_thresholds(author: TestClient) {
  // A point's views are from Air, Ground, Delivery and Supervisor.
  views: [(Int, List<Sight?>)] = [
    (west_threshold, [:standing, :hidden, :hidden, :seated]),
    (east_threshold, [:standing, :seated, :seated, :hidden]),
    (hold, [:seated, :hidden, none, :hidden]),
    (apron, [:hidden, :standing, :seated, :hidden]),
    (helipad, [:hidden, :seated, :hidden, :seated]),
    (fuel_farm, [:seated, :hidden, :hidden, none]),
  ]

  for (point_id, sights) in views {
    for at, desk in two_thresholds.desks {
      if sights[at] is some(sight) { report(author, desk.id, point_id, sight) }
    }
  }
}

// Ann has reported those views, and both thresholds are critical. Returns the lead and Ann.
pub fn marked_two_thresholds() -> (TestClient, TestClient) {
  (lead, ann) = (published_two_thresholds(), invited("ann"))
  report_on_two_thresholds(ann)
  for id in [west_threshold, east_threshold] {
    lead.send(Server.nights.update(1, :mark_critical(id)))
  }

  (lead, ann)
}

// Requires Air and Supervisor. Then publishes revision 2, which has no West threshold or
// Supervisor, and calls East threshold "Runway 27".
pub fn revise_two_thresholds(lead: TestClient) {
  for id in [air, supervisor] { lead.send(Server.nights.update(1, :mark_required(id))) }
  for id in [west_threshold, supervisor] { remove_from_draft(lead, id) }
  rename_in_draft(lead, east_threshold, "Runway 27")
  publish_draft(lead)
}

// ## A small tower, whose threshold is drawn in a corner of the plan

const small_tower = Layout {
  desks: [
    Desk { id: air, details: desk_at("Air", 0) },
    Desk { id: ground, details: desk_at("Ground", 180) },
  ],
  points: [
    Point { id: threshold, details: point_at("Threshold", 155, 2000) },
    Point { id: hold, details: point_at("Hold", 100, 1500) },
    Point { id: apron, details: point_at("Apron", 270, 300) },
  ],
}

// Publishes revision 1, and returns its lead.
pub fn published_small_tower() -> TestClient { published_by_lee(small_tower) }

// Threshold and Hold are critical, Ground is required, and only Air is ticked. Returns the lead.
pub fn marked_small_tower() -> TestClient {
  lead = published_small_tower()
  for id in [threshold, hold] { lead.send(Server.nights.update(1, :mark_critical(id))) }
  lead.send(Server.nights.update(1, :mark_required(ground)))
  lead.send(Server.nights.update(1, :tick(air)))
  lead
}

// ## A tower of a scene's own

// Publishes nothing, and returns the admin, whose draft has one desk and one point.
pub fn with_small_draft() -> TestClient {
  lead = signed_in("admin")
  lead.send(Server.draft.add_desk(desk_at("Air", 0)))
  lead.send(Server.draft.add_point(point_at("Apron", 180, 200)))
  lead
}

// Publishes revision 1, and returns the admin who did. The ids above don't apply: the desks' count
// from 1, and the points' follow.
pub fn published_tower_with(desks: [DeskDetails], points: [PointDetails]) -> TestClient {
  lead = signed_in("admin")
  publish_layout(lead, Layout {
    desks: List.filled_by(desks.size, at => Desk { id: 1 + at, details: desks[at] }),
    points: List.filled_by(points.size, at => Point {
      id: 1 + desks.size + at,
      details: points[at],
    }),
  })

  lead
}
