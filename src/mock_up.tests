// The mock-up that the scenes share.
import test_tabs { BrowserTab, css }
import server/scenarios { TestClient }
import ../share/coverage { Sight, Sightline }
import ./account { joined }
import ./draft { desk_at, point_at, publish_draft }
import ./people { invited }
import ./reports
import ./revisions { Survey }

// The ids that `published_mock_up` gives its desks, and then its points.
pub const air = 1
pub const ground = 2
pub const delivery = 3
pub const threshold = 4
pub const hold = 5
pub const apron = 6
pub const helipad = 7
pub const fuel_farm = 8

// Publishes revision 1, and returns its lead.
pub fn published_mock_up() -> TestClient {
  (lead, _) = invited("lee", :lead)
  for desk in [desk_at("Air", 0), desk_at("Ground", 90), desk_at("Delivery", 180)] {
    lead.send(Server.draft.add_desk(desk))
  }

  points = [
    point_at("Threshold", 0, 2000),
    point_at("Hold", 90, 500),
    point_at("Apron", 180, 125),
    point_at("Helipad", 270, 500),
    point_at("Fuel farm", 225, 900),
  ]

  for point in points { lead.send(Server.draft.add_point(point)) }
  publish_draft(lead, "First try")
  lead
}

pub fn report(author: TestClient, desk_id: Int, point_id: Int, sight: Sight, revision: Int = 1) {
  author.send(Server.reports.set_sight(Sightline { revision, desk_id, point_id }, sight))
}

// Publishes revision 1, and has Ann and Bo report on it. Returns the lead and Ann. Where there are
// two views, Ann's comes first.
//
//               Air               Ground            Delivery
//   Threshold   seated, seated    hidden, seated    -
//   Hold        seated, standing  seated            hidden
//   Apron       hidden            seated            seated
//   Helipad     -                 hidden            standing
//   Fuel farm   hidden            -                 -
pub fn tried_mock_up() -> (TestClient, TestClient) {
  (lead, ann, bo) = (published_mock_up(), joined("ann"), joined("bo"))
  for (desk_id, point_id) in [
    (air, threshold),
    (air, hold),
    (ground, hold),
    (ground, apron),
    (delivery, apron),
  ] {
    report(ann, desk_id, point_id, :seated)
  }

  for (desk_id, point_id) in [
    (ground, threshold),
    (delivery, hold),
    (air, apron),
    (ground, helipad),
    (air, fuel_farm),
  ] {
    report(ann, desk_id, point_id, :hidden)
  }

  report(ann, delivery, helipad, :standing)
  report(bo, air, threshold, :seated)
  report(bo, ground, threshold, :seated)
  report(bo, air, hold, :standing)
  (lead, ann)
}

pub fn survey_of(reader: TestClient, revision: Int) -> Survey {
  reader.send(Server.revisions.survey(revision)) else panic("a numbered revision is never none")
}

// Returns the numbers of the points that have this color on the plan of the airfield.
pub fn on_plan(tab: BrowserTab, tone: Str) -> List<Text> {
  tab.texts(css(".plan-point[data-tone={tone}] text"))
}
