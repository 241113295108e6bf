// What people do in a scene by calling the server, and not through the page.
import calls { Seen }
import server/scenarios { TestClient, anonymous }
import ../../share/coverage { Sight, Sightline }
import ../../share/layout { DeskDetails, Layout, PointDetails }
import ../draft { Proposal }
import ../reports
import ../revisions { Survey }
import ../state { Summary }

pub fn desk_at(name: layout.Name, bearing: layout.Bearing) -> DeskDetails {
  DeskDetails { name, bearing, row: :window }
}

pub fn point_at(
  name: layout.Name,
  bearing: layout.Bearing,
  distance: layout.Meters,
) -> PointDetails {
  PointDetails { name, bearing, distance }
}

pub fn drafted(lead: TestClient) -> Layout { lead.send(Server.draft.get()).layout }

pub fn publish_draft(lead: TestClient, summary: Summary = "") {
  lead.send(Server.draft.publish(Seen.of(lead.send(Server.draft.get())), summary))
}

// two_worlds can't make up this call's arguments by itself.
pub fn try_to_publish(outsider: TestClient) {
  publishing = Server.draft.publish(Seen.of(Proposal { number: 1, layout: Layout {} }), "")
  expect outsider.send(publishing) fails e and e.kind is :forbidden
  expect anonymous().send(publishing) fails e and e.kind is :signed_out
}

pub fn report(author: TestClient, desk_id: Int, point_id: Int, sight: Sight, revision: Int = 1) {
  author.send(Server.reports.set_sight(Sightline { revision, desk_id, point_id }, sight))
}

pub fn survey_of(reader: TestClient, revision: Int) -> Survey {
  reader.send(Server.revisions.survey(revision)) else panic("a numbered revision is never none")
}
