// What people do in a scene by calling the server, and not through the page.
import calls { Edit, Seen }
import extra/sortable/moves
import server/scenarios { TestClient, anonymous }
import ../../share/coverage { Sight, Sightline }
import ../../share/layout { DeskDetails, Layout, PointDetails }
import ../draft { Proposal }
import ../reports
import ../revisions { Survey }
import ../state { Summary }

pub fn desk_at(name: layout.Name, bearing: layout.Bearing) -> DeskDetails {
  DeskDetails { name, bearing, row: :window }
}

pub fn point_at(
  name: layout.Name,
  bearing: layout.Bearing,
  distance: layout.Meters,
) -> PointDetails {
  PointDetails { name, bearing, distance }
}

// Publishes the layout as revision 1. The server gives out ids in turn, so the desks and points are
// added in the order of theirs, which have to count from 1.
pub fn publish_layout(lead: TestClient, wanted: Layout, summary: Summary = "") {
  for id in 1..=wanted.desks.size + wanted.points.size {
    if wanted.desks.first_where(it => it.id == id) is some(desk) {
      lead.send(Server.draft.add_desk(desk.details))
    }

    if wanted.points.first_where(it => it.id == id) is some(point) {
      lead.send(Server.draft.add_point(point.details))
    }
  }

  if drafted(lead).points != wanted.points {
    for point in wanted.points { move_point_to_end(lead, point.id) }
  }

  expect drafted(lead) == wanted
  publish_draft(lead, summary)
}

fn move_point_to_end(lead: TestClient, id: Int) {
  ids = drafted(lead).points.map(point => point.id)
  if moves.plan([copy ids], id, moves.Place { list: 0, index: ids.size }) is some(move) {
    lead.send(Server.draft.reorder_points(move))
  }
}

pub fn drafted(lead: TestClient) -> Layout { lead.send(Server.draft.get()).layout }

pub fn publish_draft(lead: TestClient, summary: Summary = "") {
  lead.send(Server.draft.publish(Seen.of(lead.send(Server.draft.get())), summary))
}

pub fn remove_from_draft(lead: TestClient, id: Int) {
  layout = drafted(lead)
  if layout.desks.first_where(it => it.id == id) is some(desk) {
    lead.send(Server.draft.remove_desk(Seen.of(desk)))
  }

  if layout.points.first_where(it => it.id == id) is some(point) {
    lead.send(Server.draft.remove_point(Seen.of(point)))
  }
}

pub fn rename_in_draft(lead: TestClient, id: Int, name: layout.Name) {
  layout = drafted(lead)
  if layout.desks.first_where(it => it.id == id)?.details is some(desk) {
    _ = lead.send(Server.draft.update_desk(id, Edit.of(desk, DeskDetails { ..desk, name })))
  }

  if layout.points.first_where(it => it.id == id)?.details is some(point) {
    _ = lead.send(Server.draft.update_point(id, Edit.of(point, PointDetails { ..point, name })))
  }
}

// two_worlds can't make up this call's arguments by itself.
pub fn try_to_publish(outsider: TestClient) {
  publishing = Server.draft.publish(Seen.of(Proposal { number: 1, layout: Layout {} }), "")
  expect outsider.send(publishing) fails e and e.kind is :forbidden
  expect anonymous().send(publishing) fails e and e.kind is :signed_out
}

pub fn report(author: TestClient, desk_id: Int, point_id: Int, sight: Sight, revision: Int = 1) {
  author.send(Server.reports.set_sight(Sightline { revision, desk_id, point_id }, sight))
}

pub fn survey_of(reader: TestClient, revision: Int) -> Survey {
  reader.send(Server.revisions.survey(revision)) else panic("a numbered revision is never none")
}
