// Critical points and required desks, on the quiet night.
import calls { Edit, Seen }
import tasks
import server/scenarios { kill, start }
import ../share/layout { PointDetails }
import ../share/night { Change, Night }
import ./account { signed_in }
import ./draft { drafted, publish_draft }
import ./main { play }
import ./mock_up { marked_tower, published_tower, survey_of, tower }
import ./nights

with scenarios

test "two leads mark at once, and both marks outlast a restart" {
  play(() => {
    leads = [published_tower(), signed_in("admin")]
    changes: [Change] = [:mark_critical(tower.hold), :mark_required(tower.air)]
    _ = simulate(only: [], () => {
      tasks.map_index(2, i => leads[i].post_call(Server.nights.update(1, changes[i])))
    })

    kill()
    start([])
    expect survey_of(leads[0], 1).night
      == Night { staffed: [tower.air, tower.ground], critical: [tower.hold], required: [tower.air] }
  })
}

test "only a lead marks, and only the revision's own points and desks" {
  play(() => {
    (lead, ann) = marked_tower()
    lead.send(Server.nights.update(1, :mark_required(tower.air)))
    before = survey_of(ann, 1).night
    changes: [Change] = [
      :mark_critical(tower.hold),
      :clear_critical(tower.west),
      :mark_required(tower.ground),
      :clear_required(tower.air),
    ]

    for change in changes {
      expect ann.send(Server.nights.update(1, change)) fails e and e.kind is :forbidden
    }

    for id in [tower.air, 99] {
      expect lead.send(Server.nights.update(1, :mark_critical(id))) fails e
        and e.message == "That point isn't in revision 1."
    }

    for id in [tower.hold, 99] {
      expect lead.send(Server.nights.update(1, :mark_required(id))) fails e
        and e.message == "That desk isn't in revision 1."
    }

    expect survey_of(ann, 1).night == before
  })
}

// Requires Air and Supervisor. Then publishes revision 2, which has no West threshold or
// Supervisor, and calls East threshold "Runway 27".
pub fn revise_marked_tower(lead: scenarios.TestClient) {
  for id in [tower.air, tower.supervisor] { lead.send(Server.nights.update(1, :mark_required(id))) }
  first = drafted(lead)
  lead.send(Server.draft.remove_point(Seen.of(first.points[0])))
  lead.send(Server.draft.remove_desk(Seen.of(first.desks[3])))
  east = first.points[1].details
  renaming = Edit.of(east, PointDetails { ..east, name: "Runway 27" })
  _ = lead.send(Server.draft.update_point(tower.east, renaming))
  publish_draft(lead)
}

test "a new revision keeps the marks of what remains, and the old one keeps all of its own" {
  play(() => {
    (lead, _) = marked_tower()
    revise_marked_tower(lead)
    changes: [Change] = [
      :mark_critical(tower.hold),
      :clear_critical(tower.east),
      :mark_required(tower.ground),
      :clear_required(tower.air),
    ]

    for change in changes {
      expect lead.send(Server.nights.update(1, change)) fails e
        and e.message.contains("has replaced this layout")
    }

    staffed: List<Int> = [tower.air, tower.ground]
    expect survey_of(lead, 2).night
      == Night { staffed, critical: [tower.east], required: [tower.air] }
    expect survey_of(lead, 1).night == Night {
      staffed,
      critical: [tower.west, tower.east],
      required: [tower.air, tower.supervisor],
    }
  })
}
