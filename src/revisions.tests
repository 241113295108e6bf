import calls { Edit, Seen }
import test_tabs
import server/scenarios { Reply, TestClient, anonymous }
import server/two_worlds
import ./account { joined }
import ./access { try_to_publish }
import ./draft { desk_at, drafted, publish_draft }
import ./main { play }
import ./mock_up { air, apron, published_mock_up, report, survey_of, tried_mock_up }
import ./reports

with scenarios

test "a new server has no revisions, and shows a visitor nothing" with test_tabs {
  play(() => {
    expect joined("ann").open_tab("/").is_visible("No layout has been published yet")
    expect anonymous().send(Server.revisions.history()) fails e and e.kind is :signed_out
  })
}

test "each revision's grid has its own layout and its own reports" {
  play(() => {
    (lead, ann) = tried_mock_up()
    first = survey_of(ann, 1).grid
    expect first.figures() == coverage.Figures {
      points: 5,
      covered: 4,
      covered_seated: 3,
      sightlines: 15,
      tested: 11,
      disputed: 2,
    }

    lead.send(Server.draft.remove_desk(Seen.of(drafted(lead).desks[1])))
    publish_draft(lead)
    report(ann, air, apron, :standing, revision: 2)
    expect survey_of(ann, 1).grid == first
    expect survey_of(ann, 2).grid.figures() == coverage.Figures {
      points: 5,
      covered: 1,
      covered_seated: 0,
      sightlines: 10,
      tested: 1,
      disputed: 0,
    }
  })
}

fn disagree(blocked: TestClient, clear: TestClient, note: state.Note) -> Reply {
  line = Sightline { revision: 1, desk_id: air, point_id: apron }
  report(clear, air, apron, :seated)
  report(blocked, air, apron, :hidden)
  blocked.post_call(Server.reports.set_note(line, Edit.of("", note)))
}

test "a controller can't tell who reported a view, or what they noted" {
  set_time_limit(5m)
  two_worlds.run(play, worlds => {
    (_, ann, bo, cy) = (published_mock_up(), joined("ann"), joined("bo"), joined("cy"))
    _ = worlds.secretly_either(
      owner: ann,
      outsiders: [cy, anonymous()],
      () => disagree(ann, bo, "A mullion"),
      () => disagree(bo, ann, "The stairs"),
    )

    report(cy, air, apron, :standing)
    try_to_publish(cy)
  })
}

test "a controller can't tell what's in the draft" {
  set_time_limit(5m)
  two_worlds.run(play, worlds => {
    (lead, ann) = (published_mock_up(), joined("ann"))
    _ = worlds.secretly(owner: lead, outsiders: [ann, anonymous()], () => {
      lead.post_call(Server.draft.add_desk(desk_at("Supervisor", 270)))
    })

    try_to_publish(ann)
  })
}
