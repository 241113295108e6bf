import calls { Edit }
import tasks
import server/scenarios { TestClient, anonymous }
import server/two_worlds
import ../share/coverage { Sightline }
import ./access { try_to_publish }
import ./account { joined, signed_in }
import ./main { play }
import ./mock_up { air, apron, hold, published_mock_up, report, threshold }
import ./people { invited_as }
import ./reports

with scenarios

fn from_air(reader: TestClient) -> List<Text> {
  reader.send(Server.testers.by_desk())[0].named.map(tester => "{tester.name} {tester.points}")
}

test "there are no desks to list until a layout is published" {
  play(() => {
    expect signed_in("admin").send(Server.testers.by_desk()) == []
  })
}

test "the most points come first, and ties go by name, whatever its capitals or accents" {
  play(() => {
    lead = published_mock_up()
    for at, name in ["Zoe", "Émile", "bea", "élodie", "Bo", "Fay"] {
      tester = invited_as(name, "tester{at}").0
      report(tester, air, hold, :seated)
      if name == "Fay" { report(tester, air, apron, :hidden) }
    }

    expect from_air(lead) == ["Fay 2", "bea 1", "Bo 1", "élodie 1", "Émile 1", "Zoe 1"]
  })
}

test "reports that are made at the same time, or sent twice, each count once" {
  play(() => {
    people = [published_mock_up(), joined("ann"), joined("bo")]
    points = [hold, hold, apron]
    _ = simulate(only: [], () => {
      tasks.map_index(9, i => {
        line = Sightline { revision: 1, desk_id: air, point_id: points[i / 3] }
        people[i % 3].post_call(Server.reports.set_sight(line, :seated))
      })
    })

    expect from_air(people[0]) == ["ann 2", "bo 2", "lee 2"]
  })
}

// In one world Bo has reported two points from Air. In the other, Cy reported the second.
test "a controller can't tell who else has tried a desk, or how many people have" {
  set_time_limit(5m)
  two_worlds.run(play, worlds => {
    (lead, ann, bo, cy) = (published_mock_up(), joined("ann"), joined("bo"), joined("cy"))
    report(ann, air, threshold, :seated)
    report(bo, air, hold, :seated)
    line = Sightline { revision: 1, desk_id: air, point_id: apron }
    _ = worlds.secretly_either(
      owner: lead,
      outsiders: [ann, anonymous()],
      () => bo.post_call(Server.reports.set_sight(line, :hidden)),
      () => cy.post_call(Server.reports.set_sight(line, :hidden)),
    )

    // two_worlds can't make up these calls' arguments by itself.
    try_to_publish(ann)
    noting = Server.reports.set_note(line, Edit.of("", "Glare"))
    expect ann.send(noting) fails e and e.kind is :invalid
    expect anonymous().send(noting) fails e and e.kind is :signed_out
  })
}
