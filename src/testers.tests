import calls { Edit, Seen }
import tasks
import test_tabs { BrowserTab, css }
import server/scenarios { TestClient, anonymous, kill, start }
import server/two_worlds
import ../share/coverage { Sightline }
import ../share/layout { Layout }
import ./main { play }
import ./people
import ./reports
import ./testing/accounts { id_of, invited, invited_as, invited_with_id, signed_in }
import ./testing/actions { publish_draft, publish_layout, report, try_to_publish }
import ./testing/screens { wait_for_live_updates }
import ./testing/towers {
  air, apron, delivery, ground, hold, mock_up, published_mock_up, revised_mock_up, threshold,
}

with scenarios

fn from_air(reader: TestClient) -> List<Text> {
  reader.send(Server.testers.by_desk())[0].named.map(tester => "{tester.name} {tester.points}")
}

test "there are no desks to list until a layout is published" {
  play(() => {
    expect signed_in("admin").send(Server.testers.by_desk()) == []
  })
}

test "the most points come first, and ties go by name, whatever its capitals or accents" {
  play(() => {
    lead = published_mock_up()
    for at, name in ["Zoe", "Émile", "bea", "élodie", "Bo", "Fay"] {
      tester = invited_as(name, "tester{at}")
      report(tester, air, hold, :seated)
      if name == "Fay" { report(tester, air, apron, :hidden) }
    }

    expect from_air(lead) == ["Fay 2", "bea 1", "Bo 1", "élodie 1", "Émile 1", "Zoe 1"]
  })
}

test "Ł, Đ and Ø are letters of their own, after Z" {
  play(() => {
    lead = published_mock_up()
    for at, name in ["Łukasz", "Zoe", "Đorđe", "Øystein", "Ölaf"] {
      report(invited_as(name, "tester{at}"), air, hold, :seated)
    }

    expect from_air(lead) == ["Ölaf 1", "Zoe 1", "Øystein 1", "Đorđe 1", "Łukasz 1"]
  })
}

test "reports that are made at the same time, or sent twice, each count once" {
  play(() => {
    people = [published_mock_up(), invited("ann"), invited("bo")]
    points = [hold, hold, apron]
    _ = simulate(only: [], () => {
      tasks.map_index(9, i => {
        line = Sightline { revision: 1, desk_id: air, point_id: points[i / 3] }
        people[i % 3].post_call(Server.reports.set_sight(line, :seated))
      })
    })

    expect from_air(people[0]) == ["ann 2", "bo 2", "lee 2"]
  })
}

// In one world Bo has reported two points from Air. In the other, Cy reported the second.
test "a controller can't tell who else has tried a desk, or how many people have" {
  set_time_limit(5m)
  two_worlds.run(play, worlds => {
    (lead, ann, bo, cy) = (published_mock_up(), invited("ann"), invited("bo"), invited("cy"))
    report(ann, air, threshold, :seated)
    report(bo, air, hold, :seated)
    line = Sightline { revision: 1, desk_id: air, point_id: apron }
    _ = worlds.secretly_either(
      owner: lead,
      outsiders: [ann, anonymous()],
      () => bo.post_call(Server.reports.set_sight(line, :hidden)),
      () => cy.post_call(Server.reports.set_sight(line, :hidden)),
    )

    // two_worlds can't make up these calls' arguments by itself.
    try_to_publish(ann)
    noting = Server.reports.set_note(line, Edit.of("", "Glare"))
    expect ann.send(noting) fails e and e.kind is :invalid
    expect anonymous().send(noting) fails e and e.kind is :signed_out
    _ = ann.send(
      Server.reports.set_note(Sightline { ..line, point_id: threshold }, Edit.of("", "Glare"))
    )
  })
}

// ## Through the page

const nobody = "Nobody has tried this desk yet"
const only_leads = "Only design leads see other people's names."

fn lines(tab: BrowserTab) -> List<Text> {
  wait_for_live_updates()
  tab.texts(css(".tried-by"))
}

fn withdraw(author: TestClient, desk_id: Int, point_id: Int) {
  line = Sightline { revision: 1, desk_id, point_id }
  own = author.send(Server.reports.mine(1)).first_where(it => it.line == line)
    else panic("they haven't reported that")
  author.send(Server.reports.withdraw(Seen.of(own)))
}

// Publishes the mock-up with just its first three points, and returns Lee.
fn three_desks_and_points() -> TestClient {
  lee = invited("Lee", :lead)
  publish_layout(lee, Layout { ..mock_up, points: mock_up.points[..3] })
  lee
}

test "a lead's open screen follows who has tried each desk, into a new revision" with test_tabs {
  play(() => {
    (lee, ann, (bo, bo_id)) = (three_desks_and_points(), invited("Ann"), invited_with_id("Bo"))
    tab = lee.open_tab("/report")
    expect lines(tab) == [nobody, nobody, nobody]

    report(ann, air, threshold, :seated)
    report(ann, air, hold, :hidden)
    for point_id in [threshold, hold, apron] { report(bo, air, point_id, :hidden) }
    report(lee, air, apron, :standing)
    report(ann, ground, apron, :seated)
    first_tries: List<Text> = ["Tried by Bo (3), Ann (2) and Lee (1)", "Tried by Ann (1)", nobody]
    expect lines(tab) == first_tries
    expect tab.texts(css(".progress"))[0] == "You've reported 1 of 3"
    expect not tab.is_visible(only_leads)

    report(ann, air, hold, :standing)
    corrected = Sightline { revision: 1, desk_id: air, point_id: hold }
    _ = ann.send(Server.reports.set_note(corrected, Edit.of("", "Just over the sill")))
    expect lines(tab) == first_tries
    withdraw(bo, air, hold)
    expect lines(tab) == ["Tried by Ann (2), Bo (2) and Lee (1)", "Tried by Ann (1)", nobody]
    withdraw(ann, ground, apron)
    expect lines(tab) == ["Tried by Ann (2), Bo (2) and Lee (1)", nobody, nobody]

    (other_ann, al) = (invited_as("Ann", "other-ann"), invited("al"))
    for newcomer in [other_ann, al] { report(newcomer, air, threshold, :seated) }
    all_five = "Tried by Ann (2), Bo (2), al (1), Ann (1) and Lee (1)"
    expect lines(tab) == [all_five, nobody, nobody]

    lee.send(Server.people.set_disabled(bo_id, true))
    kill()
    start([])
    expect lines(tab) == [all_five, nobody, nobody]
    expect lines(lee.open_tab("/report")) == [all_five, nobody, nobody]

    publish_draft(lee)
    expect lines(tab) == [nobody, nobody, nobody]
    report(al, delivery, hold, :seated, revision: 2)
    expect lines(tab) == [nobody, nobody, "Tried by al (1)"]
  })
}

test "a controller's lines name only them, and never say nobody of a tried desk" with test_tabs {
  play(() => {
    (lee, ann, bo) = (three_desks_and_points(), invited("Ann"), invited("Bo"))
    tab = ann.open_tab("/report")
    report(ann, air, threshold, :seated)
    report(ann, air, hold, :hidden)
    expect lines(tab) == ["Tried by Ann (2)", nobody, nobody] and not tab.is_visible(only_leads)

    for point_id in [threshold, hold, apron] { report(bo, air, point_id, :hidden) }
    report(lee, air, apron, :standing)
    report(bo, delivery, apron, :seated)
    expect lines(tab) == ["Tried by Ann (2) and others", nobody, "Tried by others"]
    expect tab.is_visible(only_leads)
  })
}

test "each line is under its own desk, and its names go when a lead is demoted" with test_tabs {
  play(() => {
    tab = revised_mock_up().0.open_tab("/report")
    expect lines(tab)
      == ["Tried by ann (4), bo (1) and lee (1)", "Tried by ann (3)", "Tried by ann (3)"]

    admin = signed_in("admin")
    admin.send(Server.people.set_role(id_of(admin, "lee"), :controller))
    expect lines(tab) == ["Tried by lee (1) and others", "Tried by others", "Tried by others"]
  })
}
