import calls { Edit, Seen }
import test_tabs { css, wait }
import server/scenarios { Reply, TestClient, anonymous, kill, start }
import server/two_worlds
import ./draft
import ./main { play }
import ./people
import ./report_log
import ./reports
import ./testing/accounts { invited, invited_with_id }
import ./testing/actions { desk_at, drafted, publish_draft, report, survey_of, try_to_publish }
import ./testing/screens { wait_for_live_updates }
import ./testing/towers {
  air, apron, fuel_farm, ground, published_mock_up, revised_mock_up, supervisor, tried_mock_up,
}

with scenarios

test "a new server has no revisions, and shows a visitor nothing" with test_tabs {
  play(() => {
    expect invited("ann").open_tab("/").is_visible("No layout has been published yet")
    expect anonymous().send(Server.revisions.history()) fails e and e.kind is :signed_out
  })
}

test "each revision's grid has its own layout and its own reports" {
  play(() => {
    (lead, ann) = tried_mock_up()
    first = survey_of(ann, 1).grid
    expect first.figures() == coverage.Figures {
      points: 5,
      covered: 4,
      covered_seated: 3,
      sightlines: 15,
      tested: 11,
      disputed: 2,
    }

    lead.send(Server.draft.remove_desk(Seen.of(drafted(lead).desks[1])))
    publish_draft(lead)
    report(ann, air, apron, :standing, revision: 2)
    expect survey_of(ann, 1).grid == first
    expect survey_of(ann, 2).grid.figures() == coverage.Figures {
      points: 5,
      covered: 1,
      covered_seated: 0,
      sightlines: 10,
      tested: 1,
      disputed: 0,
    }
  })
}

test "a disabled person's reports still count, and a lead can still read them" with test_tabs {
  play(() => {
    (lead, ann, (bo, bo_id)) = (published_mock_up(), invited("ann"), invited_with_id("bo"))
    _ = disagree(bo, ann, "A mullion")
    report(bo, ground, fuel_farm, :seated)
    (before, history) = (survey_of(ann, 1), ann.send(Server.revisions.history()))
    lead.send(Server.people.set_disabled(bo_id, true))
    expect report(bo, air, apron, :seated) fails e and e.kind is :signed_out

    // The server clears out what has expired as time passes, and reads its rows again as it starts.
    wait(2h)
    kill()
    start([])
    line = Sightline { revision: 1, desk_id: air, point_id: apron }
    expect survey_of(ann, 1) == before and ann.send(Server.revisions.history()) == history
    expect before.grid.tally(line) == coverage.Tally { seated: 1, hidden: 1 }
    expect history[0].figures.covered == 1
    expect lead.send(Server.report_log.notes(1)).map(it => (it.report.author, it.report.note))
      == [("bo", "A mullion")]
  })
}

fn try_to_note(outsider: TestClient) {
  line = Sightline { revision: 1, desk_id: air, point_id: apron }
  noting = Server.reports.set_note(line, Edit.of("", "Glare"))
  _ = outsider.send(noting)
  expect anonymous().send(noting) fails e and e.kind is :signed_out
}

fn disagree(hidden_from: TestClient, seen_by: TestClient, note: state.Note) -> Reply {
  line = Sightline { revision: 1, desk_id: air, point_id: apron }
  report(seen_by, air, apron, :seated)
  report(hidden_from, air, apron, :hidden)
  hidden_from.post_call(Server.reports.set_note(line, Edit.of("", note)))
}

test "a controller can't tell who reported a view, or what they noted" {
  set_time_limit(5m)
  two_worlds.run(play, worlds => {
    (lead, ann, bo, cy) = (published_mock_up(), invited("ann"), invited("bo"), invited("cy"))

    // The worlds differ in who reported at all, as well as in which of them found it hidden.
    _ = worlds.secretly_either(
      owner: ann,
      outsiders: [cy, anonymous()],
      () => disagree(ann, bo, "A mullion"),
      () => disagree(bo, lead, "The stairs"),
    )

    report(cy, air, apron, :standing)
    _ = cy.send(Server.report_log.about(Sightline { revision: 1, desk_id: air, point_id: apron }))
    try_to_note(cy)
    try_to_publish(cy)
  })
}

test "a controller can't tell what's in the draft" {
  set_time_limit(5m)
  two_worlds.run(play, worlds => {
    (lead, ann) = (published_mock_up(), invited("ann"))
    _ = worlds.secretly(owner: lead, outsiders: [ann, anonymous()], () => {
      lead.post_call(Server.draft.add_desk(desk_at("Supervisor", 270)))
    })

    unpublished = Sightline { revision: 1, desk_id: supervisor, point_id: apron }
    _ = ann.send(Server.report_log.about(unpublished))
    expect anonymous().send(Server.report_log.about(unpublished)) fails _
    report(ann, air, apron, :hidden)
    try_to_note(ann)
    try_to_publish(ann)
  })
}

// ## Through the page

const totals = css(".stats dt + dd")

test "the grid shows the worst view from each desk, and follows new reports" with test_tabs {
  play(() => {
    (lead, ann) = tried_mock_up()
    tab = lead.open_tab("/")
    expect tab.texts(css(".desk-heading > :last-child")) == ["Air", "Ground", "Delivery"]
    expect tab.texts(css("tbody b")).chunks(4).map(row => row.join(", ")) == [
      "Threshold, Seated, Hidden, Untested",
      "Hold, Standing only, Seated, Hidden",
      "Apron, Hidden, Seated, Seated",
      "Helipad, Untested, Hidden, Standing only",
      "Fuel farm, Hidden, Untested, Untested",
    ]
    expect tab.texts(css(".cell small"))[..4]
      == ["2 reports", "1 of 2 reports", "1 of 2 reports", "1 report"]
    expect tab.texts(css("td:last-child")) == ["1 desk", "2 desks", "2 desks", "1 desk", "No desk"]
    expect tab.texts(totals) == ["4 of 5", "3 of 5", "11 of 15", "2"]

    tab.click("Seen from")
    expect tab.texts(css("tbody b"))[..4] == ["Fuel farm", "Hidden", "Untested", "Untested"]
    report(ann, ground, fuel_farm, :standing)
    wait_for_live_updates()
    expect tab.texts(totals) == ["5 of 5", "3 of 5", "12 of 15", "2"]
  })
}

test "a new revision's grid starts untested, and the old one can still be read" with test_tabs {
  play(() => {
    (lead, ann) = tried_mock_up()
    tab = ann.open_tab("/")
    lead.send(Server.draft.remove_point(Seen.of(drafted(lead).points[0])))
    publish_draft(lead)
    wait_for_live_updates()
    expect tab.texts(totals) == ["0 of 4", "0 of 4", "0 of 12", "0"]
    expect tab.count(css(".cell.untested")) == 12

    tab.visit("/?revision=1")
    expect tab.texts(totals) == ["4 of 5", "3 of 5", "11 of 15", "2"]
    expect tab.has_text(css("main"), "Revision 1 has been replaced")
    tab.visit("/?revision=3")
    expect tab.is_visible("There's no revision 3.")
  })
}

test "the history compares each revision with the one before it" with test_tabs {
  play(() => {
    (lead, ann) = tried_mock_up()
    lead.send(Server.draft.remove_desk(Seen.of(drafted(lead).desks[2])))
    publish_draft(lead, "Two desks")
    report(ann, air, apron, :standing, revision: 2)
    publish_draft(lead)

    tab = ann.open_tab("/revisions")
    expect tab.texts(css(".revision a, .revision .badge, .revision p"))
      == ["Revision 3", "Current", "Revision 2", "Two desks", "Revision 1", "First try"]
    expect tab.texts(css("tbody tr > :not(:first-child)")).chunks(4).map(row => row.join(" | "))
      == [
        "The same desks and points | 0 of 10 | 0 of 5 | None",
        "Removed desk Delivery | 1 of 10 | 1 of 5 | Air and Ground, covering 1",
        "The first layout | 11 of 15 | 4 of 5 | Air and Delivery, covering 4",
      ]

    office = lead.open_tab("/revisions")
    office.click("Air and Delivery, covering 4")
    expect office.is_visible("A quiet night in revision 1") and office.is_disabled("Staff Air")
  })
}

test "the grid downloads as a spreadsheet" with test_tabs {
  play(() => {
    tab = tried_mock_up().1.open_tab("/")
    tab.click("Download")
    file = tab.downloads()[0]
    expect file.name == "coverage-revision-1.csv"
    expect file.body.starts_with("\u{feff}")  // Reading it as lines of text drops this mark.
    expect file.text().lines() == [
      "Point,Air,Ground,Delivery",
      "Threshold,Seated,Hidden,Untested",
      "Hold,Standing only,Seated,Hidden",
      "Apron,Hidden,Seated,Seated",
      "Helipad,Untested,Hidden,Standing only",
      "Fuel farm,Hidden,Untested,Untested",
    ]
  })
}

test "a spreadsheet won't run a name as a formula, or turn it into a number" with test_tabs {
  play(() => {
    lead = published_mock_up()
    lead.send(Server.draft.add_desk(desk_at("=1+1", 0)))
    lead.send(Server.draft.add_desk(desk_at("09", 0)))
    publish_draft(lead)
    tab = lead.open_tab("/")
    tab.click("Download")
    expect tab.downloads()[0].name == "coverage-revision-2.csv"
    expect tab.downloads()[0].text().lines()[0] == `"Point","Air","Ground","Delivery","'=1+1","'09"`
  })
}

// ## In a later revision

test "the grid names its revision, and labels and colors each figure and cell" with test_tabs {
  play(() => {
    tab = revised_mock_up().1.open_tab("/")
    expect tab.texts(css("hgroup > *")) == ["Coverage in revision 2", "No air desk"]
    expect tab.is_visible("Report from a desk") and not tab.has_text(css("main"), "replaced")
    expect tab.texts(css(".stats dt"))
      == ["Points covered", "Covered seated", "Views tested", "Disagreements"]
    expect tab.texts(totals) == ["3 of 4", "3 of 4", "10 of 12", "1"]
    expect tab.texts(css(".coverage-grid .marker")).join("") == "ABC1234"
    expect tab.texts(css(".cell small"))[0] == "1 of 3 reports"
    for (color, label, count) in [
      ("seated", "Seated", 4),
      ("standing", "Standing only", 1),
      ("hidden", "Hidden", 5),
      ("untested", "Untested", 2),
    ] {
      expect tab.texts(css(".cell.{color} b")) == List.filled(count, Text(label))
    }

    tab.click("Revisions")
    expect tab.texts(css(".revision small")).all(byline => byline.starts_with("lee, "))
    tab.click("Revision 1")
    expect tab.is_visible("Coverage in revision 1") and not tab.is_visible("Report from a desk")
  })
}

test "a cell that's open closes when a new revision takes the grid's place" with test_tabs {
  play(() => {
    (lead, ann) = tried_mock_up()
    tab = ann.open_tab("/")
    tab.click("Apron from Air: Hidden")
    publish_draft(lead)
    wait_for_live_updates()
    expect tab.count(css("dialog")) == 0 and tab.is_visible("Apron from Air: Untested")
  })
}

test "the first revision can still be reached when the history runs over a page" with test_tabs {
  play(() => {
    lead = published_mock_up()
    for _ in 2..=26 { publish_draft(lead) }
    tab = lead.open_tab("/revisions")
    expect not tab.is_visible("Revision 1")
    tab.click("Next page")
    expect tab.is_visible("Revision 1")
  })
}
