import calls { Edit }
import test_tabs { css }
import server/scenarios
import ./main { play }
import ./reports
import ./testing/actions { report }
import ./testing/screens { expect_search_finds_each, search_for }
import ./testing/towers {
  air, apron, delivery, ground, helipad, hold, revised_mock_up, threshold, tried_mock_up,
}

with scenarios

test "a lead reads everyone's reports behind a cell, and a controller only their own"
    with test_tabs {
  play(() => {
    (lead, ann) = tried_mock_up()
    line = Sightline { revision: 1, desk_id: air, point_id: hold }
    _ = ann.send(Server.reports.set_note(line, Edit.of("", "Just over the sill")))
    (office, desk) = (lead.open_tab("/"), ann.open_tab("/"))
    for tab in [office, desk] {
      tab.click("Hold from Air: Standing only")
      expect tab.texts(css("dialog dd")) == ["1", "1", "0"]
      expect tab.texts(css("dialog q")) == ["Just over the sill"]
    }

    expect office.texts(css("dialog li b, dialog .badge"))
      == ["bo", "Standing only", "ann", "Seated"]
    expect desk.texts(css("dialog li b, dialog .badge")) == ["ann", "Seated"]
    expect desk.is_visible("Only design leads see other people's names and notes.")
  })
}

test "the notes under the grid are everyone's for a lead, and a controller's own" with test_tabs {
  play(() => {
    (lead, ann) = tried_mock_up()
    report(lead, air, apron, :standing)
    leads_line = Sightline { revision: 1, desk_id: air, point_id: apron }
    anns_line = Sightline { revision: 1, desk_id: ground, point_id: threshold }
    _ = lead.send(Server.reports.set_note(leads_line, Edit.of("", "The console")))
    _ = ann.send(Server.reports.set_note(anns_line, Edit.of("", "A mullion")))

    cells = css(".notes tbody tr > *")
    anns_row = "Threshold, Ground, Hidden, A mullion, ann"
    expect ann.open_tab("/").texts(cells).join(", ") == anns_row
    expect lead.open_tab("/").texts(cells).join(", ")
      == "{anns_row}, Apron, Air, Standing only, The console, lee"
  })
}

test "a cell's reports and the notes are those of the revision that's shown" with test_tabs {
  play(() => {
    (lead, ann) = revised_mock_up()
    line = Sightline { revision: 2, desk_id: ground, point_id: hold }
    _ = ann.send(Server.reports.set_note(line, Edit.of("", "A pillar")))
    tab = lead.open_tab("/")
    expect tab.texts(css(".notes tbody tr > *")).join(", ") == "Hold, Ground, Hidden, A pillar, ann"
    tab.click("Hold from Ground: Hidden")
    expect tab.texts(css("dialog :is(dt, dd)"))
      == ["Seated", "2", "Standing only", "0", "Hidden", "1"]
    expect tab.texts(css("dialog li b")).size == 3 and tab.texts(css("dialog li b"))[0] == "ann"
    expect not tab.has_text(css("dialog"), "Only design leads")
    tab.click("Close")

    tab.click("Apron from Supervisor: Untested")
    expect tab.is_visible("Nobody has reported on this view, so it doesn't count as coverage.")
    tab.visit("/?revision=1")
    expect tab.count(css(".notes")) == 0
  })
}

test "a search of the notes finds a view by the words that are shown for it" with test_tabs {
  play(() => {
    (lead, ann) = tried_mock_up()
    line = Sightline { revision: 1, desk_id: delivery, point_id: helipad }
    _ = ann.send(Server.reports.set_note(line, Edit.of("", "Just over the sill")))
    tab = lead.open_tab("/")
    search_for(tab, "Standing only")
    expect tab.texts(css(".notes tbody .badge")) == ["Standing only"]
  })
}

test "each cell of the notes is found by a search for what it shows" with test_tabs {
  play(() => {
    (lead, ann) = tried_mock_up()

    // Ann's views are seated, standing and hidden.
    for (desk_id, point_id, note) in [
      (air, threshold, "Glare"),
      (delivery, helipad, "The sill"),
      (ground, threshold, "A mullion"),
    ] {
      line = Sightline { revision: 1, desk_id, point_id }
      _ = ann.send(Server.reports.set_note(line, Edit.of("", note)))
    }

    tab = lead.open_tab("/")
    expect tab.count(css(".notes tbody tr")) == 3
    expect_search_finds_each(tab, ".notes tbody tr > *")
  })
}
