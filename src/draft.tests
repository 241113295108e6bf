import tasks
import test_tabs { BrowserTab, css }
import server/scenarios
import ./main { play }
import ./nights
import ./revisions
import ./testing/accounts { invited, signed_in }
import ./testing/actions { desk_at, drafted, point_at, publish_draft, rename_in_draft, survey_of }
import ./testing/screens { fill_in, wait_for_live_updates, warnings }
import ./testing/towers {
  air, apron, hold, marked_small_tower, published_small_tower, with_small_draft,
}

with scenarios

test "a layout isn't published without a desk and a point" {
  play(() => {
    lead = signed_in("admin")
    if each(true, false) {
      lead.send(Server.draft.add_desk(desk_at("Air", 0)))
    } else {
      lead.send(Server.draft.add_point(point_at("Apron", 180, 200)))
    }

    expect publish_draft(lead) fails e and e.message.contains("at least one desk and one point")
  })
}

test "a layout has room for 26 desks and 99 points" {
  play(() => {
    lead = with_small_draft()
    for number in 2..=26 {
      lead.send(Server.draft.add_desk(desk_at("Desk {number}", 0)))
    }

    for number in 2..=99 {
      lead.send(Server.draft.add_point(point_at("Point {number}", 0, 1)))
    }

    expect lead.send(Server.draft.add_desk(desk_at("More", 0))) fails e
      and e.message == "A layout can have up to 26 desks."
    expect lead.send(Server.draft.add_point(point_at("More", 0, 1))) fails e
      and e.message == "A layout can have up to 99 points."
  })
}

test "a lead whose screen is out of date can't edit, remove or publish what they haven't seen" {
  play(() => {
    (lead, other) = (with_small_draft(), invited("lee", :lead))
    seen = other.send(Server.draft.get())
    (desk, point) = (seen.layout.desks[0], seen.layout.points[0])
    _ = lead.send(Server.draft.update_desk(desk.id, Edit.of(desk.details, desk_at("Air", 45))))
    _ = lead.send(
      Server.draft.update_point(point.id, Edit.of(point.details, point_at("Apron", 9, 9)))
    )
    newer = drafted(lead)

    expect other.send(
      Server.draft.update_desk(desk.id, Edit.of(desk.details, desk_at("Air", 90)))
    ) fails _
    expect other.send(
      Server.draft.update_point(point.id, Edit.of(point.details, point_at("Pier", 1, 1)))
    ) fails _
    expect other.send(Server.draft.remove_desk(Seen.of(desk))) fails e
      and e.code == "changed_elsewhere"
    expect other.send(Server.draft.remove_point(Seen.of(point))) fails e
      and e.code == "changed_elsewhere"
    expect other.send(Server.draft.publish(Seen.of(seen), "")) fails e
      and e.message == "The draft has changed. Check it, and publish again."
    expect lead.send(Server.draft.get()) == Proposal { number: 1, layout: newer }
  })
}

test "two leads who publish at once make one revision" {
  play(() => {
    leads = [with_small_draft(), invited("lee", :lead)]
    publishing = Server.draft.publish(Seen.of(leads[0].send(Server.draft.get())), "")
    replies = simulate(only: [], () => tasks.map_index(2, i => leads[i].post_call(publishing)))
    expect replies.count(reply => reply.contains("Revision 1 has already been published.")) == 1
    expect leads[0].send(Server.revisions.history()).size == 1
  })
}

// ## Through the page
// The sortable lists need a real browser, which can be slow to start.

test "a lead lists desks and points, corrects their mistakes, and publishes" with test_tabs {
  set_time_limit(2m)
  play(() => {
    lead = signed_in("admin")
    tab = lead.open_tab("/draft")
    expect tab.is_disabled("Publish…")
    fill_in(tab, "Add desk", [("Name", "Air"), ("Bearing", "361")])
    expect tab.is_visible("Enter a bearing from 0 to 360.")
    tab.type("Bearing", "045")
    tab.click("Save")
    fill_in(tab, "Add desk", [("Name", "air"), ("Bearing", "180"), ("Row", "In the back row")])
    expect tab.is_visible("Another desk has that name.")
    tab.type("Name", "Supervisor")
    tab.click("Save")
    fill_in(tab, "Add point", [("Name", "Apron"), ("Bearing", "9"), ("Distance in meters", "300")])
    fill_in(tab, "Edit Apron", [("Distance in meters", "1300")])
    fill_in(tab, "Edit Air", [("Name", "Air north")])
    expect tab.texts(css(".labeled b")) == ["Air north", "Supervisor", "Apron"]
    expect tab.texts(css(".labeled small"))
      == ["At the window, 045°", "In the back row, 180°", "009°, 1,300 m"]

    tab.click("Publish…")
    tab.type("Summary (optional)", "First try")
    tab.set_network(each(:ok, :lost_reply(1)))
    tab.click("Publish")
    test_tabs.wait(20s)  // A lost reply is asked for again.
    expect tab.address() == "/"
    expect lead.send(Server.draft.get()).number == 2
  })
}

fn move_down(tab: BrowserTab, name: Str) {
  tab.press_in("Move {name}", "space")
  tab.press("arrowdown")
  tab.press("space")
}

test "a lead puts desks and points in order, and removes them" with test_tabs {
  set_time_limit(2m)
  play(() => {
    lead = with_small_draft()
    lead.send(Server.draft.add_desk(desk_at("Ground", 90)))
    lead.send(Server.draft.add_point(point_at("Helipad", 90, 400)))
    tab = lead.open_tab("/draft")
    for name in ["Air", "Apron"] { move_down(tab, name) }
    tab.reload()
    expect tab.texts(css(".labeled b")) == ["Ground", "Air", "Helipad", "Apron"]
    expect tab.texts(css(".marker")) == ["A", "B", "1", "2"]
    for name in ["Air", "Helipad"] {
      tab.click("Remove {name}")
      tab.click("Remove")
    }

    expect tab.texts(css(".labeled b")) == ["Ground", "Apron"]
  })
}

test "Publish is stopped once if another lead has just changed the draft" with test_tabs {
  set_time_limit(2m)
  play(() => {
    lead = with_small_draft()
    tab = invited("lee", :lead).open_tab("/draft")
    tab.click("Publish…")
    lead.send(Server.draft.add_desk(desk_at("Ground", 90)))
    wait_for_live_updates()
    tab.click("Publish")
    expect lead.send(Server.draft.get()).number == 1
    tab.click("Publish")
    expect lead.send(Server.draft.get()).number == 2
  })
}

// Presses Publish for as long as it's offered, as someone would who is told to try again.
fn insist_on_publishing(tab: BrowserTab) {
  for _ in 0..3 {
    if tab.address() == "/draft" and tab.is_enabled("Publish") { tab.click("Publish") }
    test_tabs.wait(5s)
  }
}

test "a dialog for a revision that another lead has published can't publish the next one"
    with test_tabs {
  set_time_limit(2m)
  play(() => {
    lead = with_small_draft()
    tab = invited("lee", :lead).open_tab("/draft")
    tab.click("Publish…")
    tab.type("Summary (optional)", "First try")
    publish_draft(lead)
    wait_for_live_updates()
    insist_on_publishing(tab)
    expect lead.send(Server.revisions.history()).size == 1
    expect tab.texts(css("dialog h2")) == ["Publish revision 1?"]
    expect tab.is_visible("Revision 1 has now been published.")
    expect tab.value("Summary (optional)") == "First try"
  })
}

// What happens between a lead's opening the dialog and their press reaching the server.
type Meanwhile = nothing | edited | published | published_and_edited

test "a Publish dialog ends in just the revision that it was opened for, whatever others do"
    with test_tabs {
  set_time_limit(5m)
  play(() => {
    other = with_small_draft()
    publish_draft(other)
    tab = invited("lee", :lead).open_tab("/draft")
    tab.click("Publish…")
    meanwhile = each(Meanwhile.all)
    if each(false, true) {
      tab.set_network(:late_request(1s))
      tab.click("Publish")
    }

    if meanwhile is :published | :published_and_edited { publish_draft(other) }
    if meanwhile is :edited | :published_and_edited {
      other.send(Server.draft.add_desk(desk_at("Ground", 90)))
    }

    wait_for_live_updates()
    insist_on_publishing(tab)
    expect other.send(Server.revisions.history()).size == 2
  })
}

test "a controller isn't offered the draft, and can't open it" with test_tabs {
  set_time_limit(2m)
  play(() => {
    _ = with_small_draft()
    tab = invited("ann").open_tab("/")
    expect not tab.is_visible("Draft")
    tab.visit("/draft")
    expect tab.texts(css("h1")) == ["You don't have permission to do that."]
  })
}

test "the draft lists its changes, which can be discarded by a lead who has seen them"
    with test_tabs {
  set_time_limit(2m)
  play(() => {
    lead = with_small_draft()
    publish_draft(lead)
    (tab, unchanged) = (lead.open_tab("/draft"), lead.send(Server.draft.get()))
    expect not tab.is_visible("Discard changes")
    fill_in(tab, "Edit Air", [("Bearing", "20")])
    fill_in(tab, "Edit Apron", [("Distance in meters", "250")])
    expect tab.texts(css(".unpublished li")) == ["Moved desk Air", "Moved point Apron"]
    expect lead.send(Server.draft.discard_changes(Seen.of(unchanged))) fails e
      and e.code == "changed_elsewhere"

    tab.click("Discard changes")
    tab.click("Discard")
    expect drafted(lead) == unchanged.layout
  })
}

test "a lead edits the row that they chose, and loses nothing by canceling" with test_tabs {
  set_time_limit(2m)
  play(() => {
    lead = with_small_draft()
    publish_draft(lead)
    lead.send(Server.draft.add_desk(desk_at("Ground", 90)))
    lead.send(Server.draft.add_point(point_at("Helipad", 90, 400)))
    tab = invited("lee", :lead).open_tab("/")
    tab.click("Draft")
    fill_in(tab, "Edit Ground", [("Bearing", "100")])
    fill_in(tab, "Edit Helipad", [("Bearing", "110")])
    for button in ["Remove Ground", "Discard changes"] {
      tab.click(button)
      tab.click("Cancel")
    }

    tab.click("Publish…")
    expect tab.has_text(css("dialog"), "Revision 1 will close and keep its reports")
    tab.type("Summary (optional)", "A second desk")
    tab.click("Publish")
    published = survey_of(lead, 2)
    expect published.heading.summary == "A second desk"
    expect published.grid.desks.map(desk => desk.details)
      == [desk_at("Air", 0), desk_at("Ground", 100)]
    expect published.grid.rows.map(row => row.point.details)
      == [point_at("Apron", 180, 200), point_at("Helipad", 110, 400)]
  })
}

test "a first draft with only a desk can't be published, and has no changes to discard"
    with test_tabs {
  set_time_limit(2m)
  play(() => {
    lead = signed_in("admin")
    lead.send(Server.draft.add_desk(desk_at("Air", 0)))
    tab = lead.open_tab("/draft")
    expect tab.is_disabled("Publish…") and not tab.is_visible("Discard changes")
  })
}

test "an editor doesn't come back with a desk or a point that had been removed" with test_tabs {
  set_time_limit(2m)
  play(() => {
    lead = with_small_draft()
    publish_draft(lead)
    (tab, published) = (invited("lee", :lead).open_tab("/draft"), drafted(lead))
    for button in ["Edit Air", "Edit Apron"] {
      tab.click(button)
      if button == "Edit Air" {
        lead.send(Server.draft.remove_desk(Seen.of(published.desks[0])))
      } else {
        lead.send(Server.draft.remove_point(Seen.of(published.points[0])))
      }

      wait_for_live_updates()
      lead.send(Server.draft.discard_changes(Seen.of(lead.send(Server.draft.get()))))
      wait_for_live_updates()
      expect tab.count(css("dialog")) == 0 and tab.is_visible(button)
    }
  })
}

test "before anything is published, only a lead is offered the draft, which says what to list"
    with test_tabs {
  set_time_limit(2m)
  play(() => {
    (anns_tab, tab) = (invited("ann").open_tab("/"), invited("lee", :lead).open_tab("/"))
    expect anns_tab.is_visible(
      "Once the design lead has published one, you can try its desks here."
    )
    expect anns_tab.count(css("a[href='/draft']")) == 0

    tab.click("Draft the first layout")
    expect tab.address() == "/draft" and tab.count(css(".labeled")) == 0
    expect tab.texts(css("p.empty")) == [
      "List each desk in the mock-up.",
      "List the thresholds, holding points and stands that must be watched.",
    ]
  })
}

fn values_in(tab: BrowserTab, labels: [Str]) -> List<Text> { labels.map(label => tab.value(label)) }

const point_fields: List<Str> = ["Name", "Bearing", "Distance in meters"]

test "a point's dialog keeps to the limits, and forgets what was canceled" with test_tabs {
  set_time_limit(2m)
  play(() => {
    lead = with_small_draft()
    (tab, before) = (lead.open_tab("/draft"), drafted(lead))
    for (name, distance, message) in [
      (Text("Hold"), "20001", "Enter a distance from 1 to 20,000 meters."),
      (Text("Hold"), "0", "Enter a distance from 1 to 20,000 meters."),
      (Text(""), "500", "Enter a name of up to 60 characters."),
      ("H".repeat(61), "500", "Enter a name of up to 60 characters."),
    ] {
      tab.click("Add point")
      expect tab.texts(css("dialog h2")) == ["Add a point"]
      expect values_in(tab, point_fields) == ["", "", ""]
      for at, text in [name[..], "90", distance] { tab.type(point_fields[at], text) }
      tab.click("Save")
      expect tab.texts(css(".field-error")) == [message]
      tab.click("Cancel")
      expect drafted(lead) == before
    }

    tab.click("Add point")
    expect values_in(tab, point_fields) == ["", "", ""]
    for at, text in ["Hold", "360", "20000"] { tab.type(point_fields[at], text) }
    tab.click("Save")
    expect tab.texts(css(".labeled :is(b, small)"))[4..] == ["Hold", "360°, 20,000 m"]
  })
}

test "an editor opens with what's saved, and takes new capitals or a desk's name for a point"
    with test_tabs {
  set_time_limit(2m)
  play(() => {
    tab = published_small_tower().open_tab("/draft")
    tab.click("Edit Air")
    expect tab.texts(css("dialog h2")) == ["Edit a desk"]
    expect values_in(tab, ["Name", "Bearing"]) == ["Air", "0"]
    expect tab.texts(css("dialog option:checked")) == ["At the window"]
    tab.type("Name", "AIR")
    tab.click("Save")

    tab.click("Edit Apron")
    expect tab.texts(css("dialog h2")) == ["Edit a point"]
    expect values_in(tab, point_fields) == ["Apron", "270", "300"]
    tab.type("Name", "Ground")
    tab.click("Save")
    expect tab.texts(css(".unpublished li"))
      == ["Renamed desk Air to AIR", "Renamed point Apron to Ground"]
  })
}

// A shape's title is the name that shows when a pointer rests on it.
fn named_marker(tab: BrowserTab, at: Int) -> Text {
  marker = ":nth-child({at + 1} of .plan-desk, .plan-point)"
  "{tab.texts(css("{marker} text"))[0]} is {tab.name_of(css("{marker} :has(> title)"))}"
}

test "ticks and marks stay with their desks and points when those are reordered" with test_tabs {
  set_time_limit(2m)
  play(() => {
    lead = marked_small_tower()
    lead.send(Server.nights.update(1, :clear_critical(hold)))
    tab = lead.open_tab("/draft")
    for name in ["Air", "Threshold"] { move_down(tab, name) }
    expect tab.texts(css(".unpublished li")) == ["Reordered the desks", "Reordered the points"]
    tab.click("Publish…")
    expect tab.count(css(".alert.warning")) == 0
    tab.click("Publish")

    tab.click("Quiet night")
    expect tab.is_visible("A quiet night in revision 2")
    expect tab.texts(css(".tick:has(:checked) > span")) == ["B", "Air"]
    expect tab.texts(css(".mark:has(:checked) > span")) == ["A", "Ground", "2", "Threshold"]
    expect warnings(tab)
      == ["1 critical point is out of view: Threshold.", "Ground is required and isn't staffed."]
    expect List.filled_by(5, at => named_marker(tab, at))
      == ["A is Ground", "B is Air", "1 is Hold", "2 is Threshold", "3 is Apron"]
  })
}

test "an open editor takes in another lead's change, and saves both" with test_tabs {
  set_time_limit(2m)
  play(() => {
    (lead, other) = (published_small_tower(), signed_in("admin"))
    tab = lead.open_tab("/draft")
    for (id, name) in [(air, "Air"), (apron, "Apron")] {
      tab.click("Edit {name}")
      tab.type("Bearing", "45")
      rename_in_draft(other, id, "New {name}")
      wait_for_live_updates()
      expect values_in(tab, ["Name", "Bearing"]) == ["New {name}", "45"]

      // The first press is stopped, to show what has changed.
      tab.click("Save")
      expect tab.count(css("dialog")) == 1
      tab.click("Save")
      expect tab.count(css("dialog")) == 0
    }

    expect drafted(lead).desks[0].details == desk_at("New Air", 45)
    expect drafted(lead).points[2].details == point_at("New Apron", 45, 300)
  })
}

test "Remove is stopped once if another lead has just changed that row" with test_tabs {
  set_time_limit(2m)
  play(() => {
    (lead, other) = (published_small_tower(), signed_in("admin"))
    tab = lead.open_tab("/draft")
    (id, name) = each((air, "Air"), (apron, "Apron"))
    tab.click("Remove {name}")
    rename_in_draft(other, id, "Spare")
    wait_for_live_updates()
    tab.click("Remove")
    expect tab.texts(css(".labeled b")).has("Spare")
    tab.click("Remove Spare")
    tab.click("Remove")
    expect not tab.texts(css(".labeled b")).has("Spare")
  })
}
