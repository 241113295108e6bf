import tasks
import test_tabs { BrowserTab, css }
import server/scenarios { TestClient }
import ./main { play }
import ./nights
import ./revisions
import ./testing/accounts { invited, signed_in }
import ./testing/actions { desk_at, drafted, point_at, publish_draft, rename_in_draft, survey_of }
import ./testing/screens { fill_in, wait_for_live_updates, warnings }
import ./testing/towers { air, apron, hold, marked_small_tower, published_small_tower }

with scenarios

// Returns a lead whose draft has one desk and one point.
fn with_small_draft() -> TestClient {
  lead = signed_in("admin")
  lead.send(Server.draft.add_desk(desk_at("Air", 0)))
  lead.send(Server.draft.add_point(point_at("Apron", 180, 200)))
  lead
}

test "a layout isn't published without a desk and a point" {
  play(() => {
    lead = signed_in("admin")
    if each(true, false) {
      lead.send(Server.draft.add_desk(desk_at("Air", 0)))
    } else {
      lead.send(Server.draft.add_point(point_at("Apron", 180, 200)))
    }

    expect publish_draft(lead) fails e and e.message.contains("at least one desk and one point")
  })
}

test "two desks can't share a name, however it's typed, and nor can two points" {
  play(() => {
    lead = with_small_draft()
    expect lead.send(Server.draft.add_desk(desk_at(" AIR ", 90))) fails e
      and e.message == "Another desk has that name."
    expect lead.send(Server.draft.add_point(point_at("apron", 0, 50))) fails e
      and e.message == "Another point has that name."

    lead.send(Server.draft.add_desk(desk_at("Ground", 90)))
    desk = drafted(lead).desks[1]
    renaming = Server.draft.update_desk(desk.id, Edit.of(desk.details, desk_at("Air", 90)))
    expect lead.send(renaming) fails e and e.message == "Another desk has that name."
    expect drafted(lead).desks.map(it => it.details.name) == ["Air", "Ground"]

    lead.send(Server.draft.add_point(point_at("Helipad", 0, 50)))
    helipad = drafted(lead).points[1]
    change = Edit.of(helipad.details, point_at("APRON", 0, 50))
    expect lead.send(Server.draft.update_point(helipad.id, change)) fails e
      and e.message == "Another point has that name."
  })
}

test "a name isn't made new by a second space, and can't be invisible" {
  play(() => {
    lead = with_small_draft()
    lead.send(Server.draft.add_point(point_at("Runway 27", 270, 900)))
    expect lead.send(Server.draft.add_point(point_at("Runway  27", 90, 900))) fails e
      and e.message == "Another point has that name."
    expect lead.send(Server.draft.add_desk(desk_at("\u{200e}", 90))) fails e
      and e.message == "Enter a name."
  })
}

test "a blank Braille cell or a control character is no name, and doesn't make a new one" {
  play(() => {
    lead = with_small_draft()
    lead.send(Server.draft.add_point(point_at("Stand 1", 0, 50)))
    (before, blank) = (drafted(lead), each("\u{2800}", "\u{1}"))
    point = before.points[0]
    refusals: [(layout.Name, Text)] = [
      ("Stand 1{blank}", "Another point has that name."),
      ("{blank}", "Enter a name."),
    ]

    for (name, message) in refusals {
      renaming = Edit.of(point.details, point_at(name, 0, 50))
      expect lead.send(Server.draft.add_point(point_at(name, 0, 50))) fails e
        and e.message == message
      expect lead.send(Server.draft.update_point(point.id, renaming)) fails e
        and e.message == message
    }

    expect drafted(lead) == before
    for name in ["Stand1", "IŞIK", "Işık"] {
      lead.send(Server.draft.add_point(point_at(name, 0, 50)))
    }

    expect drafted(lead).points.size == 5
  })
}

// What can come between two words, and still look like one space if there's a space among it.
table Filler  | text: Str {
  space       | " "
  no_break    | "\u{a0}"
  tab         | "\t"
  new_line    | "\n"
  zero_width  | "\u{200b}"
  direction   | "\u{200e}"
  soft_hyphen | "\u{ad}"
  braille     | "\u{2800}"
  control     | "\u{1}"
}

type Fillers = List<Filler> where it.size <= 4

fn spell(fillers: [Filler]) -> Text { fillers.map(filler => filler.text).join("") }

// Tries the name in each call that takes one, and returns how many of them refused it for that
// reason.
fn times_refused(lead: TestClient, name: layout.Name, reason: Str = "has that name.") -> Int {
  (desk, point) = (copy drafted(lead).desks[0], copy drafted(lead).points[0])
  [
    lead.post_call(Server.draft.add_desk(desk_at(name, 0))),
    lead.post_call(Server.draft.add_point(point_at(name, 0, 1))),
    lead.post_call(Server.draft.update_desk(desk.id, Edit.of(desk.details, desk_at(name, 0)))),
    lead.post_call(
      Server.draft.update_point(point.id, Edit.of(point.details, point_at(name, 0, 1)))
    ),
  ].count(reply => reply.contains(reason))
}

test "no call takes a name that reads as another does, but one that reads differently is taken" (
  before: Fillers,
  between: Fillers,
  after: Fillers,
) {
  set_time_limit(2m)
  play(() => {
    lead = with_small_draft()
    lead.send(Server.draft.add_desk(desk_at("North 2", 0)))
    lead.send(Server.draft.add_point(point_at("North 2", 0, 1)))
    (start, end) = ("{spell(before)}NORTH{spell(between)} ", spell(after))
    expect times_refused(lead, "{start}2{end}") == 4

    other: layout.Name = "{start}3{end}"
    lead.send(Server.draft.add_desk(desk_at(other, 0)))
    expect drafted(lead).desks.map(desk => desk.details.name) == ["Air", "North 2", other]
  })
}

// Characters that have no ink of their own, apart from spaces and Unicode's other ignorable ones.
data Inkless { first: Int, last: Int, takes_room: Bool }

const inkless: List<Inkless> = [
  (0x0, 0x8), (0xe, 0x1f), (0x7f, 0x84), (0x86, 0x9f), (0xfff9, 0xfffc),
].map(((first, last)) => Inkless { first, last, takes_room: false })
  + [0x115f, 0x1160, 0x2800, 0x3164, 0xffa0, 0x13441, 0x13442, 0x16fe4, 0x1d159].map(
    code => Inkless { first: code, last: code, takes_room: true }
  )

test "a character with no ink is no name, and doesn't make a new one wherever it's put" {
  set_time_limit(2m)
  play(() => {
    lead = with_small_draft()
    lead.send(Server.draft.add_desk(desk_at("North 2", 0)))
    lead.send(Server.draft.add_point(point_at("North 2", 0, 1)))
    Inkless { first, last, takes_room } = each(inkless)
    for code in first..=last {
      blank = Char.of(code) else panic("each of those is a character")
      expect times_refused(lead, "{blank} {blank}", reason: "Enter a name.") == 4
      look_alikes: [layout.Name] = ["{blank}North 2", "No{blank}rth 2", "North 2{blank}"]
      for name in look_alikes { expect times_refused(lead, name) == 4 }
      if takes_room { expect times_refused(lead, "No\u{1}rth{blank}2") == 4 }
    }
  })
}

test "a point that was saved with such a name can be moved without being renamed" {
  names: [layout.Name] = ["Stand 1", "Stand 1\u{2800}", "\u{1}"]
  name = each(names)
  expect check_name(name, names, "point", is_new: false) succeeds
  expect check_name(name, names, "point") fails _
}

test "a layout has room for 26 desks and 99 points" {
  play(() => {
    lead = with_small_draft()
    for number in 2..=26 {
      lead.send(Server.draft.add_desk(desk_at("Desk {number}", 0)))
    }

    for number in 2..=99 {
      lead.send(Server.draft.add_point(point_at("Point {number}", 0, 1)))
    }

    expect lead.send(Server.draft.add_desk(desk_at("More", 0))) fails e
      and e.message == "A layout can have up to 26 desks."
    expect lead.send(Server.draft.add_point(point_at("More", 0, 1))) fails e
      and e.message == "A layout can have up to 99 points."
  })
}

test "a lead whose screen is out of date can't edit, remove or publish what they haven't seen" {
  play(() => {
    (lead, other) = (with_small_draft(), invited("lee", :lead))
    seen = other.send(Server.draft.get())
    (desk, point) = (seen.layout.desks[0], seen.layout.points[0])
    _ = lead.send(Server.draft.update_desk(desk.id, Edit.of(desk.details, desk_at("Air", 45))))
    _ = lead.send(
      Server.draft.update_point(point.id, Edit.of(point.details, point_at("Apron", 9, 9)))
    )
    newer = drafted(lead)

    expect other.send(
      Server.draft.update_desk(desk.id, Edit.of(desk.details, desk_at("Air", 90)))
    ) fails _
    expect other.send(
      Server.draft.update_point(point.id, Edit.of(point.details, point_at("Pier", 1, 1)))
    ) fails _
    expect other.send(Server.draft.remove_desk(Seen.of(desk))) fails e
      and e.code == "changed_elsewhere"
    expect other.send(Server.draft.remove_point(Seen.of(point))) fails e
      and e.code == "changed_elsewhere"
    expect other.send(Server.draft.publish(Seen.of(seen), "")) fails e
      and e.message == "The draft has changed. Check it, and publish again."
    expect lead.send(Server.draft.get()) == Proposal { number: 1, layout: newer }
  })
}

test "two leads who publish at once make one revision" {
  play(() => {
    leads = [with_small_draft(), invited("lee", :lead)]
    publishing = Server.draft.publish(Seen.of(leads[0].send(Server.draft.get())), "")
    replies = simulate(only: [], () => tasks.map_index(2, i => leads[i].post_call(publishing)))
    expect replies.count(reply => reply.contains("Revision 1 has already been published.")) == 1
    expect leads[0].send(Server.revisions.history()).size == 1
  })
}

// ## Through the page
// The sortable lists need a real browser, which can be slow to start.

test "a lead lists desks and points, corrects their mistakes, and publishes" with test_tabs {
  set_time_limit(2m)
  play(() => {
    lead = signed_in("admin")
    tab = lead.open_tab("/draft")
    expect tab.is_disabled("Publish…")
    fill_in(tab, "Add desk", [("Name", "Air"), ("Bearing", "361")])
    expect tab.is_visible("Enter a bearing from 0 to 360.")
    tab.type("Bearing", "045")
    tab.click("Save")
    fill_in(tab, "Add desk", [("Name", "air"), ("Bearing", "180"), ("Row", "In the back row")])
    expect tab.is_visible("Another desk has that name.")
    tab.type("Name", "Supervisor")
    tab.click("Save")
    fill_in(tab, "Add point", [("Name", "Apron"), ("Bearing", "9"), ("Distance in meters", "300")])
    fill_in(tab, "Edit Apron", [("Distance in meters", "1300")])
    fill_in(tab, "Edit Air", [("Name", "Air north")])
    expect tab.texts(css(".labeled b")) == ["Air north", "Supervisor", "Apron"]
    expect tab.texts(css(".labeled small"))
      == ["At the window, 045°", "In the back row, 180°", "009°, 1,300 m"]

    tab.click("Publish…")
    tab.type("Summary (optional)", "First try")
    tab.set_network(each(:ok, :lost_reply(1)))
    tab.click("Publish")
    test_tabs.wait(20s)  // A lost reply is asked for again.
    expect tab.address() == "/"
    expect lead.send(Server.draft.get()).number == 2
  })
}

fn move_down(tab: BrowserTab, name: Str) {
  tab.press_in("Move {name}", "space")
  tab.press("arrowdown")
  tab.press("space")
}

test "a lead puts desks and points in order, and removes them" with test_tabs {
  set_time_limit(2m)
  play(() => {
    lead = with_small_draft()
    lead.send(Server.draft.add_desk(desk_at("Ground", 90)))
    lead.send(Server.draft.add_point(point_at("Helipad", 90, 400)))
    tab = lead.open_tab("/draft")
    for name in ["Air", "Apron"] { move_down(tab, name) }
    tab.reload()
    expect tab.texts(css(".labeled b")) == ["Ground", "Air", "Helipad", "Apron"]
    expect tab.texts(css(".marker")) == ["A", "B", "1", "2"]
    for name in ["Air", "Helipad"] {
      tab.click("Remove {name}")
      tab.click("Remove")
    }

    expect tab.texts(css(".labeled b")) == ["Ground", "Apron"]
  })
}

test "Publish is stopped once if another lead has just changed the draft" with test_tabs {
  set_time_limit(2m)
  play(() => {
    lead = with_small_draft()
    tab = invited("lee", :lead).open_tab("/draft")
    tab.click("Publish…")
    lead.send(Server.draft.add_desk(desk_at("Ground", 90)))
    wait_for_live_updates()
    tab.click("Publish")
    expect lead.send(Server.draft.get()).number == 1
    tab.click("Publish")
    expect lead.send(Server.draft.get()).number == 2
  })
}

// Presses Publish for as long as it's offered, as someone would who is told to try again.
fn insist_on_publishing(tab: BrowserTab) {
  for _ in 0..3 {
    if tab.address() == "/draft" and tab.is_enabled("Publish") { tab.click("Publish") }
    test_tabs.wait(5s)
  }
}

test "a dialog for a revision that another lead has published can't publish the next one"
    with test_tabs {
  set_time_limit(2m)
  play(() => {
    lead = with_small_draft()
    tab = invited("lee", :lead).open_tab("/draft")
    tab.click("Publish…")
    tab.type("Summary (optional)", "First try")
    publish_draft(lead)
    wait_for_live_updates()
    insist_on_publishing(tab)
    expect lead.send(Server.revisions.history()).size == 1
    expect tab.texts(css("dialog h2")) == ["Publish revision 1?"]
    expect tab.is_visible("Revision 1 has now been published.")
    expect tab.value("Summary (optional)") == "First try"
  })
}

// What happens between a lead's opening the dialog and their press reaching the server.
type Meanwhile = nothing | edited | published | published_and_edited

test "a Publish dialog ends in just the revision that it was opened for, whatever others do"
    with test_tabs {
  set_time_limit(5m)
  play(() => {
    other = with_small_draft()
    publish_draft(other)
    tab = invited("lee", :lead).open_tab("/draft")
    tab.click("Publish…")
    meanwhile = each(Meanwhile.all)
    if each(false, true) {
      tab.set_network(:late_request(1s))
      tab.click("Publish")
    }

    if meanwhile is :published | :published_and_edited { publish_draft(other) }
    if meanwhile is :edited | :published_and_edited {
      other.send(Server.draft.add_desk(desk_at("Ground", 90)))
    }

    wait_for_live_updates()
    insist_on_publishing(tab)
    expect other.send(Server.revisions.history()).size == 2
  })
}

test "a controller isn't offered the draft, and can't open it" with test_tabs {
  set_time_limit(2m)
  play(() => {
    _ = with_small_draft()
    tab = invited("ann").open_tab("/")
    expect not tab.is_visible("Draft")
    tab.visit("/draft")
    expect tab.texts(css("h1")) == ["You don't have permission to do that."]
  })
}

test "the draft lists its changes, which can be discarded by a lead who has seen them"
    with test_tabs {
  set_time_limit(2m)
  play(() => {
    lead = with_small_draft()
    publish_draft(lead)
    (tab, unchanged) = (lead.open_tab("/draft"), lead.send(Server.draft.get()))
    expect not tab.is_visible("Discard changes")
    fill_in(tab, "Edit Air", [("Bearing", "20")])
    fill_in(tab, "Edit Apron", [("Distance in meters", "250")])
    expect tab.texts(css(".unpublished li")) == ["Moved desk Air", "Moved point Apron"]
    expect lead.send(Server.draft.discard_changes(Seen.of(unchanged))) fails e
      and e.code == "changed_elsewhere"

    tab.click("Discard changes")
    tab.click("Discard")
    expect drafted(lead) == unchanged.layout
  })
}

test "a lead edits the row that they chose, and loses nothing by canceling" with test_tabs {
  set_time_limit(2m)
  play(() => {
    lead = with_small_draft()
    publish_draft(lead)
    lead.send(Server.draft.add_desk(desk_at("Ground", 90)))
    lead.send(Server.draft.add_point(point_at("Helipad", 90, 400)))
    tab = invited("lee", :lead).open_tab("/")
    tab.click("Draft")
    fill_in(tab, "Edit Ground", [("Bearing", "100")])
    fill_in(tab, "Edit Helipad", [("Bearing", "110")])
    for button in ["Remove Ground", "Discard changes"] {
      tab.click(button)
      tab.click("Cancel")
    }

    tab.click("Publish…")
    expect tab.has_text(css("dialog"), "Revision 1 will close and keep its reports")
    tab.type("Summary (optional)", "A second desk")
    tab.click("Publish")
    published = survey_of(lead, 2)
    expect published.heading.summary == "A second desk"
    expect published.grid.desks.map(desk => desk.details)
      == [desk_at("Air", 0), desk_at("Ground", 100)]
    expect published.grid.rows.map(row => row.point.details)
      == [point_at("Apron", 180, 200), point_at("Helipad", 110, 400)]
  })
}

test "a first draft with only a desk can't be published, and has no changes to discard"
    with test_tabs {
  set_time_limit(2m)
  play(() => {
    lead = signed_in("admin")
    lead.send(Server.draft.add_desk(desk_at("Air", 0)))
    tab = lead.open_tab("/draft")
    expect tab.is_disabled("Publish…") and not tab.is_visible("Discard changes")
  })
}

test "an editor doesn't come back with a desk or a point that had been removed" with test_tabs {
  set_time_limit(2m)
  play(() => {
    lead = with_small_draft()
    publish_draft(lead)
    (tab, published) = (invited("lee", :lead).open_tab("/draft"), drafted(lead))
    for button in ["Edit Air", "Edit Apron"] {
      tab.click(button)
      if button == "Edit Air" {
        lead.send(Server.draft.remove_desk(Seen.of(published.desks[0])))
      } else {
        lead.send(Server.draft.remove_point(Seen.of(published.points[0])))
      }

      wait_for_live_updates()
      lead.send(Server.draft.discard_changes(Seen.of(lead.send(Server.draft.get()))))
      wait_for_live_updates()
      expect tab.count(css("dialog")) == 0 and tab.is_visible(button)
    }
  })
}

test "before anything is published, only a lead is offered the draft, which says what to list"
    with test_tabs {
  set_time_limit(2m)
  play(() => {
    (anns_tab, tab) = (invited("ann").open_tab("/"), invited("lee", :lead).open_tab("/"))
    expect anns_tab.is_visible(
      "Once the design lead has published one, you can try its desks here."
    )
    expect anns_tab.count(css("a[href='/draft']")) == 0

    tab.click("Draft the first layout")
    expect tab.address() == "/draft" and tab.count(css(".labeled")) == 0
    expect tab.texts(css("p.empty")) == [
      "List each desk in the mock-up.",
      "List the thresholds, holding points and stands that must be watched.",
    ]
  })
}

fn values_in(tab: BrowserTab, labels: [Str]) -> List<Text> { labels.map(label => tab.value(label)) }

const point_fields: List<Str> = ["Name", "Bearing", "Distance in meters"]

test "a point's dialog keeps to the limits, and forgets what was canceled" with test_tabs {
  set_time_limit(2m)
  play(() => {
    lead = with_small_draft()
    (tab, before) = (lead.open_tab("/draft"), drafted(lead))
    for (name, distance, message) in [
      (Text("Hold"), "20001", "Enter a distance from 1 to 20,000 meters."),
      (Text("Hold"), "0", "Enter a distance from 1 to 20,000 meters."),
      ("H".repeat(61), "500", "Enter a name of up to 60 characters."),
    ] {
      tab.click("Add point")
      expect tab.texts(css("dialog h2")) == ["Add a point"]
      expect values_in(tab, point_fields) == ["", "", ""]
      for at, text in [name[..], "90", distance] { tab.type(point_fields[at], text) }
      tab.click("Save")
      expect tab.texts(css(".field-error")) == [message]
      tab.click("Cancel")
      expect drafted(lead) == before
    }

    tab.click("Add point")
    expect values_in(tab, point_fields) == ["", "", ""]
    for at, text in ["Hold", "360", "20000"] { tab.type(point_fields[at], text) }
    tab.click("Save")
    expect tab.texts(css(".labeled :is(b, small)"))[4..] == ["Hold", "360°, 20,000 m"]
  })
}

test "an editor opens with what's saved, and takes new capitals or a desk's name for a point"
    with test_tabs {
  set_time_limit(2m)
  play(() => {
    tab = published_small_tower().open_tab("/draft")
    tab.click("Edit Air")
    expect tab.texts(css("dialog h2")) == ["Edit a desk"]
    expect values_in(tab, ["Name", "Bearing"]) == ["Air", "0"]
    expect tab.texts(css("dialog option:checked")) == ["At the window"]
    tab.type("Name", "AIR")
    tab.click("Save")

    tab.click("Edit Apron")
    expect tab.texts(css("dialog h2")) == ["Edit a point"]
    expect values_in(tab, point_fields) == ["Apron", "270", "300"]
    tab.type("Name", "Ground")
    tab.click("Save")
    expect tab.texts(css(".unpublished li"))
      == ["Renamed desk Air to AIR", "Renamed point Apron to Ground"]
  })
}

// A shape's title is the name that shows when a pointer rests on it.
fn named_marker(tab: BrowserTab, at: Int) -> Text {
  marker = ":nth-child({at + 1} of .plan-desk, .plan-point)"
  "{tab.texts(css("{marker} text"))[0]} is {tab.name_of(css("{marker} :has(> title)"))}"
}

test "ticks and marks stay with their desks and points when those are reordered" with test_tabs {
  set_time_limit(2m)
  play(() => {
    lead = marked_small_tower()
    lead.send(Server.nights.update(1, :clear_critical(hold)))
    tab = lead.open_tab("/draft")
    for name in ["Air", "Threshold"] { move_down(tab, name) }
    expect tab.texts(css(".unpublished li")) == ["Reordered the desks", "Reordered the points"]
    tab.click("Publish…")
    expect tab.count(css(".alert.warning")) == 0
    tab.click("Publish")

    tab.click("Quiet night")
    expect tab.is_visible("A quiet night in revision 2")
    expect tab.texts(css(".tick:has(:checked) > span")) == ["B", "Air"]
    expect tab.texts(css(".mark:has(:checked) > span")) == ["A", "Ground", "2", "Threshold"]
    expect warnings(tab)
      == ["1 critical point is out of view: Threshold.", "Ground is required and isn't staffed."]
    expect List.filled_by(5, at => named_marker(tab, at))
      == ["A is Ground", "B is Air", "1 is Hold", "2 is Threshold", "3 is Apron"]
  })
}

test "an open editor takes in another lead's change, and saves both" with test_tabs {
  set_time_limit(2m)
  play(() => {
    (lead, other) = (published_small_tower(), signed_in("admin"))
    tab = lead.open_tab("/draft")
    for (id, name) in [(air, "Air"), (apron, "Apron")] {
      tab.click("Edit {name}")
      tab.type("Bearing", "45")
      rename_in_draft(other, id, "New {name}")
      wait_for_live_updates()
      expect values_in(tab, ["Name", "Bearing"]) == ["New {name}", "45"]

      // The first press is stopped, to show what has changed.
      tab.click("Save")
      expect tab.count(css("dialog")) == 1
      tab.click("Save")
      expect tab.count(css("dialog")) == 0
    }

    expect drafted(lead).desks[0].details == desk_at("New Air", 45)
    expect drafted(lead).points[2].details == point_at("New Apron", 45, 300)
  })
}

test "Remove is stopped once if another lead has just changed that row" with test_tabs {
  set_time_limit(2m)
  play(() => {
    (lead, other) = (published_small_tower(), signed_in("admin"))
    tab = lead.open_tab("/draft")
    (id, name) = each((air, "Air"), (apron, "Apron"))
    tab.click("Remove {name}")
    rename_in_draft(other, id, "Spare")
    wait_for_live_updates()
    tab.click("Remove")
    expect tab.texts(css(".labeled b")).has("Spare")
    tab.click("Remove Spare")
    tab.click("Remove")
    expect not tab.texts(css(".labeled b")).has("Spare")
  })
}
