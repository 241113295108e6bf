import calls { Seen }
import tasks
import test_tabs { BrowserTab, becomes_true, css, wait }
import server/scenarios { kill, start }
import ../share/night { Night }
import ./draft
import ./main { play }
import ./testing/accounts { signed_in }
import ./testing/actions { desk_at, drafted, point_at, publish_draft, report, survey_of }
import ./testing/screens { listed, on_plan, ranking, verdict, wait_for_live_updates }
import ./testing/towers {
  air, apron, delivery, fuel_farm, ground, published_mock_up, published_tower_with, revised_mock_up,
  supervisor, tried_mock_up,
}

with scenarios

test "two leads tick at once, and both ticks outlast a restart" {
  play(() => {
    leads = [published_mock_up(), signed_in("admin")]
    _ = simulate(only: [], () => {
      tasks.map_index(2, i => leads[i].post_call(Server.nights.update(1, :tick([air, ground][i]))))
    })

    kill()
    start([])
    expect survey_of(leads[0], 1).night.staffed.sorted() == [air, ground]
  })
}

test "a new revision keeps the ticks of the desks that remain, and the old night is closed" {
  play(() => {
    lead = published_mock_up()
    lead.send(Server.nights.update(1, :staff_pair(air, ground)))
    lead.send(Server.nights.update(1, :count(:seated_only)))
    lead.send(Server.draft.remove_desk(Seen.of(drafted(lead).desks[0])))
    publish_draft(lead)
    expect lead.send(Server.nights.update(1, :tick(delivery))) fails e
      and e.message.contains("has replaced this layout")
    expect lead.send(Server.nights.update(2, :tick(air))) fails e
      and e.message == "That desk isn't in revision 2."
    expect survey_of(lead, 1).night.staffed == [air, ground]
    expect survey_of(lead, 2).night == Night { staffed: [ground], standard: :seated_only }
  })
}

test "a pair needs two different desks" {
  play(() => {
    lead = published_mock_up()
    lead.send(Server.nights.update(1, :tick(ground)))
    expect lead.send(Server.nights.update(1, :staff_pair(air, air))) fails e
      and e.message == "A pair needs two different desks."
    expect survey_of(lead, 1).night.staffed == [ground]
  })
}

test "staffing a set ticks exactly its desks, unless one of them isn't in the revision" {
  play(() => {
    (lead, ann) = revised_mock_up()
    lead.send(Server.nights.update(2, :tick(delivery)))
    lead.send(Server.nights.update(2, :mark_required(delivery)))
    lead.send(Server.nights.update(2, :staff_only([supervisor, ground, supervisor])))
    expect lead.send(Server.nights.update(2, :staff_only([delivery, each(air, apron)]))) fails e
      and e.message == "That desk isn't in revision 2."
    expect lead.send(Server.nights.update(1, :staff_only([delivery]))) fails e
      and e.message.contains("has replaced this layout")
    expect ann.send(Server.nights.update(2, :staff_only([delivery]))) fails e
      and e.kind is :forbidden
    expect survey_of(lead, 2).night == Night { staffed: [supervisor, ground], required: [delivery] }
    expect survey_of(lead, 1).night == Night {}
  })
}

// ## Through the page

test "a lead ticks desks, and sees which points are lost and what would help" with test_tabs {
  play(() => {
    tab = tried_mock_up().0.open_tab("/night")
    expect verdict(tab) == "0 0 4 1"
    tab.click("Staff Air")
    expect verdict(tab) == "1 1 2 1"
    expect listed(tab, "lost") == [
      "Apron",
      "Seen seated from Ground, Delivery.",
      "Helipad",
      "Seen standing from Delivery. Untested from Air.",
    ]
    expect listed(tab, "never_covered") == ["Fuel farm", "Untested from Ground, Delivery."]
    expect listed(tab, "standing") == ["Hold", "Seen seated from Ground. Seen standing from Air."]

    tab.click("Count seated views only")
    expect verdict(tab) == "1 0 2 2"
    tab.click("Staff Ground")
    tab.click("Staff Air")
    tab.reload()
    expect verdict(tab) == "2 0 1 2" and listed(tab, "lost")[0] == "Threshold"
  })
}

test "the best pair can be staffed, and depends on whether standing counts" with test_tabs {
  play(() => {
    (lead, ann) = tried_mock_up()
    tab = lead.open_tab("/night")
    expect tab.texts(css(".pairs b")) == ["Air and Delivery"]
    tab.click("Compare the other pairs")
    expect tab.texts(ranking) == [
      "Air and Delivery", "Best", "Covers 4 of 5, with 2 seated",
      "Air and Ground", "Covers 3 of 5, with 3 seated",
      "Ground and Delivery", "Covers 3 of 5, with 2 seated",
    ]

    tab.click("Staff Ground")
    tab.click("Staff only Air and Delivery")
    expect verdict(tab) == "2 2 0 1" and tab.texts(css(".best .status")) == ["Staffed"]
    expect not tab.is_visible("Every point stays in view.")
    report(ann, delivery, fuel_farm, :standing)
    wait_for_live_updates()
    expect tab.is_visible("Every point stays in view.")

    tab.click("Count seated views only")
    expect tab.texts(ranking)[..3] == ["Air and Ground", "Best", "Covers 3 of 5, with 3 seated"]
  })
}

test "the other pairs can be compared with the best, and hidden again" with test_tabs {
  play(() => {
    lead = published_tower_with(
      [desk_at("Air", 0), desk_at("Ground", 90), desk_at("Delivery", 180)],
      [point_at("Hold", 90, 500), point_at("Apron", 180, 125)],
    )

    layout = drafted(lead)
    report(lead, layout.desks[0].id, layout.points[0].id, :seated)
    report(lead, layout.desks[1].id, layout.points[1].id, :standing)
    tab = lead.open_tab("/night")
    tab.click("Compare the other pairs")
    expect tab.texts(ranking) == [
      "Air and Ground", "Best", "Covers 2 of 2, with 1 seated",
      "Air and Delivery", "Covers 1 of 2, with 1 seated",
      "Ground and Delivery", "Covers 1 of 2, with 0 seated",
    ]

    tab.click("Hide the other pairs")
    expect tab.texts(ranking) == ["Air and Ground", "Best", "Covers 2 of 2, with 1 seated"]
  })
}

test "no pair is best before there are reports, and a tie is shown as one" with test_tabs {
  play(() => {
    lead = published_mock_up()
    tab = lead.open_tab("/night")
    tab.click("Staff Air")
    expect verdict(tab) == "0 0 0 5" and tab.is_visible("No pair covers any point yet.")
    report(lead, delivery, apron, :seated)
    wait_for_live_updates()
    tab.click("Compare the other pairs")
    expect tab.texts(css(".best b")) == ["Air and Delivery", "Ground and Delivery"]
    expect tab.is_visible("2 pairs are equally good.")
  })
}

test "a controller follows the lead's ticks, but can't make any" with test_tabs {
  play(() => {
    (lead, ann) = tried_mock_up()
    tab = ann.open_tab("/night")
    lead.send(Server.nights.update(1, :tick(air)))
    wait_for_live_updates()
    expect tab.is_checked("Staff Air") and verdict(tab) == "1 1 2 1"
    expect tab.is_disabled("Staff Air") and not tab.is_visible("Staff only Air and Delivery")
    expect ann.send(Server.nights.update(1, :untick(air))) fails e and e.kind is :forbidden
  })
}

test "a tick shows at once, and goes back if it can't be saved" with test_tabs {
  play(() => {
    tab = tried_mock_up().0.open_tab("/night")
    tab.set_network(:offline)
    tab.click("Staff Air")
    expect verdict(tab) == "1 1 2 1"
    wait(1m)  // The page gives up after 30 seconds.
    expect not tab.is_checked("Staff Air") and verdict(tab) == "0 0 4 1"
  })
}

fn coordinates(tab: BrowserTab, selector: Str, names: [Str]) -> List<F64> {
  names.map(
    name => (tab.attribute(css(selector), name)?.to_float() else panic("not a number")).round()
  )
}

test "the plan puts each point at its bearing, with a line for each view that counts"
    with test_tabs {
  play(() => {
    tab = tried_mock_up().0.open_tab("/night")
    tab.click("Staff Air")
    expect tab.texts(css(".lit text")) == ["A"]
    expect on_plan(tab, "seated") == ["1"] and on_plan(tab, "standing") == ["2"]
    expect on_plan(tab, "lost") == ["3", "4"] and on_plan(tab, "never_covered") == ["5"]
    expect tab.texts(css(".range")) == ["2,000 m", "1,000 m", "200 m"]

    // The threshold is due north, at the edge. The hold is due east at a quarter of the distance,
    // which is halfway from 96 to 270.
    ends: [Str] = ["x1", "y1", "x2", "y2"]
    expect coordinates(tab, ".ray:not(.dashed)", ends) == [0.0, -58.0, 0.0, -270.0]
    expect coordinates(tab, ".ray.dashed", ends) == [0.0, -58.0, 183.0, 0.0]
    expect coordinates(tab, "[data-tone=standing] circle", ["cx", "cy"]) == [183.0, 0.0]

    tab.click("Count seated views only")
    expect tab.count(css(".ray")) == 1 and on_plan(tab, "lost") == ["2", "3"]

    tab.click("Staff Ground")
    tab.click("Staff Air")
    expect on_plan(tab, "lost") == ["1"] and on_plan(tab, "seated") == ["2", "3"]
  })
}

// ## In a later revision

test "each count and list on the night's screen is under the right name" with test_tabs {
  play(() => {
    tab = revised_mock_up().0.open_tab("/night")
    expect tab.is_visible("No desk is ticked yet, so nothing is being watched.")
    expect tab.texts(css(".tick .marker")) == ["A", "B", "C"]
    tab.click("Staff Ground")
    kinds: List<Text> = ["Seen seated", "Standing only", "Lost", "Never covered"]
    expect tab.texts(css(".verdict dt")) == kinds and verdict(tab) == "1 1 1 1"
    expect tab.count(css(".verdict dd.danger")) == 2
    expect ["seated", "standing", "lost", "never_covered"].flat_map(
      tone => tab.texts(css(".legend[data-tone={tone}]"))
    ) == kinds
    expect tab.texts(css("h2:has(+ [data-outcome]), [data-outcome] :is(.marker, b, small)")) == [
      "Lost with this staffing",
      "1",
      "Hold",
      "Seen seated from Delivery, Supervisor.",
      "Not covered even with every desk staffed",
      "4",
      "Fuel farm",
      "Hidden from every desk.",
      "Someone has to stand",
      "3",
      "Helipad",
      "Seen seated from Supervisor. Seen standing from Ground.",
    ]
  })
}

test "the night isn't called safe while a point is lost" with test_tabs {
  play(() => {
    (lead, ann) = revised_mock_up()
    report(ann, supervisor, fuel_farm, :seated, revision: 2)
    tab = lead.open_tab("/night")
    tab.click("Staff Supervisor")
    expect verdict(tab) == "3 0 1 0" and not tab.is_visible("Every point stays in view.")
    tab.click("Staff Ground")
    expect tab.is_visible("Every point stays in view.")
  })
}

test "ticks, pairs and the switch are saved in the revision that's shown" with test_tabs {
  play(() => {
    (lead, _) = revised_mock_up()
    tab = lead.open_tab("/night")
    tab.click("Staff only Ground and Supervisor")
    tab.click("Staff Delivery")
    tab.click("Count seated views only")
    expect tab.is_checked("Count seated views only")
    expect survey_of(lead, 2).night
      == Night { staffed: [ground, supervisor, delivery], standard: :seated_only }
    tab.click("Count seated views only")
    expect survey_of(lead, 2).night.standard == :may_stand and survey_of(lead, 1).night == Night {}

    expect not tab.has_text(css("main"), "has been replaced")
    tab.visit("/night?revision=1")
    expect tab.has_text(css("main"), "Revision 1 has been replaced") and verdict(tab) == "0 0 4 1"
  })
}

test "a tick that's overtaken by a new revision never shows in that one" with test_tabs {
  play(() => {
    (lead, _) = tried_mock_up()
    tab = lead.open_tab("/night")
    tab.set_network(each(:late_request(20s), :lost_request(4)), only: "/_calls/nights/update")
    tab.click("Staff Air")
    publish_draft(lead)
    expect becomes_true(15s, () => tab.is_visible("A quiet night in revision 2"))
    expect not tab.is_checked("Staff Air")
    wait(30s)  // The tick reaches the server at last.
    expect survey_of(lead, 1).night == Night {} and survey_of(lead, 2).night == Night {}
  })
}

test "a pair that needs more standing isn't called best, and only its own ticks staff it"
    with test_tabs {
  play(() => {
    tab = revised_mock_up().0.open_tab("/night")
    tab.click("Compare the other pairs")
    expect tab.texts(ranking) == [
      "Ground and Supervisor", "Best", "Covers 3 of 4, with 3 seated",
      "Ground and Delivery", "Covers 3 of 4, with 2 seated",
      "Delivery and Supervisor", "Covers 2 of 4, with 2 seated",
    ]
    expect tab.texts(css(".pairs .marker")).join("") == "ACABBC"
    expect not tab.has_text(css(".pairs"), "equally good")

    tab.click("Staff Ground")
    tab.click("Staff Delivery")
    expect tab.texts(css(".pairs li:has(.status) b")) == ["Ground and Delivery"]
    tab.click("Staff Supervisor")
    expect tab.count(css(".pairs .status")) == 0
  })
}

test "a layout with one desk says why it has no pair" with test_tabs {
  play(() => {
    lead = published_mock_up()
    for desk in drafted(lead).desks[1..] { lead.send(Server.draft.remove_desk(Seen.of(desk))) }
    publish_draft(lead)
    expect lead.open_tab("/night").is_visible("This layout has only one desk.")
  })
}

test "the plan puts each desk at its bearing and in its row" with test_tabs {
  play(() => {
    tab = revised_mock_up().0.open_tab("/night")
    tab.click("Staff Supervisor")
    expect tab.texts(css(".lit text")) == ["C"]

    // It's due west in the back row, and the rectangle's corner is 13 up and to the left of that.
    expect coordinates(tab, ".lit text", ["x", "y"]) == [-24.0, 0.0]
    expect coordinates(tab, ".lit rect", ["x", "y"]) == [-37.0, -13.0]

    // The hold is 500 m east, which puts it on the second ring.
    expect tab.texts(css(".range")) == ["1,000 m", "500 m", "100 m"]
    expect coordinates(tab, ".scope circle:nth-of-type(2)", ["r"]) == [219.0]
    tab.click("Staff Supervisor")
    tab.click("Staff Ground")
    expect coordinates(tab, "[data-tone=lost] circle", ["cx", "cy"]) == [219.0, 0.0]
  })
}

test "with any staffing, the plan lights just the staffed desks" with test_tabs {
  play(() => {
    tab = tried_mock_up().0.open_tab("/night")

    // Each tick or untick gives a staffing that hasn't been tried yet.
    for desk in ["Air", "Ground", "Air", "Delivery", "Air", "Ground", "Air"] {
      tab.click("Staff {desk}")
      expect tab.texts(css(".plan-desk text")) == ["A", "B", "C"]
      expect tab.texts(css(".lit text")) == tab.texts(css(".tick:has(:checked) .marker"))
    }
  })
}
