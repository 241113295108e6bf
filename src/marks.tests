// Critical points and required desks, on the quiet night.
import calls { Seen }
import tasks
import test_tabs { BrowserTab, css }
import server/scenarios { kill, start }
import ../share/night { Change, Night }
import ./main { play }
import ./nights
import ./testing/accounts { invited, signed_in }
import ./testing/actions { report, survey_of }
import ./testing/screens { listed, on_plan, ranking, verdict, wait_for_live_updates, warnings }
import ./testing/towers {
  air, delivery, east_threshold, ground, helipad, hold, marked_two_thresholds,
  published_two_thresholds, report_on_two_thresholds, revise_two_thresholds, revised_mock_up,
  supervisor, west_threshold,
}

with scenarios

test "two leads mark at once, and both marks outlast a restart" {
  play(() => {
    leads = [published_two_thresholds(), signed_in("admin")]
    changes: [Change] = [:mark_critical(hold), :mark_required(air)]
    _ = simulate(only: [], () => {
      tasks.map_index(2, i => leads[i].post_call(Server.nights.update(1, changes[i])))
    })

    kill()
    start([])
    expect survey_of(leads[0], 1).night
      == Night { staffed: [air, ground], critical: [hold], required: [air] }
  })
}

test "only a lead marks, and only the revision's own points and desks" {
  play(() => {
    (lead, ann) = marked_two_thresholds()
    lead.send(Server.nights.update(1, :mark_required(air)))
    before = survey_of(ann, 1).night
    changes: [Change] = [
      :mark_critical(hold),
      :clear_critical(west_threshold),
      :mark_required(ground),
      :clear_required(air),
    ]

    for change in changes {
      expect ann.send(Server.nights.update(1, change)) fails e and e.kind is :forbidden
    }

    for id in [air, 99] {
      expect lead.send(Server.nights.update(1, :mark_critical(id))) fails e
        and e.message == "That point isn't in revision 1."
    }

    for id in [hold, 99] {
      expect lead.send(Server.nights.update(1, :mark_required(id))) fails e
        and e.message == "That desk isn't in revision 1."
    }

    expect survey_of(ann, 1).night == before
  })
}

test "a new revision keeps the marks of what remains, and the old one keeps all of its own" {
  play(() => {
    (lead, _) = marked_two_thresholds()
    revise_two_thresholds(lead)
    changes: [Change] = [
      :mark_critical(hold),
      :clear_critical(east_threshold),
      :mark_required(ground),
      :clear_required(air),
    ]

    for change in changes {
      expect lead.send(Server.nights.update(1, change)) fails e
        and e.message.contains("has replaced this layout")
    }

    staffed: List<Int> = [air, ground]
    expect survey_of(lead, 2).night
      == Night { staffed, critical: [east_threshold], required: [air] }
    expect survey_of(lead, 1).night
      == Night { staffed, critical: [west_threshold, east_threshold], required: [air, supervisor] }
  })
}

// ## Through the page

test "a critical point that's only seen standing is lost, and has no line of sight" with test_tabs {
  play(() => {
    tab = marked_two_thresholds().1.open_tab("/night")
    expect verdict(tab) == "4 1 1 0"
    expect listed(tab, "lost")
      == ["West threshold", "Seen seated from Supervisor. Seen standing from Air."]
    expect listed(tab, "standing")[0] == "Apron"
    expect on_plan(tab, "lost") == ["1"] and on_plan(tab, "standing") == ["4"]

    // Air's standing views of both thresholds have no line, which leaves Ground's of the apron.
    expect tab.count(css(".ray")) == 5 and tab.count(css(".ray.dashed")) == 1
  })
}

test "pairs count critical points seated, and say how many they miss" with test_tabs {
  play(() => {
    tab = marked_two_thresholds().0.open_tab("/night")
    tab.click("Compare the other pairs")
    expect tab.texts(ranking) == [
      "Air and Ground", "Best", "Covers 5 of 6, with 4 seated", "Misses 1 critical point",
      "Delivery and Supervisor", "Covers 4 of 6, with 4 seated",
      "Ground and Supervisor", "Covers 4 of 6, with 3 seated",
      "Air and Delivery", "Covers 4 of 6, with 4 seated", "Misses 1 critical point",
      "Air and Supervisor", "Covers 4 of 6, with 4 seated", "Misses 1 critical point",
      "Ground and Delivery", "Covers 3 of 6, with 3 seated", "Misses 1 critical point",
    ]
  })
}

test "Coverage, its download, Revisions and a desk's screen ignore the marks" with test_tabs {
  play(() => {
    (lead, ann) = marked_two_thresholds()
    lead.send(Server.nights.update(1, :mark_required(delivery)))
    tab = ann.open_tab("/")
    expect tab.is_visible("West threshold from Air: Standing only")
    tab.click("Download")
    expect tab.downloads()[0].text().lines()[1]
      == "West threshold,Standing only,Hidden,Hidden,Seated"
    tab.click("Revisions")
    expect tab.is_visible("Air and Ground, covering 6")
    tab.visit("/report/1/{air}")
    expect on_plan(tab, "standing") == ["1", "2"] and tab.count(css(".ray.dashed")) == 2
    expect not tab.screen().contains("Critical") and tab.count(css(".critical")) == 0
  })
}

// Returns the names of the required desks, and then of the critical points.
fn marked(tab: BrowserTab) -> List<Text> { tab.texts(css(".mark:has(:checked) > :nth-child(2)")) }

fn marker_spots(tab: BrowserTab) -> List<Text?> {
  List
    .filled_by(6, at => css(":nth-child({at + 1} of .plan-point) circle"))
    .flat_map(circle => [tab.attribute(circle, "cx"), tab.attribute(circle, "cy")])
}

test "marking both thresholds loses one and moves no marker, and clearing the marks undoes that"
    with test_tabs {
  play(() => {
    lead = published_two_thresholds()
    report_on_two_thresholds(invited("ann"))
    tab = lead.open_tab("/night")
    (unmarked, spots) = (tab.screen(), marker_spots(tab))
    expect verdict(tab) == "4 2 0 0" and warnings(tab) == [] and marked(tab) == []
    expect tab.texts(css("[data-outcome=standing] b")) == ["West threshold", "Apron"]

    tab.click("Critical: East threshold")
    expect warnings(tab) == ["All critical points are seen seated."]
    tab.click("Critical: West threshold")
    tab.reload()
    expect marked(tab) == ["West threshold", "East threshold"] and verdict(tab) == "4 1 1 0"
    expect warnings(tab) == ["1 critical point is out of view: West threshold."]
    expect marker_spots(tab) == spots

    tab.click("Critical: West threshold")
    tab.click("Critical: East threshold")
    expect tab.screen() == unmarked and survey_of(lead, 1).night.critical == []
  })
}

test "the warning names each critical point that's out of view, even one that no desk covers"
    with test_tabs {
  play(() => {
    tab = marked_two_thresholds().0.open_tab("/night")
    tab.click("Staff Ground")
    expect warnings(tab)
      == ["2 critical points are out of view: West threshold and East threshold."]

    report(invited("bo"), supervisor, west_threshold, :standing)
    wait_for_live_updates()
    for desk in ["Ground", "Delivery", "Supervisor"] { tab.click("Staff {desk}") }
    expect verdict(tab) == "5 0 0 1" and listed(tab, "never_covered")[0] == "West threshold"
    expect warnings(tab) == ["1 critical point is out of view: West threshold."]
    expect not tab.is_visible("Every point stays in view.")
  })
}

test "requiring a desk doesn't tick it or limit the pairs, but the night warns until it's ticked"
    with test_tabs {
  play(() => {
    (lead, _) = revised_mock_up()
    tab = lead.open_tab("/night")
    tab.click("Required: Delivery")
    tab.click("Required: Supervisor")
    expect warnings(tab) == ["Delivery and Supervisor are required and aren't staffed."]
    expect tab.texts(css(".tick:has(small) .marker")) == ["B", "C"]
    tab.click("Staff only Ground and Supervisor")
    expect warnings(tab) == ["Delivery is required and isn't staffed."]
    tab.click("Required: Delivery")
    expect warnings(tab) == []

    tab.click("Critical: Helipad")
    night = survey_of(lead, 2).night
    expect night.required == [supervisor] and night.critical == [helipad]
    expect survey_of(lead, 1).night == Night {}
  })
}

test "a controller follows the marks but can't change them, and nor can a lead in an old revision"
    with test_tabs {
  play(() => {
    (lead, ann) = marked_two_thresholds()
    tab = ann.open_tab("/night")
    expect marked(tab) == ["West threshold", "East threshold"]
    expect tab.is_disabled("Critical: Hold") and tab.is_disabled("Required: Air")

    revise_two_thresholds(lead)
    wait_for_live_updates()
    expect marked(tab) == ["Air", "Runway 27"] and verdict(tab) == "0 0 0 5"
    expect warnings(tab) == ["1 critical point is out of view: Runway 27."]

    earlier = lead.open_tab("/night?revision=1")
    expect marked(earlier) == ["Air", "Supervisor", "West threshold", "East threshold"]
    expect earlier.is_disabled("Critical: Hold") and earlier.is_disabled("Required: Air")
  })
}

test "the link to the marks stays on the night" with test_tabs {
  play(() => {
    tab = published_two_thresholds().open_tab("/night")
    tab.click("Mark critical points and required desks")
    expect tab.address() == "/night#marks" and tab.count(css("#marks .mark")) == 10
  })
}

test "critical points have a shape of their own on the plan and in its legend, and a word in lists"
    with test_tabs {
  play(() => {
    tab = revised_mock_up().0.open_tab("/night")
    tab.click("Staff Ground")
    expect tab.count(css(".critical, .plan-point polygon")) == 0
    tab.click("Critical: Apron")
    tab.click("Critical: Helipad")
    tab.click("Critical: Fuel farm")
    expect tab.texts(css(".plan-point:has(polygon) text")) == ["2", "3", "4"]
    expect tab.texts(css(".legend.critical")) == ["Critical"]
    expect tab.texts(css("[data-outcome] :is(b, .badge)"))
      == ["Hold", "Helipad", "Critical", "Fuel farm", "Critical"]
  })
}
