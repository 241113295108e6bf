// The night's two suggestions, through the page. site/src/suggestions.tests checks the search.
import calls { Seen }
import test_tabs { BrowserTab, css, wait }
import server/scenarios
import ../share/coverage { Sightline }
import ./main { play }
import ./reports { OwnReport }
import ./testing/accounts { invited }
import ./testing/actions { report, survey_of }
import ./testing/screens { verdict, wait_for_live_updates, warnings }
import ./testing/towers {
  ground, marked_two_thresholds, published_two_thresholds, report_on_two_thresholds,
  revise_two_thresholds, revised_mock_up, supervisor, west_threshold,
}

with scenarios, test_tabs

// Returns a line for each suggestion, once they've been worked out.
fn suggested(tab: BrowserTab) -> List<Text> {
  wait(1s)
  expect tab.attribute(css(".fewest"), "aria-busy") == "false"
  List.filled_by(tab.count(css(".fewest li")), at => {
    tab.texts(css(".fewest li:nth-child({at + 1}) :is(.badge, b, small, .status)")).join(" | ")
  })
}

const for_both_thresholds: List<Text> = [
  "Keeps the critical points | Delivery and Supervisor | Covers 4 of 6, with 4 seated",
  "Loses nothing | Air, Delivery and Supervisor | Covers 6 of 6, with 6 seated",
]

test "there's no suggestion before any report, and just one while nothing is critical" {
  play(() => {
    tab = published_two_thresholds().open_tab("/night")
    expect suggested(tab) == []
    expect tab.is_visible("There's nothing to suggest until a desk covers a point.")
    report_on_two_thresholds(invited("ann"))
    wait_for_live_updates()
    expect suggested(tab)
      == ["Loses nothing | Air and Ground | Covers 6 of 6, with 4 seated | Staffed"]

    tab.click("Critical: West threshold")
    tab.click("Critical: East threshold")
    expect suggested(tab) == for_both_thresholds
  })
}

test "staffing a suggestion gives what it says, and a controller's open screen follows" {
  play(() => {
    (lead, ann) = marked_two_thresholds()
    (leads_tab, anns_tab) = (lead.open_tab("/night"), ann.open_tab("/night"))
    expect suggested(leads_tab) == for_both_thresholds
      and suggested(anns_tab) == for_both_thresholds
    expect anns_tab.count(css(".fewest button")) == 0

    leads_tab.click("Staff only these: Air, Delivery and Supervisor")
    wait_for_live_updates()
    for tab in [leads_tab, anns_tab] {
      expect tab.texts(css(".tick:has(:checked) .marker")) == ["A", "C", "D"]
      expect verdict(tab) == "6 0 0 0" and warnings(tab) == ["All critical points are seen seated."]
      expect suggested(tab) == [for_both_thresholds[0], for_both_thresholds[1] + " | Staffed"]
    }
  })
}

test "the suggestions include the required desks, and follow the switch" {
  play(() => {
    tab = marked_two_thresholds().0.open_tab("/night")
    tab.click("Required: Ground")
    expect suggested(tab) == [
      "Keeps the critical points | Ground and Supervisor | Covers 4 of 6, with 3 seated",
      "Loses nothing | Air, Ground and Supervisor | Covers 6 of 6, with 5 seated",
    ]

    tab.click("Count seated views only")
    expect suggested(tab) == [
      "Keeps the critical points | Ground and Supervisor | Covers 3 of 6, with 3 seated",
      "Loses nothing | Air, Ground, Delivery and Supervisor | Covers 6 of 6, with 6 seated",
    ]

    tab.click("Compare the other pairs")
    tab.click("Staff only Delivery and Supervisor")
    expect warnings(tab)
      == ["All critical points are seen seated.", "Ground is required and isn't staffed."]

    for control in ["Count seated views only", "Required: Ground", "Required: Air"] {
      tab.click(control)
    }

    expect suggested(tab) == ["Keeps the critical points | " + for_both_thresholds[1]]
  })
}

test "a point that no desk covers is left aside, until the report that hid it is withdrawn" {
  play(() => {
    (tab, bo) = (marked_two_thresholds().0.open_tab("/night"), invited("bo"))
    report(bo, supervisor, west_threshold, :standing)
    wait_for_live_updates()
    expect suggested(tab) == [
      "Keeps the critical points | Ground | Covers 3 of 6, with 2 seated | Misses 1 critical point | Leaves aside 1 critical point that no desk covers",
      "Loses nothing | Air and Ground | Covers 5 of 6, with 4 seated | Misses 1 critical point | Leaves aside 1 point that no desk covers | Staffed",
    ]

    line = Sightline { revision: 1, desk_id: supervisor, point_id: west_threshold }
    bo.send(Server.reports.withdraw(Seen.of(OwnReport { line, sight: :standing, note: "" })))
    wait_for_live_updates()
    expect suggested(tab) == for_both_thresholds
  })
}

test "a replaced revision shows its own suggestions, which can't be staffed" {
  play(() => {
    (lead, _) = marked_two_thresholds()
    tab = lead.open_tab("/night")
    revise_two_thresholds(lead)
    wait_for_live_updates()
    expect suggested(tab) == []
    tab.visit("/night?revision=1")
    expect suggested(tab) == ["Keeps the critical points | " + for_both_thresholds[1]]
    expect tab.count(css(".fewest button")) == 0
  })
}

test "a suggestion under both names says what each left aside, and is staffed in its own revision" {
  play(() => {
    (lead, _) = revised_mock_up()
    tab = lead.open_tab("/night")
    tab.click("Critical: Apron")
    tab.click("Critical: Helipad")
    both = "Keeps the critical points | Loses nothing | Ground and Supervisor | Covers 3 of 4, with 3 seated"
    expect suggested(tab) == ["{both} | Leaves aside 1 point that no desk covers (0 critical)"]
    tab.click("Critical: Fuel farm")
    expect suggested(tab) == [
      "{both} | Misses 1 critical point | Leaves aside 1 point that no desk covers (1 critical)",
    ]
    expect tab.texts(css(".fewest .marker")) == ["A", "C"]

    tab.click("Staff Delivery")
    tab.click("Staff only these: Ground and Supervisor")
    expect survey_of(lead, 2).night.staffed == [ground, supervisor]
    expect survey_of(lead, 1).night.staffed == []
  })
}
