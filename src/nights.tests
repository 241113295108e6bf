import calls { Seen }
import tasks
import test_tabs { BrowserTab, css, wait }
import server/scenarios { kill, start }
import ../share/night { Night }
import ./account { signed_in }
import ./draft { drafted, publish_draft }
import ./main { play }
import ./mock_up {
  air, apron, delivery, fuel_farm, ground, on_plan, published_mock_up, report, survey_of,
  tried_mock_up,
}

with scenarios

test "two leads tick at once, and both ticks outlast a restart" {
  play(() => {
    leads = [published_mock_up(), signed_in("admin")]
    _ = simulate(only: [], () => {
      tasks.map_index(2, i => leads[i].post_call(Server.nights.update(1, :tick([air, ground][i]))))
    })

    kill()
    start([])
    expect survey_of(leads[0], 1).night.staffed.sorted() == [air, ground]
  })
}

test "a new revision keeps the ticks of the desks that remain, and the old night is closed" {
  play(() => {
    lead = published_mock_up()
    lead.send(Server.nights.update(1, :staff_pair(air, ground)))
    lead.send(Server.nights.update(1, :count(:seated_only)))
    lead.send(Server.draft.remove_desk(Seen.of(drafted(lead).desks[0])))
    publish_draft(lead)
    expect lead.send(Server.nights.update(1, :tick(delivery))) fails e
      and e.message.contains("has replaced this layout")
    expect lead.send(Server.nights.update(2, :tick(air))) fails e
      and e.message == "That desk isn't in revision 2."
    expect survey_of(lead, 1).night.staffed == [air, ground]
    expect survey_of(lead, 2).night == Night { staffed: [ground], standard: :seated_only }
  })
}

test "a pair needs two different desks" {
  play(() => {
    lead = published_mock_up()
    lead.send(Server.nights.update(1, :tick(ground)))
    expect lead.send(Server.nights.update(1, :staff_pair(air, air))) fails e
      and e.message == "A pair needs two different desks."
    expect survey_of(lead, 1).night.staffed == [ground]
  })
}

// ## Through the page

// How many points are seen seated, seen standing, lost and never covered.
fn verdict(tab: BrowserTab) -> Text { tab.texts(css(".verdict dd")).join(" ") }

fn listed(tab: BrowserTab, outcome: Str) -> List<Text> {
  tab.texts(css("[data-outcome={outcome}] b, [data-outcome={outcome}] small"))
}

const ranking = css(".pairs b, .pairs .badge, .pairs small")

test "a lead ticks desks, and sees which points are lost and what would help" with test_tabs {
  play(() => {
    tab = tried_mock_up().0.open_tab("/night")
    expect verdict(tab) == "0 0 4 1"
    tab.click("Staff Air")
    expect verdict(tab) == "1 1 2 1"
    expect listed(tab, "lost") == [
      "Apron",
      "Seen seated from Ground, Delivery.",
      "Helipad",
      "Seen standing from Delivery. Untested from Air.",
    ]
    expect listed(tab, "blind") == ["Fuel farm", "Untested from Ground, Delivery."]
    expect listed(tab, "standing") == ["Hold", "Seen seated from Ground. Seen standing from Air."]

    tab.click("Count seated views only")
    expect verdict(tab) == "1 0 2 2"
    tab.click("Staff Ground")
    tab.click("Staff Air")
    tab.reload()
    expect verdict(tab) == "2 0 1 2" and listed(tab, "lost")[0] == "Threshold"
  })
}

test "the best pair can be staffed, and depends on whether standing counts" with test_tabs {
  play(() => {
    (lead, ann) = tried_mock_up()
    tab = lead.open_tab("/night")
    expect tab.texts(css(".pairs b")) == ["Air and Delivery"]
    tab.click("Compare the other pairs")
    expect tab.texts(ranking) == [
      "Air and Delivery", "Best", "Covers 4 of 5, with 2 seated",
      "Air and Ground", "Covers 3 of 5, with 3 seated",
      "Ground and Delivery", "Covers 3 of 5, with 2 seated",
    ]

    tab.click("Staff Ground")
    tab.click("Staff only Air and Delivery")
    expect verdict(tab) == "2 2 0 1" and tab.texts(css(".best .status")) == ["Staffed"]
    expect not tab.is_visible("Every point stays in view.")
    report(ann, delivery, fuel_farm, :standing)
    wait(15s)
    expect tab.is_visible("Every point stays in view.")

    tab.click("Count seated views only")
    expect tab.texts(ranking)[..3] == ["Air and Ground", "Best", "Covers 3 of 5, with 3 seated"]
  })
}

test "no pair is best before there are reports, and a tie is shown as one" with test_tabs {
  play(() => {
    lead = published_mock_up()
    tab = lead.open_tab("/night")
    tab.click("Staff Air")
    expect verdict(tab) == "0 0 0 5" and tab.is_visible("No pair covers any point yet.")
    report(lead, delivery, apron, :seated)
    wait(15s)
    tab.click("Compare the other pairs")
    expect tab.texts(css(".best b")) == ["Air and Delivery", "Ground and Delivery"]
    expect tab.is_visible("2 pairs are equally good.")
  })
}

test "a controller follows the lead's ticks, but can't make any" with test_tabs {
  play(() => {
    (lead, ann) = tried_mock_up()
    tab = ann.open_tab("/night")
    lead.send(Server.nights.update(1, :tick(air)))
    wait(15s)
    expect tab.is_checked("Staff Air") and verdict(tab) == "1 1 2 1"
    expect tab.is_disabled("Staff Air") and not tab.is_visible("Staff only Air and Delivery")
    expect ann.send(Server.nights.update(1, :untick(air))) fails e and e.kind is :forbidden
  })
}

test "a tick shows at once, and goes back if it can't be saved" with test_tabs {
  play(() => {
    tab = tried_mock_up().0.open_tab("/night")
    tab.set_network(:offline)
    tab.click("Staff Air")
    expect verdict(tab) == "1 1 2 1"
    wait(1m)
    expect not tab.is_checked("Staff Air") and verdict(tab) == "0 0 4 1"
  })
}

fn coordinates(tab: BrowserTab, selector: Str, names: [Str]) -> List<F64> {
  names.map(
    name => (tab.attribute(css(selector), name)?.to_float() else panic("not a number")).round()
  )
}

test "the plan puts each point at its bearing, with a line for each view that counts"
    with test_tabs {
  play(() => {
    tab = tried_mock_up().0.open_tab("/night")
    tab.click("Staff Air")
    expect tab.texts(css(".lit text")) == ["A"]
    expect on_plan(tab, "clear") == ["1"] and on_plan(tab, "standing") == ["2"]
    expect on_plan(tab, "missing") == ["3", "4"] and on_plan(tab, "blind") == ["5"]
    expect tab.texts(css(".range")) == ["2,000 m", "1,000 m", "200 m"]

    // The threshold is due north, at the edge. The hold is due east at a quarter of the distance,
    // which is halfway from 96 to 270.
    ends: [Str] = ["x1", "y1", "x2", "y2"]
    expect coordinates(tab, ".ray:not(.dashed)", ends) == [0.0, -58.0, 0.0, -270.0]
    expect coordinates(tab, ".ray.dashed", ends) == [0.0, -58.0, 183.0, 0.0]
    expect coordinates(tab, "[data-tone=standing] circle", ["cx", "cy"]) == [183.0, 0.0]

    tab.click("Count seated views only")
    expect tab.count(css(".ray")) == 1 and on_plan(tab, "missing") == ["2", "3"]

    // The threshold is lost now, so it's drawn over the two points that are in view.
    tab.click("Staff Ground")
    tab.click("Staff Air")
    expect tab.texts(css(".plan-point text")) == ["2", "3", "1", "4", "5"]
  })
}
