// Lays the screens out at a phone's width, which needs a real browser.
import test_tabs { css }
import server/scenarios
import ./draft { desk_at, publish_draft }
import ./main { play }
import ./mock_up { published_mock_up }

with scenarios, test_tabs

test "a desk's name that's one long word wraps in the grid's heading, and on its own screen" {
  set_time_limit(2m)
  play(() => {
    lead = published_mock_up()
    lead.send(Server.draft.add_desk(desk_at("Vorfeldkontrollarbeitsplatz/Nord", 270)))
    publish_draft(lead)
    tab = lead.open_tab("/")
    tab.resize(390, 800)

    // The names run downward here, so one that wraps is wider, and one that doesn't covers cells.
    headings = tab.bounding_boxes(css(".desk-heading > :last-child"))
    expect headings[3].width >= 2.0 * headings[0].width
    tab.click("Report from a desk")
    tab.click("Try Vorfeldkontrollarbeitsplatz/Nord")
    expect not tab.overflows_horizontally(css("html"))
  })
}
