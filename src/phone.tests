// Lays the screens out at a phone's width, which needs a real browser.
import calls { Edit }
import test_tabs { css, wait }
import server/scenarios
import ../share/coverage { Sightline }
import ./draft
import ./main { play }
import ./nights
import ./reports
import ./testing/actions { desk_at, drafted, point_at, publish_draft, report }
import ./testing/towers { marked_two_thresholds, published_mock_up }

with scenarios, test_tabs

test "a desk's name that's one long word wraps in the grid's heading, and on its own screen" {
  set_time_limit(2m)
  play(() => {
    lead = published_mock_up()
    lead.send(Server.draft.add_desk(desk_at("Vorfeldkontrollarbeitsplatz/Nord", 270)))
    publish_draft(lead)
    tab = lead.open_tab("/")
    tab.resize(390, 800)

    // The names run downward here, so one that wraps is wider, and one that doesn't covers cells.
    headings = tab.bounding_boxes(css(".desk-heading > :last-child"))
    expect headings[3].width > headings[0].width
    expect headings[..3].all(short => short.width == headings[0].width)
    cells_top = tab.bounding_boxes(css(".cell"))[0].y
    expect headings.all(heading => heading.y + heading.height <= cells_top)
    tab.click("Report from a desk")
    tab.click("Try Vorfeldkontrollarbeitsplatz/Nord")
    expect not tab.overflows_horizontally(css("html"))
  })
}

test "the longest names, summary and note fit each of the tower's screens, even with no spaces" {
  set_time_limit(3m)
  play(() => {
    lead = published_mock_up()
    (desk, point) = ("W".repeat(60), "M".repeat(60))
    lead.send(Server.draft.add_desk(desk_at(desk, 270)))
    lead.send(Server.draft.add_point(point_at(point, 270, 900)))
    publish_draft(lead, "S".repeat(200))
    (desk_id, point_id) = (drafted(lead).desks[3].id, drafted(lead).points[5].id)
    report(lead, desk_id, point_id, :standing, revision: 2)
    line = Sightline { revision: 2, desk_id, point_id }
    _ = lead.send(Server.reports.set_note(line, Edit.of("", "N".repeat(200))))
    lead.send(Server.nights.update(2, :mark_required(desk_id)))
    lead.send(Server.draft.add_desk(desk_at("X".repeat(60), 0)))

    tab = lead.open_tab("/")
    tab.resize(390, 800)
    screens: List<Text> = ["/report", "/report/2/{desk_id}", "/night", "/revisions", "/draft", "/"]
    too_wide = screens.filter(screen => {
      tab.visit(screen)
      tab.overflows_horizontally(css("html, main :is(h1, h2, p, li, .notes td)"))
    })

    expect too_wide == []
    tab.click("{point} from {desk}: Standing only")
    expect not tab.overflows_horizontally(css("dialog"))

    // The night then has both names in its warnings, and the desk's in a suggestion.
    report(lead, desk_id, point_id, :seated, revision: 2)
    tab.visit("/night")
    tab.click("Critical: {point}")
    wait(1s)  // The suggestions are being worked out.
    expect tab.texts(css(".fewest b")) == [desk]
      and tab.count(css(".critical-points, .required-desks")) == 2
    expect not tab.overflows_horizontally(css("html, main :is(p, li, label)"))
  })
}

test "the night's warning is above its figures, and all its findings are above the points to mark" {
  set_time_limit(2m)
  play(() => {
    tab = marked_two_thresholds().0.open_tab("/night")
    tab.resize(390, 800)
    parts: List<Text> = [
      ".critical-points", ".verdict", ".fewest", ".pairs", "[data-outcome=lost]", "figure",
      "#marks",
    ]
    boxes = parts.map(part => tab.bounding_boxes(css(part))[0])
    for at in 1..boxes.size { expect boxes[at - 1].y + boxes[at - 1].height <= boxes[at].y }
  })
}
