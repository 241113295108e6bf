// The plan's zoom buttons, which need a real browser. test/uncovered_plan.py looks for anything
// else that might cover a marker.
import test_tabs { BrowserTab, css, wait }
import server/scenarios
import ./main { play }
import ./testing/actions { desk_at, point_at, report }
import ./testing/screens { on_plan }
import ./testing/towers { air, apron, ground, marked_small_tower, published_tower_with, threshold }

with scenarios, test_tabs

fn markers_under_buttons(tab: BrowserTab) -> Int {
  buttons = tab.bounding_boxes(css("figure button"))
  tab.bounding_boxes(css(".plan-point, .plan-desk"))
    .count(marker => buttons.any(button => button.overlaps(marker)))
}

fn threshold_width(tab: BrowserTab) -> F64 {
  wait(1s)  // The zoom settles.
  tab.bounding_boxes(css(".plan-point"))[0].width
}

test "a lost point in the corner of a phone's plan is clear of the buttons, which still zoom" {
  set_time_limit(2m)
  play(() => {
    lead = marked_small_tower()
    report(lead, ground, threshold, :seated)
    report(lead, air, apron, :seated)
    tab = lead.open_tab("/night")
    tab.resize(360, 800)
    tab.set_reduced_motion(true)
    expect on_plan(tab, "lost") == ["1"] and markers_under_buttons(tab) == 0

    whole = threshold_width(tab)
    for (button, scale) in [
      ("Zoom in", 2.0), ("Zoom in", 4.0), ("Zoom out", 2.0), ("Show all", 1.0),
    ] {
      tab.click(button)
      expect (threshold_width(tab) - scale * whole).abs() < 0.5
    }
  })
}

test "no button overlaps a ring of points, on the night's plan, the draft's or a desk's" {
  set_time_limit(3m)
  play(() => {
    ring = List.filled_by(36, at => point_at("Point {at + 1}", (at + 1) * 10, 2000))
    tab = published_tower_with([desk_at("Air", 0)], ring).open_tab("/")
    for screen in ["/night", "/draft", "/report/1/1"] {
      tab.visit(screen)
      covered_at = [320, 360, 390, 412, 768, 1024, 1280].filter(width => {
        tab.resize(width, 800)
        markers_under_buttons(tab) > 0
      })

      expect covered_at == []
    }
  })
}
