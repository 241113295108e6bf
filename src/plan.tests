// Where the markers go on the plan of the airfield, read back from each screen that has it.
import test_tabs { BrowserTab, css }
import server/scenarios { TestClient }
import ../share/layout { DeskDetails, PointDetails }
import ./account { signed_in }
import ./draft { desk_at, point_at, publish_draft }
import ./main { play }
import ./mock_up { report }

with scenarios, test_tabs

data Place { x: F64, y: F64 }

fn Place.distance_to(self, other: Place) -> F64 { (@x - other.x).hypot(@y - other.y) }

fn Place.is_at(self, other: Place) -> Bool { @distance_to(other) < 0.01 }

// `reach` is from its middle to the outside of its outline.
data Marker { label: Text, at: Place, reach: F64, is_square: Bool }

fn Marker.overlaps(self, other: Marker) -> Bool {
  apart = if @is_square and other.is_square {
    max((@at.x - other.at.x).abs(), (@at.y - other.at.y).abs())
  } else {
    @at.distance_to(other.at)
  }

  apart < @reach + other.reach
}

fn number(tab: BrowserTab, selector: Str, name: Str) -> F64 {
  tab.attribute(css(selector), name)?.to_float() else panic("{selector} has no {name}")
}

fn place(tab: BrowserTab, selector: Str, x: Str, y: Str) -> Place {
  Place { x: number(tab, selector, x), y: number(tab, selector, y) }
}

fn each_of(tab: BrowserTab, selector: Str) -> List<Text> {
  List.filled_by(tab.count(css(selector)), at => Text(":nth-child({at + 1} of {selector})"))
}

// Returns the desks' markers and then the points', in the order of their labels.
fn markers_on(tab: BrowserTab) -> List<Marker> {
  desks = each_of(tab, ".plan-desk").map(desk => {
    (corner, half) =
      (place(tab, "{desk} rect", "x", "y"), number(tab, "{desk} rect", "width") / 2.0)
    at = Place { x: corner.x + half, y: corner.y + half }
    expect place(tab, "{desk} text", "x", "y").is_at(at)
    Marker { label: tab.texts(css("{desk} text"))[0], at, reach: half * 1.05, is_square: true }
  })

  points = each_of(tab, ".plan-point").map(point => {
    (at, radius) = (place(tab, "{point} circle", "cx", "cy"), number(tab, "{point} circle", "r"))
    expect place(tab, "{point} text", "x", "y").is_at(at)
    Marker { label: tab.texts(css("{point} text"))[0], at, reach: radius * 1.2, is_square: false }
  })

  desks.sorted_by(it => it.label[..]) + points.sorted_by(it => (it.label.size, it.label[..]))
}

fn overlapping(markers: [Marker]) -> List<Text> {
  markers
    .filter(one => markers.any(other => other.label != one.label and one.overlaps(other)))
    .map(one => copy one.label)
}

// The desks' ids count from 1, and the points' follow.
fn published(desks: [DeskDetails], points: [PointDetails]) -> TestClient {
  lead = signed_in("admin")
  for desk in desks { lead.send(Server.draft.add_desk(desk)) }
  for point in points { lead.send(Server.draft.add_point(point)) }
  publish_draft(lead)
  lead
}

const screens: List<Text> = ["/draft", "/report/1/1", "/night"]

fn threshold_and_holds() -> List<PointDetails> {
  [
    point_at("Runway 09L threshold", 285, 1_900),
    point_at("Hold A1", 283, 1_750),
    point_at("Hold A2", 286, 1_700),
    point_at("Hold A3", 288, 1_650),
    point_at("Final approach", 80, 9_000),
  ]
}

test "holding points beside a threshold can all be read, on each screen" {
  play(() => {
    tab = published([desk_at("Air", 0)], threshold_and_holds()).open_tab("/")
    for screen in screens {
      tab.visit(screen)
      markers = markers_on(tab)
      expect markers.map(it => copy it.label) == ["A", "1", "2", "3", "4", "5"]
      expect overlapping(markers) == []
    }
  })
}

test "two staffed desks that stand side by side can both be read" {
  play(() => {
    lead = published([desk_at("Ground", 90), desk_at("Delivery", 92)], threshold_and_holds())
    report(lead, 1, 7, :seated)
    report(lead, 2, 4, :seated)
    tab = lead.open_tab("/night")
    tab.click("Staff Ground")
    tab.click("Staff Delivery")
    markers = markers_on(tab)
    expect tab.texts(css(".lit text")) == ["A", "B"] and overlapping(markers[..2]) == []
  })
}
