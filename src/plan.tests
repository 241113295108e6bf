// Where the markers go on the plan of the airfield, read back from each screen that has it.
import calls { Seen }
import test_tabs { BrowserTab, css, wait }
import server/scenarios
import ../share/layout {
  Bearing, DeskDetails, DeskRow, Meters, PointDetails, max_desks, max_points,
}
import ./draft
import ./main { play }
import ./testing/actions { desk_at, drafted, point_at, publish_draft, report }
import ./testing/towers { published_tower_with }

with scenarios, test_tabs

data Place { x: F64, y: F64 }

fn Place.distance_to(self, other: Place) -> F64 { (@x - other.x).hypot(@y - other.y) }

fn Place.is_at(self, other: Place) -> Bool { @distance_to(other) < 0.01 }

// `reach` is from its middle to the outside of its outline.
data Marker { label: Text, at: Place, reach: F64, is_square: Bool }

fn Marker.overlaps(self, other: Marker) -> Bool {
  apart = if @is_square and other.is_square {
    max((@at.x - other.at.x).abs(), (@at.y - other.at.y).abs())
  } else {
    @at.distance_to(other.at)
  }

  apart < @reach + other.reach
}

fn number(tab: BrowserTab, selector: Str, name: Str) -> F64 {
  tab.attribute(css(selector), name)?.to_float() else panic("{selector} has no {name}")
}

fn place(tab: BrowserTab, selector: Str, x: Str, y: Str) -> Place {
  Place { x: number(tab, selector, x), y: number(tab, selector, y) }
}

fn each_of(tab: BrowserTab, selector: Str) -> List<Text> {
  List.filled_by(tab.count(css(selector)), at => Text(":nth-child({at + 1} of {selector})"))
}

// Returns the desks' markers and then the points', in the order of their labels.
fn markers_on(tab: BrowserTab) -> List<Marker> {
  desks = each_of(tab, ".plan-desk").map(desk => {
    (corner, half) =
      (place(tab, "{desk} rect", "x", "y"), number(tab, "{desk} rect", "width") / 2.0)
    at = place(tab, "{desk} text", "x", "y")
    expect at.is_at(Place { x: corner.x + half, y: corner.y + half })
    Marker { label: tab.texts(css("{desk} text"))[0], at, reach: half * 1.05, is_square: true }
  })

  points = each_of(tab, ".plan-point").map(point => {
    (at, radius) = (place(tab, "{point} circle", "cx", "cy"), number(tab, "{point} circle", "r"))
    expect place(tab, "{point} text", "x", "y").is_at(at)
    Marker { label: tab.texts(css("{point} text"))[0], at, reach: radius * 1.2, is_square: false }
  })

  desks.sorted_by(it => it.label[..]) + points.sorted_by(it => (it.label.size, it.label[..]))
}

fn overlapping(markers: [Marker]) -> List<Text> {
  markers
    .filter(one => markers.any(other => other.label != one.label and one.overlaps(other)))
    .map(one => copy one.label)
}

// Returns the two ends of each line.
fn lines_on(tab: BrowserTab, selector: Str) -> List<(Place, Place)> {
  each_of(tab, selector).map(line => (place(tab, line, "x1", "y1"), place(tab, line, "x2", "y2")))
}

fn has_line(lines: [(Place, Place)], start: Place, end: Place) -> Bool {
  lines.any(line => line.0.is_at(start) and line.1.is_at(end))
}

fn at_bearing(bearing: Int, radius: F64) -> Place {
  Place {
    x: radius * F64(bearing).to_radians().sin(),
    y: -radius * F64(bearing).to_radians().cos(),
  }
}

// The cab's radius is 80, and the distances run from 96 to the outer ring at 270.
fn true_places(tab: BrowserTab, desks: [DeskDetails], points: [PointDetails]) -> List<Place> {
  range =
    tab.texts(css(".range"))[0].replace(",", "").replace(" m", "").to_float() else panic("no range")
  desks.map(desk => at_bearing(desk.bearing, if desk.row == :window { 58.0 } else { 24.0 }))
    + points.map(
      point => at_bearing(point.bearing, 96.0 + 174.0 * (F64(point.distance) / range).sqrt())
    )
}

fn Marker.is_in_its_area(self) -> Bool {
  if @is_square {
    return (@at.x.abs() + @reach).hypot(@at.y.abs() + @reach) <= 80.0
  }

  80.0 + @reach <= @at.x.hypot(@at.y) <= 270.5
}

// Checks all that NOTES.md says of where markers go, and returns them.
fn expect_clear_plan(
  tab: BrowserTab,
  desks: [DeskDetails],
  points: [PointDetails],
) -> List<Marker> {
  (markers, homes) = (markers_on(tab), true_places(tab, desks, points))
  expect markers.size == desks.size + points.size
  expect overlapping(markers) == []
  expect markers.filter(it => not it.is_in_its_area()) == []

  tethers = lines_on(tab, ".tether")
  unmoved = List
    .filled_by(markers.size, i => Int(i))
    .filter(i => markers[i].at.is_at(homes[i]))
    .map(i => markers[i])
  expect tethers.size == markers.size - unmoved.size
  for i, marker in markers {
    // Zoomed right in, even the smallest is well over its usual size.
    expect marker.reach >= 3.0
    if marker.at.is_at(homes[i]) { continue }
    expect has_line(tethers, homes[i], marker.at)
    expect marker.reach
      < marker.at.distance_to(homes[i])
      <= if marker.is_square { 60.1 } else { 120.1 }

    // It had no room, since it would have all but touched one that's at its true place.
    at_home = Marker { ..marker, at: homes[i], reach: marker.reach * 1.1 }
    expect unmoved.any(other => at_home.overlaps(other))
  }

  markers
}

const screens: List<Text> = ["/draft", "/report/1/1", "/night"]

fn threshold_and_holds() -> List<PointDetails> {
  [
    point_at("Runway 09L threshold", 285, 1_900),
    point_at("Hold A1", 283, 1_750),
    point_at("Hold A2", 286, 1_700),
    point_at("Hold A3", 288, 1_650),
    point_at("Final approach", 80, 9_000),
  ]
}

test "holding points beside a threshold can all be read, on each screen" {
  play(() => {
    (desks, points) = ([desk_at("Air", 0)], threshold_and_holds())
    tab = published_tower_with(desks, points).open_tab("/")
    for screen in screens {
      tab.visit(screen)
      markers = expect_clear_plan(tab, desks, points)
      expect markers.map(it => copy it.label) == ["A", "1", "2", "3", "4", "5"]
      expect markers[5].at.is_at(at_bearing(80, 261.07))
      expect markers[1..].all(it => it.reach > 14.0)
    }
  })
}

test "two staffed desks that stand side by side can both be read, and each has its own lines" {
  play(() => {
    (desks, points) = ([desk_at("Ground", 90), desk_at("Delivery", 92)], threshold_and_holds())
    lead = published_tower_with(desks, points)
    tab = lead.open_tab("/night")
    markers = expect_clear_plan(tab, desks, points)

    // Ground sees the final approach, and Delivery sees Hold A1.
    report(lead, 1, 7, :seated)
    report(lead, 2, 4, :seated)
    tab.click("Staff Ground")
    tab.click("Staff Delivery")
    expect tab.texts(css(".lit text")) == ["A", "B"] and markers_on(tab) == markers
    rays = lines_on(tab, ".ray")
    expect rays == [(markers[0].at, markers[6].at), (markers[1].at, markers[3].at)]

    tab.click("Staff Ground")
    expect markers_on(tab) == markers and lines_on(tab, ".ray") == rays[1..]
    tab.visit("/report/1/2")
    expect markers_on(tab) == markers and lines_on(tab, ".ray") == rays[1..]
  })
}

test "an open plan follows the layout, and a marker goes back once it has room" {
  play(() => {
    (desks, points) = ([desk_at("Ground", 90), desk_at("Delivery", 92)], threshold_and_holds())
    lead = published_tower_with(desks, points)
    report(lead, 2, 7, :seated)
    (draft_tab, night_tab) = (lead.open_tab("/draft"), lead.open_tab("/night"))
    night_tab.click("Staff Delivery")
    first = drafted(lead)
    lead.send(Server.draft.remove_desk(Seen.of(first.desks[0])))
    for point in first.points[..3] { lead.send(Server.draft.remove_point(Seen.of(point))) }
    publish_draft(lead)
    wait(10s)  // Both open screens follow the change.
    for tab in [draft_tab, night_tab] {
      _ = expect_clear_plan(tab, desks[1..], points[3..])
      expect tab.count(css(".tether")) == 0
    }
  })
}

// ## Crowds

// Some desks or points that stand in a row, `step` degrees apart. Only desks have a `row`, and only
// points a `distance`.
data Crowd { size: Int, bearing: Bearing, step: Int, row: DeskRow, distance: Meters }
  where 1 <= size <= max_points and 0 <= step <= 30

fn one_by_one(crowds: [Crowd], limit: Size) -> List<Crowd> {
  var singles = crowds.flat_map(crowd => List.filled_by(crowd.size, n => {
    Crowd { ..crowd, size: 1, bearing: (crowd.bearing + n * crowd.step) % 360 }
  }))

  singles.truncate(limit)
  singles
}

fn expect_clear_crowds(desk_crowds: [Crowd], point_crowds: [Crowd]) {
  var desks = List<DeskDetails>(), points = List<PointDetails>()
  for n, it in one_by_one(desk_crowds, max_desks) {
    desks.push(DeskDetails { name: "Desk {n}", bearing: it.bearing, row: it.row })
  }

  for n, it in one_by_one(point_crowds, max_points) {
    points.push(point_at("Point {n}", it.bearing, it.distance))
  }

  play(() => {
    _ = expect_clear_plan(published_tower_with(desks, points).open_tab("/night"), desks, points)
  })
}

type Crowds = List<Crowd> where 1 <= it.size <= 4

test "no marker hides another, in any layout" (desks: Crowds, points: Crowds) {
  set_time_limit(3m)
  expect_clear_crowds(desks, points)
}

test "the most desks and points that a layout can have are drawn apart, even from one place" {
  set_time_limit(3m)
  (row, distance) = each((DeskRow.window, 2_000), (DeskRow.back, 1))
  crowd = Crowd { size: max_points, bearing: 90, step: 0, row, distance }
  expect_clear_crowds([crowd], [Crowd { ..crowd, bearing: 270 }])
}
