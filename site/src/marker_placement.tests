// The claims would hold of markers that shrank to nothing, so these test how small they get.
import ../../share/layout {
  Bearing, DeskDetails, DeskRow, Meters, PointDetails, max_desks, max_points,
}
import ./plan_geometry { desk_spot, point_spot }

// The plan zooms in 8 times, so a marker of this scale can be seen at twice its usual size.
const least_scale = 0.25

// These return the most that a layout can have, shared out among the places.
fn all_desks_at(places: [(Bearing, DeskRow)]) -> List<Spot> {
  List.filled_by(max_desks, n => {
    (bearing, row) = places[n % places.size]
    desk_spot(DeskDetails { name: "Desk", bearing, row })
  })
}

fn all_points_at(places: [(Bearing, Meters)]) -> List<Spot> {
  List.filled_by(max_points, n => {
    (bearing, distance) = places[n % places.size]
    point_spot(PointDetails { name: "Point", bearing, distance }, 20_000)
  })
}

test "the most desks can be read, wherever they are" (
  first: (Bearing, DeskRow),
  others: List<(Bearing, DeskRow)>,
) {
  expect place(:desk, all_desks_at([first] + others)).scale >= least_scale
}

test "the most points can be read, wherever they are" (
  first: (Bearing, Meters),
  others: List<(Bearing, Meters)>,
) {
  expect place(:point, all_points_at([first] + others)).scale >= least_scale
}

// There's least room against the cab's wall and at the plan's edge.
test "a whole layout at one place can be read" {
  bearing = each(0..=18) * 5
  expect DeskRow.all.all(row => place(:desk, all_desks_at([(bearing, row)])).scale >= least_scale)
  expect place(:point, all_points_at([(bearing, 1)])).scale >= least_scale
  expect place(:point, all_points_at([(bearing, 20_000)])).scale >= least_scale
}

test "a few markers at one place keep their full size, and the first keeps its place" {
  (desks, points) = (all_desks_at([(90, :window)]), all_points_at([(270, 20_000)]))
  for placement in [place(:desk, desks[..3]), place(:point, points[..6])] {
    expect placement.scale == 1.0 and placement.markers[0].at == placement.markers[0].home
  }
}

expect place(:desk, []) == Placement { markers: [], scale: 1.0 }
