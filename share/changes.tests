import ./layout { Desk, DeskRow, Name, Point }

fn desk(id: Int, name: Name, row: DeskRow = :window) -> Desk {
  Desk { id, details: DeskDetails { name, bearing: 0, row } }
}

test "each kind of change is named" {
  apron = Point { id: 9, details: PointDetails { name: "Apron", bearing: 0, distance: 90 } }
  before = Layout { desks: [desk(1, "Air"), desk(2, "Ground"), desk(3, "Spare")] }
  after = Layout { desks: [desk(2, "Ground", :back), desk(1, "Tower")], points: [apron] }
  expect changes_between(before, after) == [
    "Moved desk Ground",
    "Renamed desk Air to Tower",
    "Removed desk Spare",
    "Reordered the desks",
    "Added point Apron",
  ]
  expect changes_between(after, after).is_empty()
}

test "removing a desk doesn't count as reordering the rest" {
  before = Layout { desks: [desk(1, "Air"), desk(2, "Ground")] }
  expect changes_between(before, Layout { desks: [desk(2, "Ground")] }) == ["Removed desk Air"]
}
