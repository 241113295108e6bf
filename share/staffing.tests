import ./coverage { Cell, Tally }
import ./layout { Desk, DeskDetails, Point, PointDetails }

const may_stand = Criteria { standard: :may_stand }
const seated_only = Criteria { standard: :seated_only }

table tally_for(mark: u8) -> Tally {
  'S'  => Tally { seated: 1 }
  't'  => Tally { seated: 2, standing: 1 }
  'x'  => Tally { seated: 2, hidden: 1 }
  else => Tally {}
}

// Each line is a point, with a mark for each desk: S is seated, t is standing, x is hidden and a
// dot is untested. A desk's id is 10 more than its position, and a point's is 100 more.
pub fn grid_of(lines: [Str]) -> Grid {
  desks = List.filled_by(lines[0].size, at => Desk {
    id: 10 + at,
    details: DeskDetails { name: "Desk", bearing: 0 },
  })

  rows = List.filled_by(lines.size, row => Row {
    point: Point {
      id: 100 + row,
      details: PointDetails { name: "Point", bearing: 0, distance: 1 },
    },
    cells: List.filled_by(desks.size, at => Cell {
      desk_id: 10 + at,
      tally: tally_for(lines[row][at]),
    }),
  })

  Grid { desks, rows }
}

test "a point is lost if only empty desks cover it, and never covered if none does" {
  rows = grid_of(["Sx", "tS", "xS", ".t", "tx", "x.", ".."]).rows
  expect rows.map(row => outcome(row, [10], may_stand))
    == [:seated, :standing, :lost, :lost, :standing, :never_covered, :never_covered]
  expect rows.map(row => outcome(row, [10], seated_only))
    == [:seated, :lost, :lost, :never_covered, :never_covered, :never_covered, :never_covered]
  expect outcome(rows[0], [], may_stand) == :lost
}

test "only a seated view covers a critical point, whatever the switch says" {
  rows = grid_of(["Sx", "tS", "tt", "xt", "xS"]).rows
  standard = each(Standard.may_stand, Standard.seated_only)
  criteria = Criteria { standard, critical: rows.map(row => row.point.id) }
  expect rows.map(row => outcome(row, [10], criteria))
    == [:seated, :lost, :never_covered, :never_covered, :lost]
}

test "the best pair needn't include the desk that sees the most" {
  grid = grid_of(["xS.", "SSx", "SSx", "SxS", "SxS", ".xS"])
  expect ranked_pairs(grid, may_stand).map(pair => (pair.first, pair.second, pair.score.covered))
    == [(1, 2, 6), (0, 1, 5), (0, 2, 5)]
}

test "covering more comes first, and seated views settle a tie" {
  grid = grid_of(["txSS", "txxx", "xtxx", "xxSx"])
  expect ranked_pairs(grid, may_stand)[0]
    == Pair { first: 0, second: 2, score: Score { covered: 3, missed: 0, seated: 2 } }

  standing_wins = grid_of(["txx", "txx", "xtx", "xtx", "xxS"])
  expect ranked_pairs(standing_wins, may_stand)[0]
    == Pair { first: 0, second: 1, score: Score { covered: 4, missed: 0, seated: 0 } }
  expect ranked_pairs(standing_wins, seated_only)[0]
    == Pair { first: 0, second: 2, score: Score { covered: 1, missed: 0, seated: 1 } }
}

test "a tie goes to more critical points before more seen seated, but covering more comes first" {
  grid = grid_of(["Sxx", "Sxx", "xtx", "xxS", "xxt", "xSx", "xtx"])
  pairs = ranked_pairs(grid, Criteria { critical: [103] })
  expect pairs.map(pair => (pair.first, pair.second, pair.score)) == [
    (1, 2, Score { covered: 5, missed: 0, seated: 2 }),
    (0, 1, Score { covered: 5, missed: 1, seated: 3 }),
    (0, 2, Score { covered: 4, missed: 0, seated: 3 }),
  ]
}

test "one desk makes no pair" { expect ranked_pairs(grid_of(["S"]), may_stand).is_empty() }

test "pairs that tie stay in the layout's order" {
  expect ranked_pairs(grid_of(["xxxS", "txxx"]), seated_only).map(pair => (pair.first, pair.second))
    == [(0, 3), (1, 3), (2, 3), (0, 1), (0, 2), (1, 2)]
}
