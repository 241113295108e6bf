// What can still be seen when only some of the desks are staffed.
import ./coverage { Grid, Row, Standard }

// What becomes of a point. One that's `lost` is covered only by empty desks, and one that's `blind`
// isn't covered by any. They go from best to worst.
pub type Outcome = seated | standing | lost | blind

fn is_watched(row: Row, staffed: [Int], standard: Standard) -> Bool {
  row.cells.any(cell => staffed.has(cell.desk_id) and cell.tally.meets(standard))
}

pub fn outcome(row: Row, staffed: [Int], standard: Standard) -> Outcome {
  spec by_staffed = any cell in row.cells {
    cell.tally.meets(standard) and staffed.has(cell.desk_id)
  }

  spec by_empty = any cell in row.cells {
    cell.tally.meets(standard) and not staffed.has(cell.desk_id)
  }

  spec seated_by_staffed = any cell in row.cells {
    cell.tally.worst() == :seated and staffed.has(cell.desk_id)
  }

  claim (result == :seated) == seated_by_staffed
  claim (result == :standing) == (by_staffed and not seated_by_staffed)
  claim (result == :lost) == (by_empty and not by_staffed)
  claim (result == :blind) == not (by_empty or by_staffed)

  // Nobody is told that a point is in view, unless it has been seen from a staffed desk from which
  // nobody found it hidden.
  claim if result is :seated | :standing {
    any cell in row.cells {
      staffed.has(cell.desk_id)
        and cell.tally.seated + cell.tally.standing > 0
        and cell.tally.hidden == 0
    }
  }

  // Nor are they told that it's seen seated, if someone had to stand at each such desk.
  claim if result == :seated {
    any cell in row.cells {
      staffed.has(cell.desk_id)
        and cell.tally.seated > 0
        and cell.tally.standing + cell.tally.hidden == 0
    }
  }

  claim if standard == :seated_only { result != :standing }

  if is_watched(row, staffed, :seated_only) { return :seated }
  if is_watched(row, staffed, standard) { return :standing }
  if row.is_covered(standard) { :lost } else { :blind }
}

// Calling in another controller never takes a point out of view, or makes anyone stand for it.
pub proof fn more_desks_never_see_less(row: Row, fewer: [Int], more: [Int], standard: Standard) {
  require every id in fewer { more.has(id) }
  claim Int(outcome(row, more, standard)) <= Int(outcome(row, fewer, standard))
}

// ## Pairs of desks

// `first` and `second` are positions among the grid's desks. The others count points.
pub data Pair { first: Size, second: Size, covered: Size, seated: Size }

pub fn Pair.score(self) -> (Size, Size) { (@covered, @seated) }

pub fn Pair.name(self, grid: Grid) -> Text {
  "{grid.desks[@first].details.name} and {grid.desks[@second].details.name}"
}

fn Pair.new(grid: Grid, first: Size, second: Size, standard: Standard) -> Pair {
  staffed = [grid.desks[first].id, grid.desks[second].id]
  Pair {
    first,
    second,
    covered: grid.rows.count(row => is_watched(row, staffed, standard)),
    seated: grid.rows.count(row => is_watched(row, staffed, :seated_only)),
  }
}

// A point that both desks see counts once.
spec fn points_seen(grid: Grid, first: Int, second: Int, standard: Standard) -> Int {
  grid.rows.count(row => any cell in row.cells {
    (cell.desk_id == grid.desks.get(first)?.id or cell.desk_id == grid.desks.get(second)?.id)
      and cell.tally.meets(standard)
  })
}

// The pair that covers more points comes first. A tie goes to the one that sees more of them
// seated, and after that the pairs stay in the layout's order.
spec fn outranks(a: Pair, b: Pair) -> Bool {
  if a.covered != b.covered { return a.covered > b.covered }
  if a.seated != b.seated { return a.seated > b.seated }
  a.first < b.first or (a.first == b.first and a.second < b.second)
}

// Returns every pair, with the best first.
pub fn ranked_pairs(grid: Grid, standard: Standard) -> List<Pair> {
  claim every pair in result {
    pair.first < pair.second < grid.desks.size
      and pair.covered == points_seen(grid, pair.first, pair.second, standard)
      and pair.seated == points_seen(grid, pair.first, pair.second, :seated_only)
  }

  // Each pair is listed, and only once.
  claim every first in 0..grid.desks.size {
    every second in first + 1..grid.desks.size {
      any pair in result { pair.first == first and pair.second == second }
    }
  }

  claim result.all_distinct(pair => (pair.first, pair.second))

  claim every later in 0..result.size {
    every earlier in 0..later { outranks(result[earlier], result[later]) }
  }

  claim every first in 0..grid.desks.size {
    every second in first + 1..grid.desks.size {
      result.first() is some(best) and best.covered >= points_seen(grid, first, second, standard)
    }
  }

  positions(grid.desks.size)
    .map(((first, second)) => Pair(grid, first, second, standard))
    .sorted_by(pair => (-Int(pair.covered), -Int(pair.seated), pair.first, pair.second))
}

// The harm to rule out is that a lead staffs a pair for what it's said to cover, and gets less.
pub proof fn a_pair_covers_what_its_night_shows(grid: Grid, standard: Standard, pair: Pair) {
  require ranked_pairs(grid, standard).has(pair)

  spec staffed = [grid.desks[pair.first].id, grid.desks[pair.second].id]
  claim pair.seated == grid.rows.count(row => outcome(row, staffed, standard) == :seated)
  claim pair.covered
    == grid.rows.count(row => outcome(row, staffed, standard) is :seated | :standing)
}

// Returns each way to choose two of `count` desks.
fn positions(count: Size) -> List<(Size, Size)> {
  claim every pair in result { pair.0 < pair.1 < count }
  claim result.all_distinct(pair => pair)
  claim every a in 0..count {
    every b in a + 1..count { has_pair(result, a, b) }
  }

  var pairs = List<(Size, Size)>()
  for first in 0..count {
    invariant pairs.all_distinct(pair => pair) and every pair in pairs { pair.0 < first }
    invariant every a in 0..first {
      every b in a + 1..count { has_pair(pairs, a, b) }
    }

    for second in first + 1..count {
      invariant pairs.all_distinct(pair => pair)
      invariant every pair in pairs { pair.0 < first or (pair.0 == first and pair.1 < second) }
      invariant every a in 0..first {
        every b in a + 1..count { has_pair(pairs, a, b) }
      }

      invariant every b in first + 1..second { has_pair(pairs, first, b) }

      pairs.push((first, second))
    }
  }

  pairs
}

spec fn has_pair(pairs: [(Size, Size)], first: Int, second: Int) -> Bool {
  any pair in pairs { pair.0 == first and pair.1 == second }
}
