// What can still be seen when only some of the desks are staffed.
import ./coverage { Grid, Row, Standard }
import ./night { Criteria }

// What becomes of a point. One that's `lost` is covered only by empty desks. They go from best to
// worst.
pub type Outcome = seated | standing | lost | never_covered

fn is_watched(row: Row, staffed: [Int], standard: Standard) -> Bool {
  row.cells.any(cell => staffed.has(cell.desk_id) and cell.tally.meets(standard))
}

pub fn outcome(row: Row, staffed: [Int], criteria: Criteria) -> Outcome {
  spec needed = criteria.standard_for(row.point.id)
  spec by_staffed = any cell in row.cells { cell.tally.meets(needed) and staffed.has(cell.desk_id) }

  spec by_empty = any cell in row.cells {
    cell.tally.meets(needed) and not staffed.has(cell.desk_id)
  }

  spec seated_by_staffed = any cell in row.cells {
    cell.tally.worst() == :seated and staffed.has(cell.desk_id)
  }

  claim (result == :seated) == seated_by_staffed
  claim (result == :standing) == (by_staffed and not seated_by_staffed)
  claim (result == :lost) == (by_empty and not by_staffed)
  claim (result == :never_covered) == not (by_empty or by_staffed)

  // Nobody is told that a point is in view, unless it has been seen from a staffed desk from which
  // nobody found it hidden.
  claim if result is :seated | :standing {
    any cell in row.cells {
      staffed.has(cell.desk_id)
        and cell.tally.seated + cell.tally.standing > 0
        and cell.tally.hidden == 0
    }
  }

  // Nor are they told that it's seen seated, or that a critical point is in view at all, if someone
  // had to stand at each such desk.
  claim if result == :seated or (result == :standing and criteria.critical.has(row.point.id)) {
    any cell in row.cells {
      staffed.has(cell.desk_id)
        and cell.tally.seated > 0
        and cell.tally.standing + cell.tally.hidden == 0
    }
  }

  claim if criteria.standard == :seated_only { result != :standing }

  standard = criteria.standard_for(row.point.id)
  if is_watched(row, staffed, :seated_only) { return :seated }
  if is_watched(row, staffed, standard) { return :standing }
  if row.is_covered(standard) { :lost } else { :never_covered }
}

// Calling in another controller never takes a point out of view, or makes anyone stand for it.
pub proof fn more_desks_never_see_less(row: Row, fewer: [Int], more: [Int], criteria: Criteria) {
  require every id in fewer { more.has(id) }
  claim Int(outcome(row, more, criteria)) <= Int(outcome(row, fewer, criteria))
}

// ## Comparing staffings

// These count points. `missed` is how many critical ones are out of view.
pub data Score { covered: Size, missed: Size, seated: Size }

pub fn Score.new(grid: Grid, staffed: [Int], criteria: Criteria) -> Score {
  claim result.is_shown_by(grid, staffed, criteria)

  Score {
    covered: grid.rows.count(row => is_watched(row, staffed, criteria.standard_for(row.point.id))),
    missed: grid.rows.count(row => {
      criteria.critical.has(row.point.id) and not is_watched(row, staffed, :seated_only)
    }),
    seated: grid.rows.count(row => is_watched(row, staffed, :seated_only)),
  }
}

// Whether the night has these figures, once just those desks are ticked.
pub spec fn Score.is_shown_by(self, grid: Grid, staffed: [Int], criteria: Criteria) -> Bool {
  @covered == grid.rows.count(row => outcome(row, staffed, criteria) is :seated | :standing)
    and @seated == grid.rows.count(row => outcome(row, staffed, criteria) == :seated)
    and @missed == grid.rows.count(row => {
      criteria.critical.has(row.point.id)
        and outcome(row, staffed, criteria) is :lost | :never_covered
    })
}

// Covering more points is better. A tie goes to more critical points, and then to more seen seated.
pub spec fn Score.beats(self, other: Score) -> Bool {
  if @covered != other.covered { return @covered > other.covered }
  if @missed != other.missed { return @missed < other.missed }
  @seated > other.seated
}

// A better score has a lower rank.
pub fn Score.rank(self) -> (Int, Int, Int) { (-Int(@covered), @missed, -Int(@seated)) }

// ## Pairs of desks

// `first` and `second` are positions among the grid's desks.
pub data Pair { first: Size, second: Size, score: Score }

pub fn Pair.names(self, grid: Grid) -> List<Text> {
  [Text(grid.desks[@first].details.name), Text(grid.desks[@second].details.name)]
}

fn Pair.new(grid: Grid, first: Size, second: Size, criteria: Criteria) -> Pair {
  claim result.first == first
    and result.second == second
    and result.is_counted_right(grid, criteria)

  staffed = [grid.desks[first].id, grid.desks[second].id]
  prove every row in grid.rows {
    every standard: Standard {
      is_watched(row, staffed, standard) == either_sees(grid, first, second, row, standard)
    }
  }

  Pair { first, second, score: Score(grid, staffed, criteria) }
}

spec fn either_sees(grid: Grid, first: Int, second: Int, row: Row, standard: Standard) -> Bool {
  any cell in row.cells {
    (cell.desk_id == grid.desks.get(first)?.id or cell.desk_id == grid.desks.get(second)?.id)
      and cell.tally.meets(standard)
  }
}

// A point that both desks see counts once.
spec fn points_seen(grid: Grid, first: Int, second: Int, criteria: Criteria) -> Int {
  grid.rows.count(row => either_sees(grid, first, second, row, criteria.standard_for(row.point.id)))
}

spec fn Pair.is_counted_right(self, grid: Grid, criteria: Criteria) -> Bool {
  @score.covered == points_seen(grid, @first, @second, criteria)
    and @score.missed == grid.rows.count(row => {
      criteria.critical.has(row.point.id)
        and not either_sees(grid, @first, @second, row, :seated_only)
    })
    and @score.seated
      == grid.rows.count(row => either_sees(grid, @first, @second, row, :seated_only))
}

// Pairs that have the same score stay in the layout's order.
spec fn outranks(a: Pair, b: Pair) -> Bool {
  if a.score != b.score { return a.score.beats(b.score) }
  a.first < b.first or (a.first == b.first and a.second < b.second)
}

// Returns every pair, with the best first.
pub fn ranked_pairs(grid: Grid, criteria: Criteria) -> List<Pair> {
  claim every pair in result {
    pair.first < pair.second < grid.desks.size and pair.is_counted_right(grid, criteria)
  }

  // Each pair is listed, and only once.
  claim every first in 0..grid.desks.size {
    every second in first + 1..grid.desks.size {
      any pair in result { pair.first == first and pair.second == second }
    }
  }

  claim result.all_distinct(pair => (pair.first, pair.second))

  claim every later in 0..result.size {
    every earlier in 0..later { outranks(result[earlier], result[later]) }
  }

  claim every first in 0..grid.desks.size {
    every second in first + 1..grid.desks.size {
      result.first() is some(best)
        and best.score.covered >= points_seen(grid, first, second, criteria)
    }
  }

  positions(grid.desks.size)
    .map(((first, second)) => Pair(grid, first, second, criteria))
    .sorted_by(pair => (pair.score.rank(), pair.first, pair.second))
}

// The harm to rule out is that a lead staffs a pair for what it's said to cover, and gets less.
pub proof fn a_pair_covers_what_its_night_shows(grid: Grid, criteria: Criteria, pair: Pair) {
  require ranked_pairs(grid, criteria).has(pair)

  spec staffed = [grid.desks[pair.first].id, grid.desks[pair.second].id]
  claim pair.score.is_shown_by(grid, staffed, criteria)
}

// Returns each way to choose two of `count` desks.
fn positions(count: Size) -> List<(Size, Size)> {
  claim every pair in result { pair.0 < pair.1 < count }
  claim result.all_distinct(pair => pair)
  claim every a in 0..count {
    every b in a + 1..count { has_pair(result, a, b) }
  }

  var pairs = List<(Size, Size)>()
  for first in 0..count {
    invariant pairs.all_distinct(pair => pair) and every pair in pairs { pair.0 < first }
    invariant every a in 0..first {
      every b in a + 1..count { has_pair(pairs, a, b) }
    }

    for second in first + 1..count {
      invariant pairs.all_distinct(pair => pair)
      invariant every pair in pairs { pair.0 < first or (pair.0 == first and pair.1 < second) }
      invariant every a in 0..first {
        every b in a + 1..count { has_pair(pairs, a, b) }
      }

      invariant every b in first + 1..second { has_pair(pairs, first, b) }

      pairs.push((first, second))
    }
  }

  pairs
}

spec fn has_pair(pairs: [(Size, Size)], first: Int, second: Int) -> Bool {
  any pair in pairs { pair.0 == first and pair.1 == second }
}
