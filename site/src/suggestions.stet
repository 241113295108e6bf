// The fewest desks that will do for a quiet night.
import ../../share/coverage { Grid, Row, Standard }
import ../../share/layout { Desk }
import ../../share/night { Criteria }
import ../../share/staffing { Score }
import ./desk_search { DeskSet, Viewers, best_choice, only_desk }

pub table Aim     | label: Str {
  critical_points | "Keeps the critical points"
  all_points      | "Loses nothing"
}

// `desk_ids` are in the layout's order. `left_aside` counts the aim's points that no desk covers.
pub data Suggestion { key aim: Aim, desk_ids: List<Int>, score: Score, left_aside: Size }

// All that the suggestions depend on. A tick leaves it as it is, and so does a report that changes
// no coverage.
pub data Question { desks: List<Desk>, points: List<Viewers>, required: DeskSet }

pub fn Question.new(grid: Grid, criteria: Criteria, required: [Int]) -> Question {
  Question {
    desks: grid.desks,
    points: grid.rows.map(row => viewers_of(grid.desks, row, criteria)),
    required: set_of(grid.desks, required),
  }
}

pub fn Question.suggestions(self) -> List<Suggestion> { Aim.all.filter_map(aim => @suggest(aim)) }

// Returns none if no desk covers any of the aim's points.
fn Question.suggest(self, aim: Aim) -> Suggestion? {
  wanted = @points.filter(point => aim == :all_points or point.is_critical)
  needs = wanted.map(point => point.covering).filter(desks => desks != 0)
  if needs.is_empty() { return none }

  best = best_choice(@points, needs, @required)
  Suggestion {
    aim,
    desk_ids: ids_in(@desks, best.desks),
    score: best.score,
    left_aside: wanted.count(point => point.covering == 0),
  }
}

fn viewers_of(desks: [Desk], row: Row, criteria: Criteria) -> Viewers {
  Viewers {
    covering: set_of(desks, desks_that_cover(row, criteria.standard_for(row.point.id))),
    seated: set_of(desks, desks_that_cover(row, :seated_only)),
    is_critical: criteria.critical.has(row.point.id),
  }
}

fn desks_that_cover(row: Row, standard: Standard) -> List<Int> {
  row.cells.filter(cell => cell.tally.meets(standard)).map(cell => cell.desk_id)
}

fn set_of(desks: [Desk], ids: [Int]) -> DeskSet {
  var set: DeskSet = 0
  for position, desk in desks {
    if ids.has(desk.id) { set |= only_desk(position) }
  }

  set
}

fn ids_in(desks: [Desk], set: DeskSet) -> List<Int> {
  var ids = List<Int>()
  for position, desk in desks {
    if set & only_desk(position) != 0 { ids.push(desk.id) }
  }

  ids
}
