// The fewest desks that will do for a quiet night.
import ../../share/coverage { Grid, Row, Standard }
import ../../share/layout { Desk, max_desks }
import ../../share/night { Criteria }
import ../../share/staffing { Score, outcome }
import ./desk_search { Choice, Viewers, best_choice, will_do }
import ./desk_sets { DeskSet, ids_in, set_of, stands_for }

part suggestion_proofs

pub table Aim     | label: Str {
  critical_points | "Keeps the critical points"
  all_points      | "Loses nothing"
}

// `desk_ids` are in the layout's order. `left_aside` counts the aim's points that no desk covers.
pub data Suggestion { key aim: Aim, desk_ids: List<Int>, score: Score, left_aside: Size }

// All that the suggestions depend on. A tick leaves it as it is, and so does a report that changes
// no coverage.
pub data Question { desks: List<Desk>, points: List<Viewers>, required: DeskSet }

pub fn Question.new(grid: Grid, criteria: Criteria, required: [Int]) -> Question {
  require grid.desks.size <= max_desks
  claim never panics

  Question {
    desks: grid.desks,
    points: grid.rows.map(row => viewers_of(grid.desks, row, criteria)),
    required: set_of(grid.desks, required),
  }
}

pub fn Question.suggestions(self) -> List<Suggestion> { Aim.all.filter_map(aim => @suggest(aim)) }

// Returns none if no desk covers any of the aim's points.
fn Question.suggest(self, aim: Aim) -> Suggestion? {
  needs = @needs(aim)
  if needs.is_empty() { return none }

  best = best_choice(@points, needs, @required)
  Suggestion {
    aim,
    desk_ids: ids_in(@desks, best.desks),
    score: best.score,
    left_aside: @left_aside(aim),
  }
}

fn Aim.wants(self, point: Viewers) -> Bool { self == :all_points or point.is_critical }

// Returns the desks that cover each of the aim's points, apart from those that are left aside.
fn Question.needs(self, aim: Aim) -> List<DeskSet> {
  @points.filter(point => aim.wants(point) and point.covering != 0).map(point => point.covering)
}

fn Question.left_aside(self, aim: Aim) -> Size {
  @points.count(point => aim.wants(point) and point.covering == 0)
}

fn viewers_of(desks: [Desk], row: Row, criteria: Criteria) -> Viewers {
  Viewers {
    covering: set_of(desks, desks_that_cover(row, criteria.standard_for(row.point.id))),
    seated: set_of(desks, desks_that_cover(row, :seated_only)),
    is_critical: criteria.critical.has(row.point.id),
  }
}

fn desks_that_cover(row: Row, standard: Standard) -> List<Int> {
  row.cells.filter(cell => cell.tally.meets(standard)).map(cell => cell.desk_id)
}
