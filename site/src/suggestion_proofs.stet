// What's proved of the suggestions, in the night's own terms. The three public lemmas say it all.
part of suggestions

// The server's grids are like this (src/revisions.stet and src/well_formed.stet).
spec fn is_sound(grid: Grid) -> Bool {
  desk_sets.fit(grid.desks) and every row in grid.rows { is_from(grid.desks, row) }
}

spec fn is_from(desks: [Desk], row: Row) -> Bool {
  every cell in row.cells {
    any desk in desks { desk.id == cell.desk_id }
  }
}

spec fn Aim.is_about(self, row: Row, criteria: Criteria) -> Bool {
  self == :all_points or criteria.critical.has(row.point.id)
}

// Ticking just these desks staffs each required one, and loses none of the aim's points.
spec fn Aim.is_met_by(
  self,
  staffed: [Int],
  grid: Grid,
  criteria: Criteria,
  required: [Int],
) -> Bool {
  (every desk in grid.desks { not required.has(desk.id) or staffed.has(desk.id) })
    and every row in grid.rows {
      not @is_about(row, criteria) or outcome(row, staffed, criteria) != :lost
    }
}

spec fn Aim.leaves_aside(self, row: Row, staffed: [Int], criteria: Criteria) -> Bool {
  @is_about(row, criteria) and outcome(row, staffed, criteria) == :never_covered
}

// Staffing a suggestion gives just what it says.
pub proof fn a_suggestion_gives_what_it_says(
  grid: Grid,
  criteria: Criteria,
  required: [Int],
  found: Suggestion,
) {
  spec question = Question(grid, criteria, required)

  require is_sound(grid) and question.suggest(found.aim) == found

  claim found.aim.is_met_by(found.desk_ids, grid, criteria, required)
  claim found.score.is_shown_by(grid, found.desk_ids, criteria)
  claim found.left_aside
    == grid.rows.count(row => found.aim.leaves_aside(row, found.desk_ids, criteria))

  spec best = best_choice(question.points, question.needs(found.aim), question.required)
  sets_tell_the_night(grid, criteria, required, found.aim, best.desks, found.desk_ids)
}

// Any other staffing that would do has more desks, or as many and a score that's no better.
pub proof fn no_fewer_desks_would_do(
  grid: Grid,
  criteria: Criteria,
  required: [Int],
  found: Suggestion,
  other: [Int],
  score: Score,
) {
  spec question = Question(grid, criteria, required)

  require is_sound(grid) and question.suggest(found.aim) == found
  require found.aim.is_met_by(other, grid, criteria, required)
    and score.is_shown_by(grid, other, criteria)

  spec ticked = grid.desks.count(desk => other.has(desk.id))
  claim ticked >= found.desk_ids.size
  claim if ticked == found.desk_ids.size { not score.beats(found.score) }

  spec best = best_choice(question.points, question.needs(found.aim), question.required)
  sets_tell_the_night(grid, criteria, required, found.aim, set_of(grid.desks, other), other)
  desk_sets.sets_compare_as_ids_do(grid.desks, best.desks, found.desk_ids, found.desk_ids)
  desk_sets.a_part_is_smaller(set_of(grid.desks, found.desk_ids), best.desks)
}

// An aim only goes without a suggestion if no desk covers any of its points.
pub proof fn no_suggestion_is_withheld(grid: Grid, criteria: Criteria, required: [Int], aim: Aim) {
  require is_sound(grid)
  claim if Question(grid, criteria, required).suggest(aim) returns found {
    (found is none) == every row in grid.rows {
      not aim.is_about(row, criteria) or aim.leaves_aside(row, required, criteria)
    }
  }

  sets_tell_the_night(grid, criteria, required, aim, set_of(grid.desks, required), required)
}

// ## From the grid to sets of desks

proof fn sets_tell_who_covers(
  desks: [Desk],
  row: Row,
  standard: Standard,
  set: DeskSet,
  staffed: [Int],
) {
  require desk_sets.fit(desks) and is_from(desks, row) and stands_for(set, desks, staffed)

  spec ids = desks_that_cover(row, standard)
  claim (set_of(desks, ids) != 0) == row.is_covered(standard)
  claim (set_of(desks, ids) & set != 0)
    == any cell in row.cells { cell.tally.meets(standard) and staffed.has(cell.desk_id) }

  prove every cell in row.cells { not cell.tally.meets(standard) or ids.has(cell.desk_id) }
  desk_sets.sets_compare_as_ids_do(desks, set, staffed, ids)
}

// Whether the point's viewers and the set give what the night would, for the row and the ticks.
spec fn tells(point: Viewers, set: DeskSet, row: Row, staffed: [Int], criteria: Criteria) -> Bool {
  found = outcome(row, staffed, criteria)
  (point.covering & set != 0) == (found is :seated | :standing)
    and (point.seated & set != 0) == (found == :seated)
    and (point.covering == 0) == (found == :never_covered)
    and point.is_critical == criteria.critical.has(row.point.id)
    and not (point.is_critical and found == :standing)
}

spec fn all_tell(
  points: [Viewers],
  set: DeskSet,
  rows: [Row],
  staffed: [Int],
  criteria: Criteria,
) -> Bool {
  points.size == rows.size
    and every at in 0..rows.size { tells(points[at], set, rows[at], staffed, criteria) }
}

proof fn viewers_tell_the_outcome(
  desks: [Desk],
  row: Row,
  criteria: Criteria,
  set: DeskSet,
  staffed: [Int],
) {
  require desk_sets.fit(desks) and is_from(desks, row) and stands_for(set, desks, staffed)
  claim tells(viewers_of(desks, row, criteria), set, row, staffed, criteria)

  sets_tell_who_covers(desks, row, criteria.standard_for(row.point.id), set, staffed)
  sets_tell_who_covers(desks, row, :seated_only, set, staffed)
}

proof fn viewers_tell_the_figures(
  question: Question,
  set: DeskSet,
  grid: Grid,
  staffed: [Int],
  criteria: Criteria,
  aim: Aim,
) {
  require all_tell(question.points, set, grid.rows, staffed, criteria)
  claim Choice(question.points, set).score.is_shown_by(grid, staffed, criteria)
  claim question.left_aside(aim) == grid.rows.count(row => aim.leaves_aside(row, staffed, criteria))
}

proof fn viewers_tell_the_needs(
  question: Question,
  set: DeskSet,
  rows: [Row],
  staffed: [Int],
  criteria: Criteria,
  aim: Aim,
) {
  require all_tell(question.points, set, rows, staffed, criteria)
  claim (every need in question.needs(aim) { need & set != 0 }) == every row in rows {
    not aim.is_about(row, criteria) or outcome(row, staffed, criteria) != :lost
  }

  claim question.needs(aim).is_empty() == every row in rows {
    not aim.is_about(row, criteria) or aim.leaves_aside(row, staffed, criteria)
  }

  prove every point in question.points {
    if aim.wants(point) and point.covering != 0 { question.needs(aim).has(point.covering) }
  }
}

proof fn sets_tell_the_night(
  grid: Grid,
  criteria: Criteria,
  required: [Int],
  aim: Aim,
  set: DeskSet,
  staffed: [Int],
) {
  require is_sound(grid) and stands_for(set, grid.desks, staffed)

  spec question = Question(grid, criteria, required)
  claim Choice(question.points, set).score.is_shown_by(grid, staffed, criteria)
  claim will_do(set, question.needs(aim), question.required)
    == aim.is_met_by(staffed, grid, criteria, required)
  claim question.left_aside(aim) == grid.rows.count(row => aim.leaves_aside(row, staffed, criteria))
  claim question.needs(aim).is_empty() == every row in grid.rows {
    not aim.is_about(row, criteria) or aim.leaves_aside(row, staffed, criteria)
  }

  prove every at in 0..grid.rows.size {
    tells(question.points[at], set, grid.rows[at], staffed, criteria)
  } by {
    viewers_tell_the_outcome(grid.desks, grid.rows[at], criteria, set, staffed)
  }

  desk_sets.sets_compare_as_ids_do(grid.desks, set, staffed, required)
  viewers_tell_the_figures(question, set, grid, staffed, criteria, aim)
  viewers_tell_the_needs(question, set, grid.rows, staffed, criteria, aim)
}
