import random
import ../../share/staffing { grid_of }

// In `grid_of`, these are the ids of the first desk and the first point.
const first_desk = 10
const first_point = 100

// ## A plain model, which tries every set of desks and calls none of the app's own rules

// `lines` are as `grid_of` takes them. `critical` and `required` have positions.
data Puzzle {
  lines: List<Text>,
  critical: List<Int> = [],
  required: List<Int> = [],
  may_stand: Bool = true,
}

fn Puzzle.covers(self, desks: [Int], point: Int) -> Bool {
  desks.any(desk => match @lines[point][desk] {
    'S' => true
    't' => @may_stand and not @critical.has(point)
    else => false
  })
}

fn subsets(items: [Int]) -> List<List<Int>> {
  var sets: List<List<Int>> = [[]]
  for item in items { sets.append(sets.map(set => set + [item])) }
  sets
}

fn Puzzle.by_trying_every_set(self, aim: Aim) -> Suggestion? {
  desks = List.filled_by(@lines[0].size, at => Int(at))
  points = List.filled_by(@lines.size, at => Int(at))
  wanted = if aim == :all_points { points } else { @critical }
  kept = wanted.filter(point => @covers(desks, point))
  if kept.is_empty() { return none }

  try subsets(desks)
    .filter(set => @required.all(desk => set.has(desk)) and kept.all(point => @covers(set, point)))
    .map(set => Suggestion {
      aim,
      desk_ids: set.map(desk => first_desk + desk),
      score: Score {
        covered: points.count(point => @covers(set, point)),
        missed: @critical.count(point => not @covers(set, point)),
        seated: @lines.count(line => set.any(desk => line[desk] == 'S')),
      },
      left_aside: wanted.count(point => not kept.has(point)),
    })
    .min_by(
      it => (
        it.desk_ids.size,
        -Int(it.score.covered),
        it.score.missed,
        -Int(it.score.seated),
        copy it.desk_ids,
      )
    )
}

fn Puzzle.solved(self) -> List<Suggestion> {
  criteria = Criteria {
    standard: if @may_stand { :may_stand } else { :seated_only },
    critical: @critical.map(point => first_point + point),
  }

  grid = grid_of(@lines.map(line => line[..]))
  Question(grid, criteria, @required.map(desk => first_desk + desk)).suggestions()
}

// Most views are hidden or untested, so that a suggestion often takes several desks.
fn puzzle_from(seed: u32) -> Puzzle {
  var rng = random.new(seed), puzzle = Puzzle { lines: [], may_stand: rng.below(4) > 0 }
  (desks, marks) = (1 + rng.below(9), "SSt" + "x.".repeat(1 + rng.below(5)))
  for point in 0..1 + rng.below(16) {
    var line = ""
    for _ in 0..desks { line.push(marks[rng.below(marks.size)]) }
    puzzle.lines.push(line)
    if rng.below(3) == 0 { puzzle.critical.push(point) }
  }

  for desk in 0..desks {
    if rng.below(8) == 0 { puzzle.required.push(desk) }
  }

  puzzle
}

test "the suggestions are those that trying every set of desks gives" (seed: u32) {
  puzzle = puzzle_from(seed)
  expect puzzle.solved() == Aim.all.filter_map(aim => puzzle.by_trying_every_set(aim))
}

// ## Examples

// Desks are numbered from 1 here.
fn desks_of(suggestion: Suggestion) -> List<Int> {
  suggestion.desk_ids.map(id => id - first_desk + 1)
}

test "the fewest desks needn't include the one that sees the most" {
  puzzle = Puzzle { lines: ["xS.", "SSx", "SSx", "SxS", "SxS", ".xS"] }
  expect puzzle.solved().map(desks_of) == [[2, 3]]
}

test "a tie in size goes to more points, then to more seen seated, and then to the earlier desks" {
  expect Puzzle { lines: ["SS", "Sx", "xt", "xt"], critical: [0] }.solved()[0].desk_ids == [11]
  expect Puzzle { lines: ["tS"] }.solved().map(desks_of) == [[2]]

  // Desks 1 and 4 will do, and so will 2 and 3.
  expect Puzzle { lines: ["SSxx", "SxSx", "xSxS", "xxSS"] }.solved().map(desks_of) == [[1, 4]]
}

test "an aim with no points left has no suggestion, even if a desk is required" {
  expect Puzzle { lines: ["x.", "tt"], critical: [1], required: [0] }.solved() == []
  expect Puzzle { lines: ["xS", "tt"], critical: [1] }.solved().map(it => it.aim) == [:all_points]
}

fn largest(is_seen: fn(Int, Int) -> Bool) -> List<Text> {
  List.filled_by(99, point => {
    List.filled_by(26, desk => if is_seen(desk + 1, point + 1) { "S" } else { "." }).join("")
  })
}

test "the suggestions are exact with 26 desks and 99 points" {
  lines = largest((desk, point) => desk * point % 101 < 24)
  found = Puzzle { lines, critical: List.filled_by(30, at => 30 + at) }.solved()
  expect found.map(desks_of) == [[6, 16, 17, 20, 23, 26], [1, 14, 19, 22, 23, 24, 25, 26]]
  expect found.map(it => (it.score.covered, it.left_aside)) == [(89, 1), (96, 3)]
}

test "it may take every one of 26 desks" {
  [found] = Puzzle { lines: largest((desk, point) => desk == point) }.solved() else panic("not one")
  expect found.desk_ids.size == 26 and found.left_aside == 73
}
