// Finds the best of the smallest sets of desks that cover some points. There may be 67 million
// sets, so each is held as the bits of a number, and most are ruled out without being tried.
import ../../share/staffing { Score }
import ./desk_sets { DeskSet, a_part_is_smaller }

// The desks that cover a point, and those of them that see it seated.
pub data Viewers { covering: DeskSet, seated: DeskSet, is_critical: Bool }

pub data Choice { desks: DeskSet, score: Score }

pub fn Choice.new(points: [Viewers], desks: DeskSet) -> Choice {
  score = Score {
    covered: points.count(point => point.covering & desks != 0),
    missed: points.count(point => point.is_critical and point.seated & desks == 0),
    seated: points.count(point => point.seated & desks != 0),
  }

  Choice { desks, score }
}

pub fn Choice.outranks(self, other: Choice) -> Bool {
  (@desks.count_ones(), @score.rank(), other.desks)
    < (other.desks.count_ones(), other.score.rank(), @desks)
}

pub spec fn will_do(set: DeskSet, needs: [DeskSet], required: DeskSet) -> Bool {
  set & required == required and every need in needs { need & set != 0 }
}

// Returns the best set that includes `required`, and has a desk from each of `needs`. None of those
// may be empty. `points` has every point, since one that isn't needed still counts in a score.
pub fn best_choice(points: [Viewers], needs: [DeskSet], required: DeskSet) -> Choice {
  proved require every need in needs { need != 0 }

  claim result == Choice(points, result.desks) and will_do(result.desks, needs, required)
  claim every set: DeskSet {
    if will_do(set, needs, required) { not Choice(points, set).outranks(result) }
  }

  var best = Choice(points, u32.max_value())
  search(points, needs.filter(need => need & required == 0), required, 0, edit best)
  best
}

// Replaces `best` if there's a better set that has all of `chosen` and none of `barred`. `unmet`
// has the needs that `chosen` doesn't meet.
fn search(
  points: [Viewers],
  unmet: [DeskSet],
  chosen: DeskSet,
  barred: DeskSet,
  edit best: Choice,
) {
  proved require every need in unmet { need & chosen == 0 }

  claim best == old best
    or (best == Choice(points, best.desks) and will_do(best.desks, unmet, chosen))
  claim not (old best).outranks(best)
  claim every set: DeskSet {
    if will_do(set, unmet, chosen) and set & barred == 0 { not Choice(points, set).outranks(best) }
  }

  prove every set: DeskSet {
    if set & chosen == chosen and set != chosen { set.count_ones() > chosen.count_ones() }
  } by {
    a_part_is_smaller(chosen, set)
  }

  if unmet.is_empty() {
    found = Choice(points, chosen)
    if found.outranks(best) { best = found }
    return
  }

  // It would take another desk, which is one too many.
  if chosen.count_ones() >= best.desks.count_ones() { return }

  // The need that has the fewest desks left to meet it gives the fewest sets to try.
  hardest = unmet.min_by(need => (need & ~barred).count_ones()) else panic("a need is unmet")
  options = hardest & ~barred
  prove every set: DeskSet {
    if options == 0 and set & barred == 0 { not will_do(set, unmet, chosen) }
  }

  if options == 0 { return }

  desk = last_desk_in(options)
  still_unmet = unmet.filter(need => need & desk == 0)
  prove every set: DeskSet {
    will_do(set, still_unmet, chosen | desk) == (will_do(set, unmet, chosen) and set & desk == desk)
  } by {
    choosing_meets_needs(set, unmet, chosen, desk)
  }

  search(points, still_unmet, chosen | desk, barred, edit best)
  search(points, unmet, chosen, barred | desk, edit best)
}

fn last_desk_in(desks: DeskSet) -> DeskSet {
  proved require desks != 0
  claim every set: DeskSet { set & result == result or set & result == 0 }

  desks & ~(desks - 1)
}

proof fn choosing_meets_needs(set: DeskSet, needs: [DeskSet], chosen: DeskSet, added: DeskSet) {
  claim will_do(set, needs.filter(need => need & added == 0), chosen | added)
    == (will_do(set, needs, chosen) and set & added == added)
}
