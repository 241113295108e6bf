// Finds the best of the smallest sets of desks that cover some points. There may be 67 million
// sets, so each is held as the bits of a number, and most are ruled out without being tried.
import ../../share/layout { max_desks }
import ../../share/staffing { Score }

// The layout's first desk has the highest bit. So of two sets of one size, the one that comes first
// in the layout's order is the larger number.
pub type DeskSet = u32

pub fn only_desk(position: Int) -> DeskSet { u32(1) << (max_desks - 1 - position) }

// The desks that cover a point, and those of them that see it seated.
pub data Viewers { covering: DeskSet, seated: DeskSet, is_critical: Bool }

pub data Choice { desks: DeskSet, score: Score }

fn Choice.new(points: [Viewers], desks: DeskSet) -> Choice {
  score = Score {
    covered: points.count(point => point.covering & desks != 0),
    missed: points.count(point => point.is_critical and point.seated & desks == 0),
    seated: points.count(point => point.seated & desks != 0),
  }

  Choice { desks, score }
}

fn Choice.outranks(self, other: Choice) -> Bool {
  (@desks.count_ones(), @score.rank(), other.desks)
    < (other.desks.count_ones(), other.score.rank(), @desks)
}

// Returns the best set that includes `required`, and has a desk from each of `needs`. None of those
// may be empty. `points` has every point, since one that isn't needed still counts in a score.
pub fn best_choice(points: [Viewers], needs: [DeskSet], required: DeskSet) -> Choice {
  var best = Choice(points, u32.max_value())
  search(points, needs.filter(need => need & required == 0), required, 0, edit best)
  best
}

// Replaces `best` if there's a better set that has all of `chosen` and none of `barred`. `unmet`
// has the needs that `chosen` doesn't meet.
fn search(
  points: [Viewers],
  unmet: [DeskSet],
  chosen: DeskSet,
  barred: DeskSet,
  edit best: Choice,
) {
  if unmet.is_empty() {
    found = Choice(points, chosen)
    if found.outranks(best) { best = found }
    return
  }

  // It would take another desk, which is one too many.
  if chosen.count_ones() >= best.desks.count_ones() { return }

  // The need that has the fewest desks left to meet it gives the fewest sets to try.
  hardest = unmet.min_by(need => (need & ~barred).count_ones()) else panic("a need is unmet")
  options = hardest & ~barred
  if options == 0 { return }

  desk = options & ~(options - 1)  // This is its lowest bit.
  search(points, unmet.filter(need => need & desk == 0), chosen | desk, barred, edit best)
  search(points, unmet, chosen, barred | desk, edit best)
}
