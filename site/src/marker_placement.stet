// Moves the plan's markers apart. Desks stay in the cab and points stay out of it, so each kind is
// placed by itself.
import ./plan_geometry { Spot, cab_radius, edge_radius, spot }

// A desk's marker is square, and a point's is round. `reach` is from the middle of a full-size one
// to the outside of its widest outline in airfield_plan.css.
pub table Kind | reach: F64 | longest_move: F64 {
  desk         | 14.0       | 60.0
  point        | 17.0       | 120.0
}

// A marker that has moved keeps this far from the others, so that its line shows between them.
const gap = 8.0

// `home` is its true place.
pub data Marker { home: Spot, at: Spot }

// `scale` is 1 for markers of the full size.
pub data Placement { markers: List<Marker>, scale: F64 }

// Returns a marker for each true place, in the same order. They shrink until each finds a spot
// nearby, which always ends, since smaller ones have more spots to choose from and block fewer.
pub fn place(kind: Kind, homes: [Spot]) -> Placement {
  claim result.markers.size == homes.size
  claim are_clear(kind, result.markers, kind.reach * result.scale)

  var scale = 1.0
  loop {
    invariant scale >= 0.0

    if place_at_scale(kind, homes, scale) is some(markers) { return Placement { markers, scale } }
    scale *= 0.85
  }
}

fn place_at_scale(kind: Kind, homes: [Spot], scale: F64) -> List<Marker>? {
  proved require scale >= 0.0

  claim if result is some(placed) {
    placed.size == homes.size and are_clear(kind, placed, kind.reach * scale)
  }

  reach = kind.reach * scale

  // Those that have room go first, so that one that moves can't take another's true place.
  var spots: List<Spot?> = List.filled(homes.size, none)
  for i, home in homes {
    invariant spots.size == homes.size and are_clear_so_far(kind, spots, reach)

    if is_free(kind, home, reach, spots, 0.0) { spots[i] = home }
  }

  (moves, clearance) = (moves_to_try(kind, reach), gap * scale)
  prove clearance >= 0.0
  var markers = List<Marker>()
  for i, home in homes {
    invariant spots.size == homes.size and are_clear_so_far(kind, spots, reach)
    invariant markers.size == i and every k in 0..i { identical(spots[k], some(markers[k].at)) }

    at = spots[i] else try nearest_free(kind, home, reach, moves, spots, clearance)
    spots[i] = at
    markers.push(Marker { home, at })
  }

  markers
}

// Returns rings of moves, from the shortest. Even that takes a marker right off its true place, or
// it would cover its own line.
fn moves_to_try(kind: Kind, reach: F64) -> List<Spot> {
  var moves = List<Spot>(), distance = 1.75 * reach, directions = 12
  while distance <= kind.longest_move {
    for turn in 0..directions { moves.push(spot(turn * 360 / directions, distance)) }
    distance += 0.5 * reach
    directions += 4
  }

  moves
}

fn nearest_free(
  kind: Kind,
  home: Spot,
  reach: F64,
  moves: [Spot],
  taken: [Spot?],
  clearance: F64,
) -> Spot? {
  claim if result is some(found) { is_free(kind, found, reach, taken, clearance) }

  for move in moves {
    at = home.moved_by(move)
    if is_free(kind, at, reach, taken, clearance) { return at }
  }

  none
}

fn is_free(kind: Kind, at: Spot, reach: F64, taken: [Spot?], clearance: F64) -> Bool {
  claim if result and clearance >= 0.0 {
    every it in taken {
      if it is some(other) { separation(kind, at, other) >= 2.0 * reach }
    }
  }

  is_in_area(kind, at, reach)
    and taken.all(
      it => it is not some(other) or separation(kind, at, other) >= 2.0 * reach + clearance
    )
}

// A point that's at the plan's range is on the outer ring, give or take some rounding.
fn is_in_area(kind: Kind, at: Spot, reach: F64) -> Bool {
  match kind {
    :desk => length(at.x.abs() + reach, at.y.abs() + reach) <= cab_radius
    :point => cab_radius + reach <= length(at.x, at.y) <= edge_radius + 0.01
  }
}

// Two markers touch when this is twice their reach.
fn separation(kind: Kind, one: Spot, other: Spot) -> F64 {
  (across, down) = ((one.x - other.x).abs(), (one.y - other.y).abs())
  if kind == :desk { max(across, down) } else { length(across, down) }
}

fn length(x: F64, y: F64) -> F64 { (x * x + y * y).sqrt() }

// ## What's proved

// The prover doesn't know that a separation in floats is the same from either end.
spec fn are_apart(kind: Kind, one: Spot, other: Spot, reach: F64) -> Bool {
  separation(kind, one, other) >= 2.0 * reach or separation(kind, other, one) >= 2.0 * reach
}

// Each marker is in its kind's area, and no two overlap.
spec fn are_clear(kind: Kind, markers: [Marker], reach: F64) -> Bool {
  every i, one in markers {
    is_in_area(kind, one.at, reach)
      and every j, other in markers { i == j or are_apart(kind, one.at, other.at, reach) }
  }
}

spec fn are_clear_so_far(kind: Kind, spots: [Spot?], reach: F64) -> Bool {
  every i in 0..spots.size {
    if spots[i] is some(one) {
      is_in_area(kind, one, reach) and every j in 0..spots.size {
        if i != j and spots[j] is some(other) { are_apart(kind, one, other, reach) }
      }
    }
  }
}
