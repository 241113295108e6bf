// Moves the plan's markers apart. Desks stay in the cab and points stay out of it, so each kind is
// placed by itself.
import ./plan_geometry { Spot, cab_radius, edge_radius, spot }

// A desk's marker is square, and a point's is round. `reach` is from the middle of a full-size one
// to the outside of its widest outline in airfield_plan.css.
pub table Kind | reach: F64 | longest_move: F64 {
  desk         | 14.0       | 60.0
  point        | 17.0       | 120.0
}

// A marker that has moved keeps this far from the others, so that its line shows between them.
const gap = 8.0

// `home` is its true place.
pub data Marker { home: Spot, at: Spot }

// `scale` is 1 for markers of the full size.
pub data Placement { markers: List<Marker>, scale: F64 }

// Returns a marker for each true place, in the same order. They shrink until each finds a spot
// nearby, which always ends, since smaller ones have more spots to choose from and block fewer.
pub fn place(kind: Kind, homes: [Spot]) -> Placement {
  var scale = 1.0
  loop {
    if place_at_scale(kind, homes, scale) is some(markers) { return Placement { markers, scale } }
    scale *= 0.85
  }
}

fn place_at_scale(kind: Kind, homes: [Spot], scale: F64) -> List<Marker>? {
  reach = kind.reach * scale

  // Those that have room go first, so that one that moves can't take another's true place.
  var spots: List<Spot?> = List.filled(homes.size, none)
  for i, home in homes {
    if is_free(kind, home, reach, spots, 0.0) { spots[i] = home }
  }

  moves = moves_to_try(kind, reach)
  var markers = List<Marker>()
  for i, home in homes {
    at = spots[i] else home.moved_by(
      try moves.first_where(move => is_free(kind, home.moved_by(move), reach, spots, gap * scale))
    )
    spots[i] = at
    markers.push(Marker { home, at })
  }

  markers
}

// Returns rings of moves, from the shortest. Even that takes a marker right off its true place, or
// it would cover its own line.
fn moves_to_try(kind: Kind, reach: F64) -> List<Spot> {
  var moves = List<Spot>(), distance = 1.75 * reach, directions = 12
  while distance <= kind.longest_move {
    for turn in 0..directions { moves.push(spot(turn * 360 / directions, distance)) }
    distance += 0.5 * reach
    directions += 4
  }

  moves
}

fn is_free(kind: Kind, at: Spot, reach: F64, taken: [Spot?], clearance: F64) -> Bool {
  is_in_area(kind, at, reach)
    and taken.all(
      it => it is not some(other) or separation(kind, at, other) >= 2.0 * reach + clearance
    )
}

// A point that's at the plan's range is on the outer ring, give or take some rounding.
fn is_in_area(kind: Kind, at: Spot, reach: F64) -> Bool {
  match kind {
    :desk => length(at.x.abs() + reach, at.y.abs() + reach) <= cab_radius
    :point => cab_radius + reach <= length(at.x, at.y) <= edge_radius + 0.01
  }
}

// Two markers touch when this is twice their reach.
fn separation(kind: Kind, one: Spot, other: Spot) -> F64 {
  (across, down) = ((one.x - other.x).abs(), (one.y - other.y).abs())
  if kind == :desk { max(across, down) } else { length(across, down) }
}

fn length(x: F64, y: F64) -> F64 { (x * x + y * y).sqrt() }
