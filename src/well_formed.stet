// What's true of the draft and of every published layout. `State.invariants` holds them to it.
import unicode
import ../share/layout { Layout, max_desks, max_points }
import ./naming

// The grid and the pairs tell desks and points apart by their ids, and people by their names.
// `last_id` is the newest id that has been given out.
pub spec fn is_well_formed(layout: Layout, last_id: Int) -> Bool {
  opaque

  Layout { desks, points } = layout
  desks.size <= 26
    and points.size <= 99
    and desks.all_distinct(desk => desk.id)
    and points.all_distinct(point => point.id)
    and (every desk in desks {
      desk.id <= last_id and points.all(point => point.id != desk.id)
    })
    and (every point in points { point.id <= last_id })
    and (every i in 0..desks.size {
      every j in 0..i { names_differ(desks[i].details.name, desks[j].details.name) }
    })
    and (every i in 0..points.size {
      every j in 0..i { names_differ(points[i].details.name, points[j].details.name) }
    })
}

// A proof can't tell that `name_key` always returns, so this is about the calls that do.
spec fn names_differ(a: Str, b: Str) -> Bool {
  if unicode.name_key(a) returns one and unicode.name_key(b) returns other { one != other }
}

pub proof fn later_ids_change_nothing(layout: Layout, last_id: Int, later_id: Int) {
  about is_well_formed(layout, last_id), is_well_formed(layout, later_id)
  claim if is_well_formed(layout, last_id) and last_id <= later_id {
    is_well_formed(layout, later_id)
  }
}

pub fn passes(layout: Layout, last_id: Int) -> Bool {
  claim result == is_well_formed(layout, last_id)

  Layout { desks, points } = layout
  desks.size <= max_desks
    and points.size <= max_points
    and all_differ(desks.map(desk => desk.id))
    and all_differ(points.map(point => point.id))
    and desks.all(desk => desk.id <= last_id and not layout.has_point(desk.id))
    and points.all(point => point.id <= last_id)
    and naming.are_distinct(desks.map(desk => desk.details.name))
    and naming.are_distinct(points.map(point => point.details.name))
}

pub fn all_differ<K: Key + Copy>(keys: [K]) -> Bool { Set.of(keys).size == keys.size }
