// A set of a layout's desks, as the bits of a number.
import ../../share/layout { Desk, max_desks }

// The layout's first desk has the highest bit. So of two sets of one size, the one that comes first
// in the layout's order is the larger number.
pub type DeskSet = u32

fn only_desk(position: Int) -> DeskSet { u32(1) << (max_desks - 1 - position) }

fn has_desk(set: DeskSet, position: Int) -> Bool { set & only_desk(position) != 0 }

pub fn set_of(desks: [Desk], ids: [Int]) -> DeskSet {
  require desks.size <= max_desks
  claim holds_just(result, desks, ids) and stands_for(result, desks, ids)
  claim result.count_ones() == desks.count(desk => ids.has(desk.id))

  var set: DeskSet = 0
  for position, desk in desks {
    invariant holds_just(set, desks[..position], ids)
    invariant set.count_ones() == desks[..position].count(it => ids.has(it.id))

    proof adding_a_desk(set, position)
    if ids.has(desk.id) { set |= only_desk(position) }
  }

  set
}

// They're in the layout's order.
pub fn ids_in(desks: [Desk], set: DeskSet) -> List<Int> {
  require desks.size <= max_desks
  claim if fit(desks) {
    stands_for(set, desks, result) and result.size == desks.count(desk => result.has(desk.id))
  }

  var ids = List<Int>()
  for position, desk in desks {
    invariant every id in ids {
      any at in 0..position { desks[at].id == id and has_desk(set, at) }
    }

    invariant every at in 0..position { not has_desk(set, at) or ids.has(desks[at].id) }

    if has_desk(set, position) { ids.push(desk.id) }
  }

  ids
}

// ## What's proved

pub spec fn fit(desks: [Desk]) -> Bool { desks.size <= 26 and desks.all_distinct(desk => desk.id) }

pub spec fn stands_for(set: DeskSet, desks: [Desk], ids: [Int]) -> Bool {
  every at, desk in desks { has_desk(set, at) == ids.has(desk.id) }
}

// It has no bits for desks that aren't there, either.
spec fn holds_just(set: DeskSet, desks: [Desk], ids: [Int]) -> Bool {
  set >> 26 == 0 and every at in 0..26 {
    has_desk(set, at) == (at < desks.size and ids.has(desks[at].id))
  }
}

proof fn adding_a_desk(set: DeskSet, position: Int) {
  require 0 <= position < 26 and set >> 26 == 0

  spec larger = set | only_desk(position)
  claim larger >> 26 == 0
  claim every at in 0..26 {
    has_desk(larger, at) == (at == position or has_desk(set, at))
  }

  claim has_desk(set, position) or larger.count_ones() == set.count_ones() + 1
}

proof fn sets_go_by_their_desks(one: DeskSet, other: DeskSet) {
  require other >> 26 == 0
  claim (one & other == 0) == every at in 0..26 { not (has_desk(one, at) and has_desk(other, at)) }
  claim (one & other == other) == every at in 0..26 { has_desk(one, at) or not has_desk(other, at) }
}

pub proof fn sets_compare_as_ids_do(desks: [Desk], set: DeskSet, ids: [Int], others: [Int]) {
  require fit(desks) and stands_for(set, desks, ids)

  spec other = set_of(desks, others)
  claim (other & set != 0) == any desk in desks { ids.has(desk.id) and others.has(desk.id) }
  claim (set & other == other)
    == every desk in desks { ids.has(desk.id) or not others.has(desk.id) }

  sets_go_by_their_desks(set, other)
}

pub proof fn a_part_is_smaller(part: DeskSet, whole: DeskSet) {
  claim if whole & part == part and whole != part { whole.count_ones() > part.count_ones() }
}
