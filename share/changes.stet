// How one layout differs from another, in words.
import ./layout { DeskDetails, Layout, PointDetails }

// A desk or a point. `place` is its bearing, and its row or its distance.
data Item { id: Int, name: Text, place: (Int, Int) }

pub fn changes_between(before: Layout, after: Layout) -> List<Text> {
  compare("desk", desks_of(before), desks_of(after))
    + compare("point", points_of(before), points_of(after))
}

fn desks_of(layout: Layout) -> List<Item> {
  layout.desks.map(desk => {
    DeskDetails { name, bearing, row } = desk.details
    Item { id: desk.id, name, place: (bearing, Int(row)) }
  })
}

fn points_of(layout: Layout) -> List<Item> {
  layout.points.map(point => {
    PointDetails { name, bearing, distance } = point.details
    Item { id: point.id, name, place: (bearing, distance) }
  })
}

fn compare(noun: Str, before: [Item], after: [Item]) -> List<Text> {
  var changes = List<Text>()
  for item in after {
    if before.first_where(it => it.id == item.id) is some(earlier) {
      if earlier.name != item.name { changes.push("Renamed {noun} {earlier.name} to {item.name}") }
      if earlier.place != item.place { changes.push("Moved {noun} {item.name}") }
    } else {
      changes.push("Added {noun} {item.name}")
    }
  }

  kept = shared_ids(before, after)
  for item in before {
    if not kept.has(item.id) { changes.push("Removed {noun} {item.name}") }
  }

  if kept != shared_ids(after, before) { changes.push("Reordered the {noun}s") }
  changes
}

// Returns the ids that both lists have, in the order of the first.
fn shared_ids(items: [Item], others: [Item]) -> List<Int> {
  items.map(item => item.id).filter(id => others.any(other => other.id == id))
}
