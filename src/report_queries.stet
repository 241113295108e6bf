// Finds the saved reports by their keys, without looking inside them. Each query is proved to agree
// with a search of the whole table.
import server/private_rows { Private }
import ../share/coverage { Sightline }
import ./report_specs { is_about, is_from, narrowing_keeps_the_count, points_reported }
import ./state { Report, State }

pub fn reports_about(db: State, line: Sightline) -> List<Private<Report>> {
  spec wanted = db.reports.entries().filter(row => is_about(row.0, line))
  claim identical(result, wanted.map(row => row.1))

  rows = db.reports.all().under((line.revision, line.desk_id, line.point_id)).to_list()

  // The walk and `wanted` have the same rows, both in the order of their keys.
  prove every row in rows {
    any other in db.reports.entries() { other.0 == row.0 }
  }

  prove every row in rows {
    any other in db.reports.entries() { identical(row, other) }
  }

  prove every row in wanted {
    any other in rows { other.0 == row.0 }
  }

  prove every row in wanted {
    any other in rows { identical(row, other) }
  }

  proof same_members_sorted(rows, wanted, (a, b) => a.0 < b.0)
  rows.map(row => row.1)
}

// How many points each person has reported from this desk, by their id.
pub fn points_by_author(db: State, revision: Int, desk_id: Int) -> Map<Text, Int> {
  claim every id, points in result {
    points > 0 and points == points_reported(db, revision, desk_id, id)
  }

  claim every id: Text {
    result.has(id) or points_reported(db, revision, desk_id, id) == 0
  }

  keys = db.reports.all().under((revision, desk_id)).keys()
  spec wanted =
    db.reports.entries().map(row => row.0).filter(key => is_from(key, revision, desk_id))
  proof same_members_sorted(keys, wanted, (a, b) => a < b)
  var counts = Map<Text, Int>()
  for at, key in keys {
    invariant every _, points in counts { points > 0 }
    invariant every id: Text {
      (counts.get(id) else 0) == keys[..at].count(it => it.3 == id)
    }

    counts.get_or_insert(key.3, 0) += 1
  }

  prove every id: Text {
    keys.count(it => it.3 == id) == points_reported(db, revision, desk_id, id)
  } by {
    narrowing_keeps_the_count(db.reports.entries(), revision, desk_id, id)
  }

  counts
}
