// Who has tried each desk. A lead is told of everyone, and a controller just of themselves.
import unicode
import server/backend { User }
import ./access
import ./account
import ./report_queries { points_by_author }
import ./report_specs { points_reported }
import ./state { State }

// Someone who has reported from a desk, and on how many points.
pub data Tester { id: Text, name: Text, points: Int }

// `has_others` is whether someone who isn't named has tried it too. The grid's counts already tell
// a controller that, but not how many people those are.
pub data DeskTesters { desk_id: Int, named: List<Tester>, has_others: Bool }

// Whether each person is named once, with their own name and count, and only if they've reported.
spec fn is_true_of(sent: DeskTesters, db: State, revision: Int) -> Bool {
  sent.named.all_distinct(tester => tester.id) and every tester in sent.named {
    tester.points > 0
      and tester.points == points_reported(db, revision, sent.desk_id, tester.id)
      and tester.name == (db.names.row(tester.id) else "")
  }
}

// Whether a lead is told of everyone, and a controller of themselves and whether there are others.
spec fn is_meant_for(sent: DeskTesters, user: User, db: State, revision: Int) -> Bool {
  (every tester in sent.named { access.is_lead(user) or tester.id == user.id })
    and (every id: Text {
      if points_reported(db, revision, sent.desk_id, id) > 0
          and (access.is_lead(user) or id == user.id) {
        any tester in sent.named { tester.id == id }
      }
    })
    and sent.has_others
      == (not access.is_lead(user) and any id: Text {
        id != user.id and points_reported(db, revision, sent.desk_id, id) > 0
      })
}

// This has each desk of the current revision, in the layout's order.
export query by_desk(user: User, db: State) -> List<DeskTesters> {
  spec current = db.revisions.size()
  claim if succeeds and db.revisions.row(current) is some(saved) {
    result.map(sent => sent.desk_id) == saved.layout.desks.map(desk => desk.id)
  }

  claim if succeeds {
    every sent in result {
      is_true_of(sent, db, current) and is_meant_for(sent, user, db, current)
    }
  }

  revision = db.current_number()
  db.layout(revision).desks.map(desk => of_desk(user, db, revision, desk.id))
}

fn of_desk(user: User, db: State, revision: Int, desk_id: Int) -> DeskTesters {
  claim result.desk_id == desk_id
  claim is_true_of(result, db, revision) and is_meant_for(result, user, db, revision)

  counts = points_by_author(db, revision, desk_id)
  named = counts.keys()
    .filter(id => access.may_know_of_reports_by(user, id))
    .map(id => Tester { id, name: account.name_of(db, id), points: counts[id] })
    .sorted_by(tester => (-tester.points, name_order(tester.name)))

  has_others = counts.any((id, _) => not access.may_know_of_reports_by(user, id))
  DeskTesters { desk_id, named, has_others }
}

// An accent is split from its letter, or Émile would come after Zoe.
fn name_order(name: Str) -> Text { unicode.nfd(unicode.name_key(name)) }
