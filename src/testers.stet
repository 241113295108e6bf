// Who has tried each desk. A lead is told of everyone, and a controller just of themselves.
import unicode
import server/backend { User }
import ./access
import ./account
import ./state { State }

// Someone who has reported from a desk, and on how many points.
pub data Tester { id: Text, name: Text, points: Int }

// `has_others` is whether someone who isn't named has tried it too. The grid's counts already tell
// a controller that, but not how many people those are.
pub data DeskTesters { desk_id: Int, named: List<Tester>, has_others: Bool }

// This has each desk of the current revision, in the layout's order.
export query by_desk(user: User, db: State) -> List<DeskTesters> {
  revision = db.current_number()
  db.layout(revision).desks.map(desk => of_desk(user, db, revision, desk.id))
}

fn of_desk(user: User, db: State, revision: Int, desk_id: Int) -> DeskTesters {
  var named = List<Tester>(), has_others = false
  for id, points in db.points_by_author(revision, desk_id) {
    if access.may_know_of_reports_by(user, id) {
      named.push(Tester { id, name: account.name_of(db, id), points })
    } else {
      has_others = true
    }
  }

  named.sort_by(tester => (-tester.points, name_order(tester.name)))
  DeskTesters { desk_id, named, has_others }
}

// An accent is split from its letter, or Émile would come after Zoe.
fn name_order(name: Str) -> Text { unicode.nfd(unicode.name_key(name)) }
