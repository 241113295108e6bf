// Changing the quiet night. A call has just one change, so two leads' ticks don't undo each other.
import calls
import server/backend { Staff }
import ../share/night { Change }
import ./access
import ./state { State }

export mutation update(_: Staff, edit db: State, revision: Int, change: Change) {
  claim if succeeds {
    revision == (old db).revisions.size()
      and db.saved_night(revision).follows_from((old db).saved_night(revision), change)
  }

  // Refusing every change would keep that claim, so this says just when one is taken.
  claim if revision == (old db).revisions.size()
      and (old db).revisions.row(revision) is some(current)
      and (old db).saved_night(revision).staffed.all(id => current.layout.has_desk(id)) {
    succeeds == match change {
      :tick(id) => current.layout.has_desk(id)
      :staff_pair(one, other) => {
        one != other and current.layout.has_desk(one) and current.layout.has_desk(other)
      }
      :untick(_) | :count(_) => true
    }
  }

  layout = access.open_revision(db, revision).layout
  if change is :staff_pair(first_id, second_id) and first_id == second_id {
    fail calls.invalid("A pair needs two different desks.")
  }

  var plan = db.night(revision)
  plan.apply(change)
  if not plan.staffed.all(id => layout.has_desk(id)) {
    fail calls.not_found("That desk isn't in revision {revision}.")
  }

  db.nights.put(revision, plan)
}
