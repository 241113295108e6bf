// Changing the quiet night. A call has just one change, so two leads' ticks don't undo each other.
import calls
import server/backend { Staff }
import ../share/night { Change }
import ./access
import ./state { State }

export mutation update(_: Staff, edit db: State, revision: Int, change: Change) {
  layout = access.open_revision(db, revision).layout
  if change is :staff_pair(first_id, second_id) and first_id == second_id {
    fail calls.invalid("A pair needs two different desks.")
  }

  var plan = db.night(revision)
  plan.apply(change)
  if not plan.staffed.all(id => layout.has_desk(id)) {
    fail calls.not_found("That desk isn't in revision {revision}.")
  }

  db.nights.put(revision, plan)
}
