// Changing the quiet night. A call has just one change, so two leads don't undo each other's.
import calls
import server/backend { Staff }
import ../share/night { Change }
import ./access
import ./state { State }

export mutation update(_: Staff, edit db: State, revision: Int, change: Change) {
  claim if succeeds {
    revision == (old db).revisions.size()
      and db.saved_night(revision).follows_from((old db).saved_night(revision), change)
  }

  // Refusing every change would keep that claim, so this says just when one is taken.
  claim if revision == (old db).revisions.size()
      and (old db).revisions.row(revision) is some(current)
      and (old db).saved_night(revision).staffed.all(id => current.layout.has_desk(id))
      and (old db).saved_night(revision).required.all(id => current.layout.has_desk(id))
      and (old db).saved_night(revision).critical.all(id => current.layout.has_point(id)) {
    succeeds == match change {
      :tick(id) | :mark_required(id) => current.layout.has_desk(id)
      :mark_critical(id) => current.layout.has_point(id)
      :staff_pair(one, other) => {
        one != other and current.layout.has_desk(one) and current.layout.has_desk(other)
      }
      :staff_only(ids) => ids.all(id => current.layout.has_desk(id))
      :untick(_) | :count(_) | :clear_critical(_) | :clear_required(_) => true
    }
  }

  layout = access.open_revision(db, revision).layout
  if change is :staff_pair(first_id, second_id) and first_id == second_id {
    fail calls.invalid("A pair needs two different desks.")
  }

  var night = db.night(revision)
  night.apply(change)
  prove night.lists_each_mark_once()
  if not (night.staffed + night.required).all(id => layout.has_desk(id)) {
    fail calls.not_found("That desk isn't in revision {revision}.")
  }

  if not night.critical.all(id => layout.has_point(id)) {
    fail calls.not_found("That point isn't in revision {revision}.")
  }

  prove night.staffed.all_distinct(id => id)
  db.nights.put(revision, night)
}
