// The plan for a quiet night. The page applies a change too, so that it shows before it's saved.
import json { Json }
import ./coverage { Standard }

// `staffed` has the ids of the desks that are ticked.
pub data Night { staffed: List<Int> = [], standard: Standard = :may_stand }

// Everyone may see all of it, so it's sent as it's saved.
pub Night is Json

pub type Change = tick(Int) | untick(Int) | staff_pair(Int, Int) | count(Standard)

pub fn Night.apply(edit self, change: Change) {
  // A change touches only the desks that it names, unless it staffs a pair.
  claim every id: Int {
    @staffed.has(id) == match change {
      :tick(ticked) => id == ticked or (old @staffed).has(id)
      :untick(unticked) => id != unticked and (old @staffed).has(id)
      :staff_pair(first, second) => id == first or id == second
      :count(_) => (old @staffed).has(id)
    }
  }

  claim @standard == if change is :count(standard) { standard } else { old @standard }

  match change {
    :tick(desk_id) => if not @staffed.has(desk_id) { @staffed.push(desk_id) }
    :untick(desk_id) => @staffed.retain(id => id != desk_id)
    :staff_pair(first_id, second_id) => @staffed = [first_id, second_id]
    :count(standard) => @standard = standard
  }
}
