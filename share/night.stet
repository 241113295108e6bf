// The plan for a quiet night. The page applies a change too, so that it shows before it's saved.
import json { Json }
import ./coverage { Standard }

// `staffed` has the ids of the desks that are ticked.
pub data Night { staffed: List<Int> = [], standard: Standard = :may_stand }

// Everyone may see all of it, so it's sent as it's saved.
pub Night is Json

pub type Change = tick(Int) | untick(Int) | staff_pair(Int, Int) | count(Standard)

// A change touches only the desks that it names, unless it staffs a pair.
pub spec fn Night.follows_from(self, was: Night, change: Change) -> Bool {
  @standard == (if change is :count(standard) { standard } else { was.standard })
    and every id: Int {
      @staffed.has(id) == match change {
        :tick(ticked) => id == ticked or was.staffed.has(id)
        :untick(unticked) => id != unticked and was.staffed.has(id)
        :staff_pair(first, second) => id == first or id == second
        :count(_) => was.staffed.has(id)
      }
    }
}

pub fn Night.apply(edit self, change: Change) {
  claim @follows_from(old self, change)

  match change {
    :tick(desk_id) => if not @staffed.has(desk_id) { @staffed.push(desk_id) }
    :untick(desk_id) => @staffed.retain(id => id != desk_id)
    :staff_pair(first_id, second_id) => @staffed = [first_id, second_id]
    :count(standard) => @standard = standard
  }
}
