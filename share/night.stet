// What the leads have chosen for a quiet night. The page applies a change too, so that it shows
// before it's saved.
import json { Json }
import ./coverage { Standard }

pub data Night {
  staffed: List<Int> = [],  // The ids of the desks that are ticked.
  standard: Standard = :may_stand,
  critical: List<Int> = [],  // The ids of the points that must be seen seated.
  required: List<Int> = [],  // The ids of the desks that each suggestion has to include.
}

// Everyone may see all of it, so it's sent as it's saved.
pub Night is Json

// What counts as coverage on the night. By default nothing is critical, and standing counts.
pub data Criteria { standard: Standard = :may_stand, critical: List<Int> = [] }

pub fn Night.criteria(self) -> Criteria { Criteria { standard: @standard, critical: @critical } }

pub fn Criteria.standard_for(self, point_id: Int) -> Standard {
  claim (result == :seated_only) == (@standard == :seated_only or @critical.has(point_id))

  if @critical.has(point_id) { :seated_only } else { @standard }
}

pub type Change =
  | tick(Int)
  | untick(Int)
  | staff_pair(Int, Int)
  | staff_only(List<Int>)
  | count(Standard)
  | mark_critical(Int)
  | clear_critical(Int)
  | mark_required(Int)
  | clear_required(Int)

// A change touches only the tick or the mark that it names, unless it staffs a pair or a set.
pub spec fn Night.follows_from(self, was: Night, change: Change) -> Bool {
  @standard == (if change is :count(standard) { standard } else { was.standard })
    and every id: Int {
      @staffed.has(id) == match change {
        :tick(ticked) => id == ticked or was.staffed.has(id)
        :untick(unticked) => id != unticked and was.staffed.has(id)
        :staff_pair(first, second) => id == first or id == second
        :staff_only(ids) => ids.has(id)
        else => was.staffed.has(id)
      }
    }
    and every id: Int {
      @critical.has(id) == match change {
        :mark_critical(marked) => id == marked or was.critical.has(id)
        :clear_critical(cleared) => id != cleared and was.critical.has(id)
        else => was.critical.has(id)
      }
    }
    and every id: Int {
      @required.has(id) == match change {
        :mark_required(marked) => id == marked or was.required.has(id)
        :clear_required(cleared) => id != cleared and was.required.has(id)
        else => was.required.has(id)
      }
    }
}

pub spec fn Night.lists_each_mark_once(self) -> Bool {
  @critical.all_distinct(id => id) and @required.all_distinct(id => id)
}

pub fn Night.apply(edit self, change: Change) {
  claim @follows_from(old self, change)
  claim if (old self).lists_each_mark_once() { @lists_each_mark_once() }

  match change {
    :tick(desk_id) => if not @staffed.has(desk_id) { @staffed.push(desk_id) }
    :untick(desk_id) => @staffed.retain(id => id != desk_id)
    :staff_pair(first_id, second_id) => @staffed = [first_id, second_id]
    :staff_only(desk_ids) => @staffed = Set.of(desk_ids).into_list()
    :count(standard) => @standard = standard
    :mark_critical(point_id) => if not @critical.has(point_id) { @critical.push(point_id) }
    :clear_critical(point_id) => @critical.retain(id => id != point_id)
    :mark_required(desk_id) => if not @required.has(desk_id) { @required.push(desk_id) }
    :clear_required(desk_id) => @required.retain(id => id != desk_id)
  }
}
