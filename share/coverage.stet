// What the controllers' reports add up to.

// What someone can see of a point from a desk.
pub table Sight | label: Str {
  seated        | "Seated"
  standing      | "Standing only"
  hidden        | "Hidden"
}

// The view of one point from one desk, in one revision.
pub data Sightline { revision: Int, desk_id: Int, point_id: Int }
