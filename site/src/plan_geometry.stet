// Where things go on the plan of the airfield. The cab is at the origin, and north is up.
import ../../share/layout { DeskDetails, Point, PointDetails }

pub const cab_radius = 80.0
pub const edge_radius = 270.0
const nearest_radius = 96.0  // This keeps a point's marker clear of the cab.

pub data Spot { x: F64, y: F64 }

pub fn Spot.moved_by(self, move: Spot) -> Spot { Spot { x: @x + move.x, y: @y + move.y } }

pub fn spot(bearing: Int, radius: F64) -> Spot {
  angle = F64(bearing).to_radians()
  Spot { x: radius * angle.sin(), y: -radius * angle.cos() }
}

pub fn desk_spot(desk: DeskDetails) -> Spot {
  spot(desk.bearing, if desk.row == :window { 58.0 } else { 24.0 })
}

pub fn point_spot(point: PointDetails, range: Int) -> Spot {
  spot(point.bearing, radius_at(point.distance, range))
}

// Returns the distance at the plan's edge, which is a round number of meters.
pub fn range_for(points: [Point]) -> Int {
  farthest = points.map(point => Int(point.details.distance)).max() else 0
  [500, 1_000, 2_000, 3_000, 5_000, 10_000].first_where(range => range >= farthest) else 20_000
}

// The square root gives room to the stands and taxiways, which crowd around the tower.
pub fn radius_at(meters: Int, range: Int) -> F64 {
  nearest_radius + (edge_radius - nearest_radius) * (F64(meters) / F64(range)).sqrt()
}
