// A layout is the desks in the mock-up, and the airfield points that must be watched from them.
import json { Json }

// A desk is marked by a letter, and a point by a number of up to two digits.
pub const max_desks = 26
pub const max_points = 99

// A form shows the message that follows each `where`. src/naming.stet has the rule on names.
pub type Name = Text
  where not it.is_blank() and it.char_count() <= 60, "Enter a name of up to 60 characters."

// Degrees clockwise from north, seen from the middle of the cab. Controllers call north 360.
pub type Bearing = Int where 0 <= it <= 360, "Enter a bearing from 0 to 360."
pub type Meters = Int where 1 <= it <= 20_000, "Enter a distance from 1 to 20,000 meters."

pub table DeskRow | label: Str {
  window          | "At the window"
  back            | "In the back row"
}

pub data DeskDetails { name: Name, bearing: Bearing, row: DeskRow = :window }
pub data PointDetails { name: Name, bearing: Bearing, distance: Meters }

// A desk or a point keeps its id from one revision to the next.
pub data Desk { key id: Int, details: DeskDetails }
pub data Point { key id: Int, details: PointDetails }

pub data Layout { desks: List<Desk> = [], points: List<Point> = [] }

// Whoever may see a layout may see all of it, so it's sent as it's saved.
pub Layout is Json

pub fn Layout.has_desk(self, id: Int) -> Bool { @desks.any(desk => desk.id == id) }
pub fn Layout.has_point(self, id: Int) -> Bool { @points.any(point => point.id == id) }
