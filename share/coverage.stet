// What the controllers' reports add up to.
import ./layout { Desk, Layout, Point }

// What someone can see of a point from a desk.
pub table Sight | label: Str {
  seated        | "Seated"
  standing      | "Standing only"
  hidden        | "Hidden"
}

// The view of one point from one desk, in one revision.
pub data Sightline { revision: Int, desk_id: Int, point_id: Int }

// The poorest view that counts as coverage.
pub type Standard = may_stand | seated_only

// How many people reported each view of one sightline.
pub data Tally { seated: Size = 0, standing: Size = 0, hidden: Size = 0 }

pub fn Tally.new(sights: [Sight]) -> Tally {
  Tally {
    seated: sights.count(sight => sight == :seated),
    standing: sights.count(sight => sight == :standing),
    hidden: sights.count(sight => sight == :hidden),
  }
}

pub fn Tally.total(self) -> Int { Int(@seated) + @standing + @hidden }

pub fn Tally.count(self, sight: Sight) -> Size {
  match sight {
    :seated => @seated
    :standing => @standing
    :hidden => @hidden
  }
}

// Returns none if the sightline is untested.
pub fn Tally.worst(self) -> Sight? {
  claim (result == :hidden) == (@hidden > 0)
  claim (result == :standing) == (@standing > 0 and @hidden == 0)
  claim (result == :seated) == (@seated > 0 and @standing + @hidden == 0)

  if @hidden > 0 { return :hidden }
  if @standing > 0 { return :standing }
  if @seated > 0 { return :seated }
  none
}

pub fn Tally.is_disputed(self) -> Bool {
  claim result == ([@seated, @standing, @hidden].count(reports => reports > 0) > 1)

  @worst() is some(worst) and @count(worst) < @total()
}

pub fn Tally.meets(self, standard: Standard) -> Bool {
  @worst() == :seated or (@worst() == :standing and standard == :may_stand)
}

pub proof fn the_worst_view_decides(sights: [Sight]) {
  spec worst = Tally(sights).worst()
  claim (worst is none) == sights.is_empty()
  claim (worst == :hidden) == sights.has(:hidden)
  claim (worst == :standing) == (sights.has(:standing) and not sights.has(:hidden))
  claim (worst == :seated) == (not sights.is_empty() and every sight in sights { sight == :seated })
}

// The harm to rule out is relying on a view that nobody has had, or that someone couldn't get.
pub proof fn coverage_is_never_assumed(sights: [Sight], standard: Standard) {
  spec suits_everyone = every sight in sights {
    sight != :hidden and (sight != :standing or standard != :seated_only)
  }

  claim Tally(sights).meets(standard) == (not sights.is_empty() and suits_everyone)
}

// ## The grid

pub data Cell { key desk_id: Int, tally: Tally }

// A point, with a cell for each desk.
pub data Row { point: Point, cells: List<Cell> }
pub data Grid { desks: List<Desk>, rows: List<Row> }

pub fn Grid.layout(self) -> Layout {
  Layout { desks: @desks, points: @rows.map(row => row.point) }
}

pub fn Row.tally_from(self, desk_id: Int) -> Tally {
  claim if @cells.all_distinct(cell => cell.desk_id) {
    every cell in @cells { cell.desk_id != desk_id or result == cell.tally }
  }

  @cells.first_where(cell => cell.desk_id == desk_id)?.tally else Tally {}
}

pub fn Grid.tally(self, line: Sightline) -> Tally {
  row = @rows.first_where(it => it.point.id == line.point_id) else return Tally {}
  row.tally_from(line.desk_id)
}

// Whether the point is covered when every desk is staffed.
pub fn Row.is_covered(self, standard: Standard) -> Bool {
  @cells.any(cell => cell.tally.meets(standard))
}

// The first three count points, with every desk staffed. The rest count sightlines.
pub data Figures {
  points: Int,
  covered: Int,
  covered_seated: Int,
  sightlines: Int,
  tested: Int,
  disputed: Int,
}

pub fn Grid.figures(self) -> Figures {
  tallies = @rows.flat_map(row => row.cells.map(cell => cell.tally))
  Figures {
    points: @rows.size,
    covered: @rows.count(row => row.is_covered(:may_stand)),
    covered_seated: @rows.count(row => row.is_covered(:seated_only)),
    sightlines: tallies.size,
    tested: tallies.count(tally => tally.total() > 0),
    disputed: tallies.count(tally => tally.is_disputed()),
  }
}
