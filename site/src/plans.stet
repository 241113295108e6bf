// The two colorings of the airfield's plan: for a night's staffing, and for one person at one desk.
import ../../share/coverage { Grid, Sight }
import ../../share/layout { Desk, Layout }
import ../../share/night { Night }
import ../../share/staffing { Outcome }
import ../../src/reports { OwnReport }
import ./airfield_plan { AirfieldPlan, CriticalLegend, Legend, Ray, Tone }
import ./blind_spots { outcome_label, outcomes }

table outcome_tone(outcome: Outcome) -> Tone {
  :seated        => :seated
  :standing      => :standing
  :lost          => :lost
  :never_covered => :never_covered
}

fn night_rays(grid: Grid, night: Night) -> List<Ray> {
  criteria = night.criteria()
  grid.desks.filter(desk => night.staffed.has(desk.id)).flat_map(desk => {
    grid.rows.filter_map(row => {
      tally = row.tally_from(desk.id)
      if not tally.meets(criteria.standard_for(row.point.id)) { return none }
      Ray { desk, point: row.point, sight: try tally.worst() }
    })
  })
}

pub view NightPlan(grid: Grid, night: Night) {
  <AirfieldPlan
    layout={grid.layout()}
    lit={night.staffed}
    critical={night.critical}
    tones={outcomes(grid, night).map(outcome_tone)}
    rays={night_rays(grid, night)}
  >
    for kind in Outcome.all {
      <Legend tone={outcome_tone(kind)} label={outcome_label(kind)}/>
    }
    if not night.critical.is_empty() { <CriticalLegend/> }
  </AirfieldPlan>
}

table sight_tone(sight: Sight?) -> Tone {
  some(:seated)   => :seated
  some(:standing) => :standing
  some(:hidden)   => :hidden
  none            => :plain
}

fn own_sight(mine: [OwnReport], desk_id: Int, point_id: Int) -> Sight? {
  mine.first_where(own => own.line.desk_id == desk_id and own.line.point_id == point_id)?.sight
}

pub view DeskPlan(layout: Layout, desk: Desk, mine: [OwnReport]) {
  live tones = layout.points.map(point => sight_tone(own_sight(mine, desk.id, point.id)))
  live rays = layout.points
    .filter_map(point => Ray { desk, point, sight: try own_sight(mine, desk.id, point.id) })
    .filter(ray => ray.sight != :hidden)

  <AirfieldPlan layout={layout} lit={[desk.id]} tones={@tones} rays={@rays}>
    for sight in Sight.all { <Legend tone={sight_tone(sight)} label={sight.label}/> }
    <Legend tone={:plain} label="Still to do"/>
  </AirfieldPlan>
}
