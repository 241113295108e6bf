// The cab and the airfield from above, drawn like a radar scope.
import extra/zoomable { Zoomable }
import ../../share/coverage { Sight }
import ../../share/layout { Desk, Layout, Point }
import ./markers { desk_letter }
import ./plan_geometry {
  cab_radius, desk_spot, edge_radius, point_spot, radius_at, range_for, spot,
}

// How a point is colored.
pub type Tone = plain | clear | standing | missing | blind

// A line from a desk to a point that can be seen from it.
pub data Ray { desk: Desk, point: Point, sight: Sight }

// `lit` has the ids of the desks that stand out. `tones` is in the order of the layout's points.
pub view AirfieldPlan(
  layout: Layout,
  lit: [Int],
  tones: [Tone] = [],
  rays: [Ray] = [],
  children: view(),
) {
  live range = range_for(layout.points)
  live point_tones = List.filled_by(layout.points.size, position => tones.get(position) else :plain)

  <figure class="dark">
    <Zoomable label="Plan of the airfield">
      <svg viewBox="-310 -310 620 620" role="img" aria-label="The desks and points, from above">
        <Scope range={@range}/>
        for ray in rays key (ray.desk.id, ray.point.id) {
          (start, end) = (desk_spot(ray.desk.details), point_spot(ray.point.details, @range))
          <line
            class="ray"
            class.dashed={ray.sight == :standing}
            x1={start.x}
            y1={start.y}
            x2={end.x}
            y2={end.y}
          />
        }
        for position in drawing_order(layout.desks.map(desk => Int(lit.has(desk.id)))) {
          desk = layout.desks[position]
          at = desk_spot(desk.details)
          <g class="plan-desk" class.lit={lit.has(desk.id)}>
            <rect x={at.x - 13.0} y={at.y - 13.0} width="26" height="26" rx="6">
              <title>{desk.details.name}</title>
            </rect>
            <text x={at.x} y={at.y}>{desk_letter(position)}</text>
          </g>
        }
        for position in drawing_order(@point_tones.map(tone => Int(tone))) {
          point = layout.points[position]
          at = point_spot(point.details, @range)
          <g class="plan-point" data-tone={@point_tones[position].name}>
            <circle cx={at.x} cy={at.y} r="14"><title>{point.details.name}</title></circle>
            <text x={at.x} y={at.y}>"{position + 1}"</text>
          </g>
        }
      </svg>
    </Zoomable>
    <figcaption>children()</figcaption>
  </figure>
}

// Returns the markers' positions, with the most important last, so that a close neighbor can't
// cover up a desk that stands out or a point that's out of view.
fn drawing_order(importance: [Int]) -> List<Int> {
  List
    .filled_by(importance.size, position => Int(position))
    .sorted_by(position => importance[position])
}

// One entry in a plan's caption.
pub view Legend(tone: Tone, label: Str) {
  <span class="legend" data-tone={tone.name}>{label}</span>
}

// The range rings, the compass and the cab.
view Scope(range: Int) {
  <g class="scope">
    for meters in [range, range / 2, range / 10] {
      radius = radius_at(meters, range)
      <circle r={radius}/>
      <text class="range" y={10.0 - radius}>"{meters.with_commas()} m"</text>
    }
    for step in 1..=36 {
      bearing = step * 10
      (inner, outer) = (spot(bearing, edge_radius), spot(bearing, edge_radius + 7.0))
      <line x1={inner.x} y1={inner.y} x2={outer.x} y2={outer.y}/>
      if bearing % 30 == 0 {
        label = spot(bearing, edge_radius + 24.0)
        <text x={label.x} y={label.y}>{bearing.zero_pad(3)}</text>
      }
    }
    <circle class="cab" r={cab_radius}/>
  </g>
}
