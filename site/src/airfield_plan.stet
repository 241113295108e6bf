// The cab and the airfield from above, drawn like a radar scope.
import extra/zoomable { Zoomable }
import ../../share/coverage { Sight }
import ../../share/layout { Desk, Layout, Point }
import ./marker_placement { Placement, place }
import ./markers { desk_letter }
import ./plan_geometry {
  Spot, cab_radius, desk_spot, edge_radius, point_spot, radius_at, range_for, spot,
}

// How a point is colored: by a person's view of it, or by what becomes of it on the night. It's
// `plain` where there's nothing to say, as in the draft or before they've tried it.
pub type Tone = plain | seated | standing | hidden | lost | never_covered

// A line from a desk to a point that can be seen from it.
pub data Ray { desk: Desk, point: Point, sight: Sight }

// `lit` and `critical` have the ids of the desks and the points that stand out. `tones` is in the
// order of the layout's points.
pub view AirfieldPlan(
  layout: Layout,
  lit: [Int],
  critical: [Int] = [],
  tones: [Tone] = [],
  rays: [Ray] = [],
  children: view(),
) {
  live range = range_for(layout.points)
  live desk_homes = layout.desks.map(desk => desk_spot(desk.details))
  live point_homes = layout.points.map(point => point_spot(point.details, @range))
  live desks = place(:desk, @desk_homes)
  live points = place(:point, @point_homes)
  live spots = spots_by_id(layout, @desks, @points)

  <figure class="dark">
    <Zoomable label="Plan of the airfield">
      <svg viewBox="-310 -310 620 620" role="img" aria-label="The desks and points, from above">
        <Scope range={@range}/>
        for ray in rays key (ray.desk.id, ray.point.id) {
          (start, end) = (@spots[ray.desk.id], @spots[ray.point.id])
          <line
            class="ray"
            class.dashed={ray.sight == :standing}
            x1={start.x}
            y1={start.y}
            x2={end.x}
            y2={end.y}
          />
        }
        <Tethers placement={@desks}/>
        <Tethers placement={@points}/>
        for position, desk in layout.desks {
          (at, half) = (@desks.markers[position].at, 13.0 * @desks.scale)
          <g class="plan-desk" class.lit={lit.has(desk.id)} style.--scale={@desks.scale}>
            <rect
              x={at.x - half}
              y={at.y - half}
              width={2.0 * half}
              height={2.0 * half}
              rx={6.0 * @desks.scale}
            >
              <title>{desk.details.name}</title>
            </rect>
            <text x={at.x} y={at.y}>{desk_letter(position)}</text>
          </g>
        }
        for position, point in layout.points {
          (at, tone) = (@points.markers[position].at, tones.get(position) else :plain)
          is_critical = critical.has(point.id)
          <g
            class="plan-point"
            class.critical={is_critical}
            data-tone={tone.name}
            style.--scale={@points.scale}
          >
            <circle cx={at.x} cy={at.y} r={(if is_critical { 16.0 } else { 14.0 }) * @points.scale}>
              <title>{point.details.name}</title>
            </circle>
            if is_critical { <polygon points={diamond(at, 15.5 * @points.scale)}/> }
            <text x={at.x} y={at.y}>"{position + 1}"</text>
          </g>
        }
      </svg>
    </Zoomable>
    <figcaption>children()</figcaption>
  </figure>
}

// A critical point is this, on a white disc. That's no wider than a lost point's ring, so marking
// moves nothing.
fn diamond(at: Spot, reach: F64) -> Text {
  [0, 90, 180, 270]
    .map(bearing => at.moved_by(spot(bearing, reach)))
    .map(corner => Text("{corner.x},{corner.y}"))
    .join(" ")
}

// No desk has the same id as a point.
fn spots_by_id(layout: Layout, desks: Placement, points: Placement) -> Map<Int, Spot> {
  var spots = Map<Int, Spot>()
  for position, desk in layout.desks { spots[desk.id] = desks.markers[position].at }
  for position, point in layout.points { spots[point.id] = points.markers[position].at }
  spots
}

// Joins each marker that has moved to a dot at its true place.
view Tethers(placement: Placement) {
  for position, marker in placement.markers key position {
    (home, at) = (marker.home, marker.at)
    if at == home { continue }
    <line
      class="tether"
      x1={home.x}
      y1={home.y}
      x2={at.x}
      y2={at.y}
      style.--scale={placement.scale}
    />
    <circle class="true-place" cx={home.x} cy={home.y} r={2.0 * placement.scale}/>
  }
}

// One entry in a plan's caption.
pub view Legend(tone: Tone, label: Str) {
  <span class="legend" data-tone={tone.name}>{label}</span>
}

pub view CriticalLegend() {
  <span class="legend critical" data-tone="plain">
    <svg viewBox="-17 -17 34 34" aria-hidden="true">
      <circle r="17"/><polygon points={diamond(Spot { x: 0.0, y: 0.0 }, 15.5)}/>
    </svg>
    "Critical"
  </span>
}

// The range rings, the compass and the cab.
view Scope(range: Int) {
  <g class="scope">
    for meters in [range, range / 2, range / 10] {
      radius = radius_at(meters, range)
      <circle r={radius}/>
      <text class="range" y={10.0 - radius}>"{meters.with_commas()} m"</text>
    }
    for step in 1..=36 {
      bearing = step * 10
      (inner, outer) = (spot(bearing, edge_radius), spot(bearing, edge_radius + 7.0))
      <line x1={inner.x} y1={inner.y} x2={outer.x} y2={outer.y}/>
      if bearing % 30 == 0 {
        label = spot(bearing, edge_radius + 24.0)
        <text x={label.x} y={label.y}>{bearing.zero_pad(3)}</text>
      }
    }
    <circle class="cab" r={cab_radius}/>
  </g>
}
