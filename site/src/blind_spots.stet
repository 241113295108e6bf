// What the night's staffing leaves out of view, and why.
import icons { Icon }
import ../../share/coverage { Grid, Row, Tally }
import ../../share/night { Night }
import ../../share/staffing { Outcome, outcome }
import ./markers { PointMarker }
import ./wording { Names }

pub fn outcomes(grid: Grid, night: Night) -> List<Outcome> {
  criteria = night.criteria()
  grid.rows.map(row => outcome(row, night.staffed, criteria))
}

pub table outcome_label(kind: Outcome) -> Str {
  :seated        => "Seen seated"
  :standing      => "Standing only"
  :lost          => "Lost"
  :never_covered => "Never covered"
}

pub view Warnings(grid: Grid, night: Night) {
  live missed = grid.rows
    .filter(row => night.critical.has(row.point.id))
    .filter(row => outcome(row, night.staffed, night.criteria()) is :lost | :never_covered)
    .map(row => Text(row.point.details.name))
  live unstaffed = grid.desks
    .filter(desk => night.required.has(desk.id) and not night.staffed.has(desk.id))
    .map(desk => Text(desk.details.name))

  if not @missed.is_empty() {
    <div class="alert danger critical-points" role="status">
      <p>
        "{@missed.size.with_noun("critical point is", "critical points are")} out of view: "
        <Names names={@missed}/>"."
      </p>
    </div>
  } else if not night.critical.is_empty() {
    <p class="alert success critical-points" role="status">
      "All critical points are seen seated."
    </p>
  }
  if not @unstaffed.is_empty() {
    <div class="alert warning required-desks" role="status">
      <p>
        <Names names={@unstaffed}/>
        if @unstaffed.size == 1 {
          " is required and isn't staffed."
        } else {
          " are required and aren't staffed."
        }
      </p>
    </div>
  }
}

pub view Verdict(grid: Grid, night: Night) {
  live found = outcomes(grid, night)

  <dl class="stats verdict" aria-live="polite">
    for kind in Outcome.all {
      count = @found.count(it => it == kind)
      <div>
        <dt>{outcome_label(kind)}</dt>
        <dd class.danger={count > 0 and kind is :lost | :never_covered}>"{count}"</dd>
      </div>
    }
  </dl>
}

pub view BlindSpots(grid: Grid, night: Night) {
  if night.staffed.is_empty() {
    <p class="alert">"No desk is ticked yet, so nothing is being watched."</p>
  } else {
    if outcomes(grid, night).all(it => it is :seated | :standing) {
      <p class="alert success">"Every point stays in view."</p>
    }
    <PointGroup grid={grid} night={night} kind={:lost} title="Lost with this staffing"/>
  }
  <PointGroup
    grid={grid}
    night={night}
    kind={:never_covered}
    title="Not covered even with every desk staffed"
  />
  <PointGroup grid={grid} night={night} kind={:standing} title="Someone has to stand"/>
}

view PointGroup(grid: Grid, night: Night, kind: Outcome, title: Str) {
  live found = outcomes(grid, night)

  if @found.has(kind) {
    <div>
      <h2>{title}</h2>
      <ul data-outcome={kind.name}>
        for position, row in grid.rows key row.point.id {
          if @found[position] != kind { continue }
          <li>
            <PointMarker position={position}/>
            <div>
              <b>{row.point.details.name}</b>
              <small class="muted"><Advice grid={grid} row={row} night={night}/></small>
            </div>
            if night.critical.has(row.point.id) {
              <span class="badge critical"><Icon name={icons.diamond}/>"Critical"</span>
            }
          </li>
        }
      </ul>
    </div>
  }
}

// Says which desks would do better, and which might, if only someone tried them.
view Advice(grid: Grid, row: Row, night: Night) {
  untested_matters = outcome(row, night.staffed, night.criteria()) is :lost | :never_covered
  sentences = [
    naming_desks("Seen seated from", grid, row, tally => tally.worst() == :seated),
    naming_desks("Seen standing from", grid, row, tally => tally.worst() == :standing),
    naming_desks("Untested from", grid, row, tally => untested_matters and tally.worst() is none),
  ].filter_map(sentence => sentence)

  if sentences.is_empty() { "Hidden from every desk." }
  for at, sentence in sentences key at {
    if at > 0 { " " }
    "{sentence.opening} "<Names names={sentence.names} last_joint=", "/>"."
  }
}

data Sentence { opening: Text, names: List<Text> }

fn naming_desks(opening: Str, grid: Grid, row: Row, applies: fn(Tally) -> Bool) -> Sentence? {
  desks = grid.desks.filter(desk => applies(row.tally_from(desk.id)))
  if desks.is_empty() { return none }
  Sentence { opening, names: desks.map(desk => Text(desk.details.name)) }
}
