// Where a lead ticks the desks that are staffed on a quiet night, and everyone sees what's lost.
import ../../share/coverage { Grid }
import ../../share/night { Change, Night }
import ../../src/account
import ../../src/nights
import ../../src/revisions { Survey }
import ./blind_spots { BlindSpots, Verdict, Warnings }
import ./fewest_desks { FewestDesks }
import ./frame { Shell }
import ./markers { DeskMarker, PointMarker }
import ./notices { NothingPublished, ReplacedNotice }
import ./pair_ranking { PairRanking }
import ./plans { NightPlan }

view NightScreen(revision: Int? = none) at "/night" in Shell {
  live survey = await Server.revisions.survey(revision)
  live me = await Server.account.me()

  <title>"Quiet night"</title>
  if @survey is some(survey) {
    <QuietNight survey={survey} may_change={@me.is_lead and survey.heading.is_current}/>
  } else {
    <NothingPublished/>
  }
}

view QuietNight(survey: Survey, may_change: Bool) {
  live number = survey.heading.number
  live unsaved = Server.nights.update.pending.filter(call => call.args.revision == @number)
  live night = after_changes(survey.night, @unsaved.map(call => call.args.change))

  <hgroup>
    <h1>"A quiet night in revision {@number}"</h1>
    <p>
      if may_change {
        "Tick the desks that stay staffed. Everyone sees your choice. "
        <a href="#marks">"Mark critical points and required desks"</a>
      } else {
        "The design lead chooses which desks stay staffed."
      }
    </p>
  </hgroup>
  if not survey.heading.is_current { <ReplacedNotice number={@number} current_href="/night"/> }
  <Controls
    grid={survey.grid}
    night={@night}
    may_change={may_change}
    on.pick={Server.nights.update(@number, value)}
  />
  <div class="beside-plan">
    <div class="stack">
      <Warnings grid={survey.grid} night={@night}/>
      <Verdict grid={survey.grid} night={@night}/>
      <FewestDesks
        key={@number}
        grid={survey.grid}
        night={@night}
        may_change={may_change}
        on.pick={Server.nights.update(@number, value)}
      />
      <PairRanking
        grid={survey.grid}
        night={@night}
        may_change={may_change}
        on.pick={Server.nights.update(@number, value)}
      />
      <BlindSpots grid={survey.grid} night={@night}/>
    </div>
    <NightPlan grid={survey.grid} night={@night}/>
  </div>
  <Marks
    grid={survey.grid}
    night={@night}
    may_change={may_change}
    on.pick={Server.nights.update(@number, value)}
  />
}

fn after_changes(take night: Night, changes: [Change]) -> Night {
  for change in changes { night.apply(change) }
  night
}

view Controls(grid: Grid, night: Night, may_change: Bool, on.pick: Change) {
  <fieldset aria-label="Staffing" disabled={not may_change}>
    <div class="ticks">
      for position, desk in grid.desks {
        <Checkbox
          class="tick"
          spoken_as="Staff {desk.details.name}"
          is_checked={night.staffed.has(desk.id)}
          on.switch={on.pick(if value { :tick(desk.id) } else { :untick(desk.id) })}
        >
          <DeskMarker position={position}/>
          <span>
            {desk.details.name}
            if night.required.has(desk.id) { <small class="muted">"Required"</small> }
          </span>
        </Checkbox>
      }
    </div>
    <label>
      <input
        type="checkbox"
        role="switch"
        checked={night.standard == :seated_only}
        on.change={on.pick(:count(if checked { :seated_only } else { :may_stand }))}
      />
      "Count seated views only"
    </label>
  </fieldset>
}

// There may be 99 points to list, so this comes after the night's findings.
view Marks(grid: Grid, night: Night, may_change: Bool, on.pick: Change) {
  <section id="marks">
    <fieldset aria-label="Required desks" disabled={not may_change}>
      <hgroup>
        <h2>"Required desks"</h2>
        <p>"Each suggestion includes these. Requiring a desk doesn't tick it."</p>
      </hgroup>
      <div class="ticks">
        for position, desk in grid.desks {
          <Checkbox
            class="mark"
            spoken_as="Required: {desk.details.name}"
            is_checked={night.required.has(desk.id)}
            on.switch={on.pick(
              if value { :mark_required(desk.id) } else { :clear_required(desk.id) }
            )}
          >
            <DeskMarker position={position}/><span>{desk.details.name}</span>
          </Checkbox>
        }
      </div>
    </fieldset>
    <fieldset aria-label="Critical points" disabled={not may_change}>
      <hgroup>
        <h2>"Critical points"</h2>
        <p>"Only a seated view covers these on the night."</p>
      </hgroup>
      <div class="ticks">
        for position, point in grid.layout().points {
          <Checkbox
            class="mark"
            spoken_as="Critical: {point.details.name}"
            is_checked={night.critical.has(point.id)}
            on.switch={on.pick(
              if value { :mark_critical(point.id) } else { :clear_critical(point.id) }
            )}
          >
            <PointMarker position={position}/><span>{point.details.name}</span>
          </Checkbox>
        }
      </div>
    </fieldset>
  </section>
}

// A tick or a mark. `spoken_as` tells a screen reader which, since a desk has one of each.
view Checkbox(spoken_as: Str, is_checked: Bool, children: view(), on.switch: Bool, ...label) {
  <label ...>
    children()
    <input
      type="checkbox"
      aria-label={spoken_as}
      checked={is_checked}
      on.change={on.switch(checked)}
    />
  </label>
}
