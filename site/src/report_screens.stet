// Where a controller chooses a desk, and says what they can see from it.
import icons { Icon }
import ../../share/coverage { Sightline }
import ../../src/reports { OwnReport }
import ../../src/revisions
import ../../src/testers { DeskTesters }
import ./frame { Shell }
import ./markers { DeskLabel, desk_place }
import ./notices { NothingPublished, ReplacedNotice }
import ./plans { DeskPlan }
import ./report_row { ReportRow }
import ./wording { Names }

view DeskChooser() at "/report" in Shell {
  live survey = await Server.revisions.survey(none)
  live mine = await Server.reports.mine(none)
  live tried = await Server.testers.by_desk()

  <title>"Try a desk"</title>
  if @survey is some(survey) {
    number = survey.heading.number
    <hgroup>
      <h1>"Which desk are you at?"</h1>
      <p>"Revision {number}. Sit as you would on shift, and look for each point in turn."</p>
    </hgroup>
    <ul class="desks">
      for position, desk in survey.grid.desks {
        <li>
          <a
            class="card"
            href="/report/{number}/{desk.id}"
            aria-label="Try {desk.details.name}"
            aria-describedby="tried-{desk.id}"
          >
            <DeskLabel position={position} desk={desk.details}/>
            <Progress mine={@mine} desk_id={desk.id} points={survey.grid.rows.size}/>
            if @tried.first_where(it => it.desk_id == desk.id) is some(found) {
              <small id="tried-{desk.id}" class="tried-by muted"><TriedBy desk={found}/></small>
            }
          </a>
        </li>
      }
    </ul>
    if @tried.any(it => it.has_others) {
      <p class="muted">"Only design leads see other people's names."</p>
    }
  } else {
    <NothingPublished/>
  }
}

view TriedBy(desk: DeskTesters) {
  live names =
    desk.named.map(tester => copy tester.name) + (if desk.has_others { ["others"] } else { [] })

  if @names.is_empty() {
    "Nobody has tried this desk yet"
  } else {
    "Tried by "<Names names={@names} counts={desk.named.map(tester => tester.points)}/>
  }
}

// The revision is in the address, so this screen never moves on to a new layout by itself. If it
// did, someone's next tap would report on a layout that they hadn't tried.
view DeskScreen(revision: Int, desk_id: Int) at "/report/{revision}/{desk_id}" in Shell {
  live survey = await Server.revisions.survey(revision)
  live mine = await Server.reports.mine(revision)

  <a class="back" href="/report"><Icon name={icons.arrow_left}/>"All desks"</a>
  if @survey is some(survey)
      and survey.grid.desks.first_where(it => it.id == desk_id) is some(desk) {
    <title>"From {desk.details.name}"</title>
    <header>
      <hgroup>
        <h1>"What can you see from {desk.details.name}?"</h1>
        <p>
          "Revision {revision}. {desk_place(desk.details)}. Each answer is saved as you tap it."
        </p>
      </hgroup>
      <Progress mine={@mine} desk_id={desk_id} points={survey.grid.rows.size}/>
    </header>
    <div class="beside-plan small-plan">
      <div class="stack">
        if not survey.heading.is_current {
          <div class="pinned"><ReplacedNotice number={revision} current_href="/report"/></div>
        }
        <ul class="points">
          for position, row in survey.grid.rows key row.point.id {
            line = Sightline { revision, desk_id, point_id: row.point.id }

            // allow(old-index): a published layout's points never move.
            <ReportRow
              line={line}
              position={position}
              point={row.point.details}
              saved={@mine.first_where(own => own.line == line)}
              is_open={survey.heading.is_current}
            />
          }
        </ul>
      </div>
      <DeskPlan layout={survey.grid.layout()} desk={desk} mine={@mine}/>
    </div>
    <p><a class="button primary" href="/report">"Choose another desk"</a></p>
  } else {
    <h1>"That desk isn't in revision {revision}."</h1>
  }
}

view Progress(mine: [OwnReport], desk_id: Int, points: Int) {
  live done = mine.count(own => own.line.desk_id == desk_id)

  <div class="progress">
    <progress value={@done} max={points} aria-hidden="true"></progress>
    <small class="muted">"You've reported {@done} of {points}"</small>
  </div>
}
