// The first screen: what every desk can see, in the current revision or an earlier one.
import icons { Icon }
import ../../share/coverage { Figures, Sight }
import ../../src/revisions
import ./coverage_grid { CoverageGrid }
import ./frame { Shell }
import ./grid_sheet { download_grid }
import ./notes_table { NotesTable }
import ./notices { NothingPublished, ReplacedNotice }
import ./sights { SightBadge }

view CoverageScreen(revision: Int? = none) at "/" in Shell {
  live survey = await Server.revisions.survey(revision)

  <title>"Coverage"</title>
  if @survey is some(survey) {
    heading = survey.heading
    <header>
      <hgroup>
        <h1>"Coverage in revision {heading.number}"</h1>
        <p>{heading.summary}</p>
      </hgroup>
      <button class="ghost" on.click={download_grid(heading.number, survey.grid)}>
        <Icon name={icons.download}/>"Download"
      </button>
      if heading.is_current {
        <a class="button primary" href="/report">"Report from a desk"</a>
      }
    </header>
    if not heading.is_current { <ReplacedNotice number={heading.number} current_href="/"/> }
    <Totals figures={survey.grid.figures()}/>
    <CoverageGrid key={heading.number} revision={heading.number} grid={survey.grid}/>
    <div class="row">
      for sight in Sight.all { <SightBadge sight={sight}/> }<SightBadge sight={none}/>
    </div>
    <p class="muted">
      "The worst reported view decides each cell, and an untested one never counts as coverage. Choose a cell to see its reports."
    </p>
    <NotesTable revision={heading.number}/>
  } else {
    <NothingPublished/>
  }
}

view Totals(figures: Figures) {
  <dl class="stats">
    <div>
      <dt>"Points covered"</dt>
      <dd>"{figures.covered} of {figures.points}"</dd>
      <dd>"with every desk staffed"</dd>
    </div>
    <div>
      <dt>"Covered seated"</dt>
      <dd>"{figures.covered_seated} of {figures.points}"</dd>
      <dd>"with nobody standing up"</dd>
    </div>
    <div>
      <dt>"Views tested"</dt>
      <dd>"{figures.tested} of {figures.sightlines}"</dd>
      <dd>"by at least one person"</dd>
    </div>
    <div>
      <dt>"Disagreements"</dt>
      <dd>"{figures.disputed}"</dd>
      <dd>"where the worst view decided"</dd>
    </div>
  </dl>
}
