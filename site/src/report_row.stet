// One point on a desk's screen, with the person's own answer. It doesn't show what others have
// reported, which might sway them.
import calls
import editing { Draft }
import icons { Icon }
import widgets/menus
import ../../share/coverage { Sight, Sightline }
import ../../share/layout { PointDetails }
import ../../src/reports { OwnReport }
import ./markers { PointLabel }
import ./sights { SightIcon, sight_class }

pub view ReportRow(
  line: Sightline,
  position: Int,
  point: PointDetails,
  saved: OwnReport?,
  is_open: Bool,
) {
  // A tap shows at once, and goes back if the server refuses it.
  live chosen = Server.reports.set_sight.pending_for(line)?.sight else saved?.sight

  <li>
    <PointLabel position={position} point={point}/>
    <div class="choices" role="group" aria-label={point.name}>
      for sight in Sight.all {
        <button
          class={sight_class(sight)}
          aria-label="{point.name}: {sight.label}"
          aria-pressed={@chosen == sight}
          disabled={not is_open}
          on.click={Server.reports.set_sight(line, sight)}
        >
          <SightIcon sight={sight}/>
          {sight.label}
        </button>
      }
    </div>
    if saved is some(report) {
      <SavedReport report={report} name={point.name} is_open={is_open}/>
    }
  </li>
}

// This goes when the report is withdrawn, and so its editor isn't open for the next one.
view SavedReport(report: OwnReport, name: Str, is_open: Bool) {
  var is_noting = false

  if is_open {
    <ReportMenu report={report} name={name} on.note={@is_noting = true}/>
  }
  if @is_noting {
    <NoteEditor report={report} on.close={@is_noting = false}/>
  } else if not report.note.is_blank() {
    <q class="note muted">{report.note}</q>
  }
}

view ReportMenu(report: OwnReport, name: Str, on.note) {
  live decision = calls.deciding_on(report)

  <div class="more">
    <menus.Menu class="ghost icon" aria-label="Note or withdraw {name}">
      view label() { <Icon name={icons.message_square_more}/> }
      <menus.MenuItem on.click={on.note()}>
        if report.note.is_blank() { "Add a note" } else { "Edit the note" }
      </menus.MenuItem>
      <menus.MenuItem on.click={await Server.reports.withdraw(@decision.seen)}>
        "Withdraw my report"
      </menus.MenuItem>
    </menus.Menu>
  </div>
}

view NoteEditor(report: OwnReport, on.close) {
  var note = Draft.of(report.note)

  <form
    class="note row"
    edits={edit @note}
    key={report.line.point_id}
    on.submit={
      await Server.reports.set_note(report.line, form)
      on.close()
    }
  >
    <div>
      <input
        aria-label="Note"
        value={edit @note}
        placeholder="Tell the lead what's in the way"
        autofocus
      />
    </div>
    <button class="primary">"Save"</button>
    <button type="button" on.click={on.close()}>"Cancel"</button>
  </form>
}
