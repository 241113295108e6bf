// The reports behind one cell of the grid.
import widgets/dialog { Dialog }
import widgets/relative_time { RelativeTime }
import ../../share/coverage { Sight, Sightline, Tally }
import ../../src/report_log { SignedReport }
import ./sights { SightBadge }

pub view SightlineDialog(line: Sightline, name: Str, tally: Tally, on.close) {
  live readable = Server.report_log.about(line)

  <Dialog aria-label={name} on.close={on.close()}>
    <div class="stack">
      <h2>{name}</h2>
      if tally.total() == 0 {
        <p>"Nobody has reported on this view, so it doesn't count as coverage."</p>
      } else {
        <dl class="stats tally">
          for sight in Sight.all {
            <div><dt>{sight.label}</dt><dd>"{tally.count(sight)}"</dd></div>
          }
        </dl>
      }
      if @readable is some(reports) {
        <ul class="list">
          for i, report in reports key i { <ReportItem report={report}/> }
        </ul>
        if reports.size < tally.total() {
          <p class="muted">"Only design leads see other people's names and notes."</p>
        }
      }
      <div class="row"><button class="end" on.click={on.close()}>"Close"</button></div>
    </div>
  </Dialog>
}

view ReportItem(report: SignedReport) {
  <li>
    <div>
      <b>{report.author}</b>
      if not report.note.is_blank() { <p><q>{report.note}</q></p> }
      <small><RelativeTime at={report.reported} is_past={true}/></small>
    </div>
    <SightBadge sight={report.sight}/>
  </li>
}
