// Every revision that has been published, side by side, to show whether the design is improving.
import locale
import extra/data_table { column }
import ../../src/revisions { Heading, HistoryEntry }
import ./frame { Shell }
import ./wording { NameInSentence, Names }

view RevisionsScreen() at "/revisions" in Shell {
  live history = await Server.revisions.history()
  live columns = [
    column("revision", "Revision", cell_class: "wrap", has_data: false),
    column("changed", "Changes", cell_class: "wrap", has_data: false),
    column("figures.tested", "Views tested"),
    column("figures.covered", "Points covered"),
    column("pair", "Best pair", cell_class: "wrap", has_data: false),
  ]
  live table = data_table.table(@history, entry => "{entry.heading.number}", @columns)

  <title>"Revisions"</title>
  <hgroup>
    <h1>"Revisions"</h1>
    <p>"Each layout keeps its own reports. Standing views count in these figures."</p>
  </hgroup>
  <data_table.Table table={@table} label="Revisions" empty="No layout has been published yet">
    view cell(entry, field) { <HistoryCell entry={entry} field={field}/> }
  </data_table.Table>
  if @table.page_count > 1 { <data_table.Footer table={@table}/> }
}

view HistoryCell(entry: HistoryEntry, field: Str) {
  match field {
    "revision" => <RevisionCell heading={entry.heading}/>
    "changed" => {
      if entry.heading.number == 1 {
        <span class="muted">"The first layout"</span>
      } else if entry.changes.is_empty() {
        <span class="muted">"The same desks and points"</span>
      } else {
        <ul>
          for i, change in entry.changes key i { <li>{change}</li> }
        </ul>
      }
    }
    "figures.tested" => "{entry.figures.tested} of {entry.figures.sightlines}"
    "figures.covered" => "{entry.figures.covered} of {entry.figures.points}"
    else => {
      <a href="/night?revision={entry.heading.number}">
        if entry.best_pair is some(pair) {
          <Names names={pair.names}/>", covering {pair.covered}"
        } else {
          "None"
        }
      </a>
    }
  }
}

view RevisionCell(heading: Heading) {
  <div class="revision">
    <div class="row">
      <a href="/?revision={heading.number}">"Revision {heading.number}"</a>
      if heading.is_current { <span class="badge success">"Current"</span> }
    </div>
    if not heading.summary.is_blank() { <p>{heading.summary}</p> }
    <small class="muted">
      <NameInSentence name={heading.publisher}/>", {locale.date_time(heading.published)}"
    </small>
  </div>
}
