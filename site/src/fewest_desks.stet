// The two suggested staffings. They're worked out in a worker, on the reader's own device, so that
// a hard layout holds up neither the server nor the page. A live value wouldn't do, since the
// server draws a screen's first view.
import worker
import ../../share/coverage { Grid }
import ../../share/night { Change, Night }
import ./markers { DeskMarker }
import ./staffing_parts { ScoreLines, StaffButton }
import ./suggestions { Question, Suggestion }
import ./wording { Names, in_words }

data Answer { question: Question, suggestions: List<Suggestion> }

pub view FewestDesks(grid: Grid, night: Night, may_change: Bool, on.pick: Change) {
  var answer: Answer? = none
  live criteria = night.criteria()
  live required = night.required
  live question = Question(grid, @criteria, @required)
  live is_stale = @answer?.question != @question

  task work_out {
    restart on @question

    asked = copy @question
    found = await worker.run(() => asked.suggestions())

    // That's none if the worker's script couldn't be loaded.
    @answer = Answer { suggestions: found else asked.suggestions(), question: asked }
  }

  <div class="fewest" aria-busy={@is_stale}>
    <h2>"The fewest desks"</h2>
    if @answer is some(answer) and not answer.suggestions.is_empty() {
      <ul class="staffings">
        for alike in grouped(answer.suggestions) key alike[0].aim {
          desk_ids = alike[0].desk_ids
          <SuggestionRow grid={grid} alike={alike}>
            <StaffButton
              desk_ids={desk_ids}
              night={night}
              may_change={may_change}
              aria-label="Staff only these: {in_words(names_of(grid, desk_ids))}"
              disabled={@is_stale}
              on.click={on.pick(:staff_only(desk_ids))}
            />
          </SuggestionRow>
        }
      </ul>
    } else if @is_stale {
      <p class="muted">"Working them out…"</p>
    } else {
      <p class="muted">"There's nothing to suggest until a desk covers a point."</p>
    }
  </div>
}

// Suggestions that have the same desks are shown once.
fn grouped(found: [Suggestion]) -> List<List<Suggestion>> {
  if found is [one, other] and one.desk_ids == other.desk_ids { return [found] }
  found.map(alone => [alone])
}

fn names_of(grid: Grid, desk_ids: [Int]) -> List<Text> {
  grid.desks.filter(desk => desk_ids.has(desk.id)).map(desk => Text(desk.details.name))
}

view SuggestionRow(grid: Grid, alike: [Suggestion], children: view()) {
  Suggestion { desk_ids, score, .. } = alike[0]

  <li class="suggested">
    <header>
      for suggestion in alike { <span class="badge primary">{suggestion.aim.label}</span> }
      <span class="markers">
        for position, desk in grid.desks {
          if desk_ids.has(desk.id) { <DeskMarker position={position}/> }
        }
      </span>
    </header>
    <div>
      <b><Names names={names_of(grid, desk_ids)}/></b>
      <ScoreLines score={score} points={grid.rows.size}/>
      if left_aside_note(alike) is some(note) { <small class="muted">{note}</small> }
    </div>
    children()
  </li>
}

fn left_aside_note(alike: [Suggestion]) -> Text? {
  critical = alike.first_where(it => it.aim == :critical_points)?.left_aside
  all = alike.first_where(it => it.aim == :all_points)?.left_aside
  match (critical, all) {
    (_, some(0)) | (some(0), none) | (none, none) => none
    (some(count), none) =>
      "Leaves aside {count.with_noun("critical point", "critical points")} that no desk covers"
    (none, some(count)) => "Leaves aside {count.with_noun("point", "points")} that no desk covers"
    (some(part), some(count)) =>
      "Leaves aside {count.with_noun("point", "points")} that no desk covers ({part} critical)"
  }
}
