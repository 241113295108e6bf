// The pair of desks that covers the most, and how the others compare.
import ../../share/coverage { Grid }
import ../../share/night { Change, Night }
import ../../share/staffing { Pair, ranked_pairs }
import ./markers { DeskMarker }
import ./staffing_parts { ScoreLines, StaffButton }
import ./wording { Names, in_words }

pub view PairRanking(grid: Grid, night: Night, may_change: Bool, on.pick: Change) {
  var shows_all = false
  live criteria = night.criteria()
  live pairs = ranked_pairs(grid, @criteria).filter(pair => pair.score.covered > 0)

  <div class="pairs">
    <h2>"The pair that covers the most"</h2>
    if @pairs.first() is some(best) {
      <ol class="staffings">
        for rank, pair in @pairs key (pair.first, pair.second) {
          if rank > 0 and not @shows_all { continue }
          (one, other) = (grid.desks[pair.first].id, grid.desks[pair.second].id)
          <PairRow grid={grid} pair={pair} is_best={pair.score == best.score}>
            <StaffButton
              desk_ids={[one, other]}
              night={night}
              may_change={may_change}
              aria-label="Staff only {in_words(pair.names(grid))}"
              on.click={on.pick(:staff_pair(one, other))}
            />
          </PairRow>
        }
      </ol>
      ties = @pairs.count(it => it.score == best.score)
      <div class="row">
        if ties > 1 { <p class="muted">"{ties} pairs are equally good."</p> }
        if @pairs.size > 1 {
          <button class="link" on.click={@shows_all = not @shows_all}>
            if @shows_all { "Hide the other pairs" } else { "Compare the other pairs" }
          </button>
        }
      </div>
    } else if grid.desks.size < 2 {
      <p class="muted">"This layout has only one desk."</p>
    } else {
      <p class="muted">"No pair covers any point yet."</p>
    }
  </div>
}

view PairRow(grid: Grid, pair: Pair, is_best: Bool, children: view()) {
  <li class.best={is_best}>
    <span class="markers">
      <DeskMarker position={pair.first}/><DeskMarker position={pair.second}/>
    </span>
    <div>
      <b><Names names={pair.names(grid)}/></b>
      if is_best { <span class="badge primary">"Best"</span> }
      <ScoreLines score={pair.score} points={grid.rows.size}/>
    </div>
    children()
  </li>
}
