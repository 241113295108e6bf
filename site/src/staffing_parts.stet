// What a pair and a suggestion both show.
import ../../share/night { Night }
import ../../share/staffing { Score }

pub view ScoreLines(score: Score, points: Int) {
  <small class="muted">"Covers {score.covered} of {points}, with {score.seated} seated"</small>
  if score.missed > 0 {
    <small class="danger">
      "Misses {score.missed.with_noun("critical point", "critical points")}"
    </small>
  }
}

pub view StaffButton(desk_ids: [Int], night: Night, may_change: Bool, ...button) {
  if night.staffed.sorted() == desk_ids.sorted() {
    <span class="status success">"Staffed"</span>
  } else if may_change {
    <button class="small" ...>"Staff only these"</button>
  }
}
