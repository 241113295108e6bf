// Proves that the draft makes no difference to what a controller reads. Nothing calls this code.
import server/backend { User }
import ../share/coverage { Sightline }
import ../share/layout { Layout }
import ./report_log { NotedReport, SignedReport }
import ./reports { OwnReport }
import ./revisions { HistoryEntry, Survey }
import ./state { State }
import ./testers { DeskTesters }

// Each query about the tower that a controller may call, with its arguments. Add each new one.
pub type Query = survey(Int?) | history | mine(Int?) | about(Sightline) | notes(Int) | testers

type Reply =
  | survey(Survey?)
  | history(List<HistoryEntry>)
  | mine(List<OwnReport>)
  | about(List<SignedReport>)
  | notes(List<NotedReport>)
  | testers(List<DeskTesters>)

fn reply_to(user: User, db: State, query: Query) -> Reply {
  match query {
    :survey(wanted) => :survey(revisions.survey(user, db, wanted))
    :history => :history(revisions.history(user, db))
    :mine(wanted) => :mine(reports.mine(user, db, wanted))
    :about(line) => :about(report_log.about(user, db, line))
    :notes(revision) => :notes(report_log.notes(user, db, revision))
    :testers => :testers(testers.by_desk(user, db))
  }
}

// A refusal could give the draft away too.
type Outcome<E> = replied(Reply) | refused(E)

fn outcome<E>(ask: fn() -> Reply fails E) -> Outcome<E> {
  :replied(ask() catch refusal { return :refused(refusal) })
}

pub fn hides_the_draft(
  edit db: State,
  user: User,
  query: Query,
  draft: Layout,
  last_id: Int,
) -> ProofOnly<Bool> fails nothing {
  claim result

  before = outcome(() => reply_to(user, db, query))
  db.draft = draft
  db.last_id = last_id
  after = outcome(() => reply_to(user, db, query))
  proof_only(identical(before, after))
}
