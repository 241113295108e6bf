// The published layouts, which everyone who is signed in may read.
import server/backend { User }
import ./account
import ./state { Revision, State }

// What a screen says about the revision that it shows.
pub data Heading {
  key number: Int,
  summary: Text,
  publisher: Text,
  published: Moment,
  is_current: Bool,
}

fn heading(db: State, number: Int, revision: Revision) -> Heading {
  Heading {
    number,
    summary: revision.summary,
    publisher: account.name_of(db, revision.publisher_id),
    published: revision.published,
    is_current: number == db.current_number(),
  }
}

// The newest comes first.
export query history(_: User, db: State) -> List<Heading> {
  db.revisions.all().reversed().map(row => heading(db, row.key(), row.value()))
}
