// Runs generated actions on both the server and a plain model of NOTES.md, and compares everything
// that each person can then read. The model calls none of the app's own rules.
import calls { Seen }
import server/scenarios { TestClient, kill, start }
import ../share/coverage { Figures, Sight, Sightline, Standard }
import ../share/night { Change }
import ./draft
import ./main { play }
import ./nights
import ./people
import ./report_log
import ./reports { OwnReport }
import ./revisions
import ./testers
import ./testing/accounts { invited, invited_with_id }
import ./testing/actions { drafted, publish_draft, report, survey_of }
import ./testing/towers { air, apron, delivery, ground, hold, published_mock_up }

// There are few of each, so that two actions often name the same one.
type Person = lee | ann | bo

table AnyDesk | id: Int {
  air         | air
  ground      | ground
  delivery    | delivery
}

table AnyPoint | id: Int {
  hold         | hold
  apron        | apron
}

// A screen shows the current revision, unless it was left open on the one before.
type Screen = fresh | stale

type Action =
  | report(Person, AnyDesk, AnyPoint, Sight, Screen)
  | withdraw_oldest(Person)
  | tick(AnyDesk, Screen)
  | untick(AnyDesk)
  | staff_pair(AnyDesk, AnyDesk)
  | staff_only(List<AnyDesk>, Screen)
  | count(Standard)
  | mark_critical(AnyPoint, Screen)
  | clear_critical(AnyPoint)
  | mark_required(AnyDesk, Screen)
  | clear_required(AnyDesk)
  | remove_desk(AnyDesk)
  | publish
  | disable_bo
  | crash

type Actions = List<Action> where it.size <= 24

data Said { author: Person, line: Sightline, sight: Sight }

data Trial {
  desks: List<Int>,
  staffed: List<Int>,
  standard: Standard,
  critical: List<Int> = [],
  required: List<Int> = [],
}

// `trials` has an entry for each revision.
data Model {
  draft: List<Int> = [air, ground, delivery],
  trials: List<Trial> = [
    Trial { desks: [air, ground, delivery], staffed: [], standard: :may_stand },
  ],
  said: List<Said> = [],
  has_bo_left: Bool = false,
}

fn Model.revision_on(self, screen: Screen) -> Int {
  if screen == :stale { max(1, @trials.size - 1) } else { @trials.size }
}

fn Model.is_open(self, revision: Int, desk_id: Int) -> Bool {
  revision == @trials.size and @trials[revision - 1].desks.has(desk_id)
}

fn Model.may_sign_in(self, person: Person) -> Bool { person != :bo or not @has_bo_left }

data Team { clients: List<TestClient>, bo_id: Text }

fn Team.of(self, person: Person) -> read TestClient { @clients[Int(person)] }

fn is_taken(call: fn() fails calls.CallError) -> Bool {
  call() catch _ { return false }
  true
}

fn Team.changes_night(self, revision: Int, change: Change) -> Bool {
  is_taken(() => @of(:lee).send(Server.nights.update(revision, change)))
}

fn Model.take_action(edit self, team: Team, action: Action) {
  (lead, current) = (team.of(:lee), @trials.size)
  match action {
    :report(author, desk, point, sight, screen) => {
      line = Sightline { revision: @revision_on(screen), desk_id: desk.id, point_id: point.id }
      is_valid = @may_sign_in(author) and @is_open(line.revision, desk.id)
      expect is_taken(() => team.of(author).send(Server.reports.set_sight(line, sight))) == is_valid
      if is_valid {
        @said.retain(it => it.author != author or it.line != line)
        @said.push(Said { author, line, sight })
      }
    }
    :withdraw_oldest(author) => if @said.find_where(it => it.author == author) is some(at) {
      own = OwnReport { line: @said[at].line, sight: @said[at].sight, note: "" }
      is_valid = @may_sign_in(author) and own.line.revision == current
      expect is_taken(() => team.of(author).send(Server.reports.withdraw(Seen.of(own)))) == is_valid
      if is_valid { _ = @said.remove(at) }
    }
    :tick(desk, screen) => {
      is_valid = @is_open(@revision_on(screen), desk.id)
      expect team.changes_night(@revision_on(screen), :tick(desk.id)) == is_valid
      edit staffed = @trials[current - 1].staffed
      if is_valid and not staffed.has(desk.id) { staffed.push(desk.id) }
    }
    :untick(desk) => {
      expect team.changes_night(current, :untick(desk.id))
      @trials[current - 1].staffed.retain(id => id != desk.id)
    }
    :staff_pair(one, other) => {
      is_valid = one != other and @is_open(current, one.id) and @is_open(current, other.id)
      expect team.changes_night(current, :staff_pair(one.id, other.id)) == is_valid
      if is_valid { @trials[current - 1].staffed = [one.id, other.id] }
    }
    :staff_only(desks, screen) => {
      (revision, ids) = (@revision_on(screen), desks.map(desk => desk.id))
      is_valid = revision == current and ids.all(id => @is_open(current, id))
      expect team.changes_night(revision, :staff_only(ids)) == is_valid
      if is_valid {
        @trials[current - 1].staffed = @trials[current - 1].desks.filter(id => ids.has(id))
      }
    }
    :count(standard) => {
      expect team.changes_night(current, :count(standard))
      @trials[current - 1].standard = standard
    }
    :mark_critical(point, screen) => {
      is_valid = @revision_on(screen) == current
      expect team.changes_night(@revision_on(screen), :mark_critical(point.id)) == is_valid
      edit critical = @trials[current - 1].critical
      if is_valid and not critical.has(point.id) { critical.push(point.id) }
    }
    :clear_critical(point) => {
      expect team.changes_night(current, :clear_critical(point.id))
      @trials[current - 1].critical.retain(id => id != point.id)
    }
    :mark_required(desk, screen) => {
      is_valid = @is_open(@revision_on(screen), desk.id)
      expect team.changes_night(@revision_on(screen), :mark_required(desk.id)) == is_valid
      edit required = @trials[current - 1].required
      if is_valid and not required.has(desk.id) { required.push(desk.id) }
    }
    :clear_required(desk) => {
      expect team.changes_night(current, :clear_required(desk.id))
      @trials[current - 1].required.retain(id => id != desk.id)
    }
    :remove_desk(desk) => if drafted(lead).desks.first_where(it => it.id == desk.id) is some(seen) {
      lead.send(Server.draft.remove_desk(Seen.of(seen)))
      @draft.retain(id => id != desk.id)
    }
    :publish => {
      expect is_taken(() => publish_draft(lead)) == not @draft.is_empty()
      if @draft.is_empty() { return }
      last = copy @trials[current - 1]
      @trials.push(Trial {
        ..last,
        desks: @draft,
        staffed: last.staffed.filter(id => @draft.has(id)),
        required: last.required.filter(id => @draft.has(id)),
      })
    }
    :disable_bo => if not @has_bo_left {
      lead.send(Server.people.set_disabled(team.bo_id, true))
      @has_bo_left = true
    }
    :crash => {
      kill()
      start([])
    }
  }
}

fn Model.about(self, line: Sightline) -> List<Said> { @said.filter(it => it.line == line) }

// Counts the points that one of these desks covers, with standing allowed.
fn Model.covered_by(self, revision: Int, desk_ids: [Int]) -> Int {
  AnyPoint.all.count(point => desk_ids.any(desk_id => {
    said = @about(Sightline { revision, desk_id, point_id: point.id })
    not said.is_empty() and said.all(it => it.sight != :hidden)
  }))
}

// The mock-up has five points, though the actions only name two.
fn Model.figures(self, revision: Int, desk_ids: [Int]) -> Figures {
  said = @said.filter(it => it.line.revision == revision)
  tested = Set.of(said.map(it => (it.line.desk_id, it.line.point_id)))
    .into_list()
    .map(((desk_id, point_id)) => @about(Sightline { revision, desk_id, point_id }))

  all_seated = tested.filter(reports => reports.all(it => it.sight == :seated))
  Figures {
    points: 5,
    covered: @covered_by(revision, desk_ids),
    covered_seated: Set.of(all_seated.map(reports => reports[0].line.point_id)).size,
    sightlines: 5 * desk_ids.size,
    tested: tested.size,
    disputed: tested.count(reports => reports.any(it => it.sight != reports[0].sight)),
  }
}

fn Model.expect_surveys(self, reader: TestClient) {
  for at, trial in @trials {
    found = survey_of(reader, at + 1)
    expect found.heading.is_current == (at + 1 == @trials.size)
    expect found.grid.desks.map(desk => desk.id) == trial.desks
    expect found.night.staffed.sorted() == trial.staffed.sorted()
    expect found.night.standard == trial.standard
    expect found.night.critical.sorted() == trial.critical.sorted()
    expect found.night.required.sorted() == trial.required.sorted()
    for row in found.grid.rows {
      for cell in row.cells {
        said = @about(Sightline { revision: at + 1, desk_id: cell.desk_id, point_id: row.point.id })
        expect [cell.tally.seated, cell.tally.standing, cell.tally.hidden]
          == Sight.all.map(sight => said.count(it => it.sight == sight))
      }
    }
  }
}

fn Model.expect_history(self, reader: TestClient) {
  history = reader.send(Server.revisions.history()).reversed()
  expect history.size == @trials.size
  for at, trial in @trials {
    pairs = trial.desks.flat_map(a => trial.desks.filter(b => b > a).map(b => [a, b]))
    best = pairs.map(pair => @covered_by(at + 1, pair)).max() else 0
    expect (history[at].best_pair?.covered else 0) == best
    expect history[at].figures == @figures(at + 1, trial.desks)
  }
}

// Everyone has their own reports, and only a lead can read the others.
fn Model.expect_reports(self, reader: TestClient, person: Person) {
  for revision in 1..=@trials.size {
    own = @said.filter(it => it.author == person and it.line.revision == revision)
    mine = reader.send(Server.reports.mine(revision))
    expect mine.size == own.size
    expect own.all(it => mine.has(OwnReport { line: it.line, sight: it.sight, note: "" }))
  }

  for line in @said.map(it => it.line) {
    readable = @about(line).filter(it => person == :lee or it.author == person)
    expect reader.send(Server.report_log.about(line))
        .map(it => (it.author, it.sight))
        .sorted_by(it => it.0)
      == readable.map(it => (Text(it.author.name), it.sight)).sorted_by(it => it.0)
  }
}

// A lead is told who has tried each desk, and a controller only whether anyone else has.
fn Model.expect_testers(self, reader: TestClient, person: Person) {
  sent = reader.send(Server.testers.by_desk())
  expect sent.map(desk => desk.desk_id) == @trials[@trials.size - 1].desks
  for desk in sent {
    said = @said.filter(it => it.line.revision == @trials.size and it.line.desk_id == desk.desk_id)
    readable = said.filter(it => person == :lee or it.author == person)
    var expected = List<(Text, Int)>()
    for points in reverse 1..=AnyPoint.all.size {
      for author in [Person.ann, Person.bo, Person.lee] {
        if readable.count(it => it.author == author) == points {
          expected.push((author.name, points))
        }
      }
    }

    expect desk.named.map(tester => (tester.name, tester.points)) == expected
    expect desk.has_others == (readable.size < said.size)
  }
}

// The actions remove no point from the draft, so only a desk's mark can be dropped.
fn Model.expect_dropped_marks(self, lead: TestClient) {
  (trial, dropped) = (@trials[@trials.size - 1], lead.send(Server.draft.dropped_marks()))
  expect dropped.points.is_empty()
  expect dropped.desks.map(desk => desk.id)
    == trial.desks.filter(id => trial.required.has(id) and not @draft.has(id))
}

fn compare_after(actions: [Action]) {
  play(() => {
    (lee, ann, (bo, bo_id)) = (published_mock_up(), invited("ann"), invited_with_id("bo"))
    team = Team { clients: [lee, ann, bo], bo_id }
    var model = Model {}
    for action in actions {
      model.take_action(team, action)
      model.expect_surveys(team.of(:ann))
      model.expect_dropped_marks(team.of(:lee))
      for person in [Person.lee, Person.ann] { model.expect_testers(team.of(person), person) }
    }

    model.expect_history(team.of(:ann))
    for person in Person.all.filter(it => model.may_sign_in(it)) {
      model.expect_reports(team.of(person), person)
    }
  })
}

test "the server agrees with a plain model" (actions: Actions) with scenarios {
  set_time_limit(2m)
  compare_after(actions)
}

// A quick run draws only a few lists, so this one always takes every kind of action.
test "the server agrees with the model over a trial of three layouts" with scenarios {
  compare_after([
    :report(:ann, :air, :hold, :seated, :fresh),
    :report(:bo, :air, :hold, :hidden, :fresh),
    :report(:lee, :ground, :apron, :standing, :fresh),
    :staff_pair(:air, :delivery),
    :count(:seated_only),
    :mark_critical(:apron, :fresh),
    :mark_required(:air, :fresh),
    :mark_required(:delivery, :fresh),
    :remove_desk(:delivery),
    :publish,
    :report(:ann, :air, :hold, :standing, :stale),
    :report(:ann, :delivery, :hold, :seated, :fresh),
    :report(:bo, :ground, :hold, :seated, :fresh),
    :report(:lee, :air, :apron, :hidden, :fresh),
    :withdraw_oldest(:ann),
    :tick(:ground, :stale),
    :tick(:ground, :fresh),
    :tick(:ground, :fresh),
    :untick(:air),
    :mark_critical(:hold, :stale),
    :mark_critical(:apron, :fresh),
    :clear_critical(:apron),
    :mark_required(:delivery, :fresh),
    :mark_required(:ground, :stale),
    :clear_required(:air),
    :staff_only([:air], :stale),
    :staff_only([:air, :delivery], :fresh),
    :staff_only([:air, :ground, :air], :fresh),
    :disable_bo,
    :report(:bo, :ground, :hold, :hidden, :fresh),
    :crash,
    :publish,
  ])
}
