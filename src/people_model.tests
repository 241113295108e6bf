// Runs generated changes to people's accounts on both the server and a plain model of NOTES.md, and
// compares who is listed and which links let someone in. The model calls none of the app's rules.
import server/scenarios { TestClient, checkpoint, kill, start }
import ./main { play }
import ./people
import ./roles { Role }
import ./testing/accounts { invited_with_id, lets_in, mailed_code, signed_in }

with scenarios

// There are few, so that two actions often name the same one.
type Who = bea | cy | lee | sam | pat | quin

// Each change names who makes it, and then whose account it's to.
type Action =
  | invite(Who, Who, Role)
  | set_role(Who, Who, Role)
  | disable(Who, Who)
  | enable(Who, Who)
  | withdraw(Who, Who)
  | accept(Who)
  | crash

type Actions = List<Action> where it.size <= 24

// `sender` is none once they've accepted, and `link` is the only one that should let them in.
data Account {
  id: Text,
  role: Role,
  is_disabled: Bool = false,
  sender: Who? = none,
  link: Text? = none,
}

data Model { accounts: Map<Who, Account> = Map(), links: List<Text> = [] }

table could_invite(sender: Role, invitee: Role) -> Bool {
  :admin | _           => true
  :lead  | :controller => true
  _      | _           => false
}

// The settings' admin stays out of the model, so there's always someone to read the list.
fn listed() -> List<people.Person> {
  signed_in("admin").send(Server.people.list()).filter(person => person.name != "Admin")
}

fn is_taken(reply: scenarios.Reply) -> Bool { reply.end is :status(200) }

// Returns none if they can't sign in.
fn Model.client(self, who: Who) -> TestClient? {
  account = try @accounts.get(who)
  if account.is_disabled or account.sender is not none { return none }
  signed_in(who.name)
}

fn Model.may_change(self, by: Who, whom: Who) -> Bool {
  by != whom and could_invite(@accounts[by].role, @accounts[whom].role)
}

fn Model.invite(edit self, by: Who, whom: Who, role: Role) {
  client = @client(by) else return
  earlier = copy @accounts.get(whom)
  is_free = earlier is none
    or (earlier?.sender is not none and earlier?.is_disabled == false and @may_change(by, whom))
  is_valid = is_free and could_invite(@accounts[by].role, role)
  since = checkpoint()
  inviting = Server.people.invite(whom.name, "{whom.name}@example.com", role)
  expect is_taken(client.post_call(inviting)) == is_valid
  if not is_valid { return }

  link = mailed_code(whom.name, since)
  id = copy (listed().first_where(it => it.name == whom.name) else panic("not listed")).id
  @accounts[whom] = Account { id, role, sender: by, link }
  @links.push(link)
}

fn Model.set_role(edit self, by: Who, whom: Who, role: Role) {
  (some(client), true) = (@client(by), @accounts.has(whom)) else return
  is_valid = @accounts[by].role == :admin and by != whom
  expect is_taken(client.post_call(Server.people.set_role(@accounts[whom].id, role))) == is_valid
  if not is_valid or @accounts[whom].role == role { return }
  @accounts[whom].role = role
  if @accounts[whom].sender is not none { @accounts[whom].sender = by }
  @accounts.retain((_, it) => it.sender != whom or could_invite(role, it.role))
}

fn Model.set_disabled(edit self, by: Who, whom: Who, is_disabled: Bool) {
  (some(client), true) = (@client(by), @accounts.has(whom)) else return
  reply = client.post_call(Server.people.set_disabled(@accounts[whom].id, is_disabled))
  expect is_taken(reply) == @may_change(by, whom)
  if not is_taken(reply) { return }
  @accounts[whom].is_disabled = is_disabled
  if is_disabled {
    @accounts[whom].link = none
    @accounts.retain((_, it) => it.sender != whom)
  }
}

fn Model.withdraw(edit self, by: Who, whom: Who) {
  (some(client), true) = (@client(by), @accounts.has(whom)) else return
  is_valid = @may_change(by, whom) and @accounts[whom].sender is not none
  expect is_taken(client.post_call(Server.people.withdraw(@accounts[whom].id))) == is_valid
  if is_valid { _ = @accounts.swap_remove(whom) }
}

fn Model.try_link(edit self, link: Str) {
  holder = Who.all.first_where(who => @accounts.get(who)?.link == link)
  expect lets_in(link) == (holder is not none)
  if holder is some(who) {
    @accounts[who] = Account { ..@accounts[who], sender: none, link: none }
  }
}

fn Model.take_action(edit self, action: Action) {
  match action {
    :invite(by, whom, role) => @invite(by, whom, role)
    :set_role(by, whom, role) => @set_role(by, whom, role)
    :disable(by, whom) => @set_disabled(by, whom, true)
    :enable(by, whom) => @set_disabled(by, whom, false)
    :withdraw(by, whom) => @withdraw(by, whom)
    :accept(who) => if copy @accounts.get(who)?.link is some(link) { @try_link(link) }
    :crash => {
      kill()
      start([])
    }
  }

  @expect_listed()
}

fn Model.expect_listed(self) {
  everyone = listed()
  expect everyone.size == @accounts.size
  for who, account in @accounts {
    person = everyone.first_where(it => it.name == who.name) else panic("{who.name} isn't listed")
    expect person.role == account.role and person.is_disabled == account.is_disabled
    expect person.is_invited == (account.sender is not none)
    expect person.invited_by == account.sender.map(sender => Text(sender.name))
  }
}

// Bea and Cy are admins and Lee is a lead. Each starts with an open invitation, so that most
// changes to them have something to end.
fn compare_after(actions: [Action]) {
  play(() => {
    var model = Model {}
    staff: [(Who, Role)] = [(:bea, :admin), (:cy, :admin), (:lee, :lead)]
    for (who, role) in staff {
      model.accounts[who] = Account { id: invited_with_id(who.name, role).1, role }
    }

    model.take_action(:invite(:bea, :sam, :admin))
    model.take_action(:invite(:cy, :quin, :lead))
    model.take_action(:invite(:lee, :pat, :controller))
    for action in actions { model.take_action(action) }
    for link in copy model.links { model.try_link(link) }
    model.expect_listed()
  })
}

test "an invitation lasts just as long as its sender could send it" (actions: Actions) {
  set_time_limit(2m)
  compare_after(actions)
}

// Bea has sent Sam's invitation, and Cy may take it over. Then one of those two is removed.
test "each way of becoming a sender meets each way of losing the right to be one" {
  role = each(Role.controller, :lead, :admin)
  takeover = each(Action.crash, :invite(:cy, :sam, role), :set_role(:cy, :sam, role))
  (by, whom) = each((Who.bea, Who.cy), (Who.cy, Who.bea))
  removal =
    each(Action.disable(by, whom), :set_role(by, whom, :lead), :set_role(by, whom, :controller))

  compare_after([:invite(:bea, :sam, :lead), takeover, removal])
}

// A quick run draws only a few lists, so this one always takes every kind of action.
test "the server agrees with the model as invitations change hands" {
  compare_after([
    :set_role(:cy, :sam, :admin),
    :invite(:lee, :sam, :controller),
    :set_role(:bea, :quin, :controller),
    :disable(:cy, :sam),
    :crash,
    :set_role(:cy, :bea, :lead),
    :invite(:bea, :sam, :controller),
    :withdraw(:lee, :pat),
    :invite(:cy, :pat, :admin),
    :accept(:pat),
    :enable(:pat, :bea),
    :disable(:pat, :cy),
    :accept(:sam),
    :disable(:pat, :bea),
    :enable(:pat, :bea),
    :invite(:lee, :quin, :controller),
  ])
}
