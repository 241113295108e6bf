// What becomes of an open invitation when its sender is disabled or demoted.
import tasks
import test_tabs { css }
import server/members
import server/password_reset
import server/rules
import server/saved_state
import server/scenarios { TestClient, anonymous, checkpoint, kill, start, wait }
import ./account
import ./main { play, play_after }
import ./people
import ./reset
import ./roles { Role }
import ./state { database }
import ./testing/accounts { id_of, invited, invited_with_id, lets_in, mailed_code, signed_in }

with scenarios

// Returns the code in their link.
fn send_invitation(sender: TestClient, name: Str, role: Role) -> Text {
  since = checkpoint()
  sender.send(Server.people.invite(name, "{name}@example.com", role))
  mailed_code(name, since)
}

fn listed_names(staff: TestClient) -> List<Text> {
  staff.send(Server.people.list()).map(person => copy person.name)
}

// Returns what People shows for the role of each person who is still invited, in order of name.
fn shown_invitations(staff: TestClient) -> List<Text> {
  staff.open_tab("/people").texts(css("td:has(.badge)")).filter(cell => cell.contains("Invited"))
}

// The wait is longer than the least time between two mails to one person.
fn is_mailed_a_reset(name: Str) -> Bool {
  wait(11m)
  since = checkpoint()
  anonymous().send(Server.reset.send_link("{name}@example.com"))
  wait(1m)
  not since.outgoing_calls("MAIL {name}@example.com").is_empty()
}

test "disabling someone ends their open invitations for good, even after a restart" with test_tabs {
  play(() => {
    (admin, (bea, bea_id)) = (signed_in("admin"), invited_with_id("bea", :admin))
    links = [send_invitation(bea, "sam", :admin), send_invitation(bea, "pat", :controller)]
    expect lets_in(send_invitation(bea, "ann", :lead))
    expect shown_invitations(admin) == ["Controller Invited by bea", "Admin Invited by bea"]
    kill()
    start([])

    admin.send(Server.people.set_disabled(bea_id, true))
    expect not links.any(link => lets_in(link))
    expect listed_names(admin) == ["Admin", "bea", "ann"]
    expect not is_mailed_a_reset("sam") and is_mailed_a_reset("ann")
    expect signed_in("ann").send(Server.account.me()).is_lead

    admin.send(Server.people.set_disabled(bea_id, false))
    expect not links.any(link => lets_in(link))
    fresh = send_invitation(signed_in("bea"), "sam", :admin)
    expect not lets_in(links[0]) and lets_in(fresh)
    expect signed_in("sam").send(Server.account.me()).is_admin
  })
}

test "demoting someone ends the invitations that they couldn't send now" {
  play(() => {
    (admin, (cy, cy_id)) = (signed_in("admin"), invited_with_id("cy", :admin))
    links = Role.all.map(role => send_invitation(cy, "new-{role.name}", role))
    admin.send(Server.people.set_role(cy_id, :lead))
    expect listed_names(admin) == ["Admin", "cy", "new-controller"]
    admin.send(Server.people.set_role(cy_id, :controller))
    expect listed_names(admin) == ["Admin", "cy"]

    admin.send(Server.people.set_role(cy_id, :admin))
    expect listed_names(admin) == ["Admin", "cy"] and not links.any(link => lets_in(link))
  })
}

test "whoever sends an invitation again, or changes its role, becomes its sender" with test_tabs {
  play(() => {
    (admin, (bea, bea_id), (lee, lee_id)) =
      (signed_in("admin"), invited_with_id("bea", :admin), invited_with_id("lee", :lead))
    links = ["pat", "quin"].map(name => send_invitation(lee, name, :controller))
    expect shown_invitations(admin) == ["Controller Invited by lee", "Controller Invited by lee"]
    second_link = send_invitation(bea, "pat", :controller)
    bea.send(Server.people.set_role(id_of(bea, "quin"), :lead))

    admin.send(Server.people.set_disabled(lee_id, true))
    expect shown_invitations(admin) == ["Controller Invited by bea", "Design lead Invited by bea"]
    admin.send(Server.people.set_disabled(bea_id, true))
    expect listed_names(admin) == ["Admin", "bea", "lee"]
    expect not lets_in(second_link) and not links.any(link => lets_in(link))
  })
}

test "someone who accepts just as their sender is disabled either has an account or isn't listed" {
  play(() => {
    (admin, (bea, bea_id)) = (signed_in("admin"), invited_with_id("bea", :admin))
    link = send_invitation(bea, "sam", :admin)
    replies = simulate(only: [], () => tasks.map_index(2, i => {
      if i == 0 {
        anonymous().post_call(Server.reset.set_password(link, "a-password"))
      } else {
        admin.post_call(Server.people.set_disabled(bea_id, true))
      }
    }))

    expect replies[1].end is :status(200)
    everyone = admin.send(Server.people.list())
    expect everyone.filter(it => it.is_disabled).map(it => copy it.name) == ["bea"]
    if replies[0].end is :status(200) {
      expect signed_in("sam").send(Server.account.me()).is_admin
    } else {
      expect replies[0].contains("bad-link") and listed_names(admin) == ["Admin", "bea"]
    }
  })
}

test "an invitation that's sent just as its sender is removed doesn't outlast them" {
  play(() => {
    (admin, (bea, bea_id)) = (signed_in("admin"), invited_with_id("bea", :admin))
    demotes = each(true, false)
    replies = simulate(only: [], () => tasks.map_index(2, i => {
      if i == 0 {
        bea.post_call(Server.people.invite("sam", "sam@example.com", :admin))
      } else if demotes {
        admin.post_call(Server.people.set_role(bea_id, :lead))
      } else {
        admin.post_call(Server.people.set_disabled(bea_id, true))
      }
    }))

    expect replies[1].end is :status(200) and listed_names(admin) == ["Admin", "bea"]
  })
}

// Saves an invitation as the releases before `State.senders` did.
fn invite_with_no_sender() {
  with saved_state.Store = database.open(state.store_options) {
    database.change(rules.no_caller(), (_, tx) => {
      _ = password_reset.invite(edit tx, "sam@example.com", members.allowed_by_app(), database)
    })
  }
}

test "an invitation that has no known sender is left alone" with test_tabs {
  play_after(
    () => invite_with_no_sender() catch e { panic("not saved: {e}") },
    () => {
      link = mailed_code("sam", scenarios.Checkpoint {})
      bea = invited("bea", :admin)
      bea.send(Server.people.set_role(id_of(bea, "admin"), :controller))
      bea.send(Server.people.set_disabled(id_of(bea, "admin"), true))
      expect shown_invitations(bea) == ["Controller Invited"] and lets_in(link)
    },
  )
}
