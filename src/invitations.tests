// What becomes of an open invitation when its sender is disabled or demoted.
import server/scenarios { TestClient, anonymous, checkpoint, kill, start, wait }
import ./account { mailed_code, signed_in }
import ./main { play }
import ./people { invited }
import ./reset
import ./roles { Role }

with scenarios

// Returns the code in their link.
pub fn send_invitation(sender: TestClient, name: Str, role: Role) -> Text {
  since = checkpoint()
  sender.send(Server.people.invite(name, "{name}@example.com", role))
  mailed_code(name, since)
}

pub fn lets_in(code: Str) -> Bool {
  anonymous().send(Server.reset.set_password(code, "a-password")) catch _ { return false }
  true
}

fn listed_names(staff: TestClient) -> List<Text> {
  staff.send(Server.people.list()).map(person => copy person.name)
}

// The wait is longer than the least time between two mails to one person.
fn is_mailed_a_reset(name: Str) -> Bool {
  wait(11m)
  since = checkpoint()
  anonymous().send(Server.reset.send_link("{name}@example.com"))
  wait(1m)
  not since.outgoing_calls("MAIL {name}@example.com").is_empty()
}

test "disabling someone ends their open invitations for good, even after a restart" {
  play(() => {
    (admin, (bea, bea_id)) = (signed_in("admin"), invited("bea", :admin))
    links = [send_invitation(bea, "sam", :admin), send_invitation(bea, "pat", :controller)]
    expect lets_in(send_invitation(bea, "ann", :lead))
    kill()
    start([])

    admin.send(Server.people.set_disabled(bea_id, true))
    expect not links.any(link => lets_in(link))
    expect listed_names(admin) == ["Admin", "bea", "ann"]
    expect not is_mailed_a_reset("sam") and is_mailed_a_reset("ann")
    expect signed_in("ann").send(Server.account.me()).is_lead

    admin.send(Server.people.set_disabled(bea_id, false))
    expect not links.any(link => lets_in(link))
    fresh = send_invitation(signed_in("bea"), "sam", :admin)
    expect not lets_in(links[0]) and lets_in(fresh)
    expect signed_in("sam").send(Server.account.me()).is_admin
  })
}

test "demoting someone ends the invitations that they couldn't send now" {
  play(() => {
    (admin, (cy, cy_id)) = (signed_in("admin"), invited("cy", :admin))
    links = Role.all.map(role => send_invitation(cy, "new-{role.name}", role))
    admin.send(Server.people.set_role(cy_id, :lead))
    expect listed_names(admin) == ["Admin", "cy", "new-controller"]
    admin.send(Server.people.set_role(cy_id, :controller))
    expect listed_names(admin) == ["Admin", "cy"]

    admin.send(Server.people.set_role(cy_id, :admin))
    expect listed_names(admin) == ["Admin", "cy"] and not links.any(link => lets_in(link))
  })
}
