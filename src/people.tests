import tasks
import test_tabs { css }
import server/scenarios { anonymous, checkpoint }
import ./account
import ./main { play }
import ./people
import ./reset
import ./testing/accounts { id_of, invited, invited_with_id, mailed_code, signed_in }
import ./testing/screens { expect_search_finds_each }

test "an admin invites someone as a lead, demotes them, and disables them"
    with scenarios, test_tabs {
  play(() => {
    (office, since) = (signed_in("admin").open_tab("/"), checkpoint())
    office.click("People")
    office.click("Invite someone")
    office.type("Their name", "ann")
    office.type("Their email", "ann@example.com")
    office.type("Their role", "Design lead")
    office.click("Invite")
    anonymous().send(Server.reset.set_password(mailed_code("ann", since), "a-password"))

    ann = signed_in("ann")
    expect ann.send(Server.people.list()).size == 2
    office.click("Manage ann@example.com")
    office.click("Make controller")
    expect ann.send(Server.people.list()) fails e and e.kind is :forbidden
    office.click("Manage ann@example.com")
    office.click("Disable")
    expect ann.send(Server.people.list()) fails e and e.kind is :signed_out
  })
}

test "a lead can't give a role, or change their equals or an admin" with scenarios {
  play(() => {
    (ann, _) = (invited("ann", :lead), invited("bo", :lead))
    inviting = Server.people.invite("cy", "cy@example.com", :lead)
    expect ann.send(inviting) fails e and e.kind is :forbidden
    for person in ann.send(Server.people.list()) {
      expect ann.send(Server.people.set_disabled(person.id, true)) fails e and e.kind is :forbidden
    }
  })
}

test "an admin can disable another, even the first, but not themselves" with scenarios {
  play(() => {
    ((ann, ann_id), first) = (invited_with_id("ann", :admin), signed_in("admin"))
    ann.send(Server.people.set_disabled(id_of(ann, "admin"), true))
    expect first.send(Server.people.list()) fails e and e.kind is :signed_out
    expect ann.send(Server.people.set_disabled(ann_id, true)) fails e and e.kind is :forbidden
  })
}

test "of two admins who remove each other at once, one is left" with scenarios {
  play(() => {
    admins = [invited_with_id("ann", :admin), invited_with_id("bo", :admin)]
    demotes = each(true, false)
    replies = simulate(only: [], () => tasks.map_index(2, i => {
      (admin, other_id) = (admins[i].0, admins[1 - i].1)
      if demotes {
        admin.post_call(Server.people.set_role(other_id, :controller))
      } else {
        admin.post_call(Server.people.set_disabled(other_id, true))
      }
    }))

    expect replies.count(reply => reply.end is :status(200)) == 1
  })
}

test "a lead is offered only what they may do, and can undo a disabling or an invitation"
    with scenarios, test_tabs {
  play(() => {
    (lead, _) = (invited("lee", :lead), invited("ann"))
    tab = lead.open_tab("/people")
    expect not tab.is_visible("Manage admin@example.com")
    tab.click("Invite someone")
    expect tab.texts(css("dialog option")) == ["Controller"]
    tab.type("Their name", "bo")
    tab.type("Their email", "bo@example.com")
    tab.click("Invite")

    tab.click("Manage ann@example.com")
    expect not tab.is_visible("Make design lead")
    tab.click("Disable")
    expect tab.texts(css("tbody .badge")) == ["Disabled", "Invited"]
    tab.click("Manage ann@example.com")
    tab.click("Enable")
    tab.click("Manage bo@example.com")
    tab.click("Withdraw the invitation")
    expect tab.count(css("tbody .badge")) == 0
    expect signed_in("ann").send(Server.account.me()).name == "ann"
  })
}

test "each address and role is found by a search for what the list shows"
    with scenarios, test_tabs {
  play(() => {
    (lead, _) = (invited("lee", :lead), invited("ann"))
    tab = lead.open_tab("/people")
    cells = "tbody tr > :is(:nth-child(2), :nth-child(3))"
    expect tab.texts(css(cells)).size == 6
    expect_search_finds_each(tab, cells)
  })
}
