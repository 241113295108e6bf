import test_tabs { css, open_tab, wait }
import server/scenarios { anonymous, checkpoint }
import ./main { play }
import ./people
import ./testing/accounts { invited, invited_with_id, sign_in_by_form }
import ./testing/actions { report }
import ./testing/screens { wait_for_live_updates }
import ./testing/towers { air, apron, published_mock_up }

test "signing in takes the right password, which its owner can change" with scenarios, test_tabs {
  play(() => {
    (_, tab) = (invited("ann"), open_tab("/"))
    sign_in_by_form(tab, "ann", "a-wrong-one")
    expect tab.is_visible("Those details don't match an account.")
    sign_in_by_form(tab, "ann", "a-password")
    tab.visit("/account")
    tab.type("Current password", "a-password")
    tab.type("New password", "another-password")
    tab.click("Change password")
    expect tab.is_visible("Your password has been changed.")
  })
}

test "a visitor is told to ask for an invitation, and a call to join is refused"
    with scenarios, test_tabs {
  play(() => {
    (tab, since) = (open_tab("/"), checkpoint())
    expect tab.is_visible("New here? Ask the design lead for an invitation.")
    expect tab.texts(css("button, a")) == ["Sign in", "Forgot your password?"]

    code: Text? = each(none, some(""), some("k7qm-2x9d-ht4b"))
    joining = Server.account.join("Zed", "zed@example.com", "a-password", code)
    expect anonymous().send(joining) fails e
      and e.kind is :forbidden
      and e.message == "You need an invitation to join."
    wait(1m)  // Any mail would have been sent by then.
    expect since.outgoing_calls("MAIL zed@example.com").is_empty()
    expect anonymous().send(Server.account.sign_in("zed@example.com", "a-password")) fails _
  })
}

test "a screen is hidden while its owner is disabled, and comes back with what they had typed"
    with scenarios, test_tabs {
  play(() => {
    (lead, (ann, ann_id)) = (published_mock_up(), invited_with_id("Ann"))
    report(ann, air, apron, :hidden)
    tab = ann.open_tab("/report/1/{air}")
    tab.click("Note or withdraw Apron")
    tab.click("Add a note")
    tab.type("Note", "A mullion")

    lead.send(Server.people.set_disabled(ann_id, true))
    wait_for_live_updates()
    expect tab.is_visible("Your session has ended.") and tab.is_visible("Sign in")
    expect not tab.is_visible("What can you see from Air?") and not tab.is_visible("Note")

    lead.send(Server.people.set_disabled(ann_id, false))
    sign_in_by_form(tab, "ann", "a-password")
    expect not tab.is_visible("Your session has ended.")
    expect tab.is_visible("What can you see from Air?") and tab.value("Note") == "A mullion"
  })
}
