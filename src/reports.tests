import tasks
import test_tabs { BrowserTab, css, wait }
import server/scenarios { TestClient, kill, start }
import ./draft
import ./main { play }
import ./testing/accounts { invited }
import ./testing/actions { desk_at, drafted, publish_draft, report }
import ./testing/screens { on_plan, wait_for_live_updates }
import ./testing/towers { air, apron, ground, published_mock_up, revised_mock_up }

with scenarios

const air_to_apron = Sightline { revision: 1, desk_id: air, point_id: apron }

fn sights_by(author: TestClient, revision: Int) -> List<Sight> {
  author.send(Server.reports.mine(revision)).map(own => own.sight)
}

test "a correction replaces only its author's report, keeps the note, and outlasts a restart" {
  play(() => {
    (lead, ann) = (published_mock_up(), invited("ann"))
    report(lead, air, apron, :seated)
    report(ann, air, apron, :hidden)
    _ = ann.send(Server.reports.set_note(air_to_apron, Edit.of("", "A mullion")))
    report(ann, air, apron, :standing)
    kill()
    start([])
    expect ann.send(Server.reports.mine(1))
      == [OwnReport { line: air_to_apron, sight: :standing, note: "A mullion" }]
    expect sights_by(lead, 1) == [:seated]
  })
}

test "only its author withdraws a report, and only as they last saw it" {
  play(() => {
    (lead, ann) = (published_mock_up(), invited("ann"))
    report(ann, air, apron, :seated)
    earlier = ann.send(Server.reports.mine(1))[0]
    report(ann, air, apron, :hidden)
    expect ann.send(Server.reports.withdraw(Seen.of(earlier))) fails e
      and e.code == "changed_elsewhere"

    withdrawing = Server.reports.withdraw(Seen.of(ann.send(Server.reports.mine(1))[0]))
    lead.send(withdrawing)
    expect sights_by(ann, 1) == [:hidden]
    ann.send(withdrawing)
    expect sights_by(ann, 1).is_empty()
    expect ann.send(Server.reports.set_note(air_to_apron, Edit.of("", "Glare"))) fails e
      and e.message == "Say what you can see before you add a note."
  })
}

test "a replaced revision keeps its reports as they were, and the new one starts with none" {
  play(() => {
    (lead, ann) = (published_mock_up(), invited("ann"))
    report(ann, air, apron, :hidden)
    own = ann.send(Server.reports.mine(1))[0]
    publish_draft(lead)

    refusal = "Revision 2 has replaced this layout, so that wasn't saved."
    expect report(ann, air, apron, :seated) fails e and e.message == refusal
    expect ann.send(Server.reports.withdraw(Seen.of(own))) fails e and e.message == refusal
    expect ann.send(Server.reports.set_note(own.line, Edit.of("", "Glare"))) fails e
      and e.message == refusal
    expect ann.send(Server.reports.mine(1)) == [own] and sights_by(ann, 2).is_empty()
  })
}

test "a report needs a desk, a point and a revision that have been published" {
  play(() => {
    lead = published_mock_up()
    lead.send(Server.draft.add_desk(desk_at("Supervisor", 270)))
    (desk_id, point_id) = each((drafted(lead).desks[3].id, apron), (apron, air), (air, 99))
    expect report(lead, desk_id, point_id, :seated) fails e
      and e.message == "That desk or point isn't in revision 1."
    expect report(lead, air, apron, :seated, revision: 2) fails e
      and e.message == "There's no revision 2."
  })
}

test "reports that race with a new revision land in the old one, or are refused" {
  play(() => {
    people = [published_mock_up(), invited("ann"), invited("bo")]
    publishing = Server.draft.publish(Seen.of(people[0].send(Server.draft.get())), "")
    reporting = Server.reports.set_sight(air_to_apron, :seated)
    replies = simulate(only: [], () => {
      tasks.map_index(3, i => people[i].post_call(if i == 0 { publishing } else { reporting }))
    })

    for i in 1..=2 {
      expect sights_by(people[i], 1).is_empty() == replies[i].contains("has replaced this layout")
      expect sights_by(people[i], 2).is_empty()
    }
  })
}

test "a report that was confirmed is kept, even if the server crashes or its disk fails" {
  play(() => {
    (_, ann) = (published_mock_up(), invited("ann"))
    reply = simulate(() => ann.post_call(Server.reports.set_sight(air_to_apron, :hidden)))
    if reply.end is :status(200) { expect sights_by(ann, 1) == [:hidden] }
    report(ann, air, apron, :hidden)
    expect sights_by(ann, 1) == [:hidden]
  })
}

// ## Through the page

fn answers(tab: BrowserTab) -> List<Text> { tab.texts(css("main [aria-pressed=true]")) }

test "a controller reports, notes and withdraws, and sees only their own progress" with test_tabs {
  play(() => {
    (lead, ann) = (published_mock_up(), invited("ann"))
    report(lead, ground, apron, :seated)
    report(ann, air, apron, :seated)
    tab = ann.open_tab("/report")
    tab.click("Try Ground")
    expect answers(tab).is_empty()
    for answer in ["Threshold: Seated", "Hold: Seated", "Hold: Standing only", "Apron: Hidden"] {
      tab.click(answer)
    }

    tab.click("Note or withdraw Apron")
    tab.click("Add a note")
    tab.type("Note", "Behind the stairs")
    tab.click("Save")
    tab.click("Note or withdraw Threshold")
    tab.click("Withdraw my report")
    tab.reload()
    expect answers(tab) == ["Standing only", "Hidden"]
    expect tab.attribute("Apron: Hidden", "aria-pressed") == "true"
    expect tab.texts(css("q")) == ["Behind the stairs"]
    expect on_plan(tab, "standing") == ["2"] and on_plan(tab, "hidden") == ["3"]
    expect on_plan(tab, "plain") == ["1", "4", "5"]
    expect tab.texts(css(".lit text")) == ["B"] and tab.count(css(".ray")) == 1

    tab.click("All desks")
    expect tab.texts(css(".progress")) == [1, 2, 0].map(done => Text("You've reported {done} of 5"))
  })
}

test "a screen that's left open stays on its revision, and says that it's closed" with test_tabs {
  play(() => {
    (lead, ann) = (published_mock_up(), invited("ann"))
    tab = ann.open_tab("/report/1/{air}")
    tab.click("Apron: Hidden")
    publish_draft(lead)
    wait_for_live_updates()
    expect tab.has_text(css("main"), "Revision 1 has been replaced")
    expect tab.is_disabled("Hold: Seated") and not tab.is_visible("Note or withdraw Apron")

    tab.click("Go to the current layout")
    tab.click("Try Air")
    expect tab.address() == "/report/2/{air}" and answers(tab).is_empty()
    tab.click("Hold: Seated")
    expect sights_by(ann, 1) == [:hidden] and sights_by(ann, 2) == [:seated]
  })
}

test "a tap that's overtaken by a new revision is taken back, with the reason" with test_tabs {
  play(() => {
    (lead, ann) = (published_mock_up(), invited("ann"))
    tab = ann.open_tab("/report/1/{air}")
    tab.set_network(:late_request(2s))
    tab.click("Apron: Seated")
    expect answers(tab) == ["Seated"]
    publish_draft(lead)
    wait(5s)  // The tap reaches the server, and is refused.
    expect tab.has_text(css("body"), "Revision 2 has replaced this layout, so that wasn't saved.")
    expect answers(tab).is_empty() and sights_by(ann, 1).is_empty() and sights_by(ann, 2).is_empty()
  })
}

test "a quick correction stands, whatever the network does to the first tap" with test_tabs {
  play(() => {
    (_, ann) = (published_mock_up(), invited("ann"))
    tab = ann.open_tab("/report/1/{air}")
    tab.set_network(each(:late_request(5s), :lost_request(1), :lost_reply(1), :repeat(5s)))
    tab.click("Apron: Seated")
    tab.set_network(:ok)
    tab.click("Apron: Hidden")
    wait(45s)  // Any late or repeated call has arrived by then.
    expect sights_by(ann, 1) == [:hidden] and answers(tab) == ["Hidden"]
  })
}

test "each desk's screen shows its own revision's answers" with test_tabs {
  play(() => {
    tab = revised_mock_up().1.open_tab("/report")
    expect tab.texts(css(".progress")) == [4, 3, 3].map(done => Text("You've reported {done} of 4"))
    tab.click("Try Supervisor")
    expect tab.is_visible("What can you see from Supervisor?")
    expect not tab.has_text(css("main"), "has been replaced")
    expect tab.texts(css(".points .marker")) == ["1", "2", "3", "4"]
    expect answers(tab) == ["Seated", "Seated", "Hidden"] and tab.count(css(".ray")) == 2

    tab.visit("/report/1/{ground}")
    expect answers(tab) == ["Hidden", "Seated", "Seated", "Hidden"]
    tab.visit("/report/2/{air}")
    expect tab.texts(css("h1")) == ["That desk isn't in revision 2."]
  })
}

test "a note can be edited, but not once its revision has been replaced" with test_tabs {
  play(() => {
    (lead, ann) = (published_mock_up(), invited("ann"))
    report(ann, air, apron, :hidden)
    _ = ann.send(Server.reports.set_note(air_to_apron, Edit.of("", "Glare")))
    tab = ann.open_tab("/report/1/{air}")
    tab.click("Note or withdraw Apron")
    tab.click("Edit the note")
    expect tab.value("Note") == "Glare"
    tab.type("Note", "A mullion")
    tab.click("Save")
    expect tab.texts(css("q")) == ["A mullion"]

    tab.click("Note or withdraw Apron")
    tab.click("Edit the note")
    tab.type("Note", "The stairs")
    publish_draft(lead)
    tab.click("Save")
    expect tab.has_text(css("main"), "Revision 2 has replaced this layout, so that wasn't saved.")
    expect ann.send(Server.reports.mine(1))[0].note == "A mullion" and sights_by(ann, 2).is_empty()
  })
}

test "a note's editor doesn't come back once its report has been withdrawn" with test_tabs {
  play(() => {
    (_, ann) = (published_mock_up(), invited("ann"))
    tab = ann.open_tab("/report/1/{air}")
    tab.click("Apron: Hidden")
    tab.click("Note or withdraw Apron")
    tab.click("Add a note")
    on_this_phone = each(true, false)
    if on_this_phone {
      tab.click("Note or withdraw Apron")
      tab.click("Withdraw my report")
    } else {
      ann.send(Server.reports.withdraw(Seen.of(ann.send(Server.reports.mine(1))[0])))
    }

    wait_for_live_updates()
    if each(true, false) { tab.click("Apron: Seated") } else { report(ann, air, apron, :seated) }
    wait_for_live_updates()
    expect answers(tab) == ["Seated"] and tab.count(css("form")) == 0
  })
}
