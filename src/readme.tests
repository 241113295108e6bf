// Follows the example in README.md, from an empty server.
import test_tabs { css, open_tab }
import server/scenarios { checkpoint }
import ./main { play }
import ./testing/accounts { mailed_code, sign_in_by_form }
import ./testing/screens { fill_in, listed, on_plan, ranking }

test "the README's example finds a lost point and the best pair" with scenarios, test_tabs {
  set_time_limit(3m)
  play(() => {
    office = open_tab("/")
    sign_in_by_form(office, "admin", "a-password")
    office.click("Draft the first layout")
    for (name, bearing) in [("Air", "0"), ("Ground", "90"), ("Delivery", "180")] {
      fill_in(office, "Add desk", [("Name", name), ("Bearing", bearing)])
    }

    for (name, bearing, meters) in [("Threshold", "20", "2000"), ("Apron", "160", "300")] {
      fill_in(office, "Add point", [
        ("Name", name),
        ("Bearing", bearing),
        ("Distance in meters", meters),
      ])
    }

    office.click("Publish…")
    office.click("Publish")
    expect office.is_visible("Coverage in revision 1") and office.count(css(".cell.untested")) == 6

    since = checkpoint()
    office.click("People")
    office.click("Invite someone")
    office.type("Their name", "Ann")
    office.type("Their email", "ann@example.com")
    office.click("Invite")

    phone = open_tab("/reset#{mailed_code("ann", since)}", browser: "phone")
    phone.type("Password", "a-password")
    phone.click("Set password")
    phone.click("Sign in with it")
    sign_in_by_form(phone, "ann", "a-password")
    for (desk, threshold, apron) in [
      ("Air", "Seated", "Hidden"),
      ("Ground", "Standing only", "Hidden"),
      ("Delivery", "Hidden", "Seated"),
    ] {
      for target in ["Try a desk", "Try {desk}", "Threshold: {threshold}", "Apron: {apron}"] {
        phone.click(target)
      }
    }

    for target in ["Quiet night", "Staff Air", "Staff Ground"] { office.click(target) }
    expect on_plan(office, "lost") == ["2"] and office.is_visible("Lost with this staffing")
    expect listed(office, "lost") == ["Apron", "Seen seated from Delivery."]
    expect office.texts(ranking) == ["Air and Delivery", "Best", "Covers 2 of 2, with 2 seated"]
    office.click("Staff only Air and Delivery")
    expect office.is_visible("Every point stays in view.")
  })
}
