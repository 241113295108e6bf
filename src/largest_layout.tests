// Takes the largest layout through each screen. test/largest_layout.py fills in all of its views.
import calls { Seen }
import test_tabs { BrowserTab, css, wait }
import server/scenarios { TestClient }
import ./draft
import ./main { play }
import ./nights
import ./testing/accounts { invited_as }
import ./testing/actions { desk_at, drafted, point_at, report }
import ./testing/screens { on_plan }
import ./testing/towers { published_tower_with }

with scenarios, test_tabs

// Desk n has the id n, and so point n has this one.
fn id_of_point(number: Int) -> Int { 26 + number }

fn untried_largest_layout() -> TestClient {
  published_tower_with(
    List.filled_by(26, at => desk_at("Desk {at + 1}", (at + 1) * 13)),
    List.filled_by(99, at => point_at("Point {at + 1}", (at + 1) * 3, (at + 1) * 202)),
  )
}

// Desk 3 sees points 1 to 50, and desk 26 sees points 41 to 98 standing. Nobody has tried point 99.
fn with_largest_layout() -> TestClient {
  lead = untried_largest_layout()
  for number in 1..=50 { report(lead, 3, id_of_point(number), :seated) }
  for number in 41..=98 { report(lead, 26, id_of_point(number), :standing) }
  lead
}

test "the grid and its spreadsheet have every cell of the largest layout" {
  set_time_limit(3m)
  play(() => {
    tab = with_largest_layout().open_tab("/")
    expect tab.texts(css(".stats dt + dd")) == ["98 of 99", "50 of 99", "108 of 2574", "0"]
    expect tab.texts(css(".desk-heading .marker")).join("") == "ABCDEFGHIJKLMNOPQRSTUVWXYZ"
    expect tab.count(css("tbody tr")) == 99
    expect ["seated", "standing", "untested"].map(kind => tab.count(css(".cell.{kind}")))
      == [50, 58, 2466]
    tab.click(css("[aria-label='Point 98 from Desk 26: Standing only']"))
    expect tab.texts(css("dialog dd")) == ["0", "1", "0"]
    tab.click("Close")

    tab.click("Download")
    lines = tab.downloads()[0].text().lines().map(line => Text(line))
    expect lines.size == 100 and lines[0].ends_with(",Desk 25,Desk 26")
    expect lines[50] == "Point 50,Untested,Untested,Seated,{"Untested,".repeat(22)}Standing only"
  })
}

fn expect_desks_named_above(tab: BrowserTab, cell: Str) {
  wait(1s)  // The headings move once the scrolling has ended.
  (bar, chosen) = (tab.bounding_box(css(".shell > header")), tab.bounding_box(cell))
  for part in tab.bounding_boxes(css(".desk-heading > *")) {
    expect bar.y + bar.height <= part.y and part.y + part.height <= chosen.y
  }
}

test "far down and across the largest grid, a cell still has its desk's and its point's names" {
  set_time_limit(3m)
  play(() => {
    tab = with_largest_layout().open_tab("/")
    width = each(1280, 390)
    tab.resize(width, 800)
    for (point, desk, view, tally) in [(50, 3, "Seated", "100"), (99, 26, "Untested", "")] {
      cell = css("[aria-label='Point {point} from Desk {desk}: {view}']")
      tab.hover(cell)
      expect_desks_named_above(tab, cell)
      (chosen, name) = (tab.bounding_box(cell), tab.bounding_box(css("b", text: "Point {point}")))
      heading = tab.bounding_box(css(".desk-heading > span", text: "Desk {desk}"))
      expect 0.0 <= name.x and name.x + name.width <= chosen.x
      expect (heading.x + heading.width / 2.0 - chosen.x - chosen.width / 2.0).abs() < 2.0

      tab.click(cell)
      expect tab.texts(css("dialog h2")) == ["Point {point} from Desk {desk}"]
      expect tab.texts(css("dialog dd")).join("") == tally
      tab.click("Close")
    }
  })
}

test "the quiet night ranks the pairs of the largest layout, and lists what's lost" {
  set_time_limit(3m)
  play(() => {
    tab = with_largest_layout().open_tab("/night")
    tab.click("Staff Desk 3")
    expect tab.texts(css(".verdict dd")) == ["50", "0", "48", "1"]
    expect tab.texts(css("[data-outcome=lost] b"))
      == List.filled_by(48, at => Text("Point {51 + at}"))
    expect on_plan(tab, "never_covered") == ["99"] and tab.count(css(".ray")) == 50
    expect tab.texts(css(".range"))[0] == "20,000 m"

    // Only the pairs that have desk 3 or desk 26 cover anything.
    tab.click("Compare the other pairs")
    pairs = tab.texts(css(".pairs b"))
    expect pairs.size == 49 and pairs[48] == "Desk 3 and Desk 25"
    expect pairs[..2] == ["Desk 3 and Desk 26", "Desk 1 and Desk 26"]
    tab.click("Staff only Desk 3 and Desk 26")
    expect tab.texts(css(".verdict dd")) == ["50", "48", "0", "1"]
  })
}

test "the last point of the largest layout can be reported from its last desk" {
  set_time_limit(3m)
  play(() => {
    tab = with_largest_layout().open_tab("/report")
    tab.click("Try Desk 26")
    tab.click("Point 99: Seated")
    expect tab.texts(css(".progress")) == ["You've reported 59 of 99"]
    expect tab.texts(css(".lit text")) == ["Z"] and on_plan(tab, "seated") == ["99"]
    tab.click("Revisions")
    expect tab.texts(css("tbody tr > :not(:first-child)"))
      == ["The first layout", "109 of 2574", "99 of 99", "Desk 3 and Desk 26, covering 99"]
  })
}

test "twelve people with the longest names are listed inside their desk's card on a phone" {
  set_time_limit(3m)
  play(() => {
    lead = untried_largest_layout()
    names = List.filled_by(12, at => Text("{"W".repeat(99)}{"aBcDeFgHiJkL"[at..at + 1]}"))
    for at, name in reverse names {
      tester = invited_as(name, "tester{at}")
      for number in 1..=99 { report(tester, 1, id_of_point(number), :seated) }
    }

    tab = lead.open_tab("/report")
    tab.resize(390, 800)
    lines = tab.texts(css(".tried-by"))
    expect lines[0] == "Tried by {names[..11].join(" (99), ")} (99) and {names[11]} (99)"
    expect lines[1..] == List.filled(25, Text("Nobody has tried this desk yet"))
    expect not tab.overflows_horizontally(css("html, .desks a"))

    card = tab.bounding_boxes(css(".desks a"))[0]
    bar = tab.bounding_boxes(css(".progress"))[0]
    line = tab.bounding_boxes(css(".tried-by"))[0]
    expect bar.y + bar.height <= line.y and line.y + line.height <= card.y + card.height
    expect card.x <= line.x and line.x + line.width <= card.x + card.width

    // On a wide screen, that line doesn't push down what's in the next card.
    tab.resize(1280, 900)
    for part in [".labeled b", ".progress"] {
      boxes = tab.bounding_boxes(css(part))
      expect boxes[1].y == boxes[0].y
    }
  })
}

test "a full draft is listed, and says why it takes no more" {
  set_time_limit(3m)
  play(() => {
    tab = with_largest_layout().open_tab("/draft")
    expect tab.count(css(".labeled")) == 26 + 99
    tab.click("Add desk")
    tab.type("Name", "Spare")
    tab.type("Bearing", "0")
    tab.click("Save")
    expect tab.is_visible("A layout can have up to 26 desks.")
  })
}

test "a draft that drops every mark of the largest layout can be published from a phone" {
  set_time_limit(3m)
  play(() => {
    lead = untried_largest_layout()
    full = drafted(lead)
    for desk in full.desks {
      lead.send(Server.nights.update(1, :mark_required(desk.id)))
      lead.send(Server.draft.remove_desk(Seen.of(desk)))
    }

    for point in full.points {
      lead.send(Server.nights.update(1, :mark_critical(point.id)))
      lead.send(Server.draft.remove_point(Seen.of(point)))
    }

    lead.send(Server.draft.add_desk(desk_at("Air", 0)))
    lead.send(Server.draft.add_point(point_at("Apron", 0, 100)))
    tab = lead.open_tab("/draft")
    tab.resize(390, 800)
    tab.click("Publish…")
    expect tab.texts(css("dialog li"))
      == List.filled_by(99, at => Text("Point {at + 1} will no longer be critical"))
        + List.filled_by(26, at => Text("Desk {at + 1} will no longer be required"))
    tab.click("Publish")
    expect lead.send(Server.draft.get()).number == 3
  })
}
