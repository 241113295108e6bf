import calls { Edit }
import server/scenarios { TestClient }
import ./draft
import ./main { play }
import ./testing/actions { desk_at, drafted, point_at }
import ./testing/towers { with_small_draft }

with scenarios

test "two desks can't share a name, however it's typed, and nor can two points" {
  play(() => {
    lead = with_small_draft()
    expect lead.send(Server.draft.add_desk(desk_at(" AIR ", 90))) fails e
      and e.message == "Another desk has that name."
    expect lead.send(Server.draft.add_point(point_at("apron", 0, 50))) fails e
      and e.message == "Another point has that name."

    lead.send(Server.draft.add_desk(desk_at("Ground", 90)))
    desk = drafted(lead).desks[1]
    renaming = Server.draft.update_desk(desk.id, Edit.of(desk.details, desk_at("Air", 90)))
    expect lead.send(renaming) fails e and e.message == "Another desk has that name."
    expect drafted(lead).desks.map(it => it.details.name) == ["Air", "Ground"]

    lead.send(Server.draft.add_point(point_at("Helipad", 0, 50)))
    helipad = drafted(lead).points[1]
    change = Edit.of(helipad.details, point_at("APRON", 0, 50))
    expect lead.send(Server.draft.update_point(helipad.id, change)) fails e
      and e.message == "Another point has that name."
  })
}

test "a name isn't made new by a second space, and can't be invisible" {
  play(() => {
    lead = with_small_draft()
    lead.send(Server.draft.add_point(point_at("Runway 27", 270, 900)))
    expect lead.send(Server.draft.add_point(point_at("Runway  27", 90, 900))) fails e
      and e.message == "Another point has that name."
    expect lead.send(Server.draft.add_desk(desk_at("\u{200e}", 90))) fails e
      and e.message == "Enter a name."
  })
}

test "a blank Braille cell or a control character is no name, and doesn't make a new one" {
  play(() => {
    lead = with_small_draft()
    lead.send(Server.draft.add_point(point_at("Stand 1", 0, 50)))
    (before, blank) = (drafted(lead), each("\u{2800}", "\u{1}"))
    point = before.points[0]
    refusals: [(layout.Name, Text)] = [
      ("Stand 1{blank}", "Another point has that name."),
      ("{blank}", "Enter a name."),
    ]

    for (name, message) in refusals {
      renaming = Edit.of(point.details, point_at(name, 0, 50))
      expect lead.send(Server.draft.add_point(point_at(name, 0, 50))) fails e
        and e.message == message
      expect lead.send(Server.draft.update_point(point.id, renaming)) fails e
        and e.message == message
    }

    expect drafted(lead) == before
    for name in ["Stand1", "IŞIK", "Işık"] {
      lead.send(Server.draft.add_point(point_at(name, 0, 50)))
    }

    expect drafted(lead).points.size == 5
  })
}

// What can come between two words, and still look like one space if there's a space among it.
table Filler  | text: Str {
  space       | " "
  no_break    | "\u{a0}"
  tab         | "\t"
  new_line    | "\n"
  zero_width  | "\u{200b}"
  direction   | "\u{200e}"
  soft_hyphen | "\u{ad}"
  braille     | "\u{2800}"
  control     | "\u{1}"
}

type Fillers = List<Filler> where it.size <= 4

fn spell(fillers: [Filler]) -> Text { fillers.map(filler => filler.text).join("") }

// Tries the name in each call that takes one, and returns how many of them refused it for that
// reason.
fn times_refused(lead: TestClient, name: layout.Name, reason: Str = "has that name.") -> Int {
  (desk, point) = (copy drafted(lead).desks[0], copy drafted(lead).points[0])
  [
    lead.post_call(Server.draft.add_desk(desk_at(name, 0))),
    lead.post_call(Server.draft.add_point(point_at(name, 0, 1))),
    lead.post_call(Server.draft.update_desk(desk.id, Edit.of(desk.details, desk_at(name, 0)))),
    lead.post_call(
      Server.draft.update_point(point.id, Edit.of(point.details, point_at(name, 0, 1)))
    ),
  ].count(reply => reply.contains(reason))
}

test "no call takes a name that reads as another does, but one that reads differently is taken" (
  before: Fillers,
  between: Fillers,
  after: Fillers,
) {
  set_time_limit(2m)
  play(() => {
    lead = with_small_draft()
    lead.send(Server.draft.add_desk(desk_at("North 2", 0)))
    lead.send(Server.draft.add_point(point_at("North 2", 0, 1)))
    (start, end) = ("{spell(before)}NORTH{spell(between)} ", spell(after))
    expect times_refused(lead, "{start}2{end}") == 4

    other: layout.Name = "{start}3{end}"
    lead.send(Server.draft.add_desk(desk_at(other, 0)))
    expect drafted(lead).desks.map(desk => desk.details.name) == ["Air", "North 2", other]
  })
}

// Characters that have no ink of their own, apart from spaces and Unicode's other ignorable ones.
data Inkless { first: Int, last: Int, takes_room: Bool }

const inkless: List<Inkless> = [
  (0x0, 0x8), (0xe, 0x1f), (0x7f, 0x84), (0x86, 0x9f), (0xfff9, 0xfffc),
].map(((first, last)) => Inkless { first, last, takes_room: false })
  + [0x115f, 0x1160, 0x2800, 0x3164, 0xffa0, 0x13441, 0x13442, 0x16fe4, 0x1d159].map(
    code => Inkless { first: code, last: code, takes_room: true }
  )

test "a character with no ink is no name, and doesn't make a new one wherever it's put" {
  set_time_limit(2m)
  play(() => {
    lead = with_small_draft()
    lead.send(Server.draft.add_desk(desk_at("North 2", 0)))
    lead.send(Server.draft.add_point(point_at("North 2", 0, 1)))
    Inkless { first, last, takes_room } = each(inkless)
    for code in first..=last {
      blank = Char.of(code) else panic("each of those is a character")
      expect times_refused(lead, "{blank} {blank}", reason: "Enter a name.") == 4
      look_alikes: [layout.Name] = ["{blank}North 2", "No{blank}rth 2", "North 2{blank}"]
      for name in look_alikes { expect times_refused(lead, name) == 4 }
      if takes_room { expect times_refused(lead, "No\u{1}rth{blank}2") == 4 }
    }
  })
}

test "a point that was saved with such a name can be moved without being renamed" {
  names: [layout.Name] = ["Stand 1", "Stand 1\u{2800}", "\u{1}"]
  at = each(0..3)
  expect check_change(names[at], names, at, "point") succeeds
  expect check_new(names[at], names[..at] + names[at + 1..], "point") fails _
}
