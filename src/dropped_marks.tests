// What a lead is told of the marks that publishing would drop.
import calls { Edit }
import test_tabs { BrowserTab, css }
import server/scenarios { TestClient }
import ../share/layout
import ../share/night { Night }
import ./draft
import ./main { play }
import ./nights
import ./testing/accounts { signed_in }
import ./testing/actions {
  desk_at, drafted, point_at, publish_draft, remove_from_draft, rename_in_draft, survey_of,
}
import ./testing/screens { fill_in, listed, wait_for_live_updates }
import ./testing/towers { air, apron, ground, hold, marked_small_tower, revised_mock_up, threshold }

with scenarios, test_tabs

fn warnings_in(tab: BrowserTab, part: Str) -> List<Text> {
  wait_for_live_updates()
  tab.texts(css("{part} li")).filter(line => line.contains("will no longer be"))
}

test "a point and a desk that are removed and added again lose their marks, with a warning" {
  set_time_limit(2m)
  play(() => {
    lead = marked_small_tower()
    (tab, before) = (lead.open_tab("/draft"), survey_of(lead, 1).night)
    for name in ["Threshold", "Ground"] {
      tab.click("Remove {name}")
      tab.click("Remove")
    }

    fill_in(tab, "Add point", [
      ("Name", "Threshold"), ("Bearing", "155"), ("Distance in meters", "2000"),
    ])
    fill_in(tab, "Add desk", [("Name", "Ground"), ("Bearing", "180")])
    both: List<Text> = ["Threshold will no longer be critical", "Ground will no longer be required"]
    expect warnings_in(tab, ".unpublished") == both
    tab.click("Publish…")
    expect warnings_in(tab, "dialog") == both

    tab.click("Publish")
    expect survey_of(lead, 2).night == Night { staffed: [air], critical: [hold] }
    expect survey_of(lead, 1).night == before
    tab.click("Revisions")
    expect not tab.screen().contains("no longer")
  })
}

test "an open Publish dialog follows another lead's marks, and publishes at the first press" {
  set_time_limit(2m)
  play(() => {
    (lead, other) = (marked_small_tower(), signed_in("admin"))
    rename_in_draft(lead, threshold, "Runway 27")
    moving = Edit.of(desk_at("Ground", 180), desk_at("Ground", 200))
    _ = lead.send(Server.draft.update_desk(ground, moving))
    remove_from_draft(lead, apron)
    tab = lead.open_tab("/draft")
    expect warnings_in(tab, ".unpublished") == []
    tab.click("Publish…")
    expect warnings_in(tab, "dialog") == []

    other.send(Server.nights.update(1, :mark_critical(apron)))
    expect warnings_in(tab, "dialog") == ["Apron will no longer be critical"]
    other.send(Server.nights.update(1, :clear_critical(apron)))
    expect warnings_in(tab, "dialog") == []
    tab.click("Publish")
    expect survey_of(lead, 2).night
      == Night { staffed: [air], critical: [threshold, hold], required: [ground] }
  })
}

test "a warning has the current revision's name, and goes when the changes are discarded" {
  set_time_limit(2m)
  play(() => {
    lead = marked_small_tower()
    rename_in_draft(lead, hold, "Hold A1")
    tab = lead.open_tab("/draft")
    tab.click("Remove Hold A1")
    tab.click("Remove")
    expect warnings_in(tab, ".unpublished") == ["Hold will no longer be critical"]
    tab.click("Discard changes")
    tab.click("Discard")
    expect warnings_in(tab, "body") == []
  })
}

test "a dialog whose revision has been published doesn't warn of the next one's marks" {
  set_time_limit(2m)
  play(() => {
    (tab, other) = (marked_small_tower().open_tab("/draft"), signed_in("admin"))
    tab.click("Publish…")
    publish_draft(other)
    remove_from_draft(other, hold)
    expect warnings_in(tab, "dialog") == []
    tab.click("Cancel")
    expect warnings_in(tab, ".unpublished") == ["Hold will no longer be critical"]
  })
}

// ## Any draft, with any marks

type Fate = kept | renamed | removed | renamed_and_removed | added_again

// What happens to one desk or point. `flips_mark` is whether its mark is set or cleared at the last
// moment, with the Publish dialog open.
data Story { is_marked: Bool, fate: Fate, flips_mark: Bool }

data Item { id: Int, name: layout.Name, is_desk: Bool }

fn items_of(shown: layout.Layout) -> List<Item> {
  shown.points.map(point => Item { id: point.id, name: point.details.name, is_desk: false })
    + shown.desks.map(desk => Item { id: desk.id, name: desk.details.name, is_desk: true })
}

fn set_mark(lead: TestClient, item: Item, is_marked: Bool) {
  change: night.Change = match (item.is_desk, is_marked) {
    (true, true) => :mark_required(item.id)
    (true, false) => :clear_required(item.id)
    (false, true) => :mark_critical(item.id)
    (false, false) => :clear_critical(item.id)
  }

  lead.send(Server.nights.update(2, change))
}

fn add(lead: TestClient, name: layout.Name, is_desk: Bool) {
  if is_desk {
    lead.send(Server.draft.add_desk(desk_at(name, 0)))
  } else {
    lead.send(Server.draft.add_point(point_at(name, 0, 100)))
  }
}

// This goes by the two nights that were saved, and not by how the draft was edited.
fn marks_lost(items: [Item], before: Night, after: Night) -> List<Text> {
  (had, has) = (before.critical + before.required, after.critical + after.required)
  items
    .filter(item => had.has(item.id) and not has.has(item.id))
    .map(
      item => Text(
        "{item.name} will no longer be {if item.is_desk { "required" } else { "critical" }}"
      )
    )
}

test "the draft and its dialog name just the marks that publishing then drops" (
  stories: [Story; 7],
) {
  set_time_limit(3m)
  play(() => {
    (lead, other) = (revised_mock_up().0, signed_in("admin"))
    items = items_of(drafted(lead))
    for is_desk in [true, false] { add(other, "Spare", is_desk) }
    for at, item in items {
      Story { is_marked, fate, .. } = stories[at]
      set_mark(other, item, is_marked)
      if fate is :renamed | :renamed_and_removed {
        rename_in_draft(other, item.id, "New {item.name}")
      }

      if fate is :removed | :renamed_and_removed | :added_again {
        remove_from_draft(other, item.id)
      }

      if fate == :added_again { add(other, item.name, item.is_desk) }
    }

    tab = lead.open_tab("/draft")
    tab.click("Publish…")
    for at, item in items {
      if stories[at].flips_mark { set_mark(other, item, not stories[at].is_marked) }
    }

    (listed, in_dialog) = (warnings_in(tab, ".unpublished"), warnings_in(tab, "dialog"))
    tab.click("Publish")
    lost = marks_lost(items, survey_of(lead, 2).night, survey_of(lead, 3).night)
    expect listed == lost and in_dialog == lost
  })
}
