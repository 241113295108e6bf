// The draft's desks and points, to add to, edit, remove and drag into order.
import calls { Seen }
import icons { Icon }
import extra/sortable { Move, Sortable }
import widgets/dialog
import ../../share/layout { Desk, Point }
import ../../src/draft
import ./draft_forms { DeskEditor, NewDeskDialog, NewPointDialog, PointEditor }
import ./markers { DeskLabel, PointLabel }

pub view DeskList(desks: List<Desk>) {
  live dialogs = open_dialog(desks, desk => desk.id)

  <DraftList
    wording={Wording {
      heading: "Desks",
      label: "Desks",
      add: "Add desk",
      empty: "List each desk in the mock-up.",
    }}
    items={desks}
    id={desk => desk.id}
    name={desk => desk.details.name}
    unsaved_moves={Server.draft.reorder_desks.pending.map(call => call.args.move)}
    on.add={@dialogs.add()}
    on.edit={@dialogs.edit_item(value)}
    on.move={Server.draft.reorder_desks(value)}
    on.remove={await Server.draft.remove_desk(value)}
  >
    view describe(position, desk) { <DeskLabel position={position} desk={desk.details}/> }
  </DraftList>
  if @dialogs.is_adding { <NewDeskDialog on.close={@dialogs.close()}/> }
  if @dialogs.edited is some(desk) { <DeskEditor desk={desk} on.close={@dialogs.close()}/> }
}

pub view PointList(points: List<Point>) {
  live dialogs = open_dialog(points, point => point.id)

  <DraftList
    wording={Wording {
      heading: "Points to watch",
      label: "Points",
      add: "Add point",
      empty: "List the thresholds, holding points and stands that must be watched.",
    }}
    items={points}
    id={point => point.id}
    name={point => point.details.name}
    unsaved_moves={Server.draft.reorder_points.pending.map(call => call.args.move)}
    on.add={@dialogs.add()}
    on.edit={@dialogs.edit_item(value)}
    on.move={Server.draft.reorder_points(value)}
    on.remove={await Server.draft.remove_point(value)}
  >
    view describe(position, point) { <PointLabel position={position} point={point.details}/> }
  </DraftList>
  if @dialogs.is_adding { <NewPointDialog on.close={@dialogs.close()}/> }
  if @dialogs.edited is some(point) { <PointEditor point={point} on.close={@dialogs.close()}/> }
}

// ## What the two lists share

// Which of a list's dialogs is open, if either.
helper open_dialog<T: Equal + Copy + Owned>(items: [T], id: fn(T) -> Int) {
  pub var is_adding = false
  var edited_id: Int? = none
  pub live edited = items.first_where(it => id(it) == @edited_id)

  // A removed item can be brought back by discarding the changes, but its editor shouldn't be.
  task forget_removed {
    run while @edited is none

    @edited_id = none
  }

  pub fn add() { @is_adding = true }
  pub fn edit_item(item_id: Int) { @edited_id = item_id }

  pub fn close() {
    @is_adding = false
    @edited_id = none
  }
}

// `label` is what a screen reader calls the list.
data Wording { heading: Text, label: Text, add: Text, empty: Text }

view DraftList<T: Equal + Copy + Owned>(
  wording: Wording,
  items: List<T>,
  id: fn(T) -> Int,
  name: fn(T) -> Text,
  unsaved_moves: [Move<Int>],
  describe: view(Int, T),
  on.add,
  on.edit: Int,
  on.move: Move<Int>,
  on.remove: Seen<T>,
) {
  live shown = after_moves(items, unsaved_moves, id)

  <div class="stack">
    <div class="row">
      <h2>{wording.heading}</h2>
      <button class="end" on.click={on.add()}><Icon name={icons.plus}/>{wording.add}</button>
    </div>
    if items.is_empty() { <p class="empty">{wording.empty}</p> }
    <Sortable items={@shown} id={id} name={name} label={wording.label} on.move={on.move(value)}>
      view row(item) {
        describe(@shown.find(item) else 0, item)
        <RowButtons
          item={item}
          name={name(item)}
          on.edit={on.edit(id(item))}
          on.remove={await on.remove(value)}
        />
      }
    </Sortable>
  </div>
}

view RowButtons<T: Equal + Copy + Owned>(item: T, name: Str, on.edit, on.remove: Seen<T>) {
  live decision = calls.deciding_on(item)

  <button class="ghost icon" aria-label="Edit {name}" on.click={on.edit()}>
    <Icon name={icons.pencil}/>
  </button>
  <button
    class="ghost icon"
    aria-label="Remove {name}"
    on.click={
      detail = "Published revisions keep it, along with its reports."
      if await dialog.confirm(
        "Remove {name} from the draft?",
        detail: detail,
        accept: "Remove",
        is_destructive: true,
      ) {
        await on.remove(@decision.seen)
      }
    }
  >
    <Icon name={icons.trash_2}/>
  </button>
}

// A row stays where it was dropped while the move is being saved.
fn after_moves<T: Equal + Copy + Owned>(
  take rows: List<T>,
  moves: [Move<Int>],
  id: fn(T) -> Int,
) -> List<T> {
  for move in moves { move.apply(edit rows, id) }
  rows
}
