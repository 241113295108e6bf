// The draft's desks and points, to add to, edit, remove and drag into order.
import calls
import icons { Icon }
import extra/sortable { Sortable }
import widgets/dialog
import ../../share/layout { Desk, Point }
import ../../src/draft
import ./draft_forms { DeskEditor, NewDeskDialog, NewPointDialog, PointEditor }
import ./markers { DeskLabel, PointLabel }

pub view DeskList(desks: List<Desk>) {
  var is_adding = false
  var edited_id: Int? = none
  live moves = Server.draft.reorder_desks.pending.map(call => call.args.move)
  live shown = after_moves(desks, @moves, desk => desk.id)
  live edited = desks.first_where(it => it.id == @edited_id)

  // A removed desk can be brought back by discarding the changes, but its editor shouldn't be.
  task forget_removed {
    run while @edited is none

    @edited_id = none
  }

  <div class="stack">
    <div class="row">
      <h2>"Desks"</h2>
      <button class="end" on.click={@is_adding = true}><Icon name={icons.plus}/>"Add desk"</button>
    </div>
    if desks.is_empty() { <p class="empty">"List each desk in the mock-up."</p> }
    <Sortable
      items={@shown}
      id={desk => desk.id}
      name={desk => desk.details.name}
      label="Desks"
      on.move={Server.draft.reorder_desks(value)}
    >
      view row(desk) {
        <DeskRow desk={desk} position={@shown.find(desk) else 0} on.edit={@edited_id = desk.id}/>
      }
    </Sortable>
  </div>
  if @is_adding { <NewDeskDialog on.close={@is_adding = false}/> }
  if @edited is some(edited) {
    <DeskEditor desk={edited} on.close={@edited_id = none}/>
  }
}

view DeskRow(desk: Desk, position: Int, on.edit) {
  live decision = calls.deciding_on(desk)

  <DeskLabel position={position} desk={desk.details}/>
  <RowButtons
    name={desk.details.name}
    on.edit={on.edit()}
    on.remove={await Server.draft.remove_desk(@decision.seen)}
  />
}

pub view PointList(points: List<Point>) {
  var is_adding = false
  var edited_id: Int? = none
  live moves = Server.draft.reorder_points.pending.map(call => call.args.move)
  live shown = after_moves(points, @moves, point => point.id)
  live edited = points.first_where(it => it.id == @edited_id)

  // A removed point can be brought back by discarding the changes, but its editor shouldn't be.
  task forget_removed {
    run while @edited is none

    @edited_id = none
  }

  <div class="stack">
    <div class="row">
      <h2>"Points to watch"</h2>
      <button class="end" on.click={@is_adding = true}><Icon name={icons.plus}/>"Add point"</button>
    </div>
    if points.is_empty() {
      <p class="empty">"List the thresholds, holding points and stands that must be watched."</p>
    }
    <Sortable
      items={@shown}
      id={point => point.id}
      name={point => point.details.name}
      label="Points"
      on.move={Server.draft.reorder_points(value)}
    >
      view row(point) {
        <PointRow
          point={point}
          position={@shown.find(point) else 0}
          on.edit={@edited_id = point.id}
        />
      }
    </Sortable>
  </div>
  if @is_adding { <NewPointDialog on.close={@is_adding = false}/> }
  if @edited is some(edited) {
    <PointEditor point={edited} on.close={@edited_id = none}/>
  }
}

view PointRow(point: Point, position: Int, on.edit) {
  live decision = calls.deciding_on(point)

  <PointLabel position={position} point={point.details}/>
  <RowButtons
    name={point.details.name}
    on.edit={on.edit()}
    on.remove={await Server.draft.remove_point(@decision.seen)}
  />
}

view RowButtons(name: Str, on.edit, on.remove) {
  <button class="ghost icon" aria-label="Edit {name}" on.click={on.edit()}>
    <Icon name={icons.pencil}/>
  </button>
  <button
    class="ghost icon"
    aria-label="Remove {name}"
    on.click={
      detail = "Published revisions keep it, along with its reports."
      if await dialog.confirm(
        "Remove {name} from the draft?",
        detail: detail,
        accept: "Remove",
        is_destructive: true,
      ) {
        await on.remove()
      }
    }
  >
    <Icon name={icons.trash_2}/>
  </button>
}

// A row stays where it was dropped while the move is being saved.
fn after_moves<T: Equal + Copy + Owned>(
  take rows: List<T>,
  moves: [sortable.Move<Int>],
  id: fn(T) -> Int,
) -> List<T> {
  for move in moves { move.apply(edit rows, id) }
  rows
}
