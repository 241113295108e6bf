// The dialogs that add or edit one of the draft's desks or points.
import editing { Draft }
import widgets/dialog { Dialog }
import ../../share/layout { Desk, DeskDetails, DeskRow, Point, PointDetails }
import ../../src/draft
import ./frame { Field }

pub view NewDeskDialog(on.close) {
  var details = Draft<DeskDetails>.blank()

  <FormDialog
    title="Add a desk"
    on.close={on.close()}
    edits={edit @details}
    key={1}
    on.submit={
      await Server.draft.add_desk(form)
      on.close()
    }
  >
    <DeskFields desk={edit @details}/>
  </FormDialog>
}

pub view DeskEditor(desk: Desk, on.close) {
  var details = Draft.of(desk.details)

  <FormDialog
    title="Edit a desk"
    on.close={on.close()}
    edits={edit @details}
    key={desk.id}
    on.submit={
      await Server.draft.update_desk(desk.id, form)
      on.close()
    }
  >
    <DeskFields desk={edit @details}/>
  </FormDialog>
}

view DeskFields(edit desk: Draft<DeskDetails>) {
  <Field label="Name" value={edit @desk.name} placeholder="Ground" required autofocus/>
  <Field label="Bearing" value={edit @desk.bearing} inputmode="numeric" required/>
  <small class="hint">"Where it stands, in degrees from the middle of the cab. East is 90."</small>
  <label>
    "Row"
    <select value={edit @desk.row}>
      for row in DeskRow.all { <option value={row.name}>{row.label}</option> }
    </select>
  </label>
}

pub view NewPointDialog(on.close) {
  var details = Draft<PointDetails>.blank()

  <FormDialog
    title="Add a point"
    on.close={on.close()}
    edits={edit @details}
    key={1}
    on.submit={
      await Server.draft.add_point(form)
      on.close()
    }
  >
    <PointFields point={edit @details}/>
  </FormDialog>
}

pub view PointEditor(point: Point, on.close) {
  var details = Draft.of(point.details)

  <FormDialog
    title="Edit a point"
    on.close={on.close()}
    edits={edit @details}
    key={point.id}
    on.submit={
      await Server.draft.update_point(point.id, form)
      on.close()
    }
  >
    <PointFields point={edit @details}/>
  </FormDialog>
}

view PointFields(edit point: Draft<PointDetails>) {
  <Field
    label="Name"
    value={edit @point.name}
    placeholder="Runway 27 threshold"
    required
    autofocus
  />
  <Field label="Bearing" value={edit @point.bearing} inputmode="numeric" required/>
  <small class="hint">"Where it lies, in degrees from the tower. East is 90."</small>
  <Field label="Distance in meters" value={edit @point.distance} inputmode="numeric" required/>
}

// The caller gives the form its `edits` and its `on.submit`, since a draft has to be a var of the
// view that sends it.
view FormDialog(title: Str, children: view(), on.close, ...form) {
  <Dialog aria-label={title} on.close={on.close()}>
    <form ...>
      <h2>{title}</h2>
      children()
      <footer>
        <button class="primary">"Save"</button>
        <button type="button" on.click={on.close()}>"Cancel"</button>
      </footer>
    </form>
  </Dialog>
}
