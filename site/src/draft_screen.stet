// Where a lead prepares the next revision, and publishes it.
import calls
import router
import widgets/dialog { Dialog }
import widgets/toasts
import ../../src/draft { DroppedMarks, Proposal }
import ./airfield_plan { AirfieldPlan }
import ./draft_lists { DeskList, PointList }
import ./frame { Field, Shell }
import ./wording { NameInSentence }

view DraftScreen() at "/draft" in Shell {
  live proposal = await Server.draft.get()
  live changes = await Server.draft.changes()
  live dropped = await Server.draft.dropped_marks()
  live decision = calls.deciding_on(@proposal)
  var is_publishing = false

  <title>"Draft layout"</title>
  <header>
    <hgroup>
      <h1>"Draft of revision {@proposal.number}"</h1>
      <p>"Only design leads see this. Controllers can try it once it's published."</p>
    </hgroup>
    <button
      class="primary"
      disabled={@proposal.layout.desks.is_empty() or @proposal.layout.points.is_empty()}
      on.click={@is_publishing = true}
    >
      "Publish…"
    </button>
  </header>
  <div class="beside-plan">
    <div class="stack">
      if @proposal.number > 1 and not @changes.is_empty() {
        <UnpublishedChanges
          changes={@changes}
          dropped={@dropped}
          on.discard={await Server.draft.discard_changes(@decision.seen)}
        />
      }
      <DeskList desks={@proposal.layout.desks}/>
      <PointList points={@proposal.layout.points}/>
    </div>
    <AirfieldPlan layout={@proposal.layout} lit={@proposal.layout.desks.map(desk => desk.id)}>
      "The cab and the points near it are drawn larger than life."
    </AirfieldPlan>
  </div>
  if @is_publishing {
    <PublishDialog
      proposal={@proposal}
      dropped={@dropped}
      seen={@decision.seen}
      on.close={@is_publishing = false}
    />
  }
}

view UnpublishedChanges(changes: [Text], dropped: DroppedMarks, on.discard) {
  <div class="card stack unpublished">
    <div class="row">
      <h2>"Not published yet"</h2>
      <button
        class="ghost small end"
        on.click={
          detail = "The draft will go back to the current revision, for every lead."
          if await dialog.confirm(
            "Discard these changes?",
            detail: detail,
            accept: "Discard",
            is_destructive: true,
          ) {
            await on.discard()
          }
        }
      >
        "Discard changes"
      </button>
    </div>
    <MarkWarnings dropped={dropped}/>
    <ul>
      for i, change in changes key i { <li>{change}</li> }
    </ul>
  </div>
}

view MarkWarnings(dropped: DroppedMarks) {
  if not dropped.points.is_empty() or not dropped.desks.is_empty() {
    <div class="alert warning" role="status">
      <ul>
        for point in dropped.points {
          <li><NameInSentence name={point.details.name}/>" will no longer be critical"</li>
        }
        for desk in dropped.desks {
          <li><NameInSentence name={desk.details.name}/>" will no longer be required"</li>
        }
      </ul>
    </div>
  }
}

view PublishDialog(
  proposal: Proposal,
  dropped: DroppedMarks,
  seen: calls.Seen<Proposal>,
  on.close,
) {
  // This stays as it was when the dialog opened. If it followed the draft once another lead had
  // published, the next press would publish a copy, and close their revision for good.
  var number = proposal.number
  live is_published = proposal.number != @number

  <Dialog aria-label="Publish the draft" on.close={on.close()}>
    <form
      on.submit={
        await Server.draft.publish(seen, form)
        toasts.show("Published. Controllers can report on it now.", kind: :success)
        router.push("/")
      }
    >
      <h2>"Publish revision {@number}?"</h2>
      <p>
        "A published layout can't be edited."
        if @number > 1 {
          " Revision {@number - 1} will close and keep its reports, and every view in the new one starts untested."
        }
      </p>
      if not @is_published { <MarkWarnings dropped={dropped}/> }
      <Field label="Summary (optional)" name="summary" placeholder="Ground desk raised by 30 cm"/>
      if @is_published {
        <p class="alert" role="status">"Revision {@number} has now been published."</p>
      }
      <footer>
        <button class="primary" disabled={@is_published}>"Publish"</button>
        <button type="button" on.click={on.close()}>"Cancel"</button>
      </footer>
    </form>
  </Dialog>
}
