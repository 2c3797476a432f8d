// One sherd: its details, its cluster, and everything that it has been tried with.
import calls
import editing { Draft }
import locale
import router
import widgets/dialog
import ../../share/fit { Status }
import ../../share/sherd { Details, SherdNumber }
import ../../src/account
import ../../src/sherds { SherdRow }
import ./cluster_card { ClusterCard }
import ./layout { Field, Shell }
import ./parts { TrialGroup, VesselLink, particulars }

// What protects the edges comes first.
const group_order = [Status.failed, Status.disputed, Status.joined, Status.doubtful, Status.untried]

view SherdScreen(number: SherdNumber) at "/sherds/{number}" in Shell {
  live record = await Server.sherds.one(number)
  live me = await Server.account.me()

  <title>"Sherd {number}"</title>
  <header>
    <hgroup>
      <h1>"Sherd {number}"</h1>
      <p>"{particulars(@record.sherd)} · registered {locale.date_time(@record.registered_at)}"</p>
      if @record.vessel is some(tag) {
        <p class="membership">"Part of " <VesselLink tag={tag}/></p>
      } else if not @record.cluster.vessels.is_empty() {
        <p class="membership">
          "Awaiting acceptance"
          if @record.cluster.vessels is [only] { " into " <VesselLink tag={only}/> }
        </p>
      }
    </hgroup>
    if @me.may.has(:register) {
      <LeadButtons sherd={@record.sherd} has_trials={not @record.trials.is_empty()}/>
    }
    <a class="button primary" href="/report?first={number}">"Try it with another"</a>
  </header>
  <div class="columns">
    <div class="stack wide">
      if not @record.sherd.description.is_blank() {
        <p class="description">{@record.sherd.description}</p>
      }
      if @record.trials.is_empty() {
        <p class="empty">"Nobody has tried this sherd with another yet."</p>
      }
      for status in group_order { <TrialGroup status={status} trials={@record.trials}/> }
    </div>
    <div><ClusterCard sketch={@record.cluster}/></div>
  </div>
}

view LeadButtons(sherd: SherdRow, has_trials: Bool) {
  live decision = calls.deciding_on(sherd)
  var is_editing = false

  if not has_trials {
    <button
      class="ghost"
      on.click={
        if await dialog.confirm(
          "Remove sherd {sherd.number}?",
          accept: "Remove it",
          is_destructive: true,
        ) {
          await Server.sherds.remove(@decision.seen)
          router.replace("/sherds")
        }
      }
    >
      "Remove"
    </button>
  }
  <button on.click={@is_editing = true}>"Correct"</button>
  if @is_editing {
    <dialog.Dialog aria-label="Correct sherd {sherd.number}" on.close={@is_editing = false}>
      <SherdEditor sherd={sherd} on.close={@is_editing = false}/>
    </dialog.Dialog>
  }
}

view SherdEditor(sherd: SherdRow, on.close) {
  var draft = Draft.of(Details {
    rim: sherd.rim,
    context: sherd.context,
    tray: sherd.tray,
    description: sherd.description,
  })

  <form
    edits={edit @draft}
    key={sherd.number}
    on.keydown.enter={
      if event.in_text_field {
        event.prevent_default()
        if not event.repeat { form.submit() }
      }
    }
    on.submit={
      await Server.sherds.correct(sherd.number, form)
      on.close()
    }
  >
    <h2>"Correct sherd {sherd.number}"</h2>
    <Field label="Rim (%)" inputmode="decimal" value={edit @draft.rim} required/>
    <div class="field-pair">
      <LinesField label="Found in" value={edit @draft.context}/>
      <LinesField label="Kept in" value={edit @draft.tray}/>
    </div>
    <LinesField label="Description" value={edit @draft.description}/>
    <footer>
      <button type="button" on.click={on.close()}>"Cancel"</button>
      <button class="primary">"Save"</button>
    </footer>
  </form>
}

// A pasted cell may have several lines, which an input would run together.
view LinesField(label: Str, ...textarea) {
  <div><label>{label} <textarea class="lines" rows="1" .../></label></div>
}
