// How a lead accepts a cluster as a vessel, or takes in what has joined one since.
import calls
import widgets/dialog
import widgets/toasts
import ../../src/saved_vessel { Proposal }
import ../../src/vessels
import ./layout { Field }

// A flagged cluster gets no button. The view stays, so that it notices every change to the cluster.
pub view AcceptButton(proposal: Proposal, is_flagged: Bool) {
  live decision = calls.deciding_on(proposal)
  live title = if proposal.vessels.is_empty() { "Accept as a vessel" } else { "Accept again" }
  var is_asking = false

  if not is_flagged {
    <button class="primary" on.click={@is_asking = true}>{@title}</button>
  }
  if @is_asking {
    <dialog.Dialog aria-label="Accept cluster {proposal.cluster}" on.close={@is_asking = false}>
      <form
        on.submit={
          accepted = await Server.vessels.accept(@decision.seen, form)
          form.reset()
          @is_asking = false
          toasts.show("{accepted.name} has been accepted.", kind: :success)
        }
      >
        <h2>"Accept cluster {proposal.cluster}"</h2>
        <p>
          "The vessel will have its {proposal.sherds.size.with_noun("sherd", "sherds")} and {proposal.joins.size.with_noun("join", "joins")}. "
          "Each join that has no ruling in force gets yours."
        </p>
        if proposal.vessels.first() is some(held) {
          <Field key={held.id} label="Name" name="name" value={held.name} readonly/>
        } else {
          <Field label="Name" name="name" autocomplete="off"/>
          <small class="muted">"A reopened vessel's name makes that vessel stand again."</small>
        }
        <footer>
          <button type="button" on.click={@is_asking = false}>"Cancel"</button>
          <button class="primary">"Accept"</button>
        </footer>
      </form>
    </dialog.Dialog>
  }
}
