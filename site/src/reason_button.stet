// A button for something that a lead has to give a reason for, which it asks for in a dialog.
import widgets/dialog
import ../../share/sherd { Note }

pub data Explained { reason: Note }

// `children` are the dialog's heading and what it explains. An open dialog stays even if the button
// is no longer offered, so that the lead keeps what they've typed and is told why it's refused.
pub view ReasonButton(
  label: Str,
  dialog_label: Str,
  confirm_label: Str,
  is_offered: Bool = true,
  children: view(),
  on.confirm: Explained,
) {
  var is_asking = false

  if is_offered { <button on.click={@is_asking = true}>{label}</button> }
  if @is_asking {
    <dialog.Dialog aria-label={dialog_label} on.close={@is_asking = false}>
      <form
        on.submit={
          await on.confirm(form)
          form.reset()
          @is_asking = false
        }
      >
        children()
        <div><label>"Reason" <textarea name="reason"></textarea></label></div>
        <footer>
          <button type="button" on.click={@is_asking = false}>"Cancel"</button>
          <button class="primary">{confirm_label}</button>
        </footer>
      </form>
    </dialog.Dialog>
  }
}
