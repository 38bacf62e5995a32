// The form in which a secretary puts back someone who was taken off the list.
import locale
import widgets/dialog
import widgets/toasts
import ../../src/removals { Removal }
import ./layout { Field }

// An open form keeps its removal, so it can't undo a later one that the secretary hasn't seen.
pub view PutBackButton(removal: Removal) {
  var open: Removal? = none

  <button class="primary" on.click={@open = removal}>"Put back on the list"</button>
  if @open is some(shown) { <PutBackDialog removal={shown} on.close={@open = none}/> }
}

view PutBackDialog(removal: Removal, on.close) {
  <dialog.AlertDialog role="dialog" aria-label="Put back this entry" on.close={on.close()}>
    <form
      key={removal.id}
      on.submit={
        await Server.removals.put_back(removal.applicant_id, removal.id, form)
        toasts.show("{removal.name} is back on the list.", kind: :success)
      }
    >
      <hgroup>
        <h2>"Put {removal.name} back on the list?"</h2>
        <p>"They were taken off on {locale.date(removal.day)}: {removal.reason}"</p>
      </hgroup>
      <p>
        "They'll return to the place that they had, waiting since {locale.date(removal.since)}, with the same ticks and declines. They won't be paused, and no offer will change."
      </p>
      <Field label="Reason, which they'll see" name="reason" required/>
      <footer>
        <button type="button" on.click={on.close()}>"Cancel"</button>
        <button class="primary">"Put them back"</button>
      </footer>
    </form>
  </dialog.AlertDialog>
}
