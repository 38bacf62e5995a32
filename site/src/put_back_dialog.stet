// The form in which a secretary puts back someone who was taken off the list.
import locale
import widgets/dialog
import widgets/toasts
import ../../src/removals { TakenOff }
import ./layout { Field }

// An open form keeps the taking off that it shows, so it can't undo a later one unseen.
pub view PutBackButton(taken_off: TakenOff) {
  var open: TakenOff? = none

  <button class="primary" on.click={@open = taken_off}>"Put back on the list"</button>
  if @open is some(shown) {
    <PutBackDialog taken_off={shown} on.close={@open = none}/>
  }
}

view PutBackDialog(taken_off: TakenOff, on.close) {
  <dialog.AlertDialog role="dialog" aria-label="Put back this entry" on.close={on.close()}>
    <form
      key={taken_off.id}
      on.submit={
        await Server.removals.put_back(taken_off.applicant_id, taken_off.id, form)
        toasts.show("{taken_off.name} is back on the list.", kind: :success)
      }
    >
      <hgroup>
        <h2>"Put {taken_off.name} back on the list?"</h2>
        <p>"They were taken off on {locale.date(taken_off.day)}: {taken_off.reason}"</p>
      </hgroup>
      <p>
        "They'll return to the place that they had, waiting since {locale.date(taken_off.since)}, with the same ticks and declines. They won't be paused, and no offer will change."
      </p>
      <Field label="Reason, which they'll see" name="reason" required/>
      <footer>
        <button type="button" on.click={on.close()}>"Cancel"</button>
        <button class="primary">"Put them back"</button>
      </footer>
    </form>
  </dialog.AlertDialog>
}
