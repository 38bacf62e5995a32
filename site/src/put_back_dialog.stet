// The form in which a secretary puts back someone who was taken off the list.
import locale
import widgets/toasts
import ../../src/removals { TakenOff }
import ./form_dialog { FormDialog, ReasonField }

// An open form keeps the taking off that it shows, so it can't undo a later one unseen.
pub view PutBackButton(taken_off: TakenOff) {
  var open: TakenOff? = none

  <button class="primary" on.click={@open = taken_off}>"Put back on the list"</button>
  if @open is some(shown) {
    <PutBackDialog taken_off={shown} on.close={@open = none}/>
  }
}

view PutBackDialog(taken_off: TakenOff, on.close) {
  <FormDialog
    label="Put back this entry"
    submit="Put them back"
    key={taken_off.id}
    on.submit={
      await Server.removals.put_back(taken_off.applicant_id, taken_off.id, form)
      toasts.show("{taken_off.name} is back on the list.", kind: :success)
    }
    on.close={on.close()}
  >
    <hgroup>
      <h2>"Put {taken_off.name} back on the list?"</h2>
      <p>"They were taken off on {locale.date(taken_off.day)}: {taken_off.reason}"</p>
    </hgroup>
    <p>
      "They'll return to the place that they had, waiting since {locale.date(taken_off.since)}, with the same ticks and declines. They won't be paused, and no offer will change."
    </p>
    <ReasonField/>
  </FormDialog>
}
