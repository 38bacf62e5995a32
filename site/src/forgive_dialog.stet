// The form in which a secretary forgives a decline.
import locale
import widgets/toasts
import ../../src/applicants { Entry }
import ../../src/forgiveness { Forgivable }
import ./form_dialog { FormDialog, ReasonField }

pub view ForgiveDialog(entry: Entry, decline: Forgivable, on.close) {
  (name, plot) = (entry.application.name, decline.plot)

  <FormDialog
    label="Forgive this decline"
    submit="Forgive"
    key={decline.offer_id}
    on.submit={
      await Server.forgiveness.forgive(entry.id, decline.offer_id, form)
      toasts.show("The decline has been forgiven.", kind: :success)
      on.close()
    }
    on.close={on.close()}
  >
    <hgroup>
      <h2>"Forgive {name} for declining {plot.name}?"</h2>
      <p>"It was offered as: {plot.kind.label()}."</p>
    </hgroup>
    <p>
      if decline.was_second {
        "They'll return to the place that they had, waiting since {locale.date(decline.since)}. Their earlier decline will count again."
      } else {
        "They'll stay where they are, with a clean slate."
      }
    </p>
    <p>
      "They can be offered {plot.name} again if it's vacant, it suits them and they're next. No offer will change, and nobody will lose a plot."
    </p>
    <ReasonField/>
  </FormDialog>
}
