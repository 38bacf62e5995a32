// An applicant's pause, and the form that sets one.
import locale
import widgets/toasts
import ../../share/wording { ordinal }
import ../../src/applicants { Entry }
import ../../src/pauses { Pause }
import ./form_dialog { FormDialog }
import ./layout { Field }
import ./standing { best_prospect }

pub fn pause_label(pause: Pause) -> Text {
  match pause {
    :until(day, _) => "Paused until {locale.date(day)}"
    :for_not_answering => "Paused for not answering"
  }
}

pub view PauseBanner(entry: Entry, pause: Pause, on.change_date) {
  <div class="banner resting">
    <div>
      <p class="eyebrow">"Your place is kept"</p>
      match pause {
        :until(day, _) => <h1>"You're paused until {locale.date(day, :long)}"</h1>
        :for_not_answering => <h1>"You're paused, since you didn't answer the roll call"</h1>
      }
      <p>"No plot will be offered to you until you're back."</p>
      if best_prospect(entry) is some(best) {
        <p class="lead">
          "If you resume now, you'll be {ordinal(best.position)} in line for: {best.kind.label()}."
        </p>
      } else {
        <p class="lead">"None of the garden's plots matches your ticks yet."</p>
      }
      <div class="row actions">
        <button class="primary" on.click={await resume(entry.id)}>"Resume"</button>
        <button on.click={on.change_date()}>{date_action(pause)}</button>
      </div>
    </div>
  </div>
}

pub fn date_action(pause: Pause) -> Text {
  if pause is :until(_, _) { "Change the date" } else { "Set an end date" }
}

pub fn resume(id: Text) {
  await Server.pauses.resume(id)
  toasts.show("The pause is over.", kind: :success)
}

// The date starts blank, so an old screen can't send back one that has since been changed.
pub view PauseDialog(entry: Entry, on.close) {
  <FormDialog
    label="Pause offers"
    submit="Save"
    key={entry.id}
    on.submit={
      await Server.pauses.pause(entry.id, form)
      on.close()
    }
    on.close={on.close()}
  >
    <hgroup>
      <h2>"Pause offers"</h2>
      <p>
        "Plots will go past until that day begins. Pausing never costs a place, and can be ended at any time."
      </p>
    </hgroup>
    <Field label="Pause until" name="until" type="date" required/>
  </FormDialog>
}
