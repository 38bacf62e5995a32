// The forms in which someone ticks what they'd accept.
import editing { Draft }
import time
import widgets/toasts
import ../../share/kinds { Beds, PlotSize, Sun }
import ../../src/applicants { Application, Entry, Prospect }
import ../../src/roster
import ./form_dialog { FormDialog }
import ./layout { Field }
import ./position_grid { PositionGrid }

// Nothing starts out ticked, since a tick that nobody meant could cost them a decline.
pub view JoinForm(name: Str, prospects: [Prospect]) {
  var draft = Draft<Application>.blank().preset((edit new) => editing.enter(edit new.name, name))

  <hgroup>
    <h1>"Join the waiting list"</h1>
    <p>
      "Tick only what you'd really take. Other plots pass you by for free, but if you decline two that suit you, you go to the back."
    </p>
  </hgroup>
  <div class="columns halves">
    <form
      class="card"
      edits={edit @draft}
      key="join"
      on.submit={
        await Server.applicants.join(form)
        toasts.show("You're on the list.", kind: :success)
      }
    >
      <WishFields application={edit @draft}/>
      <ContactFields application={edit @draft}/>
      <footer><button class="primary">"Join the list"</button></footer>
    </form>
    <div class="stack">
      <h2>"Where you'd start"</h2>
      <PositionGrid prospects={prospects} wishes={@draft.wishes.value()}/>
    </div>
  </div>
}

pub view ApplicationDialog(entry: Entry, on.close) {
  var draft = Draft.of(entry.application)

  <FormDialog
    label="Ticks and details"
    submit="Save"
    is_roomy
    edits={edit @draft}
    key={entry.id}
    on.submit={
      await Server.applicants.change(entry.id, form)
      on.close()
    }
    on.close={on.close()}
  >
    <hgroup><h2>"Ticks and details"</h2><p>"Changing these never costs a place."</p></hgroup>
    <WishFields application={edit @draft}/>
    <ContactFields application={edit @draft}/>
  </FormDialog>
}

pub view PaperEntryDialog(today: time.Date, on.close) {
  var draft = Draft<Application>.blank()

  <FormDialog
    label="New entry"
    submit="Add to the list"
    is_roomy
    edits={edit @draft}
    key="paper"
    on.submit={
      _ = await Server.roster.add(form)
      on.close()
    }
    on.close={on.close()}
  >
    <hgroup>
      <h2>"New entry"</h2>
      <p>
        "For someone on your paper list, or who isn't online. You'll pass on their offers and record their answers."
      </p>
    </hgroup>
    <ContactFields application={edit @draft}/>
    <Field label="On the list since" name="since" type="date" value={today} required/>
    <WishFields application={edit @draft}/>
  </FormDialog>
}

view WishFields(edit application: Draft<Application>) {
  <fieldset class="ticks">
    <legend>"Size"</legend>
    for size in PlotSize.all {
      <label>
        <input type="checkbox" value={size.name} checked={edit @application.wishes.sizes}/>
        {size.label}
      </label>
    }
  </fieldset>
  <fieldset class="ticks">
    <legend>"Sun"</legend>
    for sun in Sun.all {
      <label>
        <input type="checkbox" value={sun.name} checked={edit @application.wishes.suns}/>{sun.label}
      </label>
    }
  </fieldset>
  <fieldset class="ticks">
    <legend>"Beds"</legend>
    for beds in Beds.all {
      <label>
        <input type="checkbox" value={beds.name} checked={edit @application.wishes.beds}/>
        {beds.label}
      </label>
    }
  </fieldset>
}

view ContactFields(edit application: Draft<Application>) {
  <div class="columns short-fields">
    <Field label="Full name" value={edit @application.name} required/>
    <Field label="Phone (optional)" type="tel" value={edit @application.phone}/>
  </div>
  <label>
    "Note for the secretary (optional)"
    <textarea value={edit @application.note}></textarea>
  </label>
}
