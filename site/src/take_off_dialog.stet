// The form in which a secretary takes someone off the list.
import ../../src/applicants { Entry }
import ../../src/roster
import ./form_dialog { FormDialog, ReasonField }

pub view TakeOffDialog(entry: Entry, on.close) {
  <FormDialog
    label="Remove this entry"
    submit="Take them off"
    is_destructive
    on.submit={await Server.roster.remove(entry.id, form)}
    on.close={on.close()}
  >
    <h2>"Take {entry.application.name} off the list?"</h2>
    <p>"If they join again, they'll start at the back. If it's a mistake, they can be put back."</p>
    <ReasonField/>
  </FormDialog>
}
