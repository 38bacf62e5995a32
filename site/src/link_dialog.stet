// The form in which a secretary links a paper entry to an account.
import widgets/combobox { Option, SearchableSelect }
import ../../src/applicants { Entry }
import ../../src/people { Person }
import ../../src/roster
import ./form_dialog { FormDialog }

pub view LinkDialog(entry: Entry, accounts: [Person], on.close) {
  live options = accounts.map(it => Option { value: it.id, label: "{it.name} ({it.email})" })

  // allow(unchecked-edit): The server refuses to replace a link.
  <FormDialog
    label="Link this entry"
    submit="Link"
    on.submit={
      await Server.roster.link(entry.id, form)
      on.close()
    }
    on.close={on.close()}
  >
    <h2>"Link this entry"</h2>
    <p>
      "{entry.application.name} will keep this place, and answer offers online. A link can't be undone, so check the email address."
    </p>
    <div>
      <label>
        "Their account" <SearchableSelect name="account_id" options={@options} required/>
      </label>
    </div>
  </FormDialog>
}
