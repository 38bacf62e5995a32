// The whole list, as the secretary keeps it.
import calls
import time
import server/backend { Staff, Tx }
import ../share/kinds { Wishes }
import ./access
import ./applicants { Application }
import ./garden
import ./history
import ./queue
import ./records { Applicant, Pause, Reason }
import ./removals
import ./state { State }

pub data Listed {
  key id: Text,
  position: Int,
  name: Text,
  phone: Text,
  since: time.Date,
  wishes: Wishes,
  has_account: Bool,
  has_declined: Bool,
  has_offer: Bool,
  missed_count: Int,
  pause: Pause?,
}

pub fn listed(db: State, staff: Staff, line: [Applicant], applicant: Applicant) -> Listed {
  contact = access.contact(db, staff.id, staff.role, applicant.id)
  Listed {
    id: applicant.id,
    position: queue.position(line, applicant.standing.place),
    name: contact.name,
    phone: contact.phone,
    since: applicant.standing.place.since,
    wishes: applicant.wishes,
    has_account: applicant.account_id is not none,
    has_declined: applicant.standing.has_declined,
    has_offer: db.has_open_offer(applicant.id),
    missed_count: db.events.count_by(it => it.missed_by, applicant.id),
    pause: db.pauses.get(applicant.id),
  }
}

export query list(staff: Staff, db: State) -> List<Listed> {
  line = db.line()
  line.map(applicant => listed(db, staff, line, applicant))
}

// Adds someone who has no account, as from a paper list, and returns their id.
export mutation add(
  _: Staff,
  edit db: State,
  edit tx: Tx,
  application: Application,
  since: time.Date,
) -> Text {
  today = garden.day_of(db, tx.now)
  if since > today {
    fail calls.invalid("That day hasn't come yet.", field: "since")
  }

  // A year that's typed as 24 would otherwise put them first.
  if since.year < today.year - 100 { fail calls.invalid("Check the year.", field: "since") }

  place = queue.place_on(db.line(), since)
  id = applicants.enroll(edit db, edit tx, application, none, place)
  history.record(edit db, edit tx, :entered(since), id)
  id
}

// Hands an entry to the account that its applicant has since created.
export mutation link(_: Staff, edit db: State, edit tx: Tx, id: Text, account_id: Text) {
  saved = applicants.waiting(db, id)
  if saved.account_id is not none { fail calls.invalid("This entry already has an account.") }

  // Otherwise a secretary could backdate an entry, and then take it.
  if account_id == tx.user_id {
    fail calls.forbidden("Ask another secretary to link your own account.")
  }

  account = tx.members.get(account_id) else fail calls.invalid("There's no such account.")
  if account.invited or account.disabled {
    fail calls.invalid("That account can't sign in, so it couldn't answer an offer.")
  }

  if db.has_plot(account_id) { fail calls.invalid("That account already has a plot.") }
  if db.is_waiting(account_id) {
    fail calls.invalid("That account has an entry of its own. Take that one off the list first.")
  }

  db.applicants.put(id, Applicant { ..saved, account_id })
  history.record(edit db, edit tx, :linked, id)
}

// This is here for the sake of its address. Taking off is in removals.stet, beside its undoing.
export mutation remove(_: Staff, edit db: State, edit tx: Tx, id: Text, reason: Reason) {
  removals.take_entry_off(edit db, edit tx, id, reason)
}
