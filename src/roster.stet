// The whole list, as the secretary keeps it.
import calls
import time
import server/backend { Staff, Tx }
import ../share/kinds { Wishes }
import ./access
import ./applicants { Application }
import ./garden
import ./queue
import ./state { State }

pub data Listed {
  key id: Text,
  position: Int,
  name: Text,
  since: time.Date,
  wishes: Wishes,
  has_account: Bool,
  has_declined: Bool,
}

export query list(staff: Staff, db: State) -> List<Listed> {
  line = db.line()
  line.map(applicant => Listed {
    id: applicant.id,
    position: queue.position(line, applicant.standing.place),
    name: access.contact(db, staff.id, staff.role, applicant.id).name,
    since: applicant.standing.place.since,
    wishes: applicant.wishes,
    has_account: applicant.account_id is not none,
    has_declined: applicant.standing.has_declined,
  })
}

// Adds someone who has no account, as from a paper list, and returns their id.
export mutation add(
  _: Staff,
  edit db: State,
  edit tx: Tx,
  application: Application,
  since: time.Date,
) -> Text {
  today = garden.day_of(db, tx.now)
  if since > today {
    fail calls.invalid("That day hasn't come yet.", field: "since")
  }

  // A year that's typed as 24 would otherwise put them first.
  if since.year < today.year - 100 { fail calls.invalid("Check the year.", field: "since") }

  place = queue.place_on(db.line(), since)
  applicants.enroll(edit db, edit tx, application, none, place)
}
