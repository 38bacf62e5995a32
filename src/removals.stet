// Those who were taken off the list.
import fields
import time
import server/backend { Staff }
import ./garden
import ./records { Applicant }
import ./roster
import ./state { State }

// `id` is that of the line in the history.
pub data Removal {
  key id: Text,
  applicant_id: Text,
  name: Text,
  day: time.Date,
  reason: Text,
  since: time.Date,
}

pub Removal is fields.Fields

fn removal_of(db: State, staff: Staff, applicant: Applicant) -> Removal? {
  if not db.is_taken_off(applicant.id) { return none }
  (id, event) = db.events.all_with_key(it => it.removed, applicant.id).to_list().last()
    else panic("whoever was taken off has a line that says so")
  :removed(reason) = event.what else panic("the index has just those lines")
  Removal {
    id,
    applicant_id: applicant.id,
    name: roster.name_of(db, staff, applicant.id),
    day: garden.day_of(db, event.at),
    reason,
    since: applicant.standing.place.since,
  }
}

// Gives the latest first.
export query list(staff: Staff, db: State) -> List<Removal> {
  removals = db.applicants.all().values().filter_map(it => removal_of(db, staff, it))
  removals.sorted_by(removal => removal.id[..]).reversed()
}
