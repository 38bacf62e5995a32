// Taking someone off the list, and putting them back. It's only called "removing" where a name is
// fixed: in the calls `roster.remove` and `removals.*`, and in the saved line `:removed`.
import calls
import fields
import time
import server/backend { Staff, Tx }
import ./access
import ./applicants
import ./garden
import ./history
import ./late_jobs
import ./legible
import ./old_places
import ./records { Applicant, Reason }
import ./state { State }

// ## Taking off

pub fn take_entry_off(edit db: State, edit tx: Tx, id: Text, reason: Reason) {
  legible.check_reason(reason)
  saved = applicants.waiting(db, id)
  if db.has_open_offer(id) {
    fail calls.invalid("They have an offer. Withdraw that first.")
  }

  db.applicants.put(id, Applicant { ..saved, status: :left })
  db.pauses.remove(id)
  history.record(edit db, edit tx, :removed(reason), id)
}

// ## Who can be put back

// What an entry's history says about putting it back. `line_id` is its latest taking off.
type Eligibility = eligible(line_id: Text) | not_taken_off | has_since_had_a_plot

fn eligibility_of(db: State, applicant_id: Str) -> Eligibility {
  if not db.is_taken_off(applicant_id) { return :not_taken_off }
  if db.has_accepted_since_taken_off(applicant_id) { return :has_since_had_a_plot }
  line_ids = db.events.all_with_key(it => it.removed, applicant_id).keys()
  :eligible(line_ids.last() else panic("whoever was taken off has a line that says so"))
}

// `id` is that of the line in the history.
pub data TakenOff {
  key id: Text,
  applicant_id: Text,
  name: Text,
  day: time.Date,
  reason: Text,
  since: time.Date,
}

pub TakenOff is fields.Fields

fn listed(db: State, staff: Staff, applicant_id: Str) -> TakenOff? {
  :eligible(id) = eligibility_of(db, applicant_id) else return none
  applicant = try db.applicants.get(applicant_id)
  event = db.events.get(id) else panic("events are never erased")
  :removed(reason) = event.what else panic("the index has just those lines")
  TakenOff {
    id,
    applicant_id,
    name: access.name_of(db, staff, applicant_id),
    day: garden.day_of(db, event.at),
    reason,
    since: applicant.standing.place.since,
  }
}

// Gives the latest first.
export query list(staff: Staff, db: State) -> List<TakenOff> {
  everyone = db.applicants.all().keys().filter_map(id => listed(db, staff, id))
  everyone.sorted_by(taken_off => taken_off.id[..]).reversed()
}

// Returns none unless they're among those in `list`.
export query latest(staff: Staff, db: State, id: Text) -> TakenOff? { listed(db, staff, id) }

// ## Putting back

// `removal_id` says which taking off the secretary was shown.
export mutation put_back(
  _: Staff,
  edit db: State,
  edit tx: Tx,
  id: Text,
  removal_id: Text,
  reason: Reason,
) {
  legible.check_reason(reason)
  saved = db.applicants.get(id) else fail calls.not_found("There's no such applicant.")
  if saved.status is :waiting { fail calls.invalid("They're already on the list.") }
  latest_id = match eligibility_of(db, id) {
    :eligible(line_id) => line_id
    :not_taken_off => fail calls.invalid("They left or accepted a plot, so they can't be put back.")
    :has_since_had_a_plot =>
      fail calls.invalid("They've since accepted a plot, so they can't have their old place too.")
  }

  if not access.may_undo(tx.user_id, tx.role, saved) {
    fail calls.forbidden("Ask another secretary to put back your own entry.")
  }

  if latest_id != removal_id {
    fail calls.invalid("They've since been taken off again. Cancel, and look again.")
  }

  if saved.account_id is some(account_id) { check_is_free(db, account_id) }
  late_jobs.check_before_putting_back(db, id, tx.now)

  applicant = old_places.restored(db, saved)
  if db.is_place_shared(id, applicant.standing.place) { panic("nobody else has their tiebreak") }
  db.applicants.put(id, applicant)
  history.record(edit db, edit tx, :put_back(reason), id)
}

fn check_is_free(db: State, account_id: Str) {
  if db.has_plot(account_id) { fail calls.invalid("They have a plot now.") }
  if db.is_waiting(account_id) {
    fail calls.invalid("They're on the list again, with another entry. Take that one off first.")
  }
}
