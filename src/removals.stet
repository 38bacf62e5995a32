// Those who were taken off the list, and putting them back.
import calls
import fields
import time
import server/backend { Staff, Tx }
import ./access
import ./garden
import ./history
import ./late_jobs
import ./legible
import ./queue { Grant }
import ./records { Applicant, Decline, Reason, Standing }
import ./roster
import ./state { State }

// `id` is that of the line in the history.
pub data Removal {
  key id: Text,
  applicant_id: Text,
  name: Text,
  day: time.Date,
  reason: Text,
  since: time.Date,
}

pub Removal is fields.Fields

fn removal_of(db: State, staff: Staff, applicant_id: Str) -> Removal? {
  if not db.is_taken_off(applicant_id) or db.has_accepted_since_removal(applicant_id) {
    return none
  }

  applicant = try db.applicants.get(applicant_id)
  (id, event) = db.events.all_with_key(it => it.removed, applicant_id).to_list().last()
    else panic("whoever was taken off has a line that says so")
  :removed(reason) = event.what else panic("the index has just those lines")
  Removal {
    id,
    applicant_id,
    name: roster.name_of(db, staff, applicant_id),
    day: garden.day_of(db, event.at),
    reason,
    since: applicant.standing.place.since,
  }
}

// Gives the latest first.
export query list(staff: Staff, db: State) -> List<Removal> {
  removals = db.applicants.all().keys().filter_map(id => removal_of(db, staff, id))
  removals.sorted_by(removal => removal.id[..]).reversed()
}

// Returns none unless they're among those in `list`.
export query latest(staff: Staff, db: State, id: Text) -> Removal? { removal_of(db, staff, id) }

// `removal_id` says which taking off the secretary was shown.
export mutation put_back(
  staff: Staff,
  edit db: State,
  edit tx: Tx,
  id: Text,
  removal_id: Text,
  reason: Reason,
) {
  legible.check_reason(reason)
  saved = db.applicants.get(id) else fail calls.not_found("There's no such applicant.")
  if saved.status is :waiting { fail calls.invalid("They're already on the list.") }
  if db.is_taken_off(id) and db.has_accepted_since_removal(id) {
    fail calls.invalid("They've since accepted a plot, so they can't have their old place too.")
  }

  removal = removal_of(db, staff, id)
    else fail calls.invalid("They left or accepted a plot, so they can't be put back.")
  if not access.may_undo(tx.user_id, tx.role, saved) {
    fail calls.forbidden("Ask another secretary to put back your own entry.")
  }

  if removal.id != removal_id {
    fail calls.invalid("They've since been taken off again. Cancel, and look again.")
  }

  if saved.account_id is some(account_id) { check_is_free(db, account_id) }
  late_jobs.check_before_putting_back(db, id, tx.now)

  applicant = restored(db, saved)
  if db.is_place_shared(id, applicant.standing.place) { panic("nobody else has their tiebreak") }
  db.applicants.put(id, applicant)
  history.record(edit db, edit tx, :put_back(reason), id)
}

fn check_is_free(db: State, account_id: Str) {
  if db.has_plot(account_id) { fail calls.invalid("They have a plot now.") }
  if db.is_waiting(account_id) {
    fail calls.invalid("They're on the list again, with another entry. Take that one off first.")
  }
}

// Their earlier places need new tickets too, since forgiving gives those back.
fn restored(db: State, applicant: Applicant) -> Applicant {
  held = db.line().flat_map(other => grants_of(db, other))
  own = grants_of(db, applicant)
  declines = List.filled_by(applicant.declines.size, i => {
    decline = applicant.declines[i]
    Decline { ..decline, standing_before: reticketed(decline.standing_before, own[i].id, held) }
  })

  standing = reticketed(applicant.standing, own[declines.size].id, held)
  Applicant { ..applicant, status: :waiting, standing, declines }
}

fn reticketed(standing: Standing, id: Str, held: [Grant]) -> Standing {
  Standing { ..standing, place: queue.place_among(held, Grant { id, place: standing.place }) }
}

// The place that came before each of their `declines`, and then the one that they have.
fn grants_of(db: State, applicant: Applicant) -> List<Grant> {
  var ids: List<Text> = [applicant.id]
  for row in db.events.all_with_key(it => it.applicant, applicant.id) {
    match row.value().what {
      :declined => ids.push(ids[ids.size - 1])
      :sent_to_the_back => ids.push(row.key())
      :forgiven(_) => { _ = ids.pop() }
      else => {}
    }
  }

  // The history also has the declines that older releases didn't keep.
  places = applicant.declines.map(it => copy it.standing_before.place) + [applicant.standing.place]
  List.filled_by(places.size, i => Grant { id: ids[ids.size - places.size + i], place: places[i] })
}
