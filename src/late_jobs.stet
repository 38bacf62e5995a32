// The jobs that end a pause and close a roll call can run late, as after a restart. These refuse
// what would come out wrong until they have.
import calls
import ./questions
import ./state { State }

const not_yet = "The list is being brought up to date. Try again in a moment."

// The wrong person may be next.
pub fn check_before_offering(db: State, now: Moment) {
  if db.pauses.all_by(it => it.ends.index).through(now).count() > 0
      or db.roll_calls.all_by(it => it.closes.index).through(now).count() > 0 {
    fail calls.invalid(not_yet)
  }
}

// The close would pause them, though they were off the list when their time ran out.
pub fn check_before_putting_back(db: State, applicant_id: Str, now: Moment) {
  if questions.status_of(db, applicant_id, now) is :overdue { fail calls.invalid(not_yet) }
}
