// An applicant's side of a roll call.
import calls
import time
import server/backend { Tx, User }
import ./access
import ./applicants
import ./history
import ./records { RollCall }
import ./state { State }

// How long someone who was asked has to answer.
pub type Question = open(closes_on: time.Date) | until_offer_ends

pub fn question_for(db: State, applicant_id: Str) -> Question? {
  if db.reprieves.has(applicant_id) { return :until_offer_ends }
  :open(try asked_by(db, applicant_id)?.closes_on)
}

// The roll call that has yet to be closed, if it's waiting for their answer.
pub fn asked_by(db: State, applicant_id: Str) -> RollCall? {
  db.roll_calls.get(try db.unanswered.get(applicant_id))
}

// Call this in each change that answers a roll call, whether or not they were asked.
pub fn mark_answered(edit db: State, applicant_id: Str) {
  db.unanswered.remove(applicant_id)
  db.reprieves.remove(applicant_id)
}

// This goes by the clock, since the job that pauses them can run late.
fn has_time_to_answer(db: State, applicant_id: Str, now: Moment) -> Bool {
  if db.has_live_offer(applicant_id, now) { return question_for(db, applicant_id) is not none }
  is_awaited(db, applicant_id, now)
}

// Whether they have yet to answer a roll call that's still open.
pub fn is_awaited(db: State, applicant_id: Str, now: Moment) -> Bool {
  asked_by(db, applicant_id) is some(roll_call) and roll_call.is_live(now)
}

export mutation confirm(user: User, edit db: State, edit tx: Tx, id: Text) {
  applicants.check_is_waiting(access.applicant_to_speak_for(db, user, id))
  if not has_time_to_answer(db, id, tx.now) {
    fail calls.invalid("That roll call is over, or has already been answered.")
  }

  mark_answered(edit db, id)
  history.record(edit db, edit tx, :confirmed, id)

  // An earlier roll call can have paused them since this one asked.
  if db.pauses.get(id) == :for_not_answering {
    db.pauses.remove(id)
    history.record(edit db, edit tx, :resumed, id)
  }
}
