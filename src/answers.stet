// An applicant's side of a roll call.
import calls
import time
import server/backend { Tx, User }
import ./access
import ./applicants
import ./history
import ./records { Offer, RollCall }
import ./roll_calls
import ./state { State }

// How long someone who was asked has to answer.
pub type Question = open(closes_on: time.Date) | until_offer_ends

pub fn question_for(db: State, applicant_id: Str) -> Question? {
  if db.reprieves.has(applicant_id) { return :until_offer_ends }
  :open(try asked_by(db, applicant_id)?.closes_on)
}

// The roll call that has yet to be closed, if it's waiting for their answer.
pub fn asked_by(db: State, applicant_id: Str) -> RollCall? {
  db.roll_calls.get(try db.unanswered.get(applicant_id))
}

// Call this in each change that answers a roll call, whether or not they were asked.
pub fn mark_answered(edit db: State, applicant_id: Str) {
  db.unanswered.remove(applicant_id)
  db.reprieves.remove(applicant_id)
}

// Returns it with its id.
pub fn live_offer_to(db: State, applicant_id: Str, now: Moment) -> (Text, Offer)? {
  (id, offer) = try db.offers.find(it => it.applicant, applicant_id)
  if now < offer.expires_at { (id, offer) } else { none }
}

pub fn has_live_offer(db: State, applicant_id: Str, now: Moment) -> Bool {
  live_offer_to(db, applicant_id, now) is not none
}

// This goes by the clock, since the job that pauses them can run late.
fn has_time_to_answer(db: State, applicant_id: Str, now: Moment) -> Bool {
  if has_live_offer(db, applicant_id, now) { return question_for(db, applicant_id) is not none }
  is_awaited(db, applicant_id, now)
}

// Whether they have yet to answer a roll call that's still open.
pub fn is_awaited(db: State, applicant_id: Str, now: Moment) -> Bool {
  db.unanswered.get(applicant_id) is some(id) and roll_calls.is_open(db, id, now)
}

export mutation confirm(user: User, edit db: State, edit tx: Tx, id: Text) {
  applicants.check_is_waiting(access.applicant_to_speak_for(db, user, id))
  if not has_time_to_answer(db, id, tx.now) {
    fail calls.invalid("That roll call is over, or has already been answered.")
  }

  mark_answered(edit db, id)
  history.record(edit db, edit tx, :confirmed, id)

  // An earlier roll call can have paused them since this one asked.
  if db.pauses.get(id) == :for_not_answering {
    db.pauses.remove(id)
    history.record(edit db, edit tx, :resumed, id)
  }
}
