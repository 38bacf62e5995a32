// Whether a roll call still awaits someone's answer.
import time
import ./state { State }

// Where someone stands with the open roll call, by the clock. They're `overdue` from its closing
// time until the job that closes it has run.
pub type Status = not_awaited | in_time(closes_on: time.Date) | overdue

pub fn status_of(db: State, applicant_id: Str, now: Moment) -> Status {
  id = db.unanswered.get(applicant_id) else return :not_awaited
  match db.roll_calls.get(id) {
    some(roll_call) if roll_call.is_live(now) => :in_time(roll_call.closes_on)
    else => :overdue
  }
}

// What their page asks. It goes by what's saved, and so can outlast their time to answer.
pub type Question = open(closes_on: time.Date) | until_offer_ends

pub fn question_for(db: State, applicant_id: Str) -> Question? {
  if db.reprieves.has(applicant_id) { return :until_offer_ends }
  :open(try db.roll_calls.get(try db.unanswered.get(applicant_id))?.closes_on)
}

// A live offer lets them answer any question, even one whose closing time has passed.
pub fn has_time_to_answer(db: State, applicant_id: Str, now: Moment) -> Bool {
  if db.has_live_offer(applicant_id, now) { return question_for(db, applicant_id) is not none }
  status_of(db, applicant_id, now) is :in_time(_)
}

// Call this in each change that answers a roll call, whether or not they were asked.
pub fn mark_answered(edit db: State, applicant_id: Str) {
  db.unanswered.remove(applicant_id)
  db.reprieves.remove(applicant_id)
}
