// Letting plots go past for a while, without losing a place.
import calls
import time
import server/backend { Tx, User }
import server/jobs
import ./access
import ./applicants
import ./garden
import ./history
import ./questions
import ./records
import ./state { State, database }

pub type Pause = records.Pause

const max_days = 365

// This also changes the day of a pause that has begun.
export mutation pause(user: User, edit db: State, edit tx: Tx, id: Text, until: time.Date) {
  applicants.check_is_waiting(access.applicant_to_speak_for(db, user, id))
  if db.has_open_offer(id) { fail calls.invalid("There's an offer to answer first.") }
  if not (1 <= time.days_between(garden.day_of(db, tx.now), until) <= max_days) {
    fail calls.invalid("Choose a day from tomorrow to {max_days} days ahead.", field: "until")
  }

  db.pauses.put(id, :until(until, garden.start_of(db, until)))
  questions.mark_answered(edit db, id)
  history.record(edit db, edit tx, :paused(until), id)
}

export mutation resume(user: User, edit db: State, edit tx: Tx, id: Text) {
  applicants.check_is_waiting(access.applicant_to_speak_for(db, user, id))
  if not db.is_paused(id) { fail calls.invalid("That entry isn't paused.") }
  questions.mark_answered(edit db, id)
  end_at_own_word(edit db, edit tx, id)
}

// Resuming does this, and so can confirming.
pub fn end_at_own_word(edit db: State, edit tx: Tx, id: Text) {
  db.pauses.remove(id)
  history.record(edit db, edit tx, :resumed, id)
}

// Runs until the server stops.
pub fn end_pauses() {
  jobs.when_due(database, db => db.pauses.times(it => it.ends), end)
}

fn end(edit db: State, edit tx: Tx, id: Str) {
  some(:until(_, ends_at)) = db.pauses.get(id) else panic("a row that's due has a time")
  if tx.now < ends_at { return }

  db.pauses.remove(id)
  history.record(edit db, edit tx, :pause_ended, id)
}

pub fn follow_time_zone(edit db: State) {
  ids = db.pauses.all().keys()
  for done, id in ids {
    // These are only for the proofs of `rules.paused_people_have_no_offer` and the three rules on
    // when a pause begins, ends and is due.
    invariant every i in 0..done {
      if db.pauses.row(ids[i]) is some(:until(day, ends_at)) { ends_at == garden.start_of(db, day) }
    }

    invariant every key: Text {
      match ((old db).pauses.row(key), db.pauses.row(key)) {
        (some(:until(was, _)), some(:until(now, _))) => now == was
        (was, now) => identical(now, was)
      }
    }

    some(:until(day, _)) = db.pauses.get(id) else continue
    db.pauses.put(id, :until(day, garden.start_of(db, day)))
  }
}
