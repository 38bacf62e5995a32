// Asking everyone whether they still want a plot.
import calls { Seen }
import fields
import time
import server/backend { Staff, Tx }
import server/jobs
import ./access
import ./garden
import ./history
import ./queue
import ./records { Applicant, RollCall }
import ./state { State, database }

// ## What secretaries see

// How many people a roll call would ask if it started now.
pub data Audience { count: Int }

pub data Silent { key id: Text, name: Text, phone: Text, has_account: Bool }

pub Silent is fields.Fields

// `silent` has those who haven't answered and are still waiting, in the list's order.
pub data Progress {
  id: Text,
  closes_on: time.Date,
  asked_count: Int,
  answered_count: Int,
  silent: List<Silent>,
}

// `reprieved` has those who can answer a closed roll call until their offer ends.
pub data Overview { audience: Audience, open: Progress?, reprieved: List<Silent> }

export query overview(staff: Staff, db: State) -> Overview {
  Overview {
    audience: Audience { count: ids_to_ask(db).size },
    open: progress(db, staff),
    reprieved: listed(db, staff, db.reprieves.all().keys()),
  }
}

fn progress(db: State, staff: Staff) -> Progress? {
  (id, roll_call) = try db.roll_calls.all().to_list().first()
  Progress {
    id,
    closes_on: roll_call.closes_on,
    asked_count: roll_call.asked_count,
    answered_count: roll_call.asked_count - db.unanswered.size(),
    silent: listed(db, staff, db.unanswered.all().keys()),
  }
}

fn waiting_among(db: State, ids: [Text]) -> List<Applicant> {
  ids.filter_map(id => db.applicants.get(id)).filter(it => it.status is :waiting)
}

fn listed(db: State, staff: Staff, ids: [Text]) -> List<Silent> {
  queue.in_order(waiting_among(db, ids)).map(applicant => {
    contact = access.contact(db, staff.id, staff.role, applicant.id)
    Silent {
      id: applicant.id,
      name: contact.name,
      phone: contact.phone,
      has_account: applicant.account_id is not none,
    }
  })
}

// ## Starting and cancelling

fn is_active(db: State, applicant_id: Str) -> Bool {
  db.applicants.get(applicant_id)?.status == :waiting and not db.is_paused(applicant_id)
}

fn ids_to_ask(db: State) -> List<Text> {
  db.applicants.all().keys().filter(id => is_active(db, id))
}

export mutation start(
  _: Staff,
  edit db: State,
  edit tx: Tx,
  seen: Seen<Audience>,
  closes_on: time.Date,
) {
  if db.roll_calls.size() > 0 { fail calls.invalid("A roll call is already open.") }
  if not (14 <= time.days_between(garden.day_of(db, tx.now), closes_on) <= 90) {
    fail calls.invalid("Choose a day from 14 to 90 days ahead.", field: "closes_on")
  }

  asked_ids = ids_to_ask(db)
  asked_count = asked_ids.size
  seen.check_unchanged(
    Audience { count: asked_count },
    "The list has changed. Check how many would be asked, and start again.",
  )

  (id, closes_at) = (tx.new_id(), garden.end_of(db, closes_on))
  remind_at = closes_on.plus_days(-7).map(day => garden.start_of(db, day))
  db.roll_calls.insert(id, RollCall { closes_on, closes_at, asked_count, remind_at })
  for applicant_id in asked_ids {
    // This is only for the proof of `rules.nothing_else_answers_a_roll_call`.
    invariant every key: Text {
      if (old db).unanswered.has(key) { db.unanswered.has(key) }
    }

    db.unanswered.put(applicant_id, id)
  }

  for applicant_id in asked_ids {
    // These are only for the proofs of `rules.pauses_add_to_the_history` and
    // `rules.nobody_who_answers_is_left_paused`.
    invariant db.events.size() >= (old db).events.size()
    invariant history.has_only_gained(old db, db, :asked(closes_on))

    history.record(edit db, edit tx, :asked(closes_on), applicant_id)
  }

  history.record(edit db, edit tx, :roll_call_started(closes_on, asked_count))
}

export mutation cancel(_: Staff, edit db: State, edit tx: Tx, id: Text) {
  is_live = db.roll_calls.get(id) is some(roll_call) and roll_call.is_live(tx.now)
  if not is_live { fail calls.invalid("That roll call is already over.") }
  clear(edit db, id)
  history.record(edit db, edit tx, :roll_call_cancelled)
}

fn clear(edit db: State, id: Str) {
  db.roll_calls.remove(id)
  ids = awaited_ids(db, id)
  for done, applicant_id in ids {
    // These are only for the proof of `rules.whoever_hasnt_answered_is_paused`.
    invariant every i in 0..done { not db.unanswered.has(ids[i]) }
    invariant every key: Text {
      was = (old db).unanswered.row(key)
      db.unanswered.row(key) == was or (was == id and not db.unanswered.has(key))
    }

    db.unanswered.remove(applicant_id)
  }
}

fn awaited_ids(db: State, id: Str) -> List<Text> {
  // This is only for the proof of `rules.whoever_hasnt_answered_is_paused`.
  claim every applicant_id: Text {
    result.has(applicant_id) == (db.unanswered.row(applicant_id) == id)
  }

  db.unanswered.all().keys().filter(applicant_id => db.unanswered.get(applicant_id) == id)
}

// ## Reminding

// Runs until the server stops.
pub fn send_reminders() {
  jobs.when_due(database, db => db.roll_calls.times(it => it.reminds), remind)
}

fn remind(edit db: State, edit tx: Tx, id: Str) {
  roll_call = db.roll_calls.get(id) else panic("a row that's due is there")
  db.roll_calls.put(id, RollCall { ..roll_call, remind_at: none })
  if not roll_call.is_live(tx.now) { return }

  for applicant in waiting_among(db, awaited_ids(db, id)) {
    // This is only for the proof of `rules.nobody_who_answers_is_left_paused`.
    invariant history.has_only_gained(old db, db, :reminded_to_answer(roll_call.closes_on))

    if applicant.account_id is not none {
      history.record(edit db, edit tx, :reminded_to_answer(roll_call.closes_on), applicant.id)
    }
  }
}

// ## Closing

// Runs until the server stops.
pub fn close_when_due() {
  jobs.when_due(database, db => db.roll_calls.times(it => it.closes), close)
}

fn close(edit db: State, edit tx: Tx, id: Str) {
  roll_call = db.roll_calls.get(id) else panic("a row that's due is there")
  if roll_call.is_live(tx.now) { return }

  silent_ids = awaited_ids(db, id).filter(it => is_active(db, it))

  // An offer may have run out without being marked yet. Marking it will pause them, so they count.
  paused_count = silent_ids.count(it => not db.has_live_offer(it, tx.now))
  for done, applicant_id in silent_ids {
    // These two are only for the proofs of `rules.pauses_add_to_the_history` and
    // `rules.nobody_who_answers_is_left_paused`.
    invariant db.events.size() >= (old db).events.size()
    invariant history.has_only_gained(old db, db, :paused_for_not_answering)

    // The rest are only for the proofs of `rules.whoever_hasnt_answered_is_paused`,
    // `rules.paused_people_have_no_offer` and the three rules on when a pause begins, ends and is
    // due.
    invariant every i in 0..done {
      db.pauses.has(silent_ids[i]) or db.reprieves.has(silent_ids[i])
    }

    invariant every key: Text {
      identical(db.pauses.row(key), (old db).pauses.row(key))
        or (db.pauses.row(key) == :for_not_answering
          and silent_ids.has(key)
          and not db.has_open_offer(key))
    }

    invariant every key: Text {
      identical(db.reprieves.row(key), (old db).reprieves.row(key))
        or (db.reprieves.has(key) and silent_ids.has(key) and db.has_open_offer(key))
    }

    if db.has_open_offer(applicant_id) {
      db.reprieves.put(applicant_id, id)
    } else {
      pause_for_not_answering(edit db, edit tx, applicant_id)
    }
  }

  clear(edit db, id)
  history.record(edit db, edit tx, :roll_call_closed(paused_count))
}

// Call this when an offer has run out or been withdrawn.
pub fn end_reprieve(edit db: State, edit tx: Tx, applicant_id: Str) {
  if not db.reprieves.has(applicant_id) { return }
  if db.has_open_offer(applicant_id) { panic("a person has only one open offer") }
  db.reprieves.remove(applicant_id)
  pause_for_not_answering(edit db, edit tx, applicant_id)
}

fn pause_for_not_answering(edit db: State, edit tx: Tx, applicant_id: Str) {
  db.pauses.put(applicant_id, :for_not_answering)
  history.record(edit db, edit tx, :paused_for_not_answering, applicant_id)
}
