// Mails people about what has happened. Each letter is saved with its event, so it outlasts a
// restart or an outage.
import error
import json { Json }
import logging
import smtp
import time
import server/backend { Tx }
import server/jobs
import server/mail
import server/saved_state
import ./access
import ./answers
import ./letters { Letter }
import ./mail_settings { Mailer }
import ./records { Event, Happening }
import ./state { State, database }

data Delivery { event_id: Text, account_id: Text, is_for_secretary: Bool }

Delivery is Json { is_saved = true }

data Outbox {}

Outbox is jobs.Queue {
  name = "letters"
  Value = Delivery
}

pub fn announce(db: State, edit tx: Tx, event_id: Str, event: Event) {
  if letters.to_applicant(event) is not none and account_of(db, event) is some(account_id) {
    // Owners take turns, so a mailing to the whole list shares one, and can't hold up an offer.
    is_mailing = event.what is :asked(_) | :reminded_to_answer(_) | :paused_for_not_answering
    owner: Str = if is_mailing { "roll call" } else { account_id }
    Outbox {}.add(edit tx, owner, Delivery { event_id, account_id, is_for_secretary: false })
  }

  if letters.to_secretaries(event) is none { return }
  for member in tx.members.list().items {
    if not access.is_secretary(member.role) or member.id == event.by_id { continue }
    Outbox {}.add(edit tx, member.id, Delivery {
      event_id,
      account_id: member.id,
      is_for_secretary: true,
    })
  }
}

fn account_of(db: State, event: Event) -> Text? {
  db.applicants.get(try event.applicant_id)?.account_id
}

// Runs until the server stops. If the settings are wrong, account_mail logs that, and letters wait.
pub fn deliver_letters() {
  mailer = mail_settings.mailer() catch _ { return }
  site_url = mail_settings.site_url() catch _ { return }

  // A letter is worth sending for as long as an offer can be live.
  options = jobs.Options { give_up: :after(24h * 91) }
  Outbox {}.run(database, :one_peer, job => deliver(mailer, site_url, job), note_outcome, options)
}

// Letters that were held up go out in any order, so an applicant is only sent their latest news on
// each topic.
fn is_overtaken(db: State, event_id: Str, event: Event, now: Moment) -> Bool {
  applicant_id = event.applicant_id else panic("a letter to an applicant is about them")
  topic = topic_of(event.what)
  if topic is :roll_call and not answers.is_awaited(db, applicant_id, now) { return true }
  if topic is :stay and is_given_an_entry_since(db, event_id, event) { return true }
  lines_after(db, event_id, applicant_id).any(later => overtakes(topic, later.what))
}

fn lines_after(db: State, event_id: Str, applicant_id: Str) -> List<Event> {
  db.events.all_with_key(it => it.applicant, applicant_id).after(event_id).values()
}

// This looks at each of the account's entries, since one is taken off to put back or link another.
fn is_given_an_entry_since(db: State, event_id: Str, event: Event) -> Bool {
  account_id = account_of(db, event) else return false
  db.applicants.all_with_key(it => it.account, account_id).keys().any(id => {
    lines_after(db, event_id, id).any(later => later.what is :put_back(_) | :linked)
  })
}

type Topic = offer | pause | roll_call | stay

table topic_of(what: Happening) -> Topic {
  :pause_ended or :paused_for_not_answering => :pause
  :asked(_) or :reminded_to_answer(_)       => :roll_call
  :removed(_) or :put_back(_) or :linked    => :stay
  else                                      => :offer
}

// Whether a letter on that topic is out of date once this has happened.
table overtakes(topic: Topic, later: Happening) -> Bool {
  _          | :accepted or :left or :removed(_)   => true
  :offer     | :offered(_) or :extended(_) or :withdrawn or :expired => true
  :offer     | :declined or :sent_to_the_back      => true
  :pause     | :paused(_) or :resumed or :pause_ended or :paused_for_not_answering => true
  :roll_call | :asked(_) or :reminded_to_answer(_) => true
  _          | _                                   => false
}

// Someone who is linked has had no letters about that entry. Someone who is put back may have
// missed a roll call's, or think that it no longer applies. Both are told how things stand as it's
// sent.
fn letter_to_applicant(db: State, event: Event, now: Moment) -> Letter? {
  var letter = try letters.to_applicant(event)
  (:linked | :put_back(_), some(id)) = (event.what, event.applicant_id) else return letter
  if event.what is :linked {
    letter.add(letters.about_entry(db.applicants.get(id) else panic("applicants are never erased")))
    if db.pauses.get(id) is some(pause) { letter.add(letters.about_pause(pause)) }
    if answers.live_offer_to(db, id, now) is some((_, offer)) {
      letter.add(letters.about_offer(offer))
      if db.reprieves.has(id) { letter.add(letters.about_reprieve) }
    }
  }

  if answers.is_awaited(db, id, now) and answers.asked_by(db, id) is some(roll_call) {
    letter.add(letters.about_roll_call(roll_call.closes_on))
  }

  letter
}

// A live offer's reply date, as a letter gave it.
data Deadline { offer_id: Text, reply_by: time.Date }

// A letter that isn't overtaken is about the offer as it now stands.
fn deadline_in(db: State, event: Event, now: Moment) -> Deadline? {
  if event.what is not (:offered(_) | :reminded(_) | :extended(_) | :linked) { return none }
  (offer_id, offer) = try answers.live_offer_to(db, try event.applicant_id, now)
  Deadline { offer_id, reply_by: offer.reply_by }
}

// Returns none if it's no longer worth sending.
fn write(db: State, delivery: Delivery, now: Moment) -> (Letter, Deadline?)? {
  event = db.events.get(delivery.event_id) else panic("events are never erased")
  if delivery.is_for_secretary { return (try letters.to_secretaries(event), none) }
  if is_overtaken(db, delivery.event_id, event, now) { return none }
  (try letter_to_applicant(db, event, now), deadline_in(db, event, now))
}

// The relay's last word on a letter that gave a deadline.
type Outcome = accepted(Deadline) | refused(Deadline)

fn deliver(mailer: Mailer, site_url: Href, job: jobs.Job<Delivery>) -> Outcome? {
  // Only `note_outcome` saves anything.
  claim never uses saved_state.Database.change

  member = try database.members().get(job.value.account_id)
  if member.disabled or member.invited { return none }
  address =
    smtp.Address.parse_international(member.name) else fail jobs.give_up(error.other("bad address"))

  (letter, deadline) = try write(database.state(), job.value, Clock.now())
  garden_name = database.state().settings.name
  message = smtp.Mail {
    sender: smtp.Mailbox { name: "", address: mailer.sender },
    to: [smtp.Mailbox { name: "", address }],
    subject: letter.subject,
    text: "{letter.body}\n\n{garden_name}\n{site_url}\n",
  }

  verdict = mail.try_send_smtp(mailer.relay, job.idempotency_key, message)
  if final_refusal(verdict) is some(reason) and deadline is some(missed) {
    logging.warn("a letter about an offer wasn't delivered: {reason}")
    return :refused(missed)
  }

  jobs.require_sent(verdict)
  :accepted(try deadline)
}

fn final_refusal(verdict: error.Verdict<Text>) -> error.Error? {
  match verdict {
    :give_up(reason, _) => reason

    // Stet's mailer would go on trying a full mailbox that's only reported after the letter's text.
    :retry(reason) if "{reason}".contains("(552 ") => reason
    else => none
  }
}

fn note_outcome(edit db: State, edit _tx: Tx, _delivery: Delivery, outcome: Outcome?) {
  // Whatever the relay says, it changes no offer and nobody's place.
  claim identical(db, State { ..old db, undelivered: db.undelivered })

  some(:accepted(deadline) | :refused(deadline)) = outcome else return

  // The offer may have been extended while the relay was answering.
  if db.offers.get(deadline.offer_id)?.reply_by != deadline.reply_by { return }
  if outcome is some(:refused(_)) {
    db.undelivered.put(deadline.offer_id, deadline.reply_by)
  } else {
    db.undelivered.remove(deadline.offer_id)
  }
}
