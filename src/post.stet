// Mails people about what has happened. Each letter is saved with its event, so it outlasts a
// restart or an outage. letters.stet words them, stale_news.stet drops those that are out of date,
// and relay_answers.stet reads what the relay says.
import error
import json { Json }
import smtp
import server/backend { Tx }
import server/jobs
import server/mail
import server/saved_state
import ./access
import ./letters { Facts }
import ./mail_settings { Mailer }
import ./questions
import ./records { Event }
import ./relay_answers { Deadline, Outcome }
import ./stale_news
import ./state { State, database }

data Delivery { event_id: Text, account_id: Text, is_for_secretary: Bool }

Delivery is Json { is_saved = true }

data Outbox {}

Outbox is jobs.Queue {
  name = "letters"
  Value = Delivery
}

pub fn announce(db: State, edit tx: Tx, event_id: Str, event: Event) {
  if letters.to_applicant(event.what) is some(notice)
      and account_of(db, event) is some(account_id) {
    // Owners take turns, so a mailing to the whole list shares one, and can't hold up an offer.
    owner: Str = if notice.is_mailing { "roll call" } else { account_id }
    Outbox {}.add(edit tx, owner, Delivery { event_id, account_id, is_for_secretary: false })
  }

  if letters.to_secretaries(event.what) is none { return }
  for member in tx.members.list().items {
    if not access.is_secretary(member.role) or member.id == event.by_id { continue }
    Outbox {}.add(edit tx, member.id, Delivery {
      event_id,
      account_id: member.id,
      is_for_secretary: true,
    })
  }
}

fn account_of(db: State, event: Event) -> Text? {
  db.applicants.get(try event.applicant_id)?.account_id
}

// Runs until the server stops. If the settings are wrong, account_mail logs that, and letters wait.
pub fn deliver_letters() {
  mailer = mail_settings.mailer() catch _ { return }
  site_url = mail_settings.site_url() catch _ { return }

  // A letter is worth sending for as long as an offer can be live.
  options = jobs.Options { give_up: :after(24h * 91) }
  Outbox {}.run(database, :one_peer, job => deliver(mailer, site_url, job), note_outcome, options)
}

data Letter { subject: Text, body: Text, deadline: Deadline? = none }

// Returns none if it's no longer worth sending.
fn write(db: State, delivery: Delivery, now: Moment) -> Letter? {
  event = db.events.get(delivery.event_id) else panic("events are never erased")
  if not delivery.is_for_secretary { return write_to_applicant(db, delivery.event_id, event, now) }
  report = try letters.to_secretaries(event.what)
  Letter { subject: report.subject, body: report.body(event.plot_name) }
}

fn write_to_applicant(db: State, event_id: Str, event: Event, now: Moment) -> Letter? {
  notice = try letters.to_applicant(event.what)
  id = event.applicant_id else panic("a letter to an applicant is about them")
  applicant = db.applicants.get(id) else panic("applicants are never erased")
  if stale_news.is_stale(db, applicant, event_id, notice.topic, now) { return none }

  live_offer = db.live_offer_to(id, now)
  facts = Facts {
    plot: event.plot_name,
    applicant,
    pause: db.pauses.get(id),
    live_offer: live_offer?.1,
    has_reprieve: db.reprieves.has(id),
    confirm_by: if questions.status_of(db, id, now) is :in_time(day) { day } else { none },
  }

  // A letter that isn't stale is about the offer as it now stands.
  deadline: Deadline? = if notice.gives_reply_date and live_offer is some((offer_id, offer)) {
    Deadline { offer_id, reply_by: offer.reply_by }
  } else {
    none
  }

  Letter { subject: notice.subject, body: notice.body(facts), deadline }
}

fn deliver(mailer: Mailer, site_url: Href, job: jobs.Job<Delivery>) -> Outcome? {
  // Only `note_outcome` saves anything.
  claim never uses saved_state.Database.change

  member = try database.members().get(job.value.account_id)
  if member.disabled or member.invited { return none }
  address =
    smtp.Address.parse_international(member.name) else fail jobs.give_up(error.other("bad address"))

  letter = try write(database.state(), job.value, Clock.now())
  garden_name = database.state().settings.name
  message = smtp.Mail {
    sender: smtp.Mailbox { name: "", address: mailer.sender },
    to: [smtp.Mailbox { name: "", address }],
    subject: letter.subject,
    text: "{letter.body}\n\n{garden_name}\n{site_url}\n",
  }

  verdict = mail.try_send_smtp(mailer.relay, job.idempotency_key, message)
  relay_answers.outcome_of(verdict, letter.deadline)
}

fn note_outcome(edit db: State, edit _tx: Tx, _delivery: Delivery, outcome: Outcome?) {
  // Whatever the relay says, it changes no offer and nobody's place.
  claim identical(db, State { ..old db, undelivered: db.undelivered })

  if outcome is some(answer) { relay_answers.save(edit db, answer) }
}
