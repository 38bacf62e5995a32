// Offers that run out. Missing one costs nothing, but the plot moves on.
import calls
import server/backend { Staff, Tx }
import server/jobs
import ./history
import ./plots
import ./records { Offer, Plot }
import ./roll_calls
import ./state { State, database }

// Runs until the server stops.
pub fn expire_offers() {
  jobs.when_due(database, db => db.offers.times(it => it.expires), expire)
}

fn expire(edit db: State, edit tx: Tx, id: Str) {
  offer = db.offers.get(id) else panic("a row that's due is there")
  if offer.status is not :open or offer.is_live(tx.now) { return }

  db.offers.put(id, Offer { ..offer, status: :expired })
  _ = db.plots.update(offer.plot_id, plot => plot.missed_by.push(offer.applicant_id))
  history.record(edit db, edit tx, :expired, offer.applicant_id, offer.plot.name)
  roll_calls.end_reprieve(edit db, edit tx, offer.applicant_id)
}

// That's about noon, two days before the reply date, unless they've only just heard of the offer.
pub fn reminder_time(now: Moment, expires_at: Moment) -> Moment? {
  time = expires_at - 60h
  if time > now + 24h { time } else { none }
}

// Runs until the server stops.
pub fn send_reminders() {
  jobs.when_due(database, db => db.offers.times(it => it.reminds), remind)
}

fn remind(edit db: State, edit tx: Tx, id: Str) {
  offer = db.offers.get(id) else panic("a row that's due is there")
  if offer.status is not :open { return }

  db.offers.put(id, Offer { ..offer, remind_at: none })
  has_account = db.applicants.get(offer.applicant_id)?.account_id is not none
  if has_account and offer.is_live(tx.now) {
    history.record(edit db, edit tx, :reminded(offer.reply_by), offer.applicant_id, offer.plot.name)
  }
}

// Puts everyone who missed this plot back in line for it.
export mutation ask_again(_: Staff, edit db: State, edit tx: Tx, plot_id: Text) {
  plot = plots.plot_to_change(db, plot_id)
  if plot.missed_by.is_empty() { fail calls.invalid("Nobody has missed that plot.") }
  db.plots.put(plot_id, Plot { ..plot, missed_by: [] })
  history.record(edit db, edit tx, :plot_reopened, plot_name: plot.details.name)
}
