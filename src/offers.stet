// What the secretary does with offers.
import calls { Seen }
import time
import server/backend { Staff, Tx }
import ./expiry
import ./garden
import ./history
import ./late_jobs
import ./plots
import ./queue
import ./records { Applicant, Offer, Plot, ReplyDays, SkipReason }
import ./roll_calls
import ./state { State }

// The pairing that the secretary was shown.
pub data Proposal { plot_id: Text, applicant_id: Text }

// Returns the offer's id.
export mutation make(
  _: Staff,
  edit db: State,
  edit tx: Tx,
  seen: Seen<Proposal>,
  reply_by: time.Date,
) -> Text {
  // No other offer changes, and this is the only open one of its plot, or to its person.
  claim if succeeds {
    db.offers.differs_only_at((old db).offers, result)
      and db.offers.row(result) is some(made)
      and db.offers.count_by(it => it.plot, made.plot_id) <= 1
      and db.offers.count_by(it => it.applicant, made.applicant_id) <= 1
  }

  late_jobs.check_before_offering(db, tx.now)
  plot_id = seen.value.plot_id
  if db.is_on_offer(plot_id) { fail calls.invalid("That plot is already on offer.") }
  plot = plots.plot_to_change(db, plot_id)
  if plot.holder is not none { fail calls.invalid("That plot is in use.") }
  next = db.next_for(plot) else fail calls.invalid("There's nobody left to offer that plot to.")
  seen.check_unchanged(
    Proposal { plot_id, applicant_id: next.id },
    "The list has changed, and someone else is next for that plot.",
  )

  expires_at = deadline(db, tx.now, reply_by)
  record_skips(edit db, edit tx, plot)
  id = tx.new_id()
  db.offers.insert(id, Offer {
    plot_id,
    applicant_id: next.id,
    plot: plot.details,
    reply_by,
    expires_at,
    remind_at: expiry.reminder_time(tx.now, expires_at),
  })

  history.record(edit db, edit tx, :offered(reply_by), next.id, plot.details.name)
  id
}

// Those who declined or missed the plot already have that in their history.
fn record_skips(edit db: State, edit tx: Tx, plot: Plot) {
  for (applicant_id, reason) in skipped_for(db, plot) {
    // These are only for the proofs of `rules.changes_add_to_the_history` and
    // `rules.nobody_who_answers_is_left_paused`.
    invariant db.events.size() >= (old db).events.size()
    invariant every id: Text {
      if (old db).events.row(id) is not none {
        identical(db.events.row(id), (old db).events.row(id))
      } else if db.events.row(id) is some(line) {
        line.what is :skipped(_)
      }
    }

    if reason is :unsuitable | :has_another_offer | :paused {
      history.record(edit db, edit tx, :skipped(reason), applicant_id, plot.details.name)
    }
  }
}

fn deadline(db: State, now: Moment, reply_by: time.Date) -> Moment {
  days = time.days_between(garden.day_of(db, now), reply_by)
  if ReplyDays.of(days) is none {
    fail calls.invalid("Choose a day from tomorrow to 90 days ahead.", field: "reply_by")
  }

  garden.end_of(db, reply_by)
}

fn later_deadline(db: State, now: Moment, offer: Offer, reply_by: time.Date) -> Moment {
  expires_at = deadline(db, now, reply_by)

  // If an older release dated the offer in another time zone, an earlier day can end later.
  if reply_by < offer.reply_by or expires_at <= offer.expires_at {
    fail calls.invalid("Choose a later day than they have now.", field: "reply_by")
  }

  expires_at
}

// Gives the applicant longer to reply.
export mutation extend(_: Staff, edit db: State, edit tx: Tx, id: Text, reply_by: time.Date) {
  offer = live_offer(db, id, tx.now)
  expires_at = later_deadline(db, tx.now, offer, reply_by)
  remind_at = expiry.reminder_time(tx.now, expires_at)
  db.offers.put(id, Offer { ..offer, reply_by, expires_at, remind_at })
  history.record(edit db, edit tx, :extended(reply_by), offer.applicant_id, offer.plot.name)
}

export mutation withdraw(_: Staff, edit db: State, edit tx: Tx, id: Text) {
  offer = live_offer(db, id, tx.now)
  db.offers.put(id, Offer { ..offer, status: :withdrawn })
  history.record(edit db, edit tx, :withdrawn, offer.applicant_id, offer.plot.name)
  roll_calls.end_reprieve(edit db, edit tx, offer.applicant_id)
}

fn live_offer(db: State, id: Str, now: Moment) -> Offer {
  offer = db.offers.get(id) else fail calls.not_found("There's no such offer.")
  check_is_live(offer, now)
  offer
}

pub fn check_is_live(offer: Offer, now: Moment) {
  claim succeeds == (offer.status is :open and now < offer.expires_at)

  match offer.status {
    :open if offer.is_live(now) => {}
    :open | :expired =>
      fail calls.invalid("This offer has run out, since its reply date has passed.")
    :accepted => fail calls.invalid("This offer has already been accepted.")
    :declined => fail calls.invalid("This offer has already been declined.")
    :withdrawn => fail calls.invalid("This offer has been withdrawn.")
  }
}

// The ids of those who are ahead of whoever is next for this plot, in order, each with the reason.
// If nobody is next, that's everyone.
pub fn skipped_for(db: State, plot: Plot) -> List<(Text, SkipReason)> {
  var skipped = List<(Text, SkipReason)>()
  for applicant in queue.in_order(db.line()) {
    reason = skip_reason(db, plot, applicant) else break
    skipped.push((applicant.id, reason))
  }

  skipped
}

fn skip_reason(db: State, plot: Plot, applicant: Applicant) -> SkipReason? {
  if db.is_paused(applicant.id) { return :paused }
  if plot.declined_by.has(applicant.id) { return :declined_it }
  if not plot.details.kind.suits(applicant.wishes) { return :unsuitable }
  if plot.missed_by.has(applicant.id) { return :missed_it }
  if db.has_open_offer(applicant.id) { return :has_another_offer }
  none
}
