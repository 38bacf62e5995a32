// The record of what has happened, which lets anyone check that their turn was fair.
import time
import server/backend { Tx, User }
import ../share/wording { long_date }
import ./access
import ./garden
import ./post
import ./records { Event, Happening }
import ./state { State }

// Saves an event, and mails anyone who should hear of it.
pub fn record(
  edit db: State,
  edit tx: Tx,
  what: Happening,
  applicant_id: Text? = none,
  plot_name: Str = "",
) {
  (id, event) =
    (tx.new_id(), Event { at: tx.now, by_id: tx.user_id, what, applicant_id, plot_name })
  post.announce(db, edit tx, id, event)
  db.events.insert(id, event)
}

// Whether every line is as it was, apart from new ones that say this. Loops that write lines use it
// for the proof of `rules.nobody_who_answers_is_left_paused`.
pub spec fn has_only_gained(before: State, after: State, what: Happening) -> Bool {
  every id: Text {
    identical(after.events.row(id), before.events.row(id))
      or (before.events.row(id) is none and after.events.row(id)?.what == what)
  }
}

// This names no person, so it can be shown to the applicant as well as the secretary.
pub fn describe(event: Event) -> Text {
  plot = event.plot_name
  match event.what {
    :joined(wishes) => "Joined the list, for: {wishes.label()}."
    :entered(since) => "Added by the secretary, as waiting since {long_date(since)}."
    :linked => "Linked to an account."
    :changed_ticks(wishes) => "Changed ticks to: {wishes.label()}."
    :renamed(_) => "Changed the name."
    :changed_phone_or_note => "Changed the phone number or the note."
    :left => "Left the list."
    :removed(reason) => "Taken off the list by the secretary: {reason}"
    :put_back(reason) => "Put back on the list by the secretary: {reason}"
    :offered(reply_by) => "Offered {plot}, to answer by {long_date(reply_by)}."
    :skipped(:unsuitable) => "Skipped for {plot}, which didn't suit. Place kept."
    :skipped(:has_another_offer) => "Skipped for {plot} while considering another. Place kept."
    :skipped(:paused) => "Skipped for {plot} while paused. Place kept."
    :skipped(_) => "Not asked again about {plot}."
    :reminded(_) => "Reminded about {plot}."
    :extended(reply_by) => "Given until {long_date(reply_by)} to answer about {plot}."
    :withdrawn => "The offer of {plot} was withdrawn. Place kept."
    :accepted => "Accepted {plot}."
    :declined => "Declined {plot}. That's a first decline, so place kept."
    :sent_to_the_back => "Declined {plot}. That's a second decline, so moved to the back."
    :forgiven(reason) => "The decline of {plot} was forgiven: {reason}"
    :expired => "The offer of {plot} ran out. Place kept."
    :paused(until) => "Paused until {long_date(until)}. Place kept."
    :resumed => "Resumed, so plots can be offered again."
    :pause_ended => "The pause ended, so plots can be offered again."
    :roll_call_started(closes_on, count) => "A roll call was started, asking {count.with_noun("person", "people")} to answer by {long_date(closes_on)}."
    :roll_call_cancelled => "The roll call was cancelled."
    :asked(closes_on) =>
      "Asked in a roll call whether a plot is still wanted, to answer by {long_date(closes_on)}."
    :reminded_to_answer(_) => "Reminded about the roll call."
    :confirmed => "Confirmed that a plot is still wanted."
    :paused_for_not_answering =>
      "Paused with no end date, for not answering the roll call. Place kept."
    :roll_call_closed(count) =>
      "The roll call closed, and {count.with_noun("person was", "people were")} paused."
    :plot_added(kind) | :plot_added_in_use(kind, _) => "{plot} was added: {kind.label()}."
    :plot_changed(kind) => "{plot} was edited: {kind.label()}."
    :plot_vacated => "{plot} was given up."
    :plot_given_back => "{plot} went back to its last gardener."
    :plot_deleted => "{plot} was deleted."
    :plot_reopened => "{plot} was reopened to those who missed it."
  }
}

pub data Milestone { key id: Text, day: time.Date, text: Text }

fn timeline(db: State, applicant_ids: [Text]) -> List<Milestone> {
  var milestones = List<Milestone>()
  for applicant_id in applicant_ids {
    for (id, event) in db.events.all_with_key(it => it.applicant, applicant_id).to_list() {
      milestones.push(Milestone { id, day: garden.day_of(db, event.at), text: describe(event) })
    }
  }

  milestones.sorted_by(milestone => milestone.id[..]).reversed()
}

// Both of these give the newest first.
export query mine(user: User, db: State) -> List<Milestone> {
  timeline(db, access.own_applicant_ids(db, user))
}

export query of_applicant(user: User, db: State, id: Text) -> List<Milestone> {
  timeline(db, [access.visible_applicant(db, user, id).id])
}
