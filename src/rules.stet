// The test behind each rule in state/rule_list.stet, in the same order. Each compares the State
// before a change with the State after it.
import time
import server/saved_state { Tx }
import ./access
import ./garden
import ./legible { is_legible }
import ./queue
import ./records { Applicant, Decline, Event, Happening, Offer, Pause, Plot, Standing }
import ./state { State }

// ## Offers

pub fn offers_go_to_the_next(before: State, after: State, tx: Tx) -> Bool {
  after.offers.all_changes(before.offers, (_, old_row, new_row) => {
    (none, some(offer)) = (old_row, new_row) else return true
    plot = before.plots.get(offer.plot_id) else return false
    access.is_secretary(tx.role)
      and offer.status is :open
      and plot.holder is none
      and offer.plot == plot.details
      and before.next_for(plot)?.id == offer.applicant_id
  })
}

pub fn offers_end_once_and_in_time(before: State, after: State, tx: Tx) -> Bool {
  after.offers.all_changes(before.offers, (_, old_row, new_row) => {
    was = old_row else return true
    now = new_row else return false
    if was.status is not :open or not keeps_its_terms(was, now) { return false }
    is_in_time = tx.now < was.expires_at
    match now.status {
      :open => now.expires_at == was.expires_at or (is_in_time and access.is_secretary(tx.role))
      :expired => not is_in_time
      :withdrawn => access.is_secretary(tx.role)
      :accepted | :declined => is_in_time
        and before.applicants.get(was.applicant_id) is some(applicant)
        and access.speaks_for(tx.user_id, tx.role, applicant)
    }
  })
}

fn keeps_its_terms(was: Offer, now: Offer) -> Bool {
  now.plot_id == was.plot_id
    and now.applicant_id == was.applicant_id
    and now.plot == was.plot
    and now.reply_by >= was.reply_by
    and now.expires_at >= was.expires_at
}

// People are shown `reply_by`, and the other rules go by `expires_at`.
pub fn deadlines_end_the_reply_date(before: State, after: State, tx: Tx) -> Bool {
  after.offers.all_new_values(
    before.offers,
    offer => (offer.reply_by, offer.expires_at),
    ((reply_by, expires_at)) => {
      expires_at == garden.end_of(after, reply_by)
        and 1 <= time.days_between(garden.day_of(after, tx.now), reply_by) <= 90
    },
  )
}

// A day's end also moves when the garden's calendar does, with no change to any offer.
pub fn new_zones_keep_reply_dates(before: State, after: State) -> Bool {
  if after.settings.time_zone == before.settings.time_zone { return true }
  after.offers.all().values().all(offer => {
    offer.status is not :open or offer.expires_at == garden.end_of(after, offer.reply_by)
  })
}

// ## Declining

// Putting back is let through, since `whoever_is_put_back_has_what_they_had` leaves it only the
// tickets to change.
pub fn only_declining_changes_a_place(before: State, after: State) -> Bool {
  after.applicants.all_changes(before.applicants, (id, old_row, new_row) => {
    now = new_row else return true
    was = old_row else return not now.standing.has_declined and now.declines.is_empty()
    if now.standing == was.standing and now.declines == was.declines { return true }
    fate_of_offer_to(before, after, id)?.status == :declined
      or forgiven_decline(before, after, id) is not none
      or is_put_back(old_row, new_row)
  })
}

pub fn a_second_decline_means_the_back(before: State, after: State) -> Bool {
  after.offers.all_changes(before.offers, (_, _, new_row) => {
    offer = new_row else return true
    if offer.status is not :declined { return true }
    was = before.applicants.get(offer.applicant_id)?.standing else return false
    now = after.applicants.get(offer.applicant_id)?.standing else return false
    if not was.has_declined { return now.has_declined and now.place == was.place }
    not now.has_declined
      and before.line().all(other => queue.is_ahead(other.standing.place, now.place))
  })
}

pub fn each_decline_is_kept(before: State, after: State) -> Bool {
  after.offers.all_changes(before.offers, (offer_id, _, new_row) => {
    offer = new_row else return true
    if offer.status is not :declined { return true }
    was = before.applicants.get(offer.applicant_id) else return false
    now = after.applicants.get(offer.applicant_id) else return false
    now.declines == was.declines + [Decline { offer_id, standing_before: was.standing }]
  })
}

// ## Forgiving

pub fn secretaries_forgive_the_latest_decline(before: State, after: State, tx: Tx) -> Bool {
  after.applicants.all_changes(before.applicants, (id, old_row, new_row) => {
    (some(was), some(now)) = (old_row, new_row) else return true
    decline = forgiven_decline(before, after, id) else return true
    earlier = was.declines[..was.declines.size - 1]
    access.may_undo(tx.user_id, tx.role, was)
      and was.status is :waiting
      and now == Applicant { ..was, standing: decline.standing_before, declines: earlier }
  })
}

pub fn forgiving_changes_nothing_else(before: State, after: State) -> Bool {
  after.applicants.all_changes(before.applicants, (id, _, _) => {
    if forgiven_decline(before, after, id) is none { return true }
    after.applicants.all_changes(before.applicants, (changed_id, _, _) => changed_id == id)
      and after.offers.all_changes(before.offers, (_, _, _) => false)
      and after.plots.all_changes(before.plots, (_, was, now) => now?.holder == was?.holder)
  })
}

pub fn forgiven_declines_come_off_their_plots(before: State, after: State) -> Bool {
  after.applicants.all_changes(before.applicants, (id, _, _) => {
    decline = forgiven_decline(before, after, id) else return true
    offer = before.offers.get(decline.offer_id) else return false
    if after.plots.get(offer.plot_id) is some(plot) and plot.declined_by.has(id) { return false }
    adds_line(before, after, event => {
      event.what is :forgiven(_) and event.applicant_id == id and event.plot_name == offer.plot.name
    })
  })
}

// The applicant's latest decline, if this change leaves them with fewer.
fn forgiven_decline(before: State, after: State, applicant_id: Str) -> Decline? {
  was = try before.applicants.get(applicant_id)
  now = try after.applicants.get(applicant_id)
  if now.declines.size < was.declines.size { copy was.declines.last() } else { none }
}

fn is_forgiven_for(before: State, after: State, applicant_id: Str, plot_id: Str) -> Bool {
  decline = forgiven_decline(before, after, applicant_id) else return false
  before.offers.get(decline.offer_id)?.plot_id == plot_id
}

// ## Putting back

pub fn only_the_taken_off_are_put_back(before: State, after: State, tx: Tx) -> Bool {
  after.applicants.all_changes(before.applicants, (id, old_row, new_row) => {
    if not is_put_back(old_row, new_row) { return true }
    was = old_row else return false
    access.may_undo(tx.user_id, tx.role, was)
      and before.is_taken_off(id)
      and adds_line(before, after, event => event.what is :put_back(_) and event.applicant_id == id)
  })
}

pub fn no_putting_back_after_accepting(before: State, after: State) -> Bool {
  after.applicants.all_changes(before.applicants, (id, was, now) => {
    not (is_put_back(was, now) and before.has_accepted_since_taken_off(id))
  })
}

pub fn whoever_is_put_back_has_what_they_had(before: State, after: State) -> Bool {
  after.applicants.all_changes(before.applicants, (_, old_row, new_row) => {
    if not is_put_back(old_row, new_row) { return true }
    (some(was), some(now)) = (old_row, new_row) else return false
    now == Applicant { ..was, status: :waiting, standing: now.standing, declines: now.declines }
      and is_same_but_for_ticket(was.standing, now.standing)
      and now.declines.map(it => without_ticket(it)) == was.declines.map(it => without_ticket(it))
  })
}

fn is_same_but_for_ticket(was: Standing, now: Standing) -> Bool {
  now.place.since == was.place.since and now.has_declined == was.has_declined
}

fn without_ticket(decline: Decline) -> (Text, time.Date, Bool) {
  (decline.offer_id, decline.standing_before.place.since, decline.standing_before.has_declined)
}

pub fn putting_back_changes_nothing_else(before: State, after: State, tx: Tx) -> Bool {
  after.applicants.all_changes(before.applicants, (id, was, now) => {
    if not is_put_back(was, now) { return true }
    after.applicants.all_changes(before.applicants, (changed_id, _, _) => changed_id == id)
      and after.offers.all_changes(before.offers, (_, _, _) => false)
      and after.plots.all_changes(before.plots, (_, _, _) => false)
      and after.pauses.all_changes(before.pauses, (_, _, _) => false)
      and not has_missed_the_close(before, tx, id)
  })
}

fn is_put_back(old_row: Applicant?, new_row: Applicant?) -> Bool {
  old_row is some(was) and was.status is not :waiting and new_row?.status == :waiting
}

// ## Plots

pub fn whoever_accepts_gets_the_plot(before: State, after: State) -> Bool {
  after.offers.all_changes(before.offers, (_, _, new_row) => {
    offer = new_row else return true
    if offer.status is not :accepted { return true }
    applicant = after.applicants.get(offer.applicant_id) else return false
    holder = after.plots.get(offer.plot_id)?.holder else return false
    applicant.status is :placed and holder.account_id == applicant.account_id
  })
}

pub fn new_gardeners_come_by_offer(before: State, after: State, tx: Tx) -> Bool {
  after.plots.all_changes(before.plots, (id, old_row, new_row) => {
    (some(was), some(now)) = (old_row, new_row) else return true
    if now.holder is none or now.holder == was.holder { return true }
    if was.holder is not none { return false }
    if fate_of_offer_of(before, after, id) is some(offer) { return offer.status is :accepted }
    if now.holder?.account_id is some(account_id) and before.is_waiting(account_id) { return false }
    now.holder == was.last_holder and access.is_secretary(tx.role)
  })
}

pub fn plots_on_offer_dont_change(before: State, after: State) -> Bool {
  after.plots.all_changes(before.plots, (id, was, now) => {
    was is none or not before.is_on_offer(id) or now?.details == was?.details
  })
}

pub fn only_secretaries_record_plots(before: State, after: State, tx: Tx) -> Bool {
  access.is_secretary(tx.role) or after.plots.all_changes(before.plots, (_, old_row, new_row) => {
    (some(was), some(now)) = (old_row, new_row) else return false
    is_own = was.holder?.account_id == tx.user_id
    now.details == was.details and (was.holder is none or now.holder == was.holder or is_own)
  })
}

// Twins that an older release saved can still be offered, accepted, given up and deleted.
pub fn edited_plots_have_their_own_name(before: State, after: State) -> Bool {
  after.plots.all_changes(before.plots, (id, was, new_row) => {
    now = new_row else return true
    was?.details == now.details or not after.is_name_shared(id, now.details.name)
  })
}

pub fn last_gardener_gave_it_up(before: State, after: State) -> Bool {
  after.plots.all_changes(before.plots, (_, old_row, new_row) => {
    now = new_row else return true
    was = old_row else return now.last_holder is none
    if now.holder == was.holder { return now.last_holder == was.last_holder }
    if now.holder is none { now.last_holder == was.holder } else { now.last_holder is none }
  })
}

// A plot that has just become vacant has no notes, so nobody is left out of it.
pub fn plots_note_just_declines_and_misses(before: State, after: State, tx: Tx) -> Bool {
  after.plots.all_changes(before.plots, (id, old_row, new_row) => {
    now = new_row else return true
    is_blank = now.declined_by.is_empty() and now.missed_by.is_empty()
    was = old_row else return is_blank
    if was.holder is not none and now.holder is none { return is_blank }
    keeps_declines = now.declined_by == was.declined_by or was.declined_by.any(who => {
      is_forgiven_for(before, after, who, id)
        and now.declined_by == was.declined_by.filter(other => other != who)
    })

    same_misses = now.missed_by == was.missed_by
    is_reopened = now.missed_by.is_empty() and access.is_secretary(tx.role)
    offer = fate_of_offer_of(before, after, id)
      else return keeps_declines and (same_misses or is_reopened)

    match offer.status {
      :accepted => is_blank
      :declined => same_misses and now.declined_by == was.declined_by + [offer.applicant_id]
      :expired => keeps_declines and now.missed_by == was.missed_by + [offer.applicant_id]
      :open | :withdrawn => keeps_declines and same_misses
    }
  })
}

pub fn declines_and_misses_are_noted(before: State, after: State) -> Bool {
  after.offers.all_changes(before.offers, (_, _, new_row) => {
    offer = new_row else return true
    plot = after.plots.get(offer.plot_id) else return true
    match offer.status {
      :declined => plot.declined_by.has(offer.applicant_id)
      :expired => plot.missed_by.has(offer.applicant_id)
      :open | :accepted | :withdrawn => true
    }
  })
}

// ## Entries

pub fn members_join_at_the_back(before: State, after: State, tx: Tx) -> Bool {
  after.applicants.all_changes(before.applicants, (_, was, now) => {
    (none, some(newcomer)) = (was, now) else return true
    if newcomer.account_id is none { return access.is_secretary(tx.role) }
    newcomer.account_id == tx.user_id
      and newcomer.standing.place.since >= garden.day_of(before, tx.now)
      and before.line().all(other => queue.is_ahead(other.standing.place, newcomer.standing.place))
  })
}

pub fn nobody_with_a_plot_gets_on_the_list(before: State, after: State) -> Bool {
  after.applicants.all_changes(before.applicants, (_, was, now) => {
    if now?.account_id == was?.account_id and not is_put_back(was, now) { return true }
    not (now?.account_id is some(id) and after.has_plot(id))
  })
}

pub fn entries_are_their_owners(before: State, after: State, tx: Tx) -> Bool {
  after.applicants.all_changes(before.applicants, (_, old_row, new_row) => {
    was = old_row else return true
    now = new_row else return false
    is_theirs = access.speaks_for(tx.user_id, tx.role, was)
    is_linked = was.account_id is none and now.account_id != tx.user_id
    (is_theirs or (access.is_secretary(tx.role) and now.wishes == was.wishes))
      and (now.account_id == was.account_id or is_linked)
  })
}

pub fn stays_end_as_placed_by_accepting(before: State, after: State) -> Bool {
  after.applicants.all_changes(before.applicants, (id, old_row, new_row) => {
    now = new_row else return true
    was = old_row else return now.status is :waiting
    if now.status == was.status { return true }
    if now.status is not :placed { return was.status is not :placed }
    fate_of_offer_to(before, after, id)?.status == :accepted
  })
}

pub fn contacts_are_their_owners(before: State, after: State, tx: Tx) -> Bool {
  after.contacts.all_changes(before.contacts, (id, _, now) => {
    applicant = before.applicants.get(id) else after.applicants.get(id) else return false
    now is not none
      and applicant.status is :waiting
      and access.speaks_for(tx.user_id, tx.role, applicant)
  })
}

// ## Pauses

// `paused_people_have_no_offer` adds that their offer has ended, if they had one.
pub fn paused_at_own_word_or_out_of_time(before: State, after: State, tx: Tx) -> Bool {
  after.pauses.all_changes(before.pauses, (id, was, new_row) => {
    pause = new_row else return true
    match pause {
      :until(day, _) if was is some(:until(same_day, _)) and same_day == day => true  // a new zone
      :until(day, _) => is_at_own_word(before, tx, id)
        and 1 <= time.days_between(garden.day_of(after, tx.now), day) <= 365
      :for_not_answering => has_missed_the_close(before, tx, id) or before.reprieves.has(id)
    }
  })
}

pub fn pauses_end_at_own_word_or_when_due(before: State, after: State, tx: Tx) -> Bool {
  after.pauses.all_changes(before.pauses, (id, was, now) => {
    if now is not none { return true }
    if was is some(:until(_, ends_at)) and ends_at <= tx.now { return true }
    is_at_own_word(before, tx, id) or goes_off_the_list(before, after, id)
  })
}

fn is_at_own_word(before: State, tx: Tx, applicant_id: Str) -> Bool {
  applicant = before.applicants.get(applicant_id) else return false
  applicant.status is :waiting and access.speaks_for(tx.user_id, tx.role, applicant)
}

pub fn pauses_are_due_as_their_day_begins(before: State, after: State) -> Bool {
  if after.settings.time_zone == before.settings.time_zone {
    after.pauses.all_new_values(before.pauses, pause => pause, pause => is_timed(after, pause))
  } else {
    after.pauses.all().values().all(pause => is_timed(after, pause))
  }
}

fn is_timed(db: State, pause: Pause) -> Bool {
  :until(day, ends_at) = pause else return true
  ends_at == garden.start_of(db, day)
}

pub fn pausing_changes_no_entry(before: State, after: State) -> Bool {
  after.applicants.all_changes(before.applicants, (id, _, _) => {
    same_pauses = after.pauses.all_changes(before.pauses, (paused_id, _, now) => {
      paused_id == id and now is none and goes_off_the_list(before, after, id)
    })

    same_pauses
      and after.roll_calls.all_changes(before.roll_calls, (_, _, _) => false)
      and not adds_line(before, after, event => event.what is :confirmed)
  })
}

// Whether they leave or are taken off in this change, and the history says so.
fn goes_off_the_list(before: State, after: State, applicant_id: Str) -> Bool {
  after.applicants.get(applicant_id)?.status == :left and adds_line(before, after, event => {
    event.applicant_id == applicant_id and event.what is :left | :removed(_)
  })
}

pub fn coming_back_changes_no_offer(before: State, after: State) -> Bool {
  after.pauses.all_changes(before.pauses, (_, _, now) => now is not none)
    or after.offers.all_changes(before.offers, (_, _, _) => false)
}

// ## Roll calls

pub fn secretaries_start_or_cancel_roll_calls(before: State, after: State, tx: Tx) -> Bool {
  after.roll_calls.all_changes(before.roll_calls, (_, old_row, new_row) => {
    match (old_row, new_row) {
      (none, some(now)) => access.is_secretary(tx.role)
        and now.closes_at == garden.end_of(after, now.closes_on)
        and 14 <= time.days_between(garden.day_of(after, tx.now), now.closes_on) <= 90
      (some(was), some(now)) => now.closes_on == was.closes_on and now.closes_at == was.closes_at
      (some(was), none) => was.closes_at <= tx.now or access.is_secretary(tx.role)
      (none, none) => true
    }
  })
}

pub fn zone_is_fixed_during_a_roll_call(before: State, after: State) -> Bool {
  after.settings.time_zone == before.settings.time_zone or after.roll_calls.size() == 0
}

pub fn roll_calls_ask_the_waiting_and_unpaused(before: State, after: State) -> Bool {
  after.unanswered.all_changes(before.unanswered, (id, _, new_row) => {
    roll_call_id = new_row else return true
    after.roll_calls.has(roll_call_id)
      and not before.roll_calls.has(roll_call_id)
      and before.applicants.get(id)?.status == :waiting
      and not before.pauses.has(id)
  })
}

pub fn confirming_and_the_like_answer(before: State, after: State) -> Bool {
  after.events.all_changes(before.events, (_, _, new_row) => {
    event = new_row else return true
    id = event.applicant_id else return true
    not (is_an_answer(event.what) and (after.unanswered.has(id) or after.reprieves.has(id)))
  })
}

pub fn nobody_who_answers_is_left_paused(before: State, after: State) -> Bool {
  after.events.all_changes(before.events, (_, _, new_row) => {
    event = new_row else return true
    id = event.applicant_id else return true

    // `paused_people_have_no_offer` rules this out, but a proof starts from any rows at all.
    if before.is_paused(id) and before.has_open_offer(id) { return true }
    not (is_an_answer(event.what) and after.pauses.get(id) == :for_not_answering)
  })
}

pub fn nothing_else_answers_a_roll_call(before: State, after: State, tx: Tx) -> Bool {
  after.unanswered.all_changes(before.unanswered, (id, _, now) => {
    if now is not none or after.roll_calls.size() < before.roll_calls.size() { return true }
    gives_answer(before, after, tx, id)
  })
}

pub fn whoever_hasnt_answered_is_paused(before: State, after: State, tx: Tx) -> Bool {
  none_is_forgotten = after.roll_calls.all_changes(before.roll_calls, (id, _, now) => {
    now is not none or after.unanswered.all().values().all(asked_by => asked_by != id)
  })

  at_the_close = after.unanswered.all_changes(before.unanswered, (id, _, now) => {
    if now is not none or not has_missed_the_close(before, tx, id) { return true }
    after.pauses.has(id)
      or after.reprieves.has(id)
      or after.applicants.get(id)?.status != :waiting
      or gives_answer(before, after, tx, id)
  })

  reprieves_fit = after.reprieves.all_changes(before.reprieves, (id, _, now) => {
    if now is none {
      return after.pauses.has(id) or gives_answer(before, after, tx, id)
    }

    has_missed_the_close(before, tx, id) and after.has_open_offer(id)
  })

  reprieves_end = after.offers.all_changes(before.offers, (_, _, now) => {
    id = now?.applicant_id else return true
    after.has_open_offer(id) or not after.reprieves.has(id)
  })

  none_is_forgotten and at_the_close and reprieves_fit and reprieves_end
}

table is_an_answer(what: Happening) -> Bool {
  :confirmed or :paused(_) or :resumed or :left => true
  :accepted or :declined or :sent_to_the_back => true
  else                                        => false
}

fn gives_answer(before: State, after: State, tx: Tx, applicant_id: Str) -> Bool {
  applicant = before.applicants.get(applicant_id) else return false
  access.speaks_for(tx.user_id, tx.role, applicant) and adds_line(before, after, event => {
    event.applicant_id == applicant_id and is_an_answer(event.what)
  })
}

// ## The history

pub fn history_is_never_rewritten(before: State, after: State) -> Bool {
  after.events.all_old_rows(before.events, _ => false)
}

// The mail goes by the history, so a change that left no line would tell nobody.
pub fn changes_add_to_the_history(before: State, after: State) -> Bool {
  same_offers = after.offers.all_new_values(
    before.offers,
    offer => (offer.status, offer.expires_at),
    _ => false,
  )
  same_list = after.applicants.all_changes(before.applicants, (_, _, _) => false)
    and after.contacts.all_changes(before.contacts, (_, _, _) => false)
  same_plots = after.plots.all_changes(before.plots, (_, _, _) => false)
  after.events.size() > before.events.size() or (same_offers and same_list and same_plots)
}

pub fn pauses_add_to_the_history(before: State, after: State) -> Bool {
  is_new_zone = after.settings.time_zone != before.settings.time_zone
  same_pauses = is_new_zone or after.pauses.all_changes(before.pauses, (_, _, _) => false)
  same_roll_call = after.roll_calls.all_changes(before.roll_calls, (_, was, now) => {
    was is not none and now is not none
  })

  after.events.size() > before.events.size() or (same_pauses and same_roll_call)
}

// Otherwise, deleting a vacant plot and adding it again could hand it to a friend unseen.
pub fn history_names_first_gardeners(before: State, after: State) -> Bool {
  after.plots.all_changes(before.plots, (_, was, now) => {
    (none, some(plot)) = (was, now) else return true
    holder = plot.holder else return true
    adds_line(before, after, event => {
      event.what == :plot_added_in_use(plot.details.kind, holder.name)
        and event.plot_name == plot.details.name
    })
  })
}

// ## Settings, names and reasons

pub fn only_secretaries_change_settings(before: State, after: State, tx: Tx) -> Bool {
  after.settings == before.settings or access.is_secretary(tx.role)
}

pub fn only_secretaries_name_others(before: State, after: State, tx: Tx) -> Bool {
  after.names.all_changes(before.names, (member_id, _, _) => member_id == tx.user_id)
    or access.is_secretary(tx.role)
}

pub fn new_names_and_reasons_are_legible(before: State, after: State, tx: Tx) -> Bool {
  new_names_are_legible(before, after, tx) and new_reasons_are_legible(before, after)
}

// A name that's only copied, as to an accepted plot, is left alone, since it may be an old one.
fn new_names_are_legible(before: State, after: State, tx: Tx) -> Bool {
  of_garden = after.settings.name == before.settings.name or is_legible(after.settings.name)
  of_accounts = after.names.all_new_values(before.names, name => name, name => is_legible(name))
  of_plots =
    after.plots.all_new_values(before.plots, plot => plot.details.name, name => is_legible(name))

  of_gardeners = after.plots.all_changes(before.plots, (_, was, now) => {
    (none, some(holder)) = (was, now?.holder) else return true
    is_legible(holder.name)
  })

  of_applicants = after.contacts.all_changes(before.contacts, (id, _, now) => {
    if now?.owner != id { return true }  // `entries_have_contacts` refuses it.
    contact = access.contact(after, tx.user_id, tx.role, id) catch _ { return false }
    is_legible(contact.name)
  })

  of_garden and of_accounts and of_plots and of_gardeners and of_applicants
}

fn new_reasons_are_legible(before: State, after: State) -> Bool {
  after.events.all_new_values(
    before.events,
    event => event.what,
    what => match what {
      :removed(reason) | :forgiven(reason) | :put_back(reason) => is_legible(reason)
      else => true
    },
  )
}

// ## The daily limit

const max_daily_lines = 50

// Anyone can make an account, and a line is kept for good.
pub fn only_so_much_history_a_day(before: State, after: State) -> Bool {
  after.events.all_changes(before.events, (_, _, new_row) => {
    event = new_row else return true
    if is_never_held_up(event.what) { return true }

    // Confirming is never held up, and it writes this line too if it ends a pause. Resuming by
    // itself counts, since pausing and resuming can be repeated at will.
    if event.what is :resumed and adds_line(before, after, it => it.what is :confirmed) {
      return true
    }

    after.events.count_by(it => it.author_and_day, (event.by_id, time.date(event.at)))
      <= max_daily_lines
  })
}

// None of these can be repeated without another offer, stay, plot, pause or roll call.
table is_never_held_up(what: Happening) -> Bool {
  :accepted or :declined or :sent_to_the_back => true
  :left or :plot_vacated                      => true
  :reminded(_) or :reminded_to_answer(_) or :expired => true
  :pause_ended or :confirmed                  => true
  :paused_for_not_answering or :roll_call_closed(_) => true
  else                                        => false
}

// ## Invariants

pub fn only_one_open_offer_each(before: State, after: State) -> Bool {
  after.offers.all_new_values(
    before.offers,
    offer => (offer.status, offer.plot_id, offer.applicant_id),
    ((status, plot_id, applicant_id)) => {
      if status is not :open { return true }
      after.offers.count_by(it => it.plot, plot_id) <= 1
        and after.offers.count_by(it => it.applicant, applicant_id) <= 1
    },
  )
}

pub fn accounts_are_on_the_list_once(before: State, after: State) -> Bool {
  after.applicants.all_new_values(
    before.applicants,
    applicant => if applicant.status is :waiting { applicant.account_id } else { none },
    account_id => {
      id = account_id else return true
      after.applicants.count_by(it => it.waiting_account, id) <= 1
    },
  )
}

pub fn no_two_share_a_place(before: State, after: State) -> Bool {
  after.applicants.all_changes(before.applicants, (id, was, new_row) => {
    now = new_row else return true
    if now.status is not :waiting { return true }
    if was?.status == :waiting and was?.standing.place == now.standing.place { return true }
    not after.is_place_shared(id, now.standing.place)
  })
}

// Offers and plots name an applicant by key, and the queue goes by `id`.
pub fn entries_are_saved_under_their_ids(before: State, after: State) -> Bool {
  after.applicants.all_changes(before.applicants, (key, was, now) => {
    now is none or now?.id == (was?.id else key)
  })
}

// Without its contact, one entry would break the secretary's whole list.
pub fn entries_have_contacts(before: State, after: State) -> Bool {
  are_added = after.applicants.all_changes(before.applicants, (id, was, _) => {
    was is not none or after.contacts.has(id)
  })

  are_added and after.contacts.all_changes(before.contacts, (id, _, now) => now?.owner == id)
}

// This and `offered_plots_are_vacant` could each be broken from two sides: by the offer, or by what
// it names.
pub fn offered_people_are_waiting(before: State, after: State) -> Bool {
  offers_fit = after.offers.all_new_values(
    before.offers,
    offer => (offer.status, offer.applicant_id),
    ((status, id)) => status is not :open or after.line().any(applicant => applicant.id == id),
  )

  applicants_stay = after.applicants.all_changes(before.applicants, (id, was, now) => {
    if was?.status != :waiting or now?.status == :waiting { return true }
    fate_of_offer_to(before, after, id)?.status != :open
  })

  offers_fit and applicants_stay
}

pub fn paused_people_have_no_offer(before: State, after: State) -> Bool {
  offers_fit = after.offers.all_new_values(
    before.offers,
    offer => (offer.status, offer.applicant_id),
    ((status, id)) => status is not :open or not after.pauses.has(id),
  )

  pauses_fit = after.pauses.all_changes(before.pauses, (id, was, _) => {
    was is not none or not after.has_open_offer(id)
  })

  offers_fit and pauses_fit
}

pub fn only_one_roll_call_is_open(before: State, after: State) -> Bool {
  after.roll_calls.size() <= max(1, before.roll_calls.size())
}

pub fn offered_plots_are_vacant(before: State, after: State) -> Bool {
  offers_fit = after.offers.all_new_values(
    before.offers,
    offer => (offer.status, offer.plot_id),
    ((status, id)) => status is not :open or is_vacant(after.plots.get(id)),
  )

  plots_stay = after.plots.all_changes(before.plots, (id, was, now) => {
    if not is_vacant(was) or is_vacant(now) { return true }
    fate_of_offer_of(before, after, id)?.status != :open
  })

  offers_fit and plots_stay
}

fn is_vacant(row: Plot?) -> Bool { row is some(plot) and plot.holder is none }

// ## What several rules ask

// The offer that the applicant had before the change, as it is afterward.
fn fate_of_offer_to(before: State, after: State, applicant_id: Str) -> Offer? {
  (offer_id, _) = try before.offers.find(it => it.applicant, applicant_id)
  after.offers.get(offer_id)
}

// The offer that the plot was on before the change, as it is afterward.
fn fate_of_offer_of(before: State, after: State, plot_id: Str) -> Offer? {
  (offer_id, _) = try before.offers.find(it => it.plot, plot_id)
  after.offers.get(offer_id)
}

fn has_missed_the_close(before: State, tx: Tx, applicant_id: Str) -> Bool {
  roll_call_id = before.unanswered.get(applicant_id) else return false
  before.roll_calls.get(roll_call_id) is some(roll_call) and roll_call.closes_at <= tx.now
}

inline fn adds_line(before: State, after: State, is_wanted: fn(Event) -> Bool) -> Bool {
  not after.events.all_changes(before.events, (_, _, now) => {
    not (now is some(event) and is_wanted(event))
  })
}
