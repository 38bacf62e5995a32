// The rules that every change has to keep. rules.stet has the test behind each, and state.tests
// breaks each on purpose, under the same headings and in the same order. Each has the same name
// here as in rules.stet, which is short for its sentence.
part of state

pub State is saved_state.Stored {
  keeps_members = true
  keeps_jobs = true
  staff_role = Role.secretary.rank()  // The lowest rank for an export that takes `Staff`.

  // These are checked after every change, and proved for every mutation and job, including any
  // that's added later.
  fn rules(before: State, after: State, edit tx: saved_state.Tx) {
    // A new table won't compile until it's listed here. Give it a rule, or write `name: _`.
    State {
      settings: _,
      names: _,
      plots: _,
      applicants: _,
      contacts: _,
      offers: _,
      events: _,
      pauses: _,
      roll_calls: _,
      unanswered: _,
      reprieves: _,
      undelivered: _,
    } = after

    // ## Offers

    offers_go_to_the_next = tx.keeps_rule(
      "a secretary offers a vacant plot to whoever is next for it",
      rules.offers_go_to_the_next(before, after, tx),
    )
    proved require offers_go_to_the_next

    offers_end_once_and_in_time = tx.keeps_rule(
      "an offer ends once, in time, and at the right person's word",
      rules.offers_end_once_and_in_time(before, after, tx),
    )
    proved require offers_end_once_and_in_time

    deadlines_end_the_reply_date = tx.keeps_rule(
      "a reply date is 1 to 90 days ahead, and its end is the deadline",
      rules.deadlines_end_the_reply_date(before, after, tx),
    )
    proved require deadlines_end_the_reply_date

    new_zones_keep_reply_dates = tx.keeps_rule(
      "in a new time zone, each open offer still ends with its reply date",
      rules.new_zones_keep_reply_dates(before, after),
    )
    proved require new_zones_keep_reply_dates

    // ## Declining

    only_declining_changes_a_place = tx.keeps_rule(
      "nothing but declining an offer, or being forgiven, changes a place",
      rules.only_declining_changes_a_place(before, after),
    )
    proved require only_declining_changes_a_place

    a_second_decline_means_the_back = tx.keeps_rule(
      "a first decline is noted, and a second means the back",
      rules.a_second_decline_means_the_back(before, after),
    )
    proved require a_second_decline_means_the_back

    each_decline_is_kept = tx.keeps_rule(
      "each decline is kept with the standing that came before it",
      rules.each_decline_is_kept(before, after),
    )
    proved require each_decline_is_kept

    // ## Forgiving

    secretaries_forgive_the_latest_decline = tx.keeps_rule(
      "a secretary forgives another's latest decline, which gives back what they had before it",
      rules.secretaries_forgive_the_latest_decline(before, after, tx),
    )
    proved require secretaries_forgive_the_latest_decline

    forgiving_changes_nothing_else = tx.keeps_rule(
      "forgiving changes no other entry, no offer and no plot's gardener",
      rules.forgiving_changes_nothing_else(before, after),
    )
    proved require forgiving_changes_nothing_else

    forgiven_declines_come_off_their_plots = tx.keeps_rule(
      "a forgiven decline comes off its plot, and goes in the history",
      rules.forgiven_declines_come_off_their_plots(before, after),
    )
    proved require forgiven_declines_come_off_their_plots

    // ## Putting back

    only_the_taken_off_are_put_back = tx.keeps_rule(
      "a secretary puts back someone else who was taken off, and the history says so",
      rules.only_the_taken_off_are_put_back(before, after, tx),
    )
    proved require only_the_taken_off_are_put_back

    no_putting_back_after_accepting = tx.keeps_rule(
      "no entry is put back if its account has accepted a plot since it was taken off",
      rules.no_putting_back_after_accepting(before, after),
    )
    proved require no_putting_back_after_accepting

    whoever_is_put_back_has_what_they_had = tx.keeps_rule(
      "whoever is put back has the day, the ticks and the declines that they had",
      rules.whoever_is_put_back_has_what_they_had(before, after),
    )
    proved require whoever_is_put_back_has_what_they_had

    putting_back_changes_nothing_else = tx.keeps_rule(
      "putting back changes no other entry, no offer and no plot, and gets nobody paused",
      rules.putting_back_changes_nothing_else(before, after, tx),
    )
    proved require putting_back_changes_nothing_else

    // ## Plots

    whoever_accepts_gets_the_plot = tx.keeps_rule(
      "whoever accepts gets the plot and leaves the list",
      rules.whoever_accepts_gets_the_plot(before, after),
    )
    proved require whoever_accepts_gets_the_plot

    new_gardeners_come_by_offer = tx.keeps_rule(
      "a plot only gets a new gardener by an accepted offer",
      rules.new_gardeners_come_by_offer(before, after, tx),
    )
    proved require new_gardeners_come_by_offer

    plots_on_offer_dont_change = tx.keeps_rule(
      "a plot doesn't change while it's on offer",
      rules.plots_on_offer_dont_change(before, after),
    )
    proved require plots_on_offer_dont_change

    only_secretaries_record_plots = tx.keeps_rule(
      "only a secretary records plots",
      rules.only_secretaries_record_plots(before, after, tx),
    )
    proved require only_secretaries_record_plots

    edited_plots_have_their_own_name = tx.keeps_rule(
      "a plot that's added or edited has a name of its own",
      rules.edited_plots_have_their_own_name(before, after),
    )
    proved require edited_plots_have_their_own_name

    last_gardener_gave_it_up = tx.keeps_rule(
      "a plot's last gardener is whoever gave it up",
      rules.last_gardener_gave_it_up(before, after),
    )
    proved require last_gardener_gave_it_up

    plots_note_just_declines_and_misses = tx.keeps_rule(
      "a plot notes just those who have declined or missed it",
      rules.plots_note_just_declines_and_misses(before, after, tx),
    )
    proved require plots_note_just_declines_and_misses

    declines_and_misses_are_noted = tx.keeps_rule(
      "each decline and miss is noted on its plot",
      rules.declines_and_misses_are_noted(before, after),
    )
    proved require declines_and_misses_are_noted

    // ## Entries

    members_join_at_the_back = tx.keeps_rule(
      "members join as themselves, at the back",
      rules.members_join_at_the_back(before, after, tx),
    )
    proved require members_join_at_the_back

    nobody_with_a_plot_gets_on_the_list = tx.keeps_rule(
      "nobody who has a plot gets on the list",
      rules.nobody_with_a_plot_gets_on_the_list(before, after),
    )
    proved require nobody_with_a_plot_gets_on_the_list

    entries_are_their_owners = tx.keeps_rule(
      "an entry and its ticks are its owner's",
      rules.entries_are_their_owners(before, after, tx),
    )
    proved require entries_are_their_owners

    stays_end_as_placed_by_accepting = tx.keeps_rule(
      "a stay begins as waiting, and only ends as placed by accepting",
      rules.stays_end_as_placed_by_accepting(before, after),
    )
    proved require stays_end_as_placed_by_accepting

    contacts_are_their_owners = tx.keeps_rule(
      "contact details are changed only by their owner, while they wait",
      rules.contacts_are_their_owners(before, after, tx),
    )
    proved require contacts_are_their_owners

    // ## Pauses

    paused_at_own_word_or_out_of_time = tx.keeps_rule(
      "someone is only paused at their own word, or when their time to answer has run out",
      rules.paused_at_own_word_or_out_of_time(before, after, tx),
    )
    proved require paused_at_own_word_or_out_of_time

    pauses_end_at_own_word_or_when_due = tx.keeps_rule(
      "a pause only ends at its owner's word, on its day or with their stay",
      rules.pauses_end_at_own_word_or_when_due(before, after, tx),
    )
    proved require pauses_end_at_own_word_or_when_due

    pauses_are_due_as_their_day_begins = tx.keeps_rule(
      "a pause is due to end as its day begins in the garden",
      rules.pauses_are_due_as_their_day_begins(before, after),
    )
    proved require pauses_are_due_as_their_day_begins

    pausing_changes_no_entry = tx.keeps_rule(
      "pausing, coming back and roll calls change no entry",
      rules.pausing_changes_no_entry(before, after),
    )
    proved require pausing_changes_no_entry

    coming_back_changes_no_offer = tx.keeps_rule(
      "coming back changes no offer",
      rules.coming_back_changes_no_offer(before, after),
    )
    proved require coming_back_changes_no_offer

    // ## Roll calls

    secretaries_start_or_cancel_roll_calls = tx.keeps_rule(
      "a secretary starts or cancels a roll call, which closes at the end of a day 14 to 90 ahead",
      rules.secretaries_start_or_cancel_roll_calls(before, after, tx),
    )
    proved require secretaries_start_or_cancel_roll_calls

    zone_is_fixed_during_a_roll_call = tx.keeps_rule(
      "the time zone doesn't change during a roll call",
      rules.zone_is_fixed_during_a_roll_call(before, after),
    )
    proved require zone_is_fixed_during_a_roll_call

    roll_calls_ask_the_waiting_and_unpaused = tx.keeps_rule(
      "a roll call only asks those who are waiting and not paused when it starts",
      rules.roll_calls_ask_the_waiting_and_unpaused(before, after),
    )
    proved require roll_calls_ask_the_waiting_and_unpaused

    confirming_and_the_like_answer = tx.keeps_rule(
      "confirming, pausing, resuming, leaving, accepting or declining answers a roll call",
      rules.confirming_and_the_like_answer(before, after),
    )
    proved require confirming_and_the_like_answer

    nobody_who_answers_is_left_paused = tx.keeps_rule(
      "nobody who answers is left paused for not answering",
      rules.nobody_who_answers_is_left_paused(before, after),
    )
    proved require nobody_who_answers_is_left_paused

    nothing_else_answers_a_roll_call = tx.keeps_rule(
      "nothing else answers a roll call, and nobody else does",
      rules.nothing_else_answers_a_roll_call(before, after, tx),
    )
    proved require nothing_else_answers_a_roll_call

    whoever_hasnt_answered_is_paused = tx.keeps_rule(
      "whoever hasn't answered is paused at the close, or when their offer ends",
      rules.whoever_hasnt_answered_is_paused(before, after, tx),
    )
    proved require whoever_hasnt_answered_is_paused

    // ## The history

    history_is_never_rewritten = tx.keeps_rule(
      "the history is never rewritten",
      rules.history_is_never_rewritten(before, after),
    )
    proved require history_is_never_rewritten

    changes_add_to_the_history = tx.keeps_rule(
      "a change to an entry, a plot or an offer adds to the history",
      rules.changes_add_to_the_history(before, after),
    )
    proved require changes_add_to_the_history

    pauses_add_to_the_history = tx.keeps_rule(
      "pausing, coming back, and a roll call's start and end add to the history",
      rules.pauses_add_to_the_history(before, after),
    )
    proved require pauses_add_to_the_history

    history_names_first_gardeners = tx.keeps_rule(
      "the history names the gardener that a plot is added with",
      rules.history_names_first_gardeners(before, after),
    )
    proved require history_names_first_gardeners

    // ## Settings, names and reasons

    only_secretaries_change_settings = tx.keeps_rule(
      "only a secretary changes the settings",
      rules.only_secretaries_change_settings(before, after, tx),
    )
    proved require only_secretaries_change_settings

    only_secretaries_name_others = tx.keeps_rule(
      "only a secretary sets someone else's name",
      rules.only_secretaries_name_others(before, after, tx),
    )
    proved require only_secretaries_name_others

    new_names_and_reasons_are_legible = tx.keeps_rule(
      "a new name or reason has something to read",
      rules.new_names_and_reasons_are_legible(before, after, tx),
    )
    proved require new_names_and_reasons_are_legible

    // ## The daily limit

    // No mutation tests this one, so it's the refusal itself, and isn't proved.
    tx.guard_rule(
      "a member adds only so much to the history in a day",
      access.is_secretary(tx.role) or rules.only_so_much_history_a_day(before, after),
      message: "That's too many changes for one day. Try again tomorrow.",
    )
  }

  // ## Invariants

  // These are also tested on all the rows when a new release starts.
  fn invariants(before: State, after: State, edit checks: saved_state.Checks) {
    only_one_open_offer_each = checks.keeps_rule(
      "a plot has only one open offer, and so does a person",
      rules.only_one_open_offer_each(before, after),
    )
    proved require only_one_open_offer_each

    accounts_are_on_the_list_once = checks.keeps_rule(
      "an account is on the list only once",
      rules.accounts_are_on_the_list_once(before, after),
    )
    proved require accounts_are_on_the_list_once

    no_two_share_a_place = checks.keeps_rule(
      "no two people who are waiting share a place",
      rules.no_two_share_a_place(before, after),
    )
    proved require no_two_share_a_place

    entries_are_saved_under_their_ids = checks.keeps_rule(
      "an entry is saved under its own id",
      rules.entries_are_saved_under_their_ids(before, after),
    )
    proved require entries_are_saved_under_their_ids

    entries_have_contacts = checks.keeps_rule(
      "each entry has contact details of its own",
      rules.entries_have_contacts(before, after),
    )
    proved require entries_have_contacts

    offered_people_are_waiting = checks.keeps_rule(
      "an open offer is to someone who is waiting",
      rules.offered_people_are_waiting(before, after),
    )
    proved require offered_people_are_waiting

    paused_people_have_no_offer = checks.keeps_rule(
      "nobody who is paused has an open offer",
      rules.paused_people_have_no_offer(before, after),
    )
    proved require paused_people_have_no_offer

    only_one_roll_call_is_open = checks.keeps_rule(
      "only one roll call is open",
      rules.only_one_roll_call_is_open(before, after),
    )
    proved require only_one_roll_call_is_open

    offered_plots_are_vacant = checks.keeps_rule(
      "an open offer is of a vacant plot",
      rules.offered_plots_are_vacant(before, after),
    )
    proved require offered_plots_are_vacant
  }
}
