// The rules that every change has to keep. rules.stet has the test behind each, and state.tests
// breaks each on purpose, under the same headings and in the same order.
part of state

pub State is saved_state.Stored {
  keeps_members = true
  keeps_jobs = true
  staff_role = Role.secretary.rank()  // The lowest rank for an export that takes `Staff`.

  // These are checked after every change, and proved for every mutation and job, including any
  // that's added later.
  fn rules(before: State, after: State, edit tx: saved_state.Tx) {
    // A new table won't compile until it's listed here. Give it a rule, or write `name: _`.
    State {
      settings: _,
      names: _,
      plots: _,
      applicants: _,
      contacts: _,
      offers: _,
      events: _,
      pauses: _,
      roll_calls: _,
      unanswered: _,
      reprieves: _,
      undelivered: _,
    } = after

    // ## Offers

    fair_turns = tx.keeps_rule(
      "a secretary offers a vacant plot to whoever is next for it",
      rules.offers_go_to_the_next(before, after, tx),
    )
    proved require fair_turns

    proper_endings = tx.keeps_rule(
      "an offer ends once, in time, and at the right person's word",
      rules.offers_end_properly(before, after, tx),
    )
    proved require proper_endings

    true_deadlines = tx.keeps_rule(
      "a reply date is 1 to 90 days ahead, and its end is the deadline",
      rules.deadlines_end_the_reply_date(before, after, tx),
    )
    proved require true_deadlines

    lasting_deadlines = tx.keeps_rule(
      "in a new time zone, each open offer still ends with its reply date",
      rules.deadlines_survive_the_settings(before, after),
    )
    proved require lasting_deadlines

    // ## Declining

    places_kept = tx.keeps_rule(
      "nothing but declining an offer, or being forgiven, changes a place",
      rules.only_declining_costs(before, after),
    )
    proved require places_kept

    declines_counted = tx.keeps_rule(
      "a first decline is noted, and a second means the back",
      rules.declines_are_counted(before, after),
    )
    proved require declines_counted

    declines_remembered = tx.keeps_rule(
      "each decline is kept with the standing that came before it",
      rules.declines_are_remembered(before, after),
    )
    proved require declines_remembered

    // ## Forgiving

    undone = tx.keeps_rule(
      "a secretary forgives another's latest decline, which gives back what they had before it",
      rules.forgiving_undoes_the_latest(before, after, tx),
    )
    proved require undone

    harmless = tx.keeps_rule(
      "forgiving changes no other entry, no offer and no plot's gardener",
      rules.forgiving_harms_nobody(before, after),
    )
    proved require harmless

    forgiving_noted = tx.keeps_rule(
      "a forgiven decline comes off its plot, and goes in the history",
      rules.forgiving_is_noted(before, after),
    )
    proved require forgiving_noted

    // ## Putting back

    rightly_put_back = tx.keeps_rule(
      "a secretary puts back someone else who was taken off, and the history says so",
      rules.only_the_taken_off_are_put_back(before, after, tx),
    )
    proved require rightly_put_back

    one_turn = tx.keeps_rule(
      "no entry is put back if its account has accepted a plot since it was taken off",
      rules.a_plot_uses_up_earlier_places(before, after),
    )
    proved require one_turn

    restored = tx.keeps_rule(
      "whoever is put back has the day, the ticks and the declines that they had",
      rules.putting_back_restores_the_entry(before, after),
    )
    proved require restored

    quietly_put_back = tx.keeps_rule(
      "putting back changes no other entry, no offer and no plot, and gets nobody paused",
      rules.putting_back_harms_nobody(before, after, tx),
    )
    proved require quietly_put_back

    // ## Plots

    plot_given = tx.keeps_rule(
      "whoever accepts gets the plot and leaves the list",
      rules.accepting_gives_the_plot(before, after),
    )
    proved require plot_given

    no_favors = tx.keeps_rule(
      "a plot only gets a new gardener by an accepted offer",
      rules.plots_go_by_offer(before, after, tx),
    )
    proved require no_favors

    plots_fixed = tx.keeps_rule(
      "a plot doesn't change while it's on offer",
      rules.offered_plots_are_fixed(before, after),
    )
    proved require plots_fixed

    plots_guarded = tx.keeps_rule(
      "only a secretary records plots",
      rules.only_secretaries_record_plots(before, after, tx),
    )
    proved require plots_guarded

    own_names = tx.keeps_rule(
      "a plot that's added or edited has a name of its own",
      rules.edited_plots_have_no_twin(before, after),
    )
    proved require own_names

    true_last_holder = tx.keeps_rule(
      "a plot's last gardener is whoever gave it up",
      rules.last_holder_gave_it_up(before, after),
    )
    proved require true_last_holder

    true_notes = tx.keeps_rule(
      "a plot notes just those who have declined or missed it",
      rules.notes_follow_offers(before, after, tx),
    )
    proved require true_notes

    full_notes = tx.keeps_rule(
      "each decline and miss is noted on its plot",
      rules.declines_and_misses_are_noted(before, after),
    )
    proved require full_notes

    // ## Entries

    no_jumping = tx.keeps_rule(
      "members join as themselves, at the back",
      rules.newcomers_go_last(before, after, tx),
    )
    proved require no_jumping

    no_second_plot = tx.keeps_rule(
      "nobody who has a plot gets on the list",
      rules.gardeners_dont_join(before, after),
    )
    proved require no_second_plot

    entries_guarded = tx.keeps_rule(
      "an entry and its ticks are its owner's",
      rules.entries_are_their_owners(before, after, tx),
    )
    proved require entries_guarded

    true_status = tx.keeps_rule(
      "a stay begins as waiting, and only ends as placed by accepting",
      rules.only_accepting_places(before, after),
    )
    proved require true_status

    contacts_guarded = tx.keeps_rule(
      "contact details are changed only by their owner, while they wait",
      rules.contacts_are_their_owners(before, after, tx),
    )
    proved require contacts_guarded

    // ## Pauses

    own_pauses = tx.keeps_rule(
      "someone is only paused at their own word, or when their time to answer has run out",
      rules.pauses_begin_properly(before, after, tx),
    )
    proved require own_pauses

    own_returns = tx.keeps_rule(
      "a pause only ends at its owner's word, on its day or with their stay",
      rules.pauses_end_properly(before, after, tx),
    )
    proved require own_returns

    true_returns = tx.keeps_rule(
      "a pause is due to end as its day begins in the garden",
      rules.pauses_follow_the_calendar(before, after),
    )
    proved require true_returns

    free_pauses = tx.keeps_rule(
      "pausing, coming back and roll calls change no entry",
      rules.pauses_cost_nothing(before, after),
    )
    proved require free_pauses

    quiet_returns = tx.keeps_rule(
      "coming back changes no offer",
      rules.coming_back_disturbs_nobody(before, after),
    )
    proved require quiet_returns

    // ## Roll calls

    proper_roll_calls = tx.keeps_rule(
      "a secretary starts or cancels a roll call, which closes at the end of a day 14 to 90 ahead",
      rules.roll_calls_run_properly(before, after, tx),
    )
    proved require proper_roll_calls

    same_zone = tx.keeps_rule(
      "the time zone doesn't change during a roll call",
      rules.zone_is_fixed_during_a_roll_call(before, after),
    )
    proved require same_zone

    fairly_asked = tx.keeps_rule(
      "a roll call only asks those who are waiting and not paused when it starts",
      rules.only_the_active_are_asked(before, after),
    )
    proved require fairly_asked

    answers_counted = tx.keeps_rule(
      "confirming, pausing, resuming, leaving, accepting or declining answers a roll call",
      rules.answers_are_counted(before, after),
    )
    proved require answers_counted

    answers_heard = tx.keeps_rule(
      "nobody who answers is left paused for not answering",
      rules.answering_ends_the_silence(before, after),
    )
    proved require answers_heard

    own_answers = tx.keeps_rule(
      "nothing else answers a roll call, and nobody else does",
      rules.answers_are_their_own(before, after, tx),
    )
    proved require own_answers

    silence_paused = tx.keeps_rule(
      "whoever hasn't answered is paused at the close, or when their offer ends",
      rules.the_silent_are_paused(before, after, tx),
    )
    proved require silence_paused

    // ## The history

    history_fixed = tx.keeps_rule(
      "the history is never rewritten",
      rules.history_is_never_rewritten(before, after),
    )
    proved require history_fixed

    history_kept = tx.keeps_rule(
      "a change to an entry, a plot or an offer adds to the history",
      rules.changes_are_recorded(before, after),
    )
    proved require history_kept

    pauses_noted = tx.keeps_rule(
      "pausing, coming back, and a roll call's start and end add to the history",
      rules.pauses_are_recorded(before, after),
    )
    proved require pauses_noted

    gardeners_named = tx.keeps_rule(
      "the history names the gardener that a plot is added with",
      rules.first_gardeners_are_named(before, after),
    )
    proved require gardeners_named

    // ## Settings, names and reasons

    settings_guarded = tx.keeps_rule(
      "only a secretary changes the settings",
      rules.only_secretaries_change_settings(before, after, tx),
    )
    proved require settings_guarded

    names_guarded = tx.keeps_rule(
      "only a secretary sets someone else's name",
      rules.only_secretaries_name_others(before, after, tx),
    )
    proved require names_guarded

    readable = tx.keeps_rule(
      "a new name or reason has something to read",
      rules.new_names_and_reasons_are_legible(before, after, tx),
    )
    proved require readable

    // ## The daily limit

    // No mutation tests this one, so it's the refusal itself, and isn't proved.
    tx.guard_rule(
      "a member adds only so much to the history in a day",
      access.is_secretary(tx.role) or rules.is_within_daily_allowance(before, after),
      message: "That's too many changes for one day. Try again tomorrow.",
    )
  }

  // ## Invariants

  // These are also tested on all the rows when a new release starts.
  fn invariants(before: State, after: State, edit checks: saved_state.Checks) {
    one_offer = checks.keeps_rule(
      "a plot has only one open offer, and so does a person",
      rules.one_offer_each(before, after),
    )
    proved require one_offer

    one_entry = checks.keeps_rule(
      "an account is on the list only once",
      rules.accounts_wait_once(before, after),
    )
    proved require one_entry

    own_places = checks.keeps_rule(
      "no two people who are waiting share a place",
      rules.places_are_distinct(before, after),
    )
    proved require own_places

    own_ids =
      checks.keeps_rule("an entry is saved under its own id", rules.ids_match_keys(before, after))
    proved require own_ids

    has_contact = checks.keeps_rule(
      "each entry has contact details of its own",
      rules.entries_have_contacts(before, after),
    )
    proved require has_contact

    still_waiting = checks.keeps_rule(
      "an open offer is to someone who is waiting",
      rules.offered_people_are_waiting(before, after),
    )
    proved require still_waiting

    not_paused = checks.keeps_rule(
      "nobody who is paused has an open offer",
      rules.paused_people_have_no_offer(before, after),
    )
    proved require not_paused

    one_roll_call = checks.keeps_rule(
      "only one roll call is open",
      rules.only_one_roll_call_is_open(before, after),
    )
    proved require one_roll_call

    still_vacant = checks.keeps_rule(
      "an open offer is of a vacant plot",
      rules.offered_plots_are_vacant(before, after),
    )
    proved require still_vacant
  }
}
