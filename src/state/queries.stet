// What the exports and the rules ask of the saved rows. A rule that calls a query would share its
// mistakes, so claims tie the queries that the rules use to the rows themselves.
part of state

// ## The list

// Everyone who is waiting, in no particular order.
pub fn State.line(self) -> List<Applicant> {
  // These also help the proofs of `rules.no_two_share_a_place`, of `next_for` and of the
  // positions in applicants.stet.
  claim identical(
    result,
    @applicants.entries().map(row => row.1).filter(other => other.status is :waiting),
  )
  claim every applicant in result {
    applicant.status is :waiting
      and any _, row in @applicants.contents() { identical(row, applicant) }
  }

  claim every id: Text {
    if @applicants.row(id) is some(applicant) and applicant.status is :waiting {
      result.has(applicant)
    }
  }

  @applicants.all().values().filter(applicant => applicant.status is :waiting)
}

pub fn State.is_paused(self, applicant_id: Str) -> Bool {
  claim result == (@pauses.row(applicant_id) is not none)

  @pauses.has(applicant_id)
}

pub fn State.is_waiting(self, account_id: Str) -> Bool {
  @applicants.count_by(it => it.waiting_account, account_id) > 0
}

pub fn State.is_place_shared(self, applicant_id: Str, place: Place) -> Bool {
  claim result == any id, other in @applicants.contents() {
    id != applicant_id and other.status is :waiting and other.standing.place == place
  }

  ids = @applicants
    .all_with_key(it => it.waiting_place, (place.since, place.ticket, place.tiebreak))
    .keys()
  ids.any(id => id != applicant_id)
}

// ## Being taken off

// Leaving and being taken off give the same status, so this goes by the history. Leaving is final,
// even for someone who had been taken off and put back.
pub fn State.is_taken_off(self, applicant_id: Str) -> Bool {
  @applicants.get(applicant_id)?.status == :left
    and @events.count_by(it => it.removed, applicant_id) > 0
    and @events.count_by(it => it.left, applicant_id) == 0
}

// Whether any entry of the same account has accepted a plot since this one was last taken off. The
// history's ids are in the order that its lines were written.
pub fn State.has_accepted_since_taken_off(self, applicant_id: Str) -> Bool {
  claim result
    == (@applicants.row(applicant_id)?.account_id is some(account_id) and any entry_id: Text {
      @applicants.row(entry_id)?.account_id == account_id
        and @has_accepted_since(entry_id, applicant_id)
    })

  account_id = @applicants.get(applicant_id)?.account_id else return false
  entry_ids = @applicants.all_with_key(it => it.account, account_id).keys()
  entry_ids.any(entry_id => @has_accepted_since(entry_id, applicant_id))
}

// The claims on this and the next are only for the proof of the one above.
fn State.has_accepted_since(self, entry_id: Str, taken_off_id: Str) -> Bool {
  claim result == any id: Text {
    @events.row(id) is some(line)
      and line.applicant_id == entry_id
      and line.what is :accepted
      and @follows_each_taking_off(id, taken_off_id)
  }

  line_ids = @events.all_with_key(it => it.accepted, entry_id).keys()
  line_ids.any(id => @follows_each_taking_off(id, taken_off_id))
}

fn State.follows_each_taking_off(self, line_id: Str, applicant_id: Str) -> Bool {
  claim result == every id: Text {
    if @events.row(id) is some(line)
        and line.applicant_id == applicant_id
        and line.what is :removed(_) {
      id < line_id
    }
  }

  @events.all_with_key(it => it.removed, applicant_id).keys().all(id => id < line_id)
}

// ## Plots

pub fn State.is_name_shared(self, plot_id: Str, name: Str) -> Bool {
  claim result == any id, other in @plots.contents() {
    id != plot_id and plot_name_key(other.details.name) == plot_name_key(name)
  }

  @plots.all_with_key(it => it.name, plot_name_key(name)).keys().any(id => id != plot_id)
}

pub fn State.has_plot(self, account_id: Str) -> Bool {
  @plots.count_by(it => it.holder, account_id) > 0
}

// ## Offers

// Only the two that say "live" go by the clock. To the rest, an offer counts for as long as it's
// open, even past its deadline.

pub fn State.is_on_offer(self, plot_id: Str) -> Bool {
  @offers.count_by(it => it.plot, plot_id) > 0
}

pub fn State.has_open_offer(self, applicant_id: Str) -> Bool {
  @offers.count_by(it => it.applicant, applicant_id) > 0
}

// Returns it with its id.
pub fn State.open_offer_to(self, applicant_id: Str) -> (Text, Offer)? {
  @offers.find(it => it.applicant, applicant_id)
}

pub fn State.live_offer_to(self, applicant_id: Str, now: Moment) -> (Text, Offer)? {
  (id, offer) = try @open_offer_to(applicant_id)
  if offer.is_live(now) { (id, offer) } else { none }
}

pub fn State.has_live_offer(self, applicant_id: Str, now: Moment) -> Bool {
  @live_offer_to(applicant_id, now) is not none
}

spec fn could_have(db: State, plot: Plot, applicant: Applicant) -> Bool {
  plot.details.kind.suits(applicant.wishes)
    and not plot.declined_by.has(applicant.id)
    and not plot.missed_by.has(applicant.id)
    and not db.has_open_offer(applicant.id)
    and db.pauses.row(applicant.id) is none
}

pub fn State.next_for(self, plot: Plot) -> Applicant? {
  claim if result is some(next) {
    @line().has(next) and next.status is :waiting and could_have(self, plot, next)
  }

  // Nobody who could have the plot is passed over.
  claim every id: Text {
    if @applicants.row(id) is some(other)
        and other.status is :waiting
        and could_have(self, plot, other) {
      result is some(next) and not queue.is_ahead(other.standing.place, next.standing.place)
    }
  }

  free =
    @line().filter(applicant => not @has_open_offer(applicant.id) and not @is_paused(applicant.id))
  queue.next_for(free, plot.details.kind, plot.declined_by + plot.missed_by)
}

// ## Indexes

// The rules rely on the indexes, so this ties those to the rows.
pub proof fn indexes_match_the_rows(db: State, key: Text) {
  claim db.is_waiting(key) == any id: Text {
    db.applicants.row(id) is some(row) and row.status is :waiting and row.account_id == key
  }

  claim db.is_taken_off(key)
    == (db.applicants.row(key)?.status == :left
      and (any id: Text {
        db.events.row(id) is some(line) and line.applicant_id == key and line.what is :removed(_)
      })
      and not (any id: Text {
        db.events.row(id) is some(line) and line.applicant_id == key and line.what is :left
      }))

  claim db.has_plot(key) == any id: Text { db.plots.row(id)?.holder?.account_id == key }

  claim db.is_on_offer(key) == any id: Text {
    db.offers.row(id) is some(offer) and offer.status is :open and offer.plot_id == key
  }

  claim db.has_open_offer(key) == any id: Text {
    db.offers.row(id) is some(offer) and offer.status is :open and offer.applicant_id == key
  }
}
