// The rules of the waiting list, on plain values. A `line` is everyone who is waiting, in any
// order.
import time
import ../share/kinds { Kind }
import ./records { Applicant, Place, Standing }

pub fn is_ahead(first: Place, second: Place) -> Bool {
  // The other claims call this, so only this one would notice a slip in it.
  claim result
    == (first.since < second.since
      or (first.since == second.since and first.ticket < second.ticket)
      or (first.since == second.since
        and first.ticket == second.ticket
        and first.tiebreak < second.tiebreak))

  order_of(first) < order_of(second)
}

fn order_of(place: Place) -> (time.Date, Int, Str) {
  (place.since, place.ticket, place.tiebreak[..])
}

pub fn in_order(line: [Applicant]) -> List<Applicant> {
  line.sorted_by(applicant => order_of(applicant.standing.place))
}

// Counts from 1.
pub fn position(line: [Applicant], place: Place) -> Int {
  1 + line.count(other => is_ahead(other.standing.place, place))
}

// Only those who would take this kind of plot are in the way of it.
pub fn position_for(line: [Applicant], place: Place, kind: Kind) -> Int {
  claim 1 <= result <= position(line, place)

  // It's the overall position on a list of just those whom the kind suits.
  claim result == position(line.filter(other => kind.suits(other.wishes)), place)

  1 + line.count(other => is_ahead(other.standing.place, place) and kind.suits(other.wishes))
}

// The longest-waiting applicant whom this kind of plot suits, apart from the ids in `left_out`.
pub fn next_for(line: [Applicant], kind: Kind, left_out: [Text]) -> Applicant? {
  claim if result is some(next) {
    line.has(next) and kind.suits(next.wishes) and not left_out.has(next.id)
  }

  // Nobody it suits is passed over, either for someone behind them or to leave it empty.
  claim every other in line {
    if kind.suits(other.wishes) and not left_out.has(other.id) {
      result is some(next) and not is_ahead(other.standing.place, next.standing.place)
    }
  }

  line
    .filter(applicant => kind.suits(applicant.wishes) and not left_out.has(applicant.id))
    .min_by(applicant => order_of(applicant.standing.place))
}

// Being shown as first for a kind of plot means being offered the next one, or sharing a place with
// whoever is. `State.invariants` rules out sharing one.
pub proof fn first_means_next(line: [Applicant], me: Applicant, kind: Kind) {
  require line.has(me) and kind.suits(me.wishes)
  require position_for(line, me.standing.place, kind) == 1
  claim next_for(line, kind, []) is some(next) and next.standing.place == me.standing.place
}

// Whoever gets the next plot of a kind was shown as first for it.
pub proof fn next_means_first(line: [Applicant], kind: Kind) {
  claim if next_for(line, kind, []) is some(next) {
    position_for(line, next.standing.place, kind) == 1
  }
}

// Nobody is shown as level with or ahead of someone who would be offered the plot before them.
pub proof fn behind_a_rival_shows_as_behind(
  line: [Applicant],
  rival: Applicant,
  mine: Place,
  kind: Kind,
) {
  require line.has(rival) and kind.suits(rival.wishes) and is_ahead(rival.standing.place, mine)
  claim position_for(line, rival.standing.place, kind) < position_for(line, mine, kind)
}

// The place for someone who has waited since that day. It follows any others of the same day.
pub fn place_on(line: [Applicant], since: time.Date) -> Place {
  claim result.since == since
  claim every other in line { other.standing.place.ticket < result.ticket }

  last_ticket = line.map(other => other.standing.place.ticket).max() else 0
  Place { since, ticket: last_ticket + 1 }
}

pub fn back_of(line: [Applicant], today: time.Date) -> Place {
  claim result.since >= today
  claim every other in line { is_ahead(other.standing.place, result) }
  claim every other in line { other.standing.place.ticket < result.ticket }

  // A change of time zone can make today earlier than the day that someone joined.
  latest = line.map(other => other.standing.place.since).max() else today
  place_on(line, if latest < today { today } else { latest })
}

pub fn after_declining(line: [Applicant], standing: Standing, today: time.Date) -> Standing {
  claim result.has_declined != standing.has_declined
  claim if standing.has_declined {
    every other in line {
      is_ahead(other.standing.place, result.place)
        and other.standing.place.ticket < result.place.ticket
    }
  } else {
    result.place == standing.place
  }

  if standing.has_declined { return Standing { place: back_of(line, today) } }
  Standing { place: standing.place, has_declined: true }
}

// A place, and an id from the change that gave it. Later ids sort after earlier ones.
pub data Grant { id: Text, place: Place }

// Whether tickets and tiebreaks follow the order in which the places were given.
spec fn is_in_order(held: [Grant]) -> Bool {
  every later in held {
    Place { ticket, tiebreak, .. } = later.place
    ((ticket >= 1 and tiebreak == "") or (ticket >= 0 and tiebreak == later.id))
      and every earlier in held {
        if earlier.id < later.id {
          earlier.place.ticket < ticket or (earlier.place.ticket == ticket and tiebreak == later.id)
        }
      }
  }
}

// The place for someone who is put back. Their old ticket won't do, since that or a lower one may
// have been given out again. `held` has the places that those who are waiting have, or could be
// forgiven back to.
pub fn place_among(held: [Grant], own: Grant) -> Place {
  claim result.since == own.place.since

  // Within their day, they're behind those who got their places earlier, and ahead of the rest.
  claim every other in held {
    if is_in_order(held) and other.place.since == result.since {
      (if other.id < own.id { is_ahead(other.place, result) })
        and (if own.id < other.id { is_ahead(result, other.place) })
    }
  }

  ticket = held.filter(other => other.id < own.id).map(other => other.place.ticket).max() else 0
  Place { since: own.place.since, ticket, tiebreak: own.id }
}
