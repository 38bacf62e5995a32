// Undoing a decline that shouldn't have cost anything.
import calls
import time
import server/backend { Staff, Tx }
import ./access
import ./applicants
import ./history
import ./legible
import ./plots { PlotDetails }
import ./records { Applicant, Decline, Offer, Reason }
import ./state { State }

// A decline, and what forgiving it would do. The applicant's wait would then count from `since`.
pub data Forgivable { offer_id: Text, plot: PlotDetails, was_second: Bool, since: time.Date }

fn offer_of(db: State, decline: Decline) -> Offer {
  db.offers.get(decline.offer_id) else panic("offers are never erased")
}

export query latest(_: Staff, db: State, id: Text) -> Forgivable? {
  applicant = try db.applicants.get(id)
  if applicant.status is not :waiting { return none }
  decline = try applicant.declines.last()
  Forgivable {
    offer_id: decline.offer_id,
    plot: offer_of(db, decline).plot,
    was_second: decline.standing_before.has_declined,
    since: decline.standing_before.place.since,
  }
}

// `offer_id` says which decline the secretary was shown.
export mutation forgive(
  _: Staff,
  edit db: State,
  edit tx: Tx,
  id: Text,
  offer_id: Text,
  reason: Reason,
) {
  legible.check_reason(reason)
  saved = applicants.waiting(db, id)
  if not access.may_undo(tx.user_id, tx.role, saved) {
    fail calls.forbidden("Ask another secretary to forgive your own decline.")
  }

  var declines = copy saved.declines
  decline = declines.pop() else fail calls.invalid("They have no decline left to forgive.")
  if decline.offer_id != offer_id {
    fail calls.invalid("That's no longer their latest unforgiven decline. Cancel, and look again.")
  }

  // A new ticket is higher than any that's waiting, and theirs is no lower than it was.
  standing = decline.standing_before
  if db.is_place_shared(id, standing.place) {
    panic("nobody is given a waiting person's old place")
  }

  offer = offer_of(db, decline)
  db.applicants.put(id, Applicant { ..saved, standing, declines })
  _ = db.plots.update(offer.plot_id, plot => plot.declined_by.retain(other => other != id))
  history.record(edit db, edit tx, :forgiven(reason), id, offer.plot.name)
}
