// Accepting and declining. An id is enough to say what was offered, since the plot can't change
// while its offer is open.
import calls
import server/backend { Tx, User }
import ./access
import ./garden
import ./history
import ./offers
import ./questions
import ./queue
import ./records { Applicant, Decline, Happening, Holder, Offer, Plot }
import ./state { State }

export mutation accept(user: User, edit db: State, edit tx: Tx, id: Text) {
  (offer, applicant) = access.offer_to_answer(db, user, id)
  offers.check_is_live(offer, tx.now)
  plot = db.plots.get(offer.plot_id) else panic("a plot that's on offer can't be deleted")
  if plot.holder is not none { panic("a plot that's on offer is vacant") }
  name = access.contact(db, user.id, user.role, offer.applicant_id).name
  holder = Holder { name, account_id: applicant.account_id }

  db.offers.put(id, Offer { ..offer, status: :accepted })
  db.plots.put(offer.plot_id, Plot { details: plot.details, holder })
  db.applicants.put(offer.applicant_id, Applicant { ..applicant, status: :placed })
  questions.mark_answered(edit db, offer.applicant_id)
  history.record(edit db, edit tx, :accepted, offer.applicant_id, offer.plot.name)
}

// Being forgiven can turn a first decline into a second while the offer is open, so the page says
// whether it promised that they'd keep their place.
export mutation decline(
  user: User,
  edit db: State,
  edit tx: Tx,
  id: Text,
  expects_to_keep_place: Bool = false,
) {
  (offer, applicant) = access.offer_to_answer(db, user, id)
  offers.check_is_live(offer, tx.now)
  if expects_to_keep_place and applicant.standing.has_declined {
    fail calls.invalid(
      "An earlier place has been given back, so this would now be a second decline. Please choose again."
    )
  }

  standing = queue.after_declining(db.line(), applicant.standing, garden.day_of(db, tx.now))
  declines = applicant.declines + [Decline { offer_id: id, standing_before: applicant.standing }]

  db.offers.put(id, Offer { ..offer, status: :declined })
  _ = db.plots.update(offer.plot_id, plot => plot.declined_by.push(offer.applicant_id))
  db.applicants.put(offer.applicant_id, Applicant { ..applicant, standing, declines })
  questions.mark_answered(edit db, offer.applicant_id)
  what: Happening = if standing.has_declined { :declined } else { :sent_to_the_back }
  history.record(edit db, edit tx, what, offer.applicant_id, offer.plot.name)
}
