// The tests behind `State.rules` and `State.invariants`, which give each its name. Each compares
// the State before a change with the State after it.
import server/saved_state { Tx }
import ./access
import ./queue
import ./state { State }

// ## Applicants

pub fn accounts_wait_once(before: State, after: State) -> Bool {
  after.applicants.all_new_values(
    before.applicants,
    applicant => if applicant.status is :waiting { applicant.account_id } else { none },
    account_id => {
      id = account_id else return true
      after.applicants.count_by(it => it.waiting_account, id) <= 1
    },
  )
}

pub fn newcomers_go_last(before: State, after: State, tx: Tx) -> Bool {
  after.applicants.all_changes(before.applicants, (_, was, now) => {
    if was is not none or access.is_secretary(tx.role) { return true }
    newcomer = now else return true
    newcomer.account_id == tx.user_id
      and before.line().all(other => queue.is_ahead(other.standing.place, newcomer.standing.place))
  })
}

pub fn entries_are_their_owners(before: State, after: State, tx: Tx) -> Bool {
  after.applicants.all_changes(before.applicants, (_, old_row, new_row) => {
    was = old_row else return true
    now = new_row else return false
    is_theirs = access.speaks_for(tx.user_id, tx.role, was)
    (is_theirs or (access.is_secretary(tx.role) and now.wishes == was.wishes))
      and (was.account_id is none or now.account_id == was.account_id)
  })
}

// ## Offers

pub fn one_offer_each(before: State, after: State) -> Bool {
  after.offers.all_new_values(
    before.offers,
    offer => (offer.status, offer.plot_id, offer.applicant_id),
    ((status, plot_id, applicant_id)) => {
      if status is not :open { return true }
      after.offers.count_by(it => it.plot, plot_id) <= 1
        and after.offers.count_by(it => it.applicant, applicant_id) <= 1
    },
  )
}

pub fn offers_go_to_the_next(before: State, after: State, tx: Tx) -> Bool {
  after.offers.all_changes(before.offers, (_, old_row, new_row) => {
    (none, some(offer)) = (old_row, new_row) else return true
    plot = before.plots.get(offer.plot_id) else return false
    access.is_secretary(tx.role)
      and offer.status is :open
      and plot.holder is none
      and offer.plot == plot.details
      and before.next_for(plot)?.id == offer.applicant_id
  })
}

// ## Plots

pub fn offered_plots_are_fixed(before: State, after: State) -> Bool {
  after.plots.all_changes(before.plots, (id, was, now) => {
    not before.is_on_offer(id) or now?.details == was?.details
  })
}
