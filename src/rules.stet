// The tests behind `State.rules` and `State.invariants`, which give each its name. Each compares
// the State before a change with the State after it.
import server/saved_state { Tx }
import ./access
import ./queue
import ./state { State }

// ## Applicants

pub fn accounts_wait_once(before: State, after: State) -> Bool {
  after.applicants.all_new_values(
    before.applicants,
    applicant => if applicant.status is :waiting { applicant.account_id } else { none },
    account_id => {
      id = account_id else return true
      after.applicants.count_by(it => it.waiting_account, id) <= 1
    },
  )
}

pub fn newcomers_go_last(before: State, after: State, tx: Tx) -> Bool {
  after.applicants.all_changes(before.applicants, (_, was, now) => {
    if was is not none or access.is_secretary(tx.role) { return true }
    newcomer = now else return true
    newcomer.account_id == tx.user_id
      and before.line().all(other => queue.is_ahead(other.standing.place, newcomer.standing.place))
  })
}

pub fn entries_are_their_owners(before: State, after: State, tx: Tx) -> Bool {
  after.applicants.all_changes(before.applicants, (_, old_row, new_row) => {
    was = old_row else return true
    now = new_row else return false
    is_theirs = access.speaks_for(tx.user_id, tx.role, was)
    (is_theirs or (access.is_secretary(tx.role) and now.wishes == was.wishes))
      and (was.account_id is none or now.account_id == was.account_id)
  })
}
