// Proves that what a member reads doesn't depend on anyone else's name, phone or note. Nothing
// calls this code. Add a function for each new query about the list that a member can call.
import server/backend { User }
import server/private_rows { Private }
import ./applicants
import ./history
import ./holdings
import ./records { Contact }
import ./roles { Role }
import ./state { State }

// Other details for an applicant.
pub data Swap { applicant_id: Text, contact: Private<Contact> }

// This doesn't ask access.stet, or a slip there would change the rule along with the code.
fn is_hidden_from(db: State, user: User, swap: Swap) -> Bool {
  user.role <= Role.member.rank() and db.applicants.get(swap.applicant_id)?.account_id != user.id
}

type Outcome<T, E> = replied(T) | refused(E)

fn outcome<T: Owned, E: Owned>(ask: fn() -> T fails E) -> Outcome<T, E> {
  :replied(ask() catch refusal { return :refused(refusal) })
}

inline fn is_unaffected<T: Owned, E: Owned>(
  edit db: State,
  user: User,
  swap: Swap,
  ask: fn(State) -> T fails E,
) -> ProofOnly<Bool> {
  if not is_hidden_from(db, user, swap) { return proof_only(true) }
  before = outcome(() => ask(db))
  db.contacts.put(swap.applicant_id, swap.contact)
  after = outcome(() => ask(db))
  proof_only(identical(before, after))
}

pub fn own_entry_hides_others(edit db: State, user: User, swap: Swap) -> ProofOnly<Bool>
    fails nothing {
  claim result

  is_unaffected(edit db, user, swap, it => applicants.mine(user, it))
}

pub fn any_entry_hides_others(edit db: State, user: User, swap: Swap, id: Text) -> ProofOnly<Bool>
    fails nothing {
  claim result

  is_unaffected(edit db, user, swap, it => applicants.one(user, it, id))
}

pub fn prospects_hide_others(edit db: State, user: User, swap: Swap) -> ProofOnly<Bool>
    fails nothing {
  claim result

  is_unaffected(edit db, user, swap, it => applicants.newcomer_prospects(user, it))
}

pub fn own_history_hides_others(edit db: State, user: User, swap: Swap) -> ProofOnly<Bool>
    fails nothing {
  claim result

  is_unaffected(edit db, user, swap, it => history.mine(user, it))
}

pub fn any_history_hides_others(edit db: State, user: User, swap: Swap, id: Text) -> ProofOnly<Bool>
    fails nothing {
  claim result

  is_unaffected(edit db, user, swap, it => history.of_applicant(user, it, id))
}

pub fn holding_hides_others(edit db: State, user: User, swap: Swap) -> ProofOnly<Bool>
    fails nothing {
  claim result

  is_unaffected(edit db, user, swap, it => holdings.mine(user, it))
}
