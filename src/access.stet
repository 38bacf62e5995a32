// Who may see and do what. An export that's only for secretaries takes `Staff`, and every other
// gets a person's rows from here.
import calls
import server/backend { Staff, User }
import server/private_rows
import ./records { Applicant, Contact, Offer, Plot }
import ./roles { Role }
import ./state { State }

// A stranger is told the same whether or not the row exists.
const unknown = "That can't be found on the waiting list."

pub fn is_secretary(rank: Int) -> Bool {
  claim result == (rank > Role.member.rank())

  rank >= Role.secretary.rank()
}

// Whether this account may change the applicant's ticks and answer their offers.
pub fn speaks_for(account_id: Str, rank: Int, applicant: Applicant) -> Bool {
  claim if result and applicant.account_id is some(owner) { owner == account_id }
  claim if result and applicant.account_id is none { rank > Role.member.rank() }

  if applicant.account_id is some(owner) { owner == account_id } else { is_secretary(rank) }
}

// Whether this account may forgive the applicant's declines, or put them back on the list.
pub fn may_undo(account_id: Str, rank: Int, applicant: Applicant) -> Bool {
  claim if result { rank > Role.member.rank() }
  claim if result and applicant.account_id is some(owner) { owner != account_id }

  is_secretary(rank) and applicant.account_id != account_id
}

fn may_see(account_id: Str, rank: Int, applicant: Applicant) -> Bool {
  is_secretary(rank) or applicant.account_id == account_id
}

pub fn visible_applicant(db: State, user: User, id: Str) -> Applicant {
  if db.applicants.get(id) is some(found) and may_see(user.id, user.role, found) { return found }
  fail calls.not_found(unknown)
}

pub fn applicant_to_speak_for(db: State, user: User, id: Str) -> Applicant {
  applicant = visible_applicant(db, user, id)
  if not speaks_for(user.id, user.role, applicant) {
    fail calls.forbidden("They have an account, so only they can do that.")
  }

  applicant
}

pub fn offer_to_answer(db: State, user: User, id: Str) -> (Offer, Applicant) {
  offer = db.offers.get(id) else fail calls.not_found(unknown)
  applicant = applicant_to_speak_for(db, user, offer.applicant_id)
  (offer, applicant)
}

// The user's entry on the list, if they're waiting.
pub fn own_applicant(db: State, user: User) -> Applicant? {
  db.applicants.all_with_key(it => it.waiting_account, user.id).values().first()
}

// Each of the user's stays on the list, past or present.
pub fn own_applicant_ids(db: State, user: User) -> List<Text> {
  db.applicants.all_with_key(it => it.account, user.id).keys()
}

// The plot that the user gardens, with its id.
pub fn own_plot(db: State, user: User) -> (Text, Plot)? { db.plots.find(it => it.holder, user.id) }

// This is the only way to look inside a saved contact.
pub fn contact(db: State, account_id: Str, rank: Int, applicant_id: Str) -> Contact {
  claim if succeeds {
    rank > Role.member.rank() or db.applicants.row(applicant_id)?.account_id == account_id
  }

  applicant = db.applicants.get(applicant_id) else fail calls.not_found()
  if not may_see(account_id, rank, applicant) { fail calls.not_found() }
  stored = db.contacts.get(applicant_id) else panic("every applicant has a contact")
  copy (stored.read(private_rows.read_as(applicant_id))
    else panic("an applicant owns their contact"))
}

pub fn name_of(db: State, staff: Staff, applicant_id: Str) -> Text {
  contact(db, staff.id, staff.role, applicant_id).name
}
