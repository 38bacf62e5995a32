// Joining the list, seeing where you stand, changing your ticks and leaving.
import calls { Edit }
import time
import server/backend { Tx, User }
import server/private_rows { Private }
import ../share/kinds { Kind, Wishes, every_kind }
import ./access
import ./garden
import ./history
import ./legible
import ./plots { PlotDetails }
import ./questions { Question }
import ./queue
import ./records {
  Applicant, ApplicantStatus, Contact, Note, Pause, PersonName, Phone, Place, Standing,
}
import ./state { State }

// What an applicant fills in.
pub data Application { name: PersonName, phone: Phone = "", note: Note = "", wishes: Wishes }

// Where someone stands for one kind of plot, or would if they ticked it and weren't paused. The
// garden has `plot_count` plots of that kind.
pub data Prospect { kind: Kind, position: Int, plot_count: Int }

pub data OpenOffer { id: Text, plot: PlotDetails, reply_by: time.Date }

pub data Entry {
  id: Text,
  account_id: Text?,
  application: Application,
  status: ApplicantStatus,
  since: time.Date,
  has_declined: Bool,
  position: Int,
  waiting_count: Int,
  paused_ahead: Int,
  prospects: List<Prospect>,
  offer: OpenOffer?,
  pause: Pause?,
  question: Question?,
}

// Whether an entry's figures are those that you'd get by counting the saved rows.
spec fn has_real_positions(db: State, entry: Entry, place: Place) -> Bool {
  waiting = db.applicants.entries().map(row => row.1).filter(other => other.status is :waiting)
  paused = waiting.filter(other => db.is_paused(other.id))
  active = waiting.filter(other => not db.is_paused(other.id))
  entry.waiting_count == waiting.size
    and entry.position == 1 + waiting.count(other => queue.is_ahead(other.standing.place, place))
    and entry.paused_ahead == paused.count(other => queue.is_ahead(other.standing.place, place))
    and every prospect in entry.prospects {
      prospect.position
        == 1 + active.count(
          other => queue.is_ahead(other.standing.place, place) and prospect.kind.suits(other.wishes)
        )
    }
}

fn prospects_at(db: State, line: [Applicant], place: Place) -> List<Prospect> {
  // This is only for the proof of the claim on `entry_of`.
  claim every prospect in result {
    prospect.position
      == 1 + line
        .filter(other => not db.is_paused(other.id))
        .count(
          other => queue.is_ahead(other.standing.place, place) and prospect.kind.suits(other.wishes)
        )
  }

  plots = db.plots.all().values()
  active = line.filter(other => not db.is_paused(other.id))
  every_kind().map(kind => Prospect {
    kind,
    position: queue.position_for(active, place, kind),
    plot_count: plots.count(plot => plot.details.kind == kind),
  })
}

fn application_of(db: State, user: User, applicant: Applicant) -> Application {
  Contact { name, phone, note } = access.contact(db, user.id, user.role, applicant.id)
  Application { name, phone, note, wishes: applicant.wishes }
}

fn shown_offer(db: State, applicant: Applicant) -> OpenOffer? {
  (id, offer) = try db.open_offer_to(applicant.id)
  OpenOffer { id, plot: offer.plot, reply_by: offer.reply_by }
}

fn entry_of(db: State, user: User, applicant: Applicant) -> Entry {
  // This is only for the proofs of the claims on `mine` and `one`.
  claim if succeeds { has_real_positions(db, result, applicant.standing.place) }

  (line, place) = (db.line(), applicant.standing.place)
  paused = line.filter(other => db.is_paused(other.id))
  Entry {
    id: applicant.id,
    account_id: applicant.account_id,
    application: application_of(db, user, applicant),
    status: applicant.status,
    since: place.since,
    has_declined: applicant.standing.has_declined,
    position: queue.position(line, place),
    waiting_count: line.size,
    paused_ahead: paused.count(other => queue.is_ahead(other.standing.place, place)),
    prospects: prospects_at(db, line, place),
    offer: shown_offer(db, applicant),
    pause: db.pauses.get(applicant.id),
    question: questions.question_for(db, applicant.id),
  }
}

export query mine(user: User, db: State) -> Entry? {
  claim if succeeds and result is some(entry) {
    any _, own in db.applicants.contents() {
      own.account_id == user.id
        and own.status is :waiting
        and has_real_positions(db, entry, own.standing.place)
    }
  }

  entry_of(db, user, try access.own_applicant(db, user))
}

export query one(user: User, db: State, id: Text) -> Entry {
  claim if succeeds {
    db.applicants.row(id) is some(applicant)
      and has_real_positions(db, result, applicant.standing.place)
  }

  entry_of(db, user, access.visible_applicant(db, user, id))
}

export query newcomer_prospects(_: User, db: State) -> List<Prospect> {
  line = db.line()

  // The back is behind everyone on any day, so this needn't follow the clock.
  prospects_at(db, line, queue.back_of(line, time.date(Moment.epoch())))
}

export mutation join(user: User, edit db: State, edit tx: Tx, application: Application) {
  if db.is_waiting(user.id) { fail calls.invalid("You're already on the list.") }
  if db.has_plot(user.id) { fail calls.invalid("You already have a plot.") }
  place = queue.back_of(db.line(), garden.day_of(db, tx.now))
  id = enroll(edit db, edit tx, application, user.id, place)
  history.record(edit db, edit tx, :joined(application.wishes), id)
}

// Adds an applicant, and returns their id.
pub fn enroll(
  edit db: State,
  edit tx: Tx,
  application: Application,
  account_id: Text?,
  place: Place,
) -> Text {
  legible.check_name(application.name)
  id = tx.new_id()
  standing = Standing { place }
  db.applicants.insert(id, Applicant { id, account_id, wishes: application.wishes, standing })
  db.contacts.put(id, private_contact(id, application))
  id
}

fn private_contact(applicant_id: Str, application: Application) -> Private<Contact> {
  Application { name, phone, note, .. } = application
  Private(applicant_id, Contact { name, phone, note })
}

export mutation change(
  user: User,
  edit db: State,
  edit tx: Tx,
  id: Text,
  edited: Edit<Application>,
) -> Application {
  saved = access.applicant_to_speak_for(db, user, id)
  check_is_waiting(saved)
  was = application_of(db, user, saved)
  application = edited.over(was)
  legible.check_name(application.name)
  is_renamed = application.name != was.name
  has_new_details = application.phone != was.phone or application.note != was.note

  db.applicants.put(id, Applicant { ..saved, wishes: application.wishes })
  if is_renamed or has_new_details { db.contacts.put(id, private_contact(id, application)) }
  if is_renamed { history.record(edit db, edit tx, :renamed(was.name), id) }
  if has_new_details { history.record(edit db, edit tx, :changed_phone_or_note, id) }
  if application.wishes != saved.wishes {
    history.record(edit db, edit tx, :changed_ticks(application.wishes), id)
  }

  application
}

export mutation leave(user: User, edit db: State, edit tx: Tx, id: Text) {
  saved = access.applicant_to_speak_for(db, user, id)
  check_is_waiting(saved)
  if db.has_open_offer(id) {
    fail calls.invalid("You've been offered a plot. Answer that first.")
  }

  db.applicants.put(id, Applicant { ..saved, status: :left })
  db.pauses.remove(id)
  questions.mark_answered(edit db, id)
  history.record(edit db, edit tx, :left, id)
}

pub fn check_is_waiting(applicant: Applicant) {
  if applicant.status is not :waiting { fail calls.invalid("That entry is no longer on the list.") }
}

// This is for secretaries' exports, since it doesn't ask whose entry it is.
pub fn waiting(db: State, id: Str) -> Applicant {
  applicant = db.applicants.get(id) else fail calls.not_found("There's no such applicant.")
  check_is_waiting(applicant)
  applicant
}
