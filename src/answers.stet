// An applicant's side of a roll call.
import calls
import server/backend { Tx, User }
import ./access
import ./applicants
import ./history
import ./pauses
import ./questions
import ./state { State }

export mutation confirm(user: User, edit db: State, edit tx: Tx, id: Text) {
  applicants.check_is_waiting(access.applicant_to_speak_for(db, user, id))
  if not questions.has_time_to_answer(db, id, tx.now) {
    fail calls.invalid("That roll call is over, or has already been answered.")
  }

  questions.mark_answered(edit db, id)
  history.record(edit db, edit tx, :confirmed, id)

  // An earlier roll call can have paused them since this one asked.
  if db.pauses.get(id) == :for_not_answering { pauses.end_at_own_word(edit db, edit tx, id) }
}
