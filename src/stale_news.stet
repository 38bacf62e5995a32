// Which letters are no longer worth sending. Those that were held up go out in any order, so an
// applicant is only sent their latest news on each topic.
import ./letters { Topic }
import ./questions
import ./records { Applicant, Happening }
import ./state { State }

// Whether the applicant's letter about that line of the history is out of date.
pub fn is_stale(db: State, applicant: Applicant, event_id: Str, topic: Topic, now: Moment) -> Bool {
  if topic is :roll_call and questions.status_of(db, applicant.id, now) is not :in_time(_) {
    return true
  }

  account_id = applicant.account_id else panic("an entry that's mailed keeps its account")
  db.applicants.all_with_key(it => it.account, account_id).keys().any(entry_id => {
    is_same_entry = entry_id == applicant.id
    later_lines = db.events.all_with_key(it => it.applicant, entry_id).after(event_id).values()
    later_lines.any(later => {
      (is_same_entry and settles(later.what, topic)) or replaces(later.what, topic, is_same_entry)
    })
  })
}

// The applicant gets no letter about these, but they leave nothing to say on the topic.
table settles(later: Happening, topic: Topic) -> Bool {
  :accepted or :left             | _      => true
  :declined or :sent_to_the_back | :offer => true
  :paused(_) or :resumed         | :pause => true
  _                              | _      => false
}

fn replaces(later: Happening, topic: Topic, is_same_entry: Bool) -> Bool {
  notice = letters.to_applicant(later) else return false
  match notice.replaces {
    :no_letter => false
    :its_topic => is_same_entry and notice.topic == topic
    :its_topic_on_any_entry => notice.topic == topic
    :every_letter => is_same_entry
  }
}
