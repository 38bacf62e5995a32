// The whole garden's history, with names, for the secretary.
import fields
import text_search
import extra/data_table { Query, ServerPage }
import server/backend { Staff }
import ./access
import ./account
import ./garden
import ./history
import ./records { Event }
import ./state { State }

pub data Minute {
  key id: Text,
  at: Moment,
  applicant_id: Text?,
  applicant: Text,
  text: Text,
  done_by: Text,
}

pub Minute is fields.Fields

// Gives the newest first. Skips and a roll call's questions would swamp the rest, so they're only
// in each applicant's history.
export query list(staff: Staff, db: State, query: Query) -> ServerPage<Minute> {
  words = query.search_words()
  var found = List<Minute>()
  for row in db.events.all().reversed() {
    event = row.value()
    if event.what is :skipped(_) | :asked(_) | :reminded_to_answer(_) { continue }
    minute = minute_of(db, staff, row.key(), event)
    searched: Text = "{minute.applicant} {minute.text} {minute.done_by}"
    if words.all(word => text_search.contains(searched, word)) { found.push(minute) }
  }

  query.page_of(found)
}

fn minute_of(db: State, staff: Staff, id: Str, event: Event) -> Minute {
  var text = history.describe(event)
  if event.what is :renamed(was) { text.add(" It was {was}.") }
  if event.what is :plot_added_in_use(_, gardener) {
    text.add(" Its gardener was entered as {gardener}.")
  }

  Minute {
    id,
    at: event.at,
    applicant_id: event.applicant_id,
    applicant: event.applicant_id.map(it => access.name_of(db, staff, it)) else "",
    text,
    done_by: account.name_of(db, event.by_id),
  }
}
