import ./helpers/samples { waiting }
import ./records { Event, Happening }

// The entry "1" has these lines, whose ids count from "2".
fn with_history(lines: [Happening]) -> State {
  var db = State {}
  for i, what in lines {
    event = Event { at: Moment.epoch(), by_id: "", what, applicant_id: "1", plot_name: "" }
    db.events.insert("{i + 2}", event)
  }

  db
}

test "declines that an older release didn't keep still say when a place was given" {
  db = with_history([:declined, :sent_to_the_back, :declined])
  grants = grants_of(db, waiting("1", "2027-03-01", 2))
  expect grants.current.id == "3" and grants.before_declines.is_empty()
}

test "the declines that are kept go with the latest in the history that aren't forgiven" {
  db = with_history([
    :declined,
    :sent_to_the_back,
    :declined,
    :sent_to_the_back,
    :forgiven("Our mistake"),
    :sent_to_the_back,
  ])

  var applicant = waiting("1", "2027-03-01", 2)
  applicant.declines = List.filled(3, Decline { offer_id: "", standing_before: applicant.standing })
  grants = grants_of(db, applicant)
  expect grants.before_declines.map(it => copy it.id) == ["1", "3", "3"]
    and grants.current.id == "7"
}
