// Finding the place that someone had, to put them back in it. Within a day, that goes by when each
// place was given, which only the history says (see `queue.place_among`).
import ./queue { Grant }
import ./records { Applicant, Decline, Standing }
import ./state { State }

// An entry's places. `before_declines` has one for each of its `declines`, in the same order.
data Grants { current: Grant, before_declines: List<Grant> }

// The entry as it is when it's put back. The places before its declines need new tickets too, and
// everyone else's count, since forgiving gives those back.
pub fn restored(db: State, applicant: Applicant) -> Applicant {
  var held = List<Grant>()
  for other in db.line() {
    Grants { current, before_declines } = take grants_of(db, other)
    held.append(before_declines)
    held.push(current)
  }

  own = grants_of(db, applicant)
  declines = List.filled_by(applicant.declines.size, i => {
    (decline, grant) = (applicant.declines[i], own.before_declines[i])
    Decline { ..decline, standing_before: reticketed(decline.standing_before, grant.id, held) }
  })

  standing = reticketed(applicant.standing, own.current.id, held)
  Applicant { ..applicant, status: :waiting, standing, declines }
}

fn reticketed(standing: Standing, grant_id: Str, held: [Grant]) -> Standing {
  own = Grant { id: grant_id, place: standing.place }
  Standing { ..standing, place: queue.place_among(held, own) }
}

// This replays the entry's history as `declines` was built: each decline sets aside the standing
// before it, and forgiving takes back the latest. Ids sort by when they were made, so the entry's
// own id dates its first place, and the id of the line that sent it to the back dates a later one.
fn grants_of(db: State, applicant: Applicant) -> Grants {
  var current_id = copy applicant.id, set_aside = List<Text>()
  for row in db.events.all_with_key(it => it.applicant, applicant.id) {
    match row.value().what {
      :declined => set_aside.push(current_id)
      :sent_to_the_back => {
        set_aside.push(current_id)
        current_id = row.key()
      }
      :forgiven(_) => current_id = set_aside.pop() else panic("only a decline is forgiven")
      else => {}
    }
  }

  // Older releases didn't keep their declines. Those come before any that are kept, and can't have
  // been forgiven, so the kept ones are the last that were set aside.
  kept_ids = set_aside.last_items(applicant.declines.size)
  Grants {
    current: Grant { id: current_id, place: applicant.standing.place },
    before_declines: List.filled_by(applicant.declines.size, i => Grant {
      id: kept_ids[i],
      place: applicant.declines[i].standing_before.place,
    }),
  }
}
