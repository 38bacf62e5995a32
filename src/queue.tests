import ../share/kinds { Wishes, anything }
import ./helpers/samples { date, only_sun, shady, sunny, waiting }

// Their order is Ann, Bo, Cy, Di. Ann was entered last, from a paper list, and Bo and Cy share a
// day.
fn jumbled_line() -> List<Applicant> {
  [
    waiting("di", "2026-01-05", 3),
    waiting("cy", "2025-06-01", 2),
    waiting("ann", "2020-12-31", 4, only_sun),
    waiting("bo", "2025-06-01", 1),
  ]
}

test "a plot has to match a tick for each of size, sun and beds" {
  expect sunny.suits(Wishes { sizes: [:large], suns: [:full], beds: [:ground] })
  expect not sunny.suits(Wishes { ..anything, sizes: [:small, :medium] })
  expect not sunny.suits(Wishes { ..anything, suns: [:partial, :shade] })
  expect not sunny.suits(Wishes { ..anything, beds: [:raised] })
}

test "a plot goes by the day, and then the ticket, among those it suits" {
  line = jumbled_line()
  expect next_for(line, sunny, [])?.id == "ann"
  expect next_for(line, shady, [])?.id == "bo"
  expect next_for(line, shady, ["bo"])?.id == "cy"
  expect next_for(line, shady, ["bo", "cy", "di"]) is none
  expect next_for([], shady, []) is none
}

test "a position for a kind counts only those ahead who would take it" {
  line = jumbled_line()
  di = line[0].standing.place
  expect (position(line, di), position_for(line, di, sunny), position_for(line, di, shady))
    == (4, 4, 3)
}

test "the back is behind everyone, whatever today is" {
  line = jumbled_line()
  today = date(each("2019-01-01", "2026-01-05", "9999-12-31"))
  expect position(line, back_of(line, today)) == 5
  expect back_of([], today).since == today
}

test "a first decline keeps the place, and a second starts the wait again" {
  (line, today) = (jumbled_line(), date("2027-03-01"))
  once = after_declining(line, line[2].standing, today)
  expect once.has_declined and position(line, once.place) == 1
  expect after_declining(line, once, today) == Standing { place: Place { since: today, ticket: 5 } }
}

type Steps = List<u8> where it.size <= 60

// Each step enters a newcomer, or else takes someone off or puts them back. All share one day.
test "however people are taken off and put back, they stay in the order that they were entered" (
  steps: Steps,
) {
  var line = List<Applicant>(), off = List<Applicant>()
  for i, step in steps {
    pick = Int(step) / 3
    if step % 3 == 1 and not line.is_empty() {
      off.push(line.remove(pick % line.size))
    } else if step % 3 == 2 and not off.is_empty() {
      var back = off.remove(pick % off.size)
      held = line.map(it => Grant { id: it.id, place: it.standing.place })
      back.standing.place = place_among(held, Grant { id: back.id, place: back.standing.place })
      line.push(back)
    } else {
      ticket = back_of(line, date("2027-03-01")).ticket
      line.push(waiting(i.zero_pad(6), "2027-03-01", ticket))
    }

    for at, applicant in line.sorted_by(it => it.id[..]) {
      expect position(line, applicant.standing.place) == at + 1
    }

    expect in_order(line) == line.sorted_by(it => it.id[..])
  }
}
