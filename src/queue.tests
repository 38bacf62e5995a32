import ../share/kinds { Wishes, anything }
import ./plots { shady, sunny }

pub const only_sun = Wishes { ..anything, suns: [:full] }

pub fn date(text: Str) -> time.Date { time.Date.parse(text) else panic("that isn't a date") }

pub fn waiting(id: Str, since: Str, ticket: Int, wishes: Wishes = anything) -> Applicant {
  Applicant {
    id,
    account_id: Text(id),
    wishes,
    standing: Standing { place: Place { since: date(since), ticket } },
  }
}

// Their order is Ann, Bo, Cy, Di. Ann was entered last, from a paper list, and Bo and Cy share a
// day.
fn jumbled_line() -> List<Applicant> {
  [
    waiting("di", "2026-01-05", 3),
    waiting("cy", "2025-06-01", 2),
    waiting("ann", "2020-12-31", 4, only_sun),
    waiting("bo", "2025-06-01", 1),
  ]
}

test "a plot has to match a tick for each of size, sun and beds" {
  expect sunny.suits(Wishes { sizes: [:large], suns: [:full], beds: [:ground] })
  expect not sunny.suits(Wishes { ..anything, sizes: [:small, :medium] })
  expect not sunny.suits(Wishes { ..anything, suns: [:partial, :shade] })
  expect not sunny.suits(Wishes { ..anything, beds: [:raised] })
}

test "a plot goes by the day, and then the ticket, among those it suits" {
  line = jumbled_line()
  expect next_for(line, sunny, [])?.id == "ann"
  expect next_for(line, shady, [])?.id == "bo"
  expect next_for(line, shady, ["bo"])?.id == "cy"
  expect next_for(line, shady, ["bo", "cy", "di"]) is none
  expect next_for([], shady, []) is none
}

test "a position for a kind counts only those ahead who would take it" {
  line = jumbled_line()
  di = line[0].standing.place
  expect (position(line, di), position_for(line, di, sunny), position_for(line, di, shady))
    == (4, 4, 3)
}

test "the back is behind everyone, whatever today is" {
  line = jumbled_line()
  today = date(each("2019-01-01", "2026-01-05", "9999-12-31"))
  expect position(line, back_of(line, today)) == 5
  expect back_of([], today).since == today
}

test "a first decline keeps the place, and a second starts the wait again" {
  (line, today) = (jumbled_line(), date("2027-03-01"))
  once = after_declining(line, line[2].standing, today)
  expect once.has_declined and position(line, once.place) == 1
  expect after_declining(line, once, today) == Standing { place: Place { since: today, ticket: 5 } }
}
