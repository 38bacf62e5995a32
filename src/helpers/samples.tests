// Plain values for tests, which need no server.
import time
import ../../share/kinds { Kind, Wishes, anything }
import ../records { Applicant, Place, Standing }

pub const sunny = Kind { size: :large, sun: :full, beds: :ground }
pub const shady = Kind { size: :small, sun: :shade, beds: :raised }

pub const only_sun = Wishes { ..anything, suns: [:full] }

pub fn date(text: Str) -> time.Date { time.Date.parse(text) else panic("that isn't a date") }

// An entry whose account has the same id.
pub fn waiting(id: Str, since: Str, ticket: Int, wishes: Wishes = anything) -> Applicant {
  Applicant {
    id,
    account_id: Text(id),
    wishes,
    standing: Standing { place: Place { since: date(since), ticket } },
  }
}
