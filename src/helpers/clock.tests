// Moving a scene's clock, which starts on March 1, 2027, just after 09:00 in UTC.
import server/scenarios { checkpoint, day, move_clock, wait }
import ./samples { date }

pub fn set_clock(moment: Moment) { move_clock(moment - Moment.from_ms(checkpoint().at)) }

// Moves the date on, and gives the server's jobs time to notice.
pub fn skip_days(count: Int) {
  move_clock(day * count)
  wait(5s)
}

// Moves on to that time in UTC, and gives the server's jobs time to notice.
pub fn skip_to(new_day: Str, since_midnight: Duration = 0s) {
  set_clock(date(new_day).start_of_day() + since_midnight)
  wait(5s)
}

// The last minute of a day, for `skip_to`.
pub const late = 24h - 1m
