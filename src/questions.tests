import ./helpers/samples { date }
import ./records { RollCall }

test "the time to answer ends with the closing date, even if the roll call hasn't been closed yet" {
  closes_at = date("2027-03-16").start_of_day()
  var db = State {}
  db.roll_calls.put("r", RollCall { closes_on: date("2027-03-15"), closes_at, asked_count: 1 })
  db.unanswered.put("ann", "r")
  expect has_time_to_answer(db, "ann", closes_at - 1ms)
    and not has_time_to_answer(db, "ann", closes_at)
}
