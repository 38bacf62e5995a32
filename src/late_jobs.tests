import ./helpers/samples { date }
import ./records { RollCall }

test "no offer is made while a pause is overdue to end" {
  (day, midnight) = (date("2027-04-01"), date("2027-04-01").start_of_day())
  var db = State {}
  db.pauses.put("ann", :until(day, midnight))
  check_before_offering(db, midnight - 1ms)
  expect check_before_offering(db, midnight) fails e and e.message.contains("Try again")
}

test "no offer is made while a roll call is overdue to close" {
  closes_at = date("2027-03-16").start_of_day()
  var db = State {}
  db.roll_calls.put("r", RollCall { closes_on: date("2027-03-15"), closes_at, asked_count: 1 })

  check_before_offering(db, closes_at - 1ms)
  expect check_before_offering(db, closes_at) fails e and e.message.contains("Try again")
}

test "nobody is put back into a roll call that's overdue to close" {
  closes_at = date("2027-03-16").start_of_day()
  var db = State {}
  db.roll_calls.put("r", RollCall { closes_on: date("2027-03-15"), closes_at, asked_count: 1 })
  db.unanswered.put("ann", "r")
  check_before_putting_back(db, "ann", closes_at - 1ms)
  check_before_putting_back(db, "bo", closes_at)
  expect check_before_putting_back(db, "ann", closes_at) fails e and e.message.contains("Try again")
}
