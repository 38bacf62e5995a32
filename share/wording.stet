// Numbers and dates, in the words that the page and the mail use.
import time

pub fn ordinal(number: Int) -> Text { "{number}{ordinal_suffix(number / 10 % 10, number % 10)}" }

table ordinal_suffix(tens: Int, ones: Int) -> Str {
  1 | _ => "th"
  _ | 1 => "st"
  _ | 2 => "nd"
  _ | 3 => "rd"
  _ | _ => "th"
}

expect [1, 2, 3, 4, 11, 13, 21, 112].map(ordinal).join(" ")
  == "1st 2nd 3rd 4th 11th 13th 21st 112th"

pub fn long_date(day: time.Date) -> Text {
  "{time.month_names[day.month - 1]} {day.day}, {day.year}"
}

pub fn wait_between(since: time.Date, today: time.Date) -> Text {
  months = since.months_until(today)
  if months < 1 {
    return max(0, time.days_between(since, today)).with_noun("day", "days")
  }

  if months < 12 { return months.with_noun("month", "months") }
  if months % 12 == 0 { return (months / 12).with_noun("year", "years") }
  "{months / 12} yr {months % 12} mo"
}

test "a wait is rounded down, and is never negative" {
  today = time.Date { year: 2027, month: 3, day: 1 }
  waits = [-1, 1, 27, 28, 364, 365, 800].map(
    days => wait_between(today.plus_days(-days) else today, today)
  )
  expect waits == ["0 days", "1 day", "27 days", "1 month", "11 months", "1 year", "2 yr 2 mo"]
}

pub fn days_left(today: time.Date, last_day: time.Date) -> Text {
  days = time.days_between(today, last_day)
  if days < 0 { return "Run out" }
  if days == 0 { "Last day" } else { "{days.with_noun("day", "days")} left" }
}

test "the reply date itself is the last day" {
  last_day = time.Date { year: 2027, month: 3, day: 8 }
  expect [7, 8, 9].map(day => days_left(last_day.with_day(day), last_day))
    == ["1 day left", "Last day", "Run out"]
}
