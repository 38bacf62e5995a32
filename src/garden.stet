// The garden's settings, and its calendar.
import calls { Edit }
import time
import tzdata
import zone
import server/backend { Now, Staff, User }
import ./legible
import ./pauses
import ./records { GardenName, ReplyDays }
import ./state { State }

pub data Settings { name: GardenName, time_zone: Text, reply_days: ReplyDays }

fn shown(saved: records.Settings) -> Settings {
  Settings { name: saved.name, time_zone: saved.time_zone, reply_days: saved.reply_days }
}

fn time_zone(db: State) -> zone.Zone {
  tzdata.load(db.settings.time_zone) else panic("only a known time zone is saved")
}

// The garden's date at that moment.
pub fn day_of(db: State, moment: Moment) -> time.Date { time_zone(db).to_local(moment).date }

// The first moment of that day in the garden.
pub fn start_of(db: State, day: time.Date) -> Moment {
  claim if 1 < day.year < 9998 {
    day <= day_of(db, result) and every moment: Moment {
      if moment < result { day_of(db, moment) < day }
    }
  }

  time_zone(db).start_of_day(day)
}

// The garden's midnight at the end of that day.
pub fn end_of(db: State, day: time.Date) -> Moment {
  // It's the first moment at which the garden's calendar shows a later day.
  claim if 0 < day.year < 9998 {
    day < day_of(db, result) and every moment: Moment {
      if moment < result { day_of(db, moment) <= day }
    }
  }

  time_zone(db).start_of_day(day.plus_days(1) else panic("the calendar has run out"))
}

export query name(db: State) -> Text by anyone { db.settings.name }

export query today(_: User, now: Now, db: State) -> time.Date { day_of(db, now) }

export query settings(_: Staff, db: State) -> Settings { shown(db.settings) }

export query time_zones(_: Staff, _db: State) -> List<Text> { tzdata.names() }

export mutation change(_: Staff, edit db: State, edited: Edit<Settings>) -> Settings {
  chosen = edited.over(shown(db.settings))
  legible.check_name(chosen.name)
  if tzdata.load(chosen.time_zone) is none {
    fail calls.invalid(
      "Choose a time zone from the list, such as Europe/London.",
      field: "time_zone",
    )
  }

  is_new_zone = chosen.time_zone != db.settings.time_zone

  // Moving their deadlines instead would let a secretary cut an offer short.
  if is_new_zone and db.offers.all().values().any(offer => offer.status is :open) {
    fail calls.invalid(
      "The time zone can't change while an offer awaits a reply. Wait, or withdraw it.",
      field: "time_zone",
    )
  }

  if is_new_zone and db.roll_calls.size() > 0 {
    fail calls.invalid(
      "The time zone can't change during a roll call. Wait, or cancel it.",
      field: "time_zone",
    )
  }

  db.settings = records.Settings {
    name: chosen.name,
    time_zone: chosen.time_zone,
    reply_days: chosen.reply_days,
  }

  if is_new_zone { pauses.follow_time_zone(edit db) }
  chosen
}
