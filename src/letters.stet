// Which events get a letter, what each says, and how it's treated. Most events get none.
import time
import ../share/wording { long_date }
import ./records { Applicant, Happening, Offer, Pause }

// ## To an applicant

// If letters are held up, an applicant only gets the latest news on each of these.
pub type Topic = offer | pause | roll_call | stay

// Which earlier letters are out of date, once there's this one. They're those about the same entry,
// except that `its_topic_on_any_entry` reaches the account's other entries too.
pub type Replaces = no_letter | its_topic | its_topic_on_any_entry | every_letter

// All that there is to know about one letter. Its body isn't put into words until it's sent.
pub data Notice {
  subject: Str,
  body: fn(Facts) -> Text,
  topic: Topic,
  replaces: Replaces = :its_topic,

  // It gives a live offer's reply date, if there's one, so the desk warns if the relay refuses it.
  gives_reply_date: Bool = false,

  // It can go to the whole list at once.
  is_mailing: Bool = false,
}

// The plot that the event named, and how things stand for the applicant as the letter is sent.
pub data Facts {
  plot: Text,
  applicant: Applicant,
  pause: Pause?,
  live_offer: Offer?,
  has_reprieve: Bool,
  confirm_by: time.Date?,  // the closing date of a roll call that they're still in time for
}

pub fn to_applicant(what: Happening) -> Notice? {
  match what {
    :offered(reply_by) => Notice {
      subject: "You've been offered a plot",
      body: offered(_, reply_by),
      topic: :offer,
      gives_reply_date: true,
    }
    :reminded(reply_by) => Notice {
      subject: "Your offer runs out soon",
      body: reminded(_, reply_by),
      topic: :offer,
      replaces: :no_letter,
      gives_reply_date: true,
    }
    :extended(reply_by) => Notice {
      subject: "You have longer to reply",
      body: extended(_, reply_by),
      topic: :offer,
      gives_reply_date: true,
    }
    :withdrawn => Notice {
      subject: "Your offer has been withdrawn",
      body: withdrawn,
      topic: :offer,
    }
    :expired => Notice { subject: "Your offer has run out", body: expired, topic: :offer }
    :removed(reason) => Notice {
      subject: "You've been taken off the waiting list",
      body: taken_off(_, reason),
      topic: :stay,
      replaces: :every_letter,
    }

    // Another entry of theirs may have been taken off to make way for one of these two.
    :put_back(reason) => Notice {
      subject: "You've been put back on the waiting list",
      body: put_back(_, reason),
      topic: :stay,
      replaces: :its_topic_on_any_entry,
    }
    :linked => Notice {
      subject: "You're on the waiting list",
      body: linked,
      topic: :stay,
      replaces: :its_topic_on_any_entry,
      gives_reply_date: true,
    }
    :pause_ended => Notice { subject: "Your pause has ended", body: pause_ended, topic: :pause }
    :asked(closes_on) => Notice {
      subject: "Do you still want a plot?",
      body: asked(_, closes_on),
      topic: :roll_call,
      is_mailing: true,
    }
    :reminded_to_answer(closes_on) => Notice {
      subject: "Reminder: do you still want a plot?",
      body: asked(_, closes_on),
      topic: :roll_call,
      is_mailing: true,
    }
    :paused_for_not_answering => Notice {
      subject: "You've been paused on the waiting list",
      body: paused_for_not_answering,
      topic: :pause,
      is_mailing: true,
    }
    else => none
  }
}

fn offered(facts: Facts, reply_by: time.Date) -> Text { how_to_reply(facts.plot, reply_by) }

fn reminded(facts: Facts, reply_by: time.Date) -> Text {
  "You have until the end of {long_date(reply_by)} to accept or decline {facts.plot}."
}

fn extended(facts: Facts, reply_by: time.Date) -> Text {
  "You now have until the end of {long_date(reply_by)} to accept or decline {facts.plot}."
}

fn withdrawn(facts: Facts) -> Text {
  "The secretary has withdrawn the offer of {facts.plot}. You've kept your place."
}

fn expired(facts: Facts) -> Text {
  "The reply date for {facts.plot} has passed. You've kept your place."
}

fn taken_off(_: Facts, reason: Str) -> Text { "The secretary gave this reason: {reason}" }

// They may have missed a roll call's letter, or think that it no longer applies.
fn put_back(facts: Facts, reason: Str) -> Text {
  var paragraphs: List<Text> = [
    "You have the place that you had before. The secretary gave this reason: {reason}",
  ]

  if facts.confirm_by is some(closes_on) { paragraphs.push(about_roll_call(closes_on)) }
  paragraphs.join("\n\n")
}

// They've had no letters about this entry, so they're told how everything stands.
fn linked(facts: Facts) -> Text {
  var paragraphs: List<Text> = [
    "The secretary has linked your entry to your account, so you now answer for yourself.",
    about_entry(facts.applicant),
  ]

  if facts.pause is some(pause) { paragraphs.push(about_pause(pause)) }
  if facts.live_offer is some(offer) {
    paragraphs.push(how_to_reply(offer.plot.name, offer.reply_by))
    if facts.has_reprieve { paragraphs.push(about_reprieve) }
  }

  if facts.confirm_by is some(closes_on) { paragraphs.push(about_roll_call(closes_on)) }
  paragraphs.join("\n\n")
}

fn pause_ended(_: Facts) -> Text {
  "You've kept your place, and can be offered a plot again. If you need longer, sign in and pause again."
}

fn asked(_: Facts, closes_on: time.Date) -> Text { how_to_answer(closes_on) }

fn paused_for_not_answering(_: Facts) -> Text {
  "You didn't answer the roll call, so plots will go past you for now. {how_to_resume}"
}

fn about_entry(applicant: Applicant) -> Text {
  since = long_date(applicant.standing.place.since)
  "You've been on the list since {since}, for: {applicant.wishes.label()}. You can sign in and change your ticks, which won't cost you your place."
}

fn about_pause(pause: Pause) -> Text {
  how_long: Text = match pause {
    :until(day, _) => "until {long_date(day)}"
    :for_not_answering => "with no end date, for not answering a roll call"
  }

  "You're paused {how_long}, so plots will go past you for now. {how_to_resume}"
}

const about_reprieve = "You haven't answered a roll call that has closed. If this offer ends before you accept, decline or confirm, you'll be paused, though you'll keep your place."

fn about_roll_call(closes_on: time.Date) -> Text {
  "A roll call is open. {how_to_answer(closes_on)}"
}

fn how_to_reply(plot: Str, reply_by: time.Date) -> Text {
  "{plot} is yours if you want it. Please accept or decline by the end of {long_date(reply_by)}."
}

const how_to_resume = "You've kept your place. To be offered plots again, sign in and press Resume."

fn how_to_answer(closes_on: time.Date) -> Text {
  "If you still want a plot, please sign in and confirm by the end of {long_date(closes_on)}. Otherwise you'll be paused, and plots will go past you until you resume. You'll keep your place either way."
}

// ## To the secretaries

// Nothing replaces one of these. Its body is given the name of the event's plot.
pub data Report { subject: Str, body: fn(Str) -> Text }

pub fn to_secretaries(what: Happening) -> Report? {
  match what {
    :accepted => Report { subject: "An offer was accepted", body: has_new_gardener }
    :declined | :sent_to_the_back => Report {
      subject: "An offer was declined",
      body: is_free_again,
    }
    :expired => Report { subject: "An offer has run out", body: is_free_again }
    :plot_vacated => Report { subject: "A plot was given up", body: was_given_up }
    :roll_call_closed(count) => Report {
      subject: "The roll call has closed",
      body: roll_call_closed(_, count),
    }
    else => none
  }
}

fn has_new_gardener(plot: Str) -> Text { "{plot} has a new gardener." }

fn is_free_again(plot: Str) -> Text { "{plot} can be offered again." }

fn was_given_up(plot: Str) -> Text { "{plot} can now be offered." }

fn roll_call_closed(_plot: Str, paused_count: Int) -> Text {
  "{paused_count.with_noun("person was", "people were")} paused for not answering."
}
