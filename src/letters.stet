// What the mail about an event says. Most events get none.
import time
import ../share/wording { long_date }
import ./records { Applicant, Event, Offer, Pause }

pub data Letter { subject: Text, body: Text }

pub fn to_applicant(event: Event) -> Letter? {
  plot = event.plot_name
  match event.what {
    :offered(reply_by) => Letter {
      subject: "You've been offered a plot",
      body: how_to_reply(plot, reply_by),
    }
    :reminded(reply_by) => Letter {
      subject: "Your offer runs out soon",
      body: "You have until the end of {long_date(reply_by)} to accept or decline {plot}.",
    }
    :extended(reply_by) => Letter {
      subject: "You have longer to reply",
      body: "You now have until the end of {long_date(reply_by)} to accept or decline {plot}.",
    }
    :withdrawn => Letter {
      subject: "Your offer has been withdrawn",
      body: "The secretary has withdrawn the offer of {plot}. You've kept your place.",
    }
    :expired => Letter {
      subject: "Your offer has run out",
      body: "The reply date for {plot} has passed. You've kept your place.",
    }
    :removed(reason) => Letter {
      subject: "You've been taken off the waiting list",
      body: "The secretary gave this reason: {reason}",
    }
    :put_back(reason) => Letter {
      subject: "You've been put back on the waiting list",
      body: "You have the place that you had before. The secretary gave this reason: {reason}",
    }
    :linked => Letter {
      subject: "You're on the waiting list",
      body: "The secretary has linked your entry to your account, so you now answer for yourself.",
    }
    :pause_ended => Letter {
      subject: "Your pause has ended",
      body: "You've kept your place, and can be offered a plot again. If you need longer, sign in and pause again.",
    }
    :asked(closes_on) => Letter {
      subject: "Do you still want a plot?",
      body: how_to_answer(closes_on),
    }
    :reminded_to_answer(closes_on) => Letter {
      subject: "Reminder: do you still want a plot?",
      body: how_to_answer(closes_on),
    }
    :paused_for_not_answering => Letter {
      subject: "You've been paused on the waiting list",
      body: "You didn't answer the roll call, so plots will go past you for now. {how_to_resume}",
    }
    else => none
  }
}

pub fn Letter.add(edit self, paragraph: Str) { @body.add("\n\n{paragraph}") }

pub fn about_entry(applicant: Applicant) -> Text {
  since = long_date(applicant.standing.place.since)
  "You've been on the list since {since}, for: {applicant.wishes.label()}. You can sign in and change your ticks, which won't cost you your place."
}

pub fn about_pause(pause: Pause) -> Text {
  how_long: Text = match pause {
    :until(day, _) => "until {long_date(day)}"
    :for_not_answering => "with no end date, for not answering a roll call"
  }

  "You're paused {how_long}, so plots will go past you for now. {how_to_resume}"
}

pub fn about_offer(offer: Offer) -> Text { how_to_reply(offer.plot.name, offer.reply_by) }

pub const about_reprieve = "You haven't answered a roll call that has closed. If this offer ends before you accept, decline or confirm, you'll be paused, though you'll keep your place."

pub fn about_roll_call(closes_on: time.Date) -> Text {
  "A roll call is open. {how_to_answer(closes_on)}"
}

fn how_to_reply(plot: Str, reply_by: time.Date) -> Text {
  "{plot} is yours if you want it. Please accept or decline by the end of {long_date(reply_by)}."
}

const how_to_resume = "You've kept your place. To be offered plots again, sign in and press Resume."

fn how_to_answer(closes_on: time.Date) -> Text {
  "If you still want a plot, please sign in and confirm by the end of {long_date(closes_on)}. Otherwise you'll be paused, and plots will go past you until you resume. You'll keep your place either way."
}

pub fn to_secretaries(event: Event) -> Letter? {
  plot = event.plot_name
  match event.what {
    :accepted => Letter { subject: "An offer was accepted", body: "{plot} has a new gardener." }
    :declined | :sent_to_the_back => Letter {
      subject: "An offer was declined",
      body: "{plot} can be offered again.",
    }
    :expired => Letter { subject: "An offer has run out", body: "{plot} can be offered again." }
    :plot_vacated => Letter { subject: "A plot was given up", body: "{plot} can now be offered." }
    :roll_call_closed(count) => Letter {
      subject: "The roll call has closed",
      body: "{count.with_noun("person was", "people were")} paused for not answering.",
    }
    else => none
  }
}
