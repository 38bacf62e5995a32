// The rows that the server saves. A form shows the message that follows each `where`.
//
// An offer or a roll call is *open* until the server has saved its end. It's *live* while it's open
// and its time hasn't run out by the clock. They differ when the job that ends one runs late.
import time
import ../share/kinds { Kind, Wishes }

pub type PersonName = Text
  where not it.is_blank() and it.char_count() <= 100, "Enter a name of up to 100 characters."

pub type Note = Text where it.char_count() <= 500, "Keep it to 500 characters."

// ## The garden

pub type GardenName = Text
  where not it.is_blank() and it.char_count() <= 60, "Enter a name of up to 60 characters."

pub type ReplyDays = Int where 1 <= it <= 90, "Choose from 1 to 90 days."

pub data Settings {
  name: GardenName = "Community garden",
  time_zone: Text = "UTC",
  reply_days: ReplyDays = 14,
}

// ## Plots

pub type PlotName = Text
  where not it.is_blank() and it.char_count() <= 40, "Name the plot, in up to 40 characters."

pub data PlotDetails { name: PlotName, kind: Kind, note: Note = "" }

// Whoever gardens a plot. They have no account here if they got it before the app was in use.
pub data Holder { name: PersonName, account_id: Text? = none }

pub data Plot {
  details: PlotDetails,
  holder: Holder? = none,
  last_holder: Holder? = none,  // While it's vacant, this is who gave it up.

  // Who has declined it, or let its offer run out, since it was last accepted or given up.
  declined_by: List<Text> = [],
  missed_by: List<Text> = [],
}

pub fn Plot.vacated(self) -> Plot { Plot { details: @details, last_holder: @holder } }

// ## Applicants

// The list goes by the day that each wait counts from. Tickets settle the order within a day.
// Someone who is put back shares the ticket before theirs, and follows it by `tiebreak`.
pub data Place { since: time.Date, ticket: Int, tiebreak: Text = "" }

// `has_declined` is true from a first decline until the second, which wipes the slate.
pub data Standing { place: Place, has_declined: Bool = false }

// What it takes to undo a decline.
pub data Decline { offer_id: Text, standing_before: Standing }

pub type ApplicantStatus = waiting | placed | left

// One stay on the list. Someone who joins again is a new applicant, but someone who is put back
// isn't. Those from a paper list may have no account.
pub data Applicant {
  id: Text,
  account_id: Text?,
  wishes: Wishes,
  standing: Standing,
  status: ApplicantStatus = :waiting,

  // Those that can still be forgiven, with the latest last. Older releases kept none.
  declines: List<Decline> = [],
}

pub type Phone = Text where it.char_count() <= 40, "Enter a number of up to 40 characters."

// The note may say why someone needs raised beds, so it's only for them and the secretary.
pub data Contact { name: PersonName, phone: Phone, note: Note }

// ## Pauses and roll calls

// `ends_at` is the moment that the day begins in the garden.
pub type Pause = until(day: time.Date, ends_at: Moment) | for_not_answering

// `closes_at` is the garden's midnight at the end of `closes_on`.
pub data RollCall {
  closes_on: time.Date,
  closes_at: Moment,
  asked_count: Int,
  remind_at: Moment? = none,
}

pub fn RollCall.is_live(self, now: Moment) -> Bool { now < @closes_at }

// ## Offers

pub type OfferStatus = open | accepted | declined | expired | withdrawn

// Why a plot went past someone who has waited longer.
pub type SkipReason = unsuitable | declined_it | missed_it | has_another_offer | paused

// An offer keeps the plot as it was described, in case that's later edited or deleted.
// `expires_at` is the garden's midnight at the end of `reply_by`.
pub data Offer {
  plot_id: Text,
  applicant_id: Text,
  plot: PlotDetails,
  reply_by: time.Date,
  expires_at: Moment,
  remind_at: Moment? = none,
  status: OfferStatus = :open,
}

pub fn Offer.is_live(self, now: Moment) -> Bool { @status is :open and now < @expires_at }

// ## History

pub type Reason = Text
  where not it.is_blank() and it.char_count() <= 200, "Give a reason, in up to 200 characters."

pub type Happening =
  | joined(Wishes)
  | entered(since: time.Date)
  | linked
  | changed_ticks(Wishes)
  | left
  | removed(Reason)  // This is being taken off, under the name that saved lines have.
  | offered(reply_by: time.Date)
  | skipped(SkipReason)
  | reminded(reply_by: time.Date)
  | extended(reply_by: time.Date)
  | withdrawn
  | accepted
  | declined
  | sent_to_the_back
  | expired
  | plot_added(Kind)
  | plot_changed(Kind)
  | plot_vacated
  | plot_given_back
  | plot_deleted
  | plot_reopened
  | renamed(was: PersonName)
  | changed_phone_or_note
  | plot_added_in_use(kind: Kind, gardener: PersonName)
  | forgiven(Reason)
  | paused(until: time.Date)
  | resumed
  | pause_ended
  | roll_call_started(closes_on: time.Date, asked_count: Int)
  | roll_call_cancelled
  | asked(closes_on: time.Date)
  | confirmed
  | paused_for_not_answering
  | roll_call_closed(paused_count: Int)
  | reminded_to_answer(closes_on: time.Date)
  | put_back(Reason)

// `by_id` is the account that did it, or "" if the server did.
pub data Event { at: Moment, by_id: Text, what: Happening, applicant_id: Text?, plot_name: Text }
