// The keys that each table's rows can be found by.
part of state

// Two plots have the same name if they have the same key.
fn plot_name_key(name: Str) -> Text { unicode.words(unicode.name_key(name)).join(" ") }

test plot_name_key {
  " PLOT\t\u{A0}1\u{2028}\n" => "plot 1"
  "Plot1"                    => "plot1"
}

pub data PlotIndexes { name: store.Index<Text>, holder: store.Index<Text> }

pub PlotIndexes is store.Indexes<Text, Plot> {
  fn add_keys(edit self, _id: Text, plot: Plot) {
    // This isn't unique, since older releases saved names that differ only in their white space.
    @name.add(plot_name_key(plot.details.name))
    if plot.holder?.account_id is some(id) { @holder.add_unique(id) }
  }
}

pub data ApplicantIndexes {
  account: store.Index<Text>,
  waiting_account: store.Index<Text>,
  waiting_place: store.Index<(time.Date, Int, Text)>,
}

pub ApplicantIndexes is store.Indexes<Text, Applicant> {
  fn add_keys(edit self, _id: Text, applicant: Applicant) {
    place = applicant.standing.place
    if applicant.status is :waiting {
      @waiting_place.add((place.since, place.ticket, place.tiebreak))
    }

    account_id = applicant.account_id else return
    @account.add(account_id)
    if applicant.status is :waiting { @waiting_account.add(account_id) }
  }
}

pub data Reminder {}

// These have only the offers that are open.
pub data OfferIndexes {
  plot: store.Index<Text>,
  applicant: store.Index<Text>,
  expires: store.Due,
  reminds: store.Due<Reminder>,
}

pub OfferIndexes is store.Indexes<Text, Offer> {
  fn add_keys(edit self, _id: Text, offer: Offer) {
    if offer.status is not :open { return }
    @plot.add_unique(offer.plot_id)
    @applicant.add_unique(offer.applicant_id)
    @expires.add(offer.expires_at)
    @reminds.add(offer.remind_at)
  }
}

pub data EventIndexes {
  applicant: store.Index<Text>,
  missed_by: store.Index<Text>,
  left: store.Index<Text>,
  removed: store.Index<Text>,
  accepted: store.Index<Text>,
  author_and_day: store.Index<(Text, time.Date)>,
}

pub EventIndexes is store.Indexes<Text, Event> {
  fn add_keys(edit self, _id: Text, event: Event) {
    @author_and_day.add((event.by_id, time.date(event.at)))
    applicant_id = event.applicant_id else return
    @applicant.add(applicant_id)
    if event.what is :expired { @missed_by.add(applicant_id) }
    if event.what is :left { @left.add(applicant_id) }
    if event.what is :removed(_) { @removed.add(applicant_id) }
    if event.what is :accepted { @accepted.add(applicant_id) }
  }
}

pub data PauseIndexes { ends: store.Due }

pub PauseIndexes is store.Indexes<Text, Pause> {
  fn add_keys(edit self, _id: Text, pause: Pause) {
    if pause is :until(_, ends_at) { @ends.add(ends_at) }
  }
}

pub data RollCallIndexes { closes: store.Due, reminds: store.Due<Reminder> }

pub RollCallIndexes is store.Indexes<Text, RollCall> {
  fn add_keys(edit self, _id: Text, roll_call: RollCall) {
    @closes.add(roll_call.closes_at)
    @reminds.add(roll_call.remind_at)
  }
}
