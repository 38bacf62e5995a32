// What the server saves. Rows are held in memory, and each change is synced to a log on disk before
// the reply is sent. The parts in state/ have the indexes, the queries and the list of rules.
import time
import unicode
import server/members
import server/private_rows { Private }
import server/saved_state
import server/store
import ./access
import ./queue
import ./records {
  Applicant, Contact, Event, Offer, Pause, PersonName, Place, Plot, RollCall, Settings,
}
import ./roles { Role }
import ./rules

part state/indexes, state/queries, state/rule_list

pub type State {
  pub settings: Settings = Settings {},
  pub names: store.Table<Text, PersonName> = store.Table(),  // by account id
  pub plots: store.Table<Text, Plot, store.InMemory, PlotIndexes> = store.Table(),
  pub applicants: store.Table<Text, Applicant, store.InMemory, ApplicantIndexes> = store.Table(),
  pub contacts: store.Table<Text, Private<Contact>> = store.Table(),  // by applicant id
  pub offers: store.Table<Text, Offer, store.InMemory, OfferIndexes> = store.Table(),
  pub events: store.Table<Text, Event, store.InMemory, EventIndexes> = store.Table(),

  // by applicant id
  pub pauses: store.Table<Text, Pause, store.InMemory, PauseIndexes> = store.Table(),

  // This has just the one that's open, if any is. The others are in the history.
  pub roll_calls: store.Table<Text, RollCall, store.InMemory, RollCallIndexes> = store.Table(),

  // The open roll call's id, under the id of each applicant who was asked and hasn't answered.
  pub unanswered: store.Table<Text, Text> = store.Table(),

  // The same for a closed one, and those who have until their offer ends to answer it. An offer can
  // last into the next roll call, so someone can be in both.
  pub reprieves: store.Table<Text, Text> = store.Table(),

  // The reply date in a letter that the relay refused, under its offer's id, until it accepts one.
  // Only whether there's a row is ever read. The date stays because saved rows have it.
  pub undelivered: store.Table<Text, time.Date> = store.Table(),
}

pub State is store.Tables

pub const database = saved_state.Database<State>.new()

// Users sign in with an email address that they've shown is theirs. Their session is in a cookie.
pub const store_options: saved_state.Options = saved_state.Options {
  members: members.Options {
    token_transport: :cookie,
    names: :confirmed_emails,
    // This lets an admin who leaves be removed by another.
    top_role: Role.admin.rank(),
  },
  // Each save's reply is held in memory for a day, even if it changed nothing.
  max_idempotency_keys_per_caller: 10_000,
}
