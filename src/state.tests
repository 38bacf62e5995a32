// These tests break each rule on purpose. The mutations never do, so nothing else would notice if a
// rule were weakened or removed. They're in the order of state/rule_list.stet.
import ./helpers/samples { date, only_sun, sunny, waiting }

// ## Gardens to start from, and edits to them

fn contact(owner: Str, phone: Str = "") -> Private<Contact> {
  Private(owner, Contact { name: "Someone", phone, note: "" })
}

fn enter(edit db: State, applicant: Applicant) {
  db.applicants.insert(applicant.id, applicant)
  db.contacts.insert(applicant.id, contact(applicant.id))
}

// Ann, Bo and Cy are waiting, in that order, and Cy has no account. Plots 1 and 2 are vacant.
fn small_garden() -> State {
  var garden = State {}
  enter(edit garden, waiting("ann", "2020-01-01", 1))
  enter(edit garden, waiting("bo", "2021-01-01", 2))
  enter(edit garden, Applicant { ..waiting("cy", "2022-01-01", 3), account_id: none })
  for id in ["1", "2"] {
    garden.plots.insert(id, Plot { details: records.PlotDetails { name: id, kind: sunny } })
  }

  garden
}

const any_event = Event {
  at: Moment.epoch(),
  by_id: "sec",
  what: :linked,
  applicant_id: "ann",
  plot_name: "",
}

// Returns the name of the first rule that the edit breaks, or "ok". The secretary is "sec". The
// change is given a line in the history, under the id "new".
fn verdict(
  before: State,
  user_id: Str,
  now: Moment = Moment.epoch(),
  make_edit: fn(edit State),
) -> Text {
  role = if user_id == "sec" { Role.secretary } else { Role.member }
  var after = copy before, tx = saved_state.fake_tx(user_id, now, role.rank())
  after.events.insert("new", any_event)
  make_edit(edit after)
  saved_state.run_rules(before, after, edit tx)
  if tx.broken_rule is some(rule) { "{rule.text()}" } else { "ok" }
}

fn edit_applicant(edit db: State, id: Str, make_edit: fn(edit Applicant)) {
  expect db.applicants.update(id, make_edit)
}

fn edit_plot(edit db: State, id: Str, make_edit: fn(edit Plot)) {
  expect db.plots.update(id, make_edit)
}

fn set_status(edit db: State, id: Str, status: records.ApplicantStatus) {
  edit_applicant(edit db, id, row => { row.status = status })
}

fn say_that_ann(edit db: State, what: records.Happening) {
  db.events.put("new", Event { ..any_event, what })
}

fn standing(since: Str, has_declined: Bool) -> records.Standing {
  records.Standing { place: records.Place { since: date(since), ticket: 1 }, has_declined }
}

const deadline = Moment.epoch() + 48h

fn offer(plot_id: Str, applicant_id: Str) -> Offer {
  plot = records.PlotDetails { name: plot_id, kind: sunny }
  Offer { plot_id, applicant_id, plot, reply_by: date("1970-01-02"), expires_at: deadline }
}

// Plot 1 is on offer to Ann, under the id "a".
fn with_offer() -> State {
  var garden = small_garden()
  garden.offers.insert("a", offer("1", "ann"))
  garden
}

fn end_offer(edit db: State, status: records.OfferStatus) {
  expect db.offers.update("a", row => { row.status = status })
}

fn decline(edit db: State, standing: records.Standing) {
  end_offer(edit db, :declined)
  edit_plot(edit db, "1", plot => plot.declined_by.push("ann"))
  edit_applicant(edit db, "ann", row => {
    row.declines.push(records.Decline { offer_id: "a", standing_before: row.standing })
    row.standing = standing
  })
}

fn accept(edit db: State) {
  end_offer(edit db, :accepted)
  holder = records.Holder { name: "Ann", account_id: "ann" }
  db.plots.put("1", Plot { details: offer("1", "ann").plot, holder })
  edit_applicant(edit db, "ann", row => { row.status = :placed })
}

fn set_notes(edit db: State, declined_by: List<Text>, missed_by: List<Text>) {
  edit_plot(edit db, "1", plot => { plot = Plot { ..plot, declined_by, missed_by } })
}

// Bo has declined plot 1, and Cy has missed it.
fn with_notes(take garden: State) -> State {
  set_notes(edit garden, ["bo"], ["cy"])
  garden
}

const false_note = "a plot notes just those who have declined or missed it"

const olive = records.Holder { name: "Olive", account_id: "olive" }
const friend = records.Holder { name: "A friend" }

// Olive gardens plot 1, and has given up plot 2.
fn with_olive() -> State {
  var garden = small_garden()
  edit_plot(edit garden, "1", plot => { plot.holder = olive })
  edit_plot(edit garden, "2", plot => { plot.last_holder = olive })
  garden
}

// ## Offers

test "a secretary offers a vacant plot to whoever is next for it" {
  expect verdict(small_garden(), "sec", db => db.offers.put("b", offer("1", "ann"))) == "ok"
  expect verdict(with_offer(), "sec", db => db.offers.put("b", offer("2", "bo"))) == "ok"
  expect verdict(small_garden(), "ann", db => db.offers.put("b", offer("1", "ann")))
    .contains("a secretary offers")
  expect verdict(small_garden(), "sec", db => db.offers.put("b", offer("1", "bo")))
    .contains("is next")

  var in_use = small_garden()
  expect in_use.plots.update("1", plot => { plot.holder = records.Holder { name: "Olive" } })
  expect verdict(in_use, "sec", db => db.offers.put("b", offer("1", "ann")))
    .contains("offers a vacant plot")
}

test "a new offer is open, and describes the plot as it is" {
  fair = offer("1", "ann")
  unfair = each(Offer { ..fair, status: :declined }, Offer { ..fair, plot: offer("2", "ann").plot })
  expect verdict(small_garden(), "sec", db => db.offers.put("a", unfair))
    .contains("a secretary offers")
}

test "an offer ends once, in time, and at the right person's word" {
  noted = standing("2020-01-01", has_declined: true)
  expect verdict(with_offer(), "ann", deadline - 1ms, db => decline(edit db, noted)) == "ok"
  expect verdict(
    with_offer(),
    "ann",
    deadline,
    db => end_offer(edit db, each(:accepted, :declined)),
  ).contains("in time")
  expect verdict(with_offer(), "sec", deadline - 1ms, db => end_offer(edit db, :expired))
    .contains("in time")
  expect verdict(with_offer(), each("bo", "sec"), db => end_offer(edit db, :declined))
    .contains("right person")
  expect verdict(with_offer(), "ann", db => end_offer(edit db, :withdrawn)).contains("right person")
  expect verdict(with_offer(), "sec", db => db.offers.put("a", offer("1", "bo")))
    .contains("an offer ends")

  var ended = with_offer()
  end_offer(edit ended, :expired)
  expect verdict(ended, "sec", db => end_offer(edit db, :open)).contains("ends once")
}

test "an offer isn't erased, or swapped for another plot" {
  made = offer("1", "ann")
  swapped = each(Offer { ..made, plot_id: "2" }, Offer { ..made, plot: offer("2", "ann").plot })
  expect verdict(with_offer(), "sec", db => db.offers.put("a", swapped)).contains("an offer ends")
  expect verdict(with_offer(), "sec", db => db.offers.remove("a")).contains("an offer ends")
}

test "only a secretary moves a deadline, and only later" {
  earlier = each(dated("1970-01-02", deadline - 1h), dated("1970-01-01", deadline + 1h))
  later = dated("1970-01-03", deadline + 24h)
  expect verdict(with_offer(), "sec", db => db.offers.put("a", later)) == "ok"
  expect verdict(with_offer(), "sec", deadline, db => db.offers.put("a", later)).contains("in time")
  expect verdict(with_offer(), "ann", db => db.offers.put("a", later)).contains("an offer ends")
  expect verdict(with_offer(), "sec", db => db.offers.put("a", earlier)).contains("an offer ends")
}

fn dated(reply_by: Str, expires_at: Moment) -> Offer {
  Offer { ..offer("1", "ann"), reply_by: date(reply_by), expires_at }
}

test "the deadline that's enforced is the end of the day that's shown" {
  mismatched = each(dated("1970-01-02", deadline + 1ms), dated("1970-01-03", deadline))
  for before in [small_garden(), with_offer()] {
    expect verdict(before, "sec", db => db.offers.put("a", mismatched)).contains("is the deadline")
  }

  var in_paris = small_garden()
  in_paris.settings.time_zone = "Europe/Paris"
  (by_paris, by_utc) = (dated("1970-01-02", deadline - 1h), dated("1970-01-02", deadline))
  expect verdict(in_paris, "sec", db => db.offers.put("a", by_paris)) == "ok"
  expect verdict(in_paris, "sec", db => db.offers.put("a", by_utc)).contains("is the deadline")
}

test "a reply date is 1 to 90 days ahead" {
  (day, is_allowed) = each(("1970-01-01", false), ("1970-04-01", true), ("1970-04-02", false))
  new_offer = dated(day, date(day).start_of_day() + 24h)
  result = verdict(small_garden(), "sec", db => db.offers.put("a", new_offer))
  expect if is_allowed { result == "ok" } else { result.contains("1 to 90 days") }
}

test "in a new time zone, each open offer still ends with its reply date" {
  time_zone = each("Europe/Paris", "America/New_York")
  var garden = with_offer()
  expect verdict(garden, "sec", db => { db.settings.time_zone = time_zone })
    .contains("new time zone")
  end_offer(edit garden, :withdrawn)
  expect verdict(garden, "sec", db => { db.settings.time_zone = time_zone }) == "ok"
}

// ## Declining

test "nothing but declining an offer changes a place" {
  changed =
    each(standing("2027-01-01", has_declined: false), standing("2020-01-01", has_declined: true))
  before = each(small_garden(), with_offer())
  expect verdict(before, "sec", db => edit_applicant(edit db, "ann", row => {
    row.standing = changed
  })).contains("nothing but declining")
}

test "a first decline is noted, and a second means the back" {
  (front, back) =
    (standing("2020-01-01", has_declined: false), standing("2027-01-01", has_declined: false))
  back_and_marked = standing("2027-01-01", has_declined: true)
  expect verdict(with_offer(), "ann", db => decline(edit db, each(front, back, back_and_marked)))
    .contains("a first decline")

  var second = with_offer()
  edit_applicant(edit second, "ann", row => { row.standing.has_declined = true })
  expect verdict(second, "ann", db => decline(edit db, back)) == "ok"
  expect verdict(second, "ann", db => decline(edit db, each(front, back_and_marked)))
    .contains("a second means the back")
}

test "each decline is kept with the standing that came before it, and none is made up" {
  made_up = records.Decline {
    offer_id: "a",
    standing_before: standing("1999-01-01", has_declined: false),
  }

  kept: List<records.Decline> = each([], [made_up])
  expect verdict(with_offer(), "ann", db => {
    decline(edit db, standing("2020-01-01", has_declined: true))
    edit_applicant(edit db, "ann", row => { row.declines = kept })
  }).contains("each decline is kept")

  expect verdict(
    with_offer(),
    "sec",
    db => edit_applicant(edit db, "ann", row => row.declines.push(made_up)),
  ).contains("nothing but declining")

  newcomer = Applicant { ..waiting("di", "2027-01-01", 4), declines: [made_up] }
  expect verdict(small_garden(), "di", db => enter(edit db, newcomer))
    .contains("nothing but declining")
}

// ## Forgiving

// Ann's second decline, of plot 1, has sent her to the back. Bo declined it too, and is now
// considering plot 2.
fn with_decline() -> State {
  var garden = with_notes(with_offer())
  edit_applicant(edit garden, "ann", row => {
    row.declines.push(records.Decline { offer_id: "earlier", standing_before: row.standing })
    row.standing.has_declined = true
  })

  decline(edit garden, standing("2027-01-01", has_declined: false))
  garden.offers.insert("b", offer("2", "bo"))
  garden
}

fn forgive(edit db: State, reason: Str = "Our mistake") {
  edit_applicant(edit db, "ann", row => {
    _ = row.declines.pop()
    row.standing = standing("2020-01-01", has_declined: true)
  })

  set_notes(edit db, ["bo"], ["cy"])
  db.events.put("new", Event { ..any_event, what: :forgiven(reason), plot_name: "1" })
}

test "only a secretary forgives, with a reason, and only someone else who is waiting" {
  expect verdict(with_decline(), "sec", db => forgive(edit db)) == "ok"
  expect verdict(with_decline(), "sec", db => forgive(edit db, "\u{200F}")).contains("to read")
  expect verdict(with_decline(), each("ann", "bo", ""), db => forgive(edit db))
    .contains("a secretary forgives")

  var own = with_decline(), has_left = with_decline()
  edit_applicant(edit own, "ann", row => { row.account_id = "sec" })
  set_status(edit has_left, "ann", :left)
  for before in [own, has_left] {
    expect verdict(before, "sec", db => forgive(edit db)).contains("a secretary forgives")
  }
}

fn verdict_on_forgiving(also: fn(edit State)) -> Text {
  verdict(with_decline(), "sec", db => {
    forgive(edit db)
    also(edit db)
  })
}

test "forgiving gives back just what the latest decline cost" {
  expect verdict_on_forgiving(db => edit_applicant(edit db, "ann", row => {
    match each("day", "ticket", "count", "both declines") {
      "day" => row.standing.place.since = date("2019-01-01")
      "ticket" => row.standing.place.ticket = 9
      "count" => row.standing.has_declined = false
      else => row.declines.clear()
    }
  })).contains("gives back what they had")
}

test "a decline isn't kept for forgiving again" {
  expect verdict(with_decline(), "sec", db => edit_applicant(edit db, "ann", row => {
    row.standing = standing("2020-01-01", has_declined: true)
  })).contains("nothing but declining")
}

test "forgiving changes no other entry, no offer and no plot's gardener" {
  expect verdict_on_forgiving(db => {
    match each("entry", "offer", "plot") {
      "entry" => set_status(edit db, "cy", :left)
      "offer" => db.offers.put("b", Offer { ..offer("2", "bo"), status: :withdrawn })
      else => edit_plot(edit db, "1", plot => { plot.holder = friend })
    }
  }).contains("no other entry")
}

test "a forgiven decline, and no other, comes off its plot and goes in the history" {
  expect verdict_on_forgiving(db => set_notes(edit db, ["bo", "ann"], ["cy"])).contains("comes off")
  expect verdict_on_forgiving(db => set_notes(edit db, [], ["cy"])) == false_note
  expect verdict_on_forgiving(db => db.events.put("new", any_event)).contains("in the history")
}

// ## Putting back

// Ann was taken off after her second decline, and Bo is considering plot 2.
fn with_ann_taken_off() -> State {
  var garden = with_decline()
  set_status(edit garden, "ann", :left)
  garden.events.insert("1", Event { ..any_event, what: :removed("Moved away") })
  garden
}

fn verdict_on_putting_back(before: State, user_id: Str = "sec", also: fn(edit State)) -> Text {
  verdict(before, user_id, db => {
    set_status(edit db, "ann", :waiting)
    say_that_ann(edit db, :put_back("Wrong person"))
    also(edit db)
  })
}

test "someone who has left can't step back into their old place" {
  var before = small_garden()
  edit_applicant(edit before, "ann", row => { row.status = :left })
  expect verdict(before, "ann", db => edit_applicant(edit db, "ann", row => {
    row.status = :waiting
  })).contains("a secretary puts back")
}

test "only a secretary puts someone back, with a reason, and never their own entry" {
  var before = with_ann_taken_off()
  expect verdict_on_putting_back(before, "sec", _ => {}) == "ok"
  expect verdict_on_putting_back(before, "sec", db => say_that_ann(edit db, :put_back("\u{200F}")))
    .contains("to read")
  expect verdict_on_putting_back(before, "sec", db => say_that_ann(edit db, :linked))
    .contains("the history says so")
  expect verdict_on_putting_back(before, each("ann", "bo", ""), _ => {})
    .contains("a secretary puts back")

  edit_applicant(edit before, "ann", row => { row.account_id = "sec" })
  expect verdict_on_putting_back(before, "sec", _ => {}).contains("someone else")
}

test "nobody is put back after leaving or accepting, even if they were once taken off" {
  var before = with_ann_taken_off()
  match each("never taken off", "left", "accepted") {
    "never taken off" => before.events.remove("1")
    "left" => before.events.insert("2", Event { ..any_event, what: :left })
    else => set_status(edit before, "ann", :placed)
  }

  expect verdict_on_putting_back(before, "sec", _ => {}).contains("who was taken off")
}

// Ann was taken off in line "1" of the history, and again in line "3" if `was_taken_off_twice`.
fn may_put_back_after(line_id: Str, accepted_by: Text?, was_taken_off_twice: Bool) -> Bool {
  var before = with_ann_taken_off()
  other = Applicant {
    ..waiting("other", "2027-02-01", 4),
    account_id: accepted_by,
    status: :placed,
  }

  enter(edit before, other)
  before.events.insert(line_id, Event { ..any_event, what: :accepted, applicant_id: "other" })
  if was_taken_off_twice {
    before.events.insert("3", Event { ..any_event, what: :removed("Again") })
  }

  result = verdict_on_putting_back(before, "sec", _ => {})
  expect result == "ok" or result.contains("has accepted a plot since")
  result == "ok"
}

test may_put_back_after {
  "2", "ann", false => false
  "4", "ann", true  => false
  "0", "ann", false => true
  "2", "ann", true  => true
  "2", "di", false  => true
  "2", none, false  => true
}

test "whoever is put back has the day, the ticks and the declines that they had" {
  expect verdict_on_putting_back(
    with_ann_taken_off(),
    "sec",
    db => edit_applicant(edit db, "ann", row => {
      match each("day", "count", "ticks", "earlier day", "earlier count", "offer") {
        "day" => row.standing.place.since = date("2019-01-01")
        "count" => row.standing.has_declined = true
        "ticks" => row.wishes = only_sun
        "earlier day" => row.declines[1].standing_before.place.since = date("2019-01-01")
        "earlier count" => row.declines[1].standing_before.has_declined = false
        else => row.declines[0].offer_id = "b"
      }
    }),
  ).contains("whoever is put back")
}

test "putting back changes no other entry, no offer and no plot, and gets nobody paused" {
  expect verdict_on_putting_back(with_ann_taken_off(), "sec", db => {
    match each("entry", "offer", "plot", "pause") {
      "entry" => set_status(edit db, "cy", :left)
      "offer" => db.offers.put("b", Offer { ..offer("2", "bo"), status: :withdrawn })
      "plot" => set_notes(edit db, ["bo", "ann"], [])
      else => db.pauses.put("ann", :for_not_answering)
    }
  }).contains("putting back changes no")

  var overdue = with_ann_taken_off()
  ask_everyone(edit overdue, RollCall { ..roll_call, closes_at: Moment.epoch() })
  expect verdict_on_putting_back(overdue, "sec", _ => {}).contains("gets nobody paused")
}

test "nobody is put back while their account is waiting again, or has a plot" {
  var rejoined = with_ann_taken_off(), gardening = with_ann_taken_off()
  enter(edit rejoined, Applicant { ..waiting("ann", "2027-02-01", 4), id: "again" })
  edit_plot(edit gardening, "1", plot => {
    plot.holder = records.Holder { name: "Ann", account_id: "ann" }
  })

  expect verdict_on_putting_back(rejoined, "sec", _ => {}).contains("only once")
  expect verdict_on_putting_back(gardening, "sec", _ => {}).contains("who has a plot")
}

// ## Plots

test "whoever accepts is the one who gets the plot, and doesn't stay on the list" {
  expect verdict(with_offer(), "ann", db => {
    accept(edit db)
    if each(true, false) {
      edit_plot(edit db, "1", plot => { plot.holder = friend })
    } else {
      set_status(edit db, "ann", :waiting)
    }
  }).contains("whoever accepts")
}

test "a plot gets a new gardener exactly when its offer is accepted" {
  expect verdict(with_offer(), "ann", db => end_offer(edit db, :accepted)).contains("gets the plot")
  friends = Plot { details: offer("1", "ann").plot, holder: records.Holder { name: "A friend" } }
  expect verdict(each(small_garden(), with_offer()), "sec", db => db.plots.put("1", friends))
    .contains("by an accepted offer")
}

fn verdict_on_holders(
  user_id: Str,
  plot_id: Str,
  holder: records.Holder?,
  last_holder: records.Holder?,
) -> Text {
  details = records.PlotDetails { name: plot_id, kind: sunny }
  verdict(with_olive(), user_id, db => db.plots.put(plot_id, Plot { details, holder, last_holder }))
}

test "only a secretary gives a plot back, and only to its last gardener" {
  expect verdict_on_holders("sec", "2", olive, none) == "ok"
  expect verdict_on_holders("olive", "2", olive, none).contains("by an accepted offer")
  expect verdict_on_holders("sec", each("1", "2"), friend, none).contains("by an accepted offer")
}

test "a plot isn't given back to someone who has joined the list again" {
  var before = with_olive()
  edit_plot(edit before, "1", plot => { plot.holder = friend })
  enter(edit before, waiting("olive", "2027-01-01", 4))
  given_back = Plot { details: offer("2", "olive").plot, holder: olive }
  expect verdict(before, "sec", db => db.plots.put("2", given_back))
    .contains("by an accepted offer")
}

test "a plot doesn't change while it's on offer" {
  expect verdict(with_offer(), "sec", db => db.plots.remove("1")).contains("while it's on offer")
}

test "only a secretary records plots" {
  expect verdict(small_garden(), "sec", db => db.plots.remove("1")) == "ok"
  expect verdict(small_garden(), "ann", db => db.plots.remove("1")).contains("records plots")
  plot = Plot { details: records.PlotDetails { name: "3", kind: sunny } }
  expect verdict(small_garden(), "ann", db => db.plots.put(each("1", "3"), plot))
    .contains("records plots")
}

test "a member can give up only their own plot" {
  var before = small_garden()
  bos = Plot {
    details: offer("1", "bo").plot,
    holder: records.Holder { name: "Bo", account_id: "bo" },
  }

  before.plots.put("1", bos)
  expect verdict(before, each("bo", "sec"), db => db.plots.put("1", bos.vacated())) == "ok"
  expect verdict(before, "ann", db => db.plots.put("1", bos.vacated())).contains("only a secretary")
}

fn plot_named(name: Str) -> Plot { Plot { details: records.PlotDetails { name, kind: sunny } } }

test "a plot that's added or edited has a name of its own, whatever white space is in it" {
  gaps: List<Text> = [" ", "  ", "\t", "\r\n", "\u{85}", "\u{A0}", " \u{2003}\u{202F}", "\u{3000}"]
  (first, second, id) = (gaps[each(0..3)], gaps[each(0..gaps.size)], each("2", "3"))
  var before = small_garden()
  before.plots.put("1", plot_named("Top{first}bed"))
  expect verdict(before, "sec", db => db.plots.put(id, plot_named("top{second}bed")))
    .contains("name of its own")
  expect verdict(before, "sec", db => db.plots.put(id, plot_named("Topbed"))) == "ok"
}

test "a twin that an older release saved can be offered, accepted or deleted, but only edited by renaming it" {
  var before = with_offer()
  before.plots.put("2", plot_named("Plot 2"))
  before.plots.put("3", plot_named("Plot  2"))
  before.plots.put("4", plot_named("1\u{A0}"))
  offered = Offer { ..offer("3", "bo"), plot: plot_named("Plot  2").details }
  expect verdict(before, "sec", db => db.offers.put("b", offered)) == "ok"
  expect verdict(before, "ann", db => accept(edit db)) == "ok"
  expect verdict(before, "sec", db => db.plots.remove("3")) == "ok"
  expect verdict(before, "sec", db => db.plots.put("3", plot_named("Plot 3"))) == "ok"
  expect verdict(before, "sec", db => edit_plot(edit db, "3", plot => {
    plot.details.note = "Stony"
  })).contains("name of its own")
}

test "a plot's last gardener is whoever gave it up" {
  expect verdict_on_holders("sec", "1", none, olive) == "ok"
  refusals = [
    verdict_on_holders("sec", "1", none, friend),
    verdict_on_holders("sec", "1", none, none),
    verdict_on_holders("sec", "1", olive, friend),
    verdict_on_holders("sec", "2", none, friend),
    verdict_on_holders("sec", "2", olive, olive),
    verdict_on_holders("sec", "3", none, friend),
  ]

  for refusal in refusals { expect refusal.contains("last gardener") }
}

test "nobody is noted on a plot without declining or missing it" {
  (declined_by, missed_by): (List<Text>, List<Text>) = each((["ann"], []), ([], ["ann"]))
  for before in [small_garden(), with_offer()] {
    expect verdict(before, "sec", db => set_notes(edit db, declined_by, missed_by)) == false_note
  }

  expect verdict(with_offer(), "sec", db => {
    end_offer(edit db, :withdrawn)
    set_notes(edit db, declined_by, missed_by)
  }) == false_note

  new_plot = Plot { details: offer("3", "ann").plot, declined_by, missed_by }
  expect verdict(small_garden(), "sec", db => db.plots.put("3", new_plot)) == false_note
}

test "a secretary can reopen a plot to all who missed it, but never to someone who declined it" {
  before = with_notes(small_garden())
  expect verdict(before, "sec", db => set_notes(edit db, ["bo"], [])) == "ok"
  expect verdict(before, each("cy", ""), db => set_notes(edit db, ["bo"], [])) == false_note
  expect verdict(before, "sec", db => set_notes(edit db, [], ["cy"])) == false_note
  expect verdict(before, "sec", db => set_notes(edit db, [], [])) == false_note
}

test "accepting a plot wipes its notes" {
  before = with_notes(with_offer())
  expect verdict(before, "ann", db => accept(edit db)) == "ok"
  expect verdict(before, "ann", db => {
    accept(edit db)
    set_notes(edit db, ["bo"], ["cy"])
  }) == false_note
}

test "nobody is left out of a plot that has just become vacant" {
  before = with_notes(with_olive())
  (declined_by, missed_by): (List<Text>, List<Text>) = each((["bo"], []), ([], ["cy"]))
  expect verdict(before, "sec", db => edit_plot(edit db, "1", plot => {
    plot = Plot { ..plot.vacated(), declined_by, missed_by }
  })) == false_note
}

fn verdict_on_decline(declined_by: List<Text>, missed_by: List<Text>) -> Text {
  verdict(with_notes(with_offer()), "ann", db => {
    decline(edit db, standing("2020-01-01", has_declined: true))
    set_notes(edit db, declined_by, missed_by)
  })
}

test verdict_on_decline {
  ["bo", "ann"], ["cy"]       => "ok"
  ["bo"], ["cy"]              => "each decline and miss is noted on its plot"
  ["ann"], ["cy"]             => false_note
  ["bo", "ann", "di"], ["cy"] => false_note
  ["bo", "ann"], []           => false_note
  ["bo"], ["cy", "ann"]       => false_note
}

fn verdict_on_miss(declined_by: List<Text>, missed_by: List<Text>) -> Text {
  verdict(with_notes(with_offer()), "", deadline, db => {
    end_offer(edit db, :expired)
    set_notes(edit db, declined_by, missed_by)
  })
}

test verdict_on_miss {
  ["bo"], ["cy", "ann"] => "ok"
  ["bo"], ["cy"]        => "each decline and miss is noted on its plot"
  ["bo"], ["ann"]       => false_note
  [], ["cy", "ann"]     => false_note
  ["bo", "ann"], ["cy"] => false_note
}

// ## Entries

test "members join as themselves, at the back" {
  (early, late) = (waiting("di", "2021-06-01", 4), waiting("di", "2027-01-01", 4))
  expect verdict(small_garden(), "di", db => enter(edit db, late)) == "ok"
  on_paper = Applicant { ..early, account_id: none }
  expect verdict(small_garden(), "sec", db => enter(edit db, on_paper)) == "ok"
  expect verdict(small_garden(), "di", db => enter(edit db, early)).contains("at the back")
  expect verdict(small_garden(), "bo", db => enter(edit db, late)).contains("as themselves")
}

test "nobody backdates their own entry, even as a secretary or at the back" {
  (user_id, since) = each(("sec", "2021-06-01"), ("sec", "2026-12-31"), ("di", "2026-12-31"))
  new_year = date("2027-01-01").start_of_day()
  expect verdict(
    small_garden(),
    user_id,
    new_year,
    db => enter(edit db, waiting(user_id, since, 4)),
  ).contains("at the back")
}

test "only a secretary makes a paper entry, or takes someone else off the list" {
  on_paper = Applicant { ..waiting("di", "2027-01-01", 4), account_id: none }
  expect verdict(small_garden(), "bo", db => enter(edit db, on_paper)).contains("as themselves")
  expect verdict(small_garden(), "bo", db => set_status(edit db, each("ann", "cy"), :left))
    .contains("its owner's")
}

test "nobody who has a plot joins the list, or is linked to an entry" {
  joining = verdict(with_olive(), "olive", db => enter(edit db, waiting("olive", "2027-01-01", 4)))
  linking = verdict(with_olive(), "sec", db => edit_applicant(edit db, "cy", row => {
    row.account_id = "olive"
  }))

  expect joining.contains("who has a plot") and linking.contains("who has a plot")
}

test "an entry and its ticks are its owner's" {
  (user_id, owner, may) = each(
    ("ann", "ann", true),
    ("sec", "cy", true),
    ("bo", "ann", false),
    ("sec", "ann", false),
    ("bo", "cy", false),
  )
  result = verdict(small_garden(), user_id, db => edit_applicant(edit db, owner, row => {
    row.wishes = only_sun
  }))

  expect result == if may { "ok" } else { "an entry and its ticks are its owner's" }
}

test "not even a secretary can erase an entry, or take it from its account" {
  expect verdict(small_garden(), "sec", db => db.applicants.remove("ann")).contains("its owner's")
  expect verdict(small_garden(), "sec", db => edit_applicant(edit db, "ann", row => {
    row.account_id = none
  })).contains("its owner's")
}

fn may_link(user_id: Str, applicant_id: Str, account_id: Text) -> Bool {
  verdict(small_garden(), user_id, db => edit_applicant(edit db, applicant_id, row => {
    row.account_id = account_id
  })) == "ok"
}

test may_link {
  "sec", "cy", "di"  => true
  "sec", "cy", "sec" => false
  "sec", "cy", "ann" => false
  "sec", "ann", "di" => false
  "di", "cy", "di"   => false
}

test "only accepting marks someone as placed, and that's never undone" {
  var has_left = small_garden(), is_placed = with_offer()
  set_status(edit has_left, "ann", :left)
  accept(edit is_placed)
  for before in [small_garden(), with_offer(), has_left] {
    expect verdict(before, "sec", db => set_status(edit db, "ann", :placed)).contains("a stay")
  }

  expect verdict(is_placed, "sec", db => set_status(edit db, "ann", :left)).contains("a stay")
}

test "a newcomer is waiting, and has no decline against them" {
  di = waiting("di", "2027-01-01", 4)
  not_waiting = Applicant { ..di, status: each(:placed, :left) }
  marked = Applicant { ..di, standing: standing("2027-01-01", has_declined: true) }
  expect verdict(small_garden(), "di", db => enter(edit db, not_waiting))
    .contains("begins as waiting")
  expect verdict(small_garden(), "di", db => enter(edit db, marked))
    .contains("nothing but declining")
}

fn may_change_phone(user_id: Str, applicant_id: Str) -> Bool {
  changed = contact(applicant_id, "555 0101")
  result = verdict(small_garden(), user_id, db => db.contacts.put(applicant_id, changed))
  expect result == "ok" or result.contains("only by their owner")
  result == "ok"
}

test may_change_phone {
  "ann", "ann"    => true
  "sec", "cy"     => true
  "bo", "ann"     => false
  "sec", "ann"    => false
  "bo", "cy"      => false
  "", "cy"        => false
  "sec", "nobody" => false
}

test "contact details are kept as they were when someone left" {
  var garden = small_garden()
  expect verdict(garden, "ann", db => db.contacts.remove("ann")).contains("contact details")
  set_status(edit garden, "ann", each(:left, :placed))
  expect verdict(garden, "ann", db => db.contacts.put("ann", contact("ann", "555 0101")))
    .contains("while they wait")
}

// ## Pauses

fn pause_until(day: Str) -> Pause { :until(date(day), date(day).start_of_day()) }

// Ann is paused until `deadline`.
fn with_pause() -> State {
  var garden = small_garden()
  garden.pauses.put("ann", pause_until("1970-01-03"))
  garden
}

fn may_pause(user_id: Str, applicant_id: Str, day: Str) -> Bool {
  result = verdict(with_pause(), user_id, db => db.pauses.put(applicant_id, pause_until(day)))
  expect result == "ok" or result.contains("only paused at their own word")
  result == "ok"
}

test may_pause {
  "bo", "bo", "1970-01-02"   => true
  "ann", "ann", "1971-01-01" => true
  "sec", "cy", "1970-01-02"  => true
  "bo", "bo", "1970-01-01"   => false
  "bo", "bo", "1971-01-02"   => false
  "sec", "bo", "1970-01-02"  => false
  "sec", "ann", "1970-01-04" => false
  "ann", "cy", "1970-01-02"  => false
  "", "cy", "1970-01-02"     => false
}

test "nobody else ends a pause" {
  expect verdict(with_pause(), "ann", db => db.pauses.remove("ann")) == "ok"
  expect verdict(with_pause(), each("bo", "sec", ""), db => db.pauses.remove("ann"))
    .contains("a pause only ends")
}

test "the server ends a pause once its day has begun, and no sooner" {
  expect verdict(with_pause(), "", deadline, db => db.pauses.remove("ann")) == "ok"
  expect verdict(with_pause(), "", deadline - 1ms, db => db.pauses.remove("ann"))
    .contains("a pause only ends")
}

test "a pause is due to end as its day begins in the garden" {
  mistimed: Pause = :until(date("1970-01-03"), deadline + 1ms)
  expect verdict(with_pause(), "ann", db => db.pauses.put("ann", mistimed)).contains("due to end")
  expect verdict(with_pause(), "sec", db => { db.settings.time_zone = "Europe/Paris" })
    .contains("due to end")
}

test "pausing and coming back take nobody off the list" {
  expect verdict(with_pause(), "ann", db => {
    if each(true, false) {
      db.pauses.remove("ann")
    } else {
      db.pauses.put("ann", pause_until("1970-01-04"))
    }

    set_status(edit db, "ann", :left)
  }).contains("change no entry")
}

test "coming back changes no offer" {
  var before = with_offer()
  before.pauses.put("cy", :for_not_answering)
  expect verdict(before, "sec", db => {
    db.pauses.remove("cy")
    end_offer(edit db, :withdrawn)
  }) == "coming back changes no offer"
}

// ## Roll calls

fn closing_on(day: Str) -> RollCall {
  RollCall { closes_on: date(day), closes_at: date(day).start_of_day() + 24h, asked_count: 3 }
}

const roll_call = closing_on("1970-01-15")

// Its id is "r".
fn ask_everyone(edit db: State, started: RollCall = roll_call) {
  db.roll_calls.put("r", started)
  for id in ["ann", "bo", "cy"] { db.unanswered.put(id, "r") }
}

// Only Bo has answered.
fn with_roll_call(take garden: State) -> State {
  ask_everyone(edit garden)
  garden.unanswered.remove("bo")
  garden
}

test "a secretary starts a roll call, which closes at the end of a day 14 to 90 ahead" {
  expect verdict(small_garden(), "sec", db => ask_everyone(edit db)) == "ok"
  (user_id, started) = each(
    ("ann", roll_call),
    ("sec", closing_on("1970-01-14")),
    ("sec", closing_on("1970-04-02")),
    ("sec", RollCall { ..roll_call, closes_at: deadline }),
  )

  expect verdict(small_garden(), user_id, db => ask_everyone(edit db, started))
    .contains("a secretary starts")
}

test "an open roll call isn't moved or doubled, and only a secretary cancels it" {
  before = with_roll_call(small_garden())
  expect verdict(before, "sec", db => db.roll_calls.put("r", closing_on("1970-01-16")))
    .contains("a secretary starts")
  expect verdict(before, "sec", db => { db.settings.time_zone = "Europe/Paris" })
    .contains("during a roll call")
  expect verdict(before, "sec", db => db.roll_calls.put("s", roll_call)).contains("only one")
  expect verdict(before, each("ann", ""), db => db.roll_calls.remove("r")).contains("or cancels")
}

test "a roll call doesn't ask someone who is paused or has left, or ask anyone twice" {
  var has_left = small_garden()
  set_status(edit has_left, "ann", :left)
  for before in [with_pause(), has_left] {
    expect verdict(before, "sec", db => ask_everyone(edit db)).contains("only asks")
  }

  expect verdict(with_roll_call(small_garden()), "sec", db => db.unanswered.put("bo", "r"))
    .contains("only asks")
}

test "someone who answers is no longer awaited" {
  expect verdict(with_roll_call(small_garden()), "ann", db => {
    say_that_ann(
      edit db,
      each(
        :confirmed,
        :paused(date("1970-01-03")),
        :resumed,
        :left,
        :accepted,
        :declined,
        :sent_to_the_back,
      ),
    )
  }).contains("or declining answers")
}

test "nobody who answers is left paused for not answering" {
  var before = with_roll_call(small_garden())
  before.pauses.put("ann", :for_not_answering)
  what: records.Happening = each(:confirmed, :resumed, :paused(date("1970-01-03")), :left)
  for is_still_paused in [true, false] {
    expect verdict(before, "ann", db => {
      say_that_ann(edit db, what)
      db.unanswered.remove("ann")
      if not is_still_paused { db.pauses.remove("ann") }
    }) == if is_still_paused { "nobody who answers is left paused for not answering" } else { "ok" }
  }
}

fn may_answer_for_ann(user_id: Str, what: records.Happening) -> Bool {
  result = verdict(with_roll_call(small_garden()), user_id, db => {
    say_that_ann(edit db, what)
    db.unanswered.remove("ann")
  })

  expect result == "ok" or result.contains("nothing else answers")
  result == "ok"
}

test may_answer_for_ann {
  "ann", :confirmed   => true
  "ann", :resumed     => true
  "ann", :pause_ended => false
  "sec", :resumed     => false
  "sec", :confirmed   => false
  "bo", :confirmed    => false
}

// Ends the roll call, with Ann and Cy yet to answer.
fn end_roll_call(edit db: State, paused: [Str], reprieved: [Str] = []) {
  db.roll_calls.remove("r")
  for id in ["ann", "cy"] { db.unanswered.remove(id) }
  for id in paused { db.pauses.put(id, :for_not_answering) }
  for id in reprieved { db.reprieves.put(id, "r") }
}

test "the close pauses all of those who haven't answered, and only them, and not early" {
  (before, close) = (with_roll_call(small_garden()), roll_call.closes_at)
  expect verdict(before, "", close, db => end_roll_call(edit db, ["ann", "cy"])) == "ok"
  expect verdict(before, "", close, db => end_roll_call(edit db, ["ann", "bo", "cy"]))
    .contains("only paused")
  expect verdict(before, "sec", close - 1ms, db => end_roll_call(edit db, ["ann", "cy"]))
    .contains("only paused")
  expect verdict(before, "", close, db => db.roll_calls.remove("r")).contains("whoever hasn't")
  expect verdict(before, "", close, db => end_roll_call(edit db, ["cy"])).contains("whoever hasn't")
  expect verdict(before, "", close, db => end_roll_call(edit db, ["cy"], reprieved: ["ann"]))
    .contains("whoever hasn't")
}

test "a reprieve lasts just as long as its offer" {
  var before = with_roll_call(with_offer())
  expect verdict(before, "sec", db => end_roll_call(edit db, [], reprieved: ["ann"]))
    .contains("whoever hasn't")

  end_roll_call(edit before, ["cy"], reprieved: ["ann"])
  expect verdict(before, "sec", db => end_offer(edit db, :withdrawn)).contains("whoever hasn't")
  expect verdict(before, "sec", db => db.reprieves.remove("ann")).contains("whoever hasn't")
  expect verdict(before, "ann", db => say_that_ann(edit db, :confirmed))
    .contains("declining answers")
  expect verdict(before, "", db => db.pauses.put("ann", :for_not_answering))
    .contains("an open offer")
}

test "a roll call takes nobody off the list" {
  expect verdict(with_roll_call(small_garden()), "sec", roll_call.closes_at, db => {
    if each(true, false) {
      end_roll_call(edit db, [])
    } else {
      db.events.put("new", Event { ..any_event, what: :confirmed, applicant_id: "bo" })
    }

    for id in ["ann", "cy"] { set_status(edit db, id, :left) }
  }).contains("change no entry")
}

// ## The history

test "the history is never rewritten" {
  var before = small_garden()
  before.events.insert("1", any_event)
  expect verdict(before, "sec", db => db.events.remove("1")) == "the history is never rewritten"
}

test "a change to an entry, a plot or an offer adds to the history" {
  expect verdict(with_offer(), "sec", db => {
    db.events.remove("new")
    match each("entry", "contact", "plot", "offer") {
      "contact" => db.contacts.put("cy", contact("cy", "555 0101"))
      "entry" => set_status(edit db, "bo", :left)
      "plot" => db.plots.remove("2")
      else => end_offer(edit db, :withdrawn)
    }
  }).contains("adds to the history")
}

test "pausing, coming back, and a roll call's start and end add to the history" {
  for (before, user_id, step) in [
    (small_garden(), "ann", "pause"),
    (with_pause(), "ann", "resume"),
    (small_garden(), "sec", "start"),
    (with_roll_call(small_garden()), "sec", "cancel"),
  ] {
    expect verdict(before, user_id, db => {
      db.events.remove("new")
      match step {
        "pause" => db.pauses.put("ann", pause_until("1970-01-03"))
        "resume" => db.pauses.remove("ann")
        "start" => ask_everyone(edit db)
        else => end_roll_call(edit db, [])
      }
    }).contains("add to the history")
  }
}

// Adds plot 3 as that gardener's, with a line in the history that names `named`.
fn add_in_use(edit db: State, gardener: Str, named: Str) {
  db.plots.put("3", Plot {
    details: offer("3", "ann").plot,
    holder: records.Holder { name: gardener },
  })

  db.events.put("new", Event {
    ..any_event,
    what: :plot_added_in_use(sunny, named),
    plot_name: "3",
  })
}

test "the history names the gardener that a plot is added with" {
  expect verdict(small_garden(), "sec", db => add_in_use(edit db, "Dee", "Dee")) == "ok"
  expect verdict(small_garden(), "sec", db => add_in_use(edit db, "Dee", "Olive"))
    .contains("names the gardener")
}

// ## Settings, names and reasons

test "only a secretary changes the settings" {
  expect verdict(small_garden(), "sec", db => { db.settings.reply_days = 1 }) == "ok"
  expect verdict(small_garden(), "ann", db => { db.settings.reply_days = 1 }).contains("settings")
}

test "only a secretary sets someone else's name" {
  expect verdict(small_garden(), each("ann", "sec"), db => db.names.put("ann", "Ann")) == "ok"
  expect verdict(small_garden(), "bo", db => db.names.put("ann", "Ann")).contains("else's name")
}

test "a new name or reason has something to read" {
  (text, expected) =
    each(("\u{200F}", "a new name or reason has something to read"), ("\u{200F}דנה", "ok"))

  expect verdict(small_garden(), "sec", db => {
    match each("garden", "account", "plot", "gardener", "applicant", "reason") {
      "garden" => db.settings.name = text
      "account" => db.names.put("ann", text)
      "plot" => edit_plot(edit db, "1", plot => { plot.details.name = text })
      "gardener" => add_in_use(edit db, text, text)
      "applicant" =>
        db.contacts.put("cy", Private("cy", Contact { name: text, phone: "", note: "" }))
      else => db.events.put("new", Event { ..any_event, what: :removed(text) })
    }
  }) == expected
}

test "a name that was saved with nothing to read doesn't stop its owner from accepting a plot" {
  var before = with_offer()
  before.settings.name = "\u{200F}"
  before.contacts.put("ann", Private("ann", Contact { name: "\u{200F}", phone: "", note: "" }))
  expect verdict(before, "ann", db => {
    accept(edit db)
    edit_plot(edit db, "1", plot => {
      plot.holder = records.Holder { name: "\u{200F}", account_id: "ann" }
    })
  }) == "ok"
}

// ## The daily limit

test "the daily limit doesn't stop any number of pauses from ending, or of reminders" {
  var before = small_garden()
  by_server = Event { ..any_event, by_id: "" }
  for i in 0..50 { before.events.insert("{i}", by_server) }
  what: records.Happening = each(:pause_ended, :reminded_to_answer(roll_call.closes_on))
  expect verdict(before, "", db => db.events.put("new", Event { ..by_server, what })) == "ok"
}

// ## Invariants

test "a plot has only one open offer, and so does a person" {
  before = with_offer()
  var after = copy before
  after.offers.put("b", each(offer("1", "bo"), offer("2", "ann")))
  expect not rules.only_one_open_offer_each(before, after)
}

test "an account is on the list only once" {
  again = Applicant { ..waiting("ann", "2027-01-01", 4), id: "again" }
  expect verdict(small_garden(), "ann", db => enter(edit db, again)).contains("only once")
}

test "no two people who are waiting share a place" {
  twin = Applicant { ..waiting("di", "2020-01-01", 1), account_id: none }
  var garden = small_garden()
  expect verdict(garden, "sec", db => enter(edit db, twin)).contains("share a place")
  set_status(edit garden, "ann", :left)
  expect verdict(garden, "sec", db => enter(edit db, twin)) == "ok"
}

test "nobody moves into a place that's taken" {
  before = small_garden()
  var after = copy before
  edit_applicant(edit after, "bo", row => {
    row.standing = standing("2020-01-01", has_declined: false)
  })

  expect not rules.no_two_share_a_place(before, after)
}

test "an entry can't take another's id, and so its turn" {
  expect verdict(small_garden(), "sec", db => edit_applicant(edit db, "ann", row => {
    row.id = "bo"
  })) == "an entry is saved under its own id"
}

test "each entry has contact details of its own" {
  di = waiting("di", "2027-01-01", 4)
  expect verdict(small_garden(), "di", db => db.applicants.put("di", di)).contains("of its own")
  expect verdict(small_garden(), "ann", db => db.contacts.put("ann", contact("bo")))
    .contains("of its own")
}

test "nobody leaves the list while they have an offer" {
  user_id = each("ann", "sec")
  expect verdict(small_garden(), user_id, db => set_status(edit db, "ann", :left)) == "ok"
  expect verdict(with_offer(), user_id, db => set_status(edit db, "ann", :left))
    .contains("to someone who is waiting")
}

test "nobody who is paused has an open offer" {
  expect verdict(with_offer(), "ann", db => db.pauses.put("ann", pause_until("1970-01-03")))
    == "nobody who is paused has an open offer"
  expect verdict(with_pause(), "sec", db => db.offers.put("a", offer("1", "bo"))) == "ok"

  before = with_pause()
  var after = copy before
  after.offers.put("a", offer("1", "ann"))
  expect not rules.paused_people_have_no_offer(before, after)
}

// In a change, other rules refuse these first. Only the invariants would find them in a backup.
test "an open offer needs a vacant plot and someone who is waiting" {
  var before = with_olive()
  set_status(edit before, "bo", :left)
  var after = copy before
  after.offers.put("a", each(offer("1", "bo"), offer("no such plot", "nobody")))
  expect not rules.offered_people_are_waiting(before, after)
  expect not rules.offered_plots_are_vacant(before, after)
}

test "a plot isn't given back or removed while it's on offer" {
  before = with_offer()
  var after = copy before
  if each(true, false) {
    after.plots.remove("1")
  } else {
    edit_plot(edit after, "1", plot => { plot.holder = olive })
  }

  expect not rules.offered_plots_are_vacant(before, after)
}
