// Plays random seasons on the real server and on a paper list, and compares the two after each
// step. The paper list is written from the brief and NOTES.md, and shares no logic with the server.
// It says which steps are allowed, and the server has to take just those.
import calls { Edit, ExportCall }
import random
import time
import server/scenarios { Checkpoint, OutgoingCall, TestClient, checkpoint, wait }
import ../share/kinds { Beds, Kind, PlotSize, Sun, Wishes }
import ../share/wording { long_date }
import ./answers
import ./applicants { Application }
import ./desk
import ./expiry
import ./forgiveness
import ./helpers/clock { skip_days }
import ./helpers/samples { date, shady, sunny }
import ./helpers/steps {
  add_from_paper, add_plot, cancel_roll_call, entry, offering, putting_back, seen_plot, starting,
}
import ./helpers/users { id_of, joined, signed_in }
import ./holdings
import ./main { play }
import ./offers
import ./pauses
import ./plots
import ./records { Pause, SkipReason }
import ./removals
import ./replies
import ./roll_calls
import ./roster

// ## The paper list

// An account is an index into this.
const member_names: List<Text> = ["ann", "bo", "cy", "di"]

// Days are counted from the first of the season.
fn calendar(day: Int) -> time.Date {
  date("2027-03-01").plus_days(day) else panic("it's only 2027")
}

// A decline, and how its person's line read before it.
data Refusal { offer_id: Text, patch_id: Text, since: Int, written_at: Int, declines: Int }

type Absence = back_on(time.Date) | silent

// `number` is the step at which it started.
data Census { number: Int, last_day: Int, asked: Int, answered: Int = 0 }

// `written_at` is the step at which they were given their place. `owes` has the roll calls that
// they've yet to answer.
data Person {
  id: Text,
  name: Text,
  account: Int?,
  wishes: Wishes,
  since: Int,
  written_at: Int,
  declines: Int = 0,
  unforgiven: List<Refusal> = [],
  misses: Int = 0,
  absence: Absence? = none,
  owes: List<Census> = [],
}

fn Person.would_take(self, kind: Kind) -> Bool {
  @wishes.sizes.has(kind.size) and @wishes.suns.has(kind.sun) and @wishes.beds.has(kind.beds)
}

fn Person.is_awaited_by(self, census: Census) -> Bool {
  @owes.any(it => it.number == census.number)
}

data Asked { offer_id: Text, person_id: Text, last_day: Int }

data Patch {
  id: Text,
  kind: Kind,
  gardener: Person? = none,
  given_up_by: Person? = none,
  asked: Asked? = none,
  declined: List<Text> = [],
  missed: List<Text> = [],
}

// `people` is in the list's order. `gone` has those who are off it, latest last, each with whether
// they were taken off and have had no plot since. `inboxes` has each account's mail since it last
// joined. `diary` has each kind of thing that has happened.
data Season {
  admin: TestClient,
  members: List<TestClient>,
  today: Int = 0,
  step: Int = 0,
  people: List<Person> = [],
  gone: List<(Person, Bool)> = [],
  patches: List<Patch> = [],
  census: Census? = none,
  inboxes: Map<Int, List<OutgoingCall>> = Map(),
  diary: Set<Text> = Set(),
}

fn Season.offer_to(self, person: Person) -> Asked? {
  copy @patches.first_where(patch => patch.asked?.person_id == person.id)?.asked
}

fn Season.is_free(self, account: Int) -> Bool {
  not @people.any(it => it.account == account)
    and not @patches.any(it => it.gardener?.account == account)
}

// Goes down the list, and returns who is next and who was skipped on the way.
fn Season.turn(self, patch: Patch) -> (Text?, List<(Text, SkipReason)>) {
  var skipped = List<(Text, SkipReason)>()
  for person in @people {
    reason: SkipReason = if person.absence is not none {
      :paused
    } else if patch.declined.has(person.id) {
      :declined_it
    } else if not person.would_take(patch.kind) {
      :unsuitable
    } else if patch.missed.has(person.id) {
      :missed_it
    } else if @offer_to(person) is not none {
      :has_another_offer
    } else {
      return (person.id, skipped)
    }

    skipped.push((person.id, reason))
  }

  (none, skipped)
}

// ## Steps

fn Season.voice_of(self, person: Person) -> TestClient {
  if person.account is some(account) { copy @members[account] } else { copy @admin }
}

// Sends the call, which has to be refused unless it's allowed. Returns `is_allowed`.
fn Season.attempt(
  edit self,
  what: Str,
  take client: TestClient,
  call: ExportCall<()>,
  is_allowed: Bool,
) -> Bool {
  if is_allowed {
    client.send(call)
    _ = @diary.add(what)
  } else {
    expect client.send(call) fails e and e.kind is :invalid
  }

  is_allowed
}

fn Season.add_on_paper(edit self, name: Str, wishes: Wishes, since: Int) {
  id = add_from_paper(@admin, name, "{calendar(since)}", wishes)
  at = @people.count(other => other.since <= since)
  if at < @people.size { _ = @diary.add("backdated") }
  @people.insert(at, Person { id, name, account: none, wishes, since, written_at: @step })
}

fn Season.join(edit self, name: Str, wishes: Wishes, account: Int) {
  joining = Server.applicants.join(Application { name, wishes })
  if @attempt("joined", @members[account], joining, @is_free(account)) {
    @inboxes[account] = []
    @people.push(Person {
      id: entry(@members[account]).id,
      name,
      account,
      wishes,
      since: @today,
      written_at: @step,
    })
  }
}

fn Season.change_ticks(edit self, at: Int, wishes: Wishes) {
  person = copy @people[at]
  was = Application { name: person.name, wishes: person.wishes }
  edited = Edit.of(was, Application { ..was, wishes })
  _ = @voice_of(person).send(Server.applicants.change(person.id, edited))
  @people[at].wishes = wishes
  _ = @diary.add("reticked")
}

fn Season.leave(edit self, at: Int, is_by_choice: Bool) {
  person = copy @people[at]
  may_go = @offer_to(person) is none
  has_gone = if is_by_choice {
    @attempt("left", @voice_of(person), Server.applicants.leave(person.id), may_go)
  } else {
    @attempt("removed", @admin, Server.roster.remove(person.id, "Moved away"), may_go)
  }

  if has_gone and is_by_choice { @hear_from(at) }
  if has_gone { @gone.push((@people.remove(at), not is_by_choice)) }
}

// Tries one of the last few who went.
fn Season.put_back(edit self, edit dice: random.Rng) {
  if @gone.is_empty() { return }
  index = @gone.size - 1 - dice.below(min(4, @gone.size))
  (person, may_return) = copy @gone[index]
  is_allowed = may_return and (person.account.map(account => @is_free(account)) else true)
  if not @attempt("put back", @admin, putting_back(@admin, person.id), is_allowed) { return }

  _ = @gone.remove(index)
  at = @people.count(other => (other.since, other.written_at) < (person.since, person.written_at))
  owes = person.owes.filter(it => it.number == @census?.number)
  @people.insert(at, Person { ..person, absence: none, owes })
}

fn Season.link(edit self, at: Int, account: Int) {
  linking = Server.roster.link(@people[at].id, id_of(@admin, member_names[account]))
  if @attempt("linked", @admin, linking, @people[at].account is none and @is_free(account)) {
    @people[at].account = account
  }
}

// Takes a plot one stage on. `roll` is from 0 to 5, and chooses how.
fn Season.advance(edit self, index: Int, roll: Int) {
  var patch = copy @patches[index]
  if patch.gardener.take() is some(gardener) {
    @give_up(edit patch, gardener, is_by_choice: roll < 4)
  } else if patch.asked.take() is some(asked) {
    @follow_up(edit patch, asked, roll)
  } else if @turn(patch).0 is some(person_id) {
    last_day = @today + 1 + roll / 4
    offer_id = @admin.send(offering(patch.id, person_id, "{calendar(last_day)}"))
    patch.asked = Asked { offer_id, person_id, last_day }
  }

  @patches[index] = patch
  @pause_the_silent()
}

fn Season.give_up(self, edit patch: Patch, gardener: Person, is_by_choice: Bool) {
  if is_by_choice and gardener.account is some(account) {
    @members[account].send(Server.holdings.give_up(patch.id))
  } else {
    @admin.send(Server.plots.vacate(seen_plot(@admin, patch.id)))
  }

  patch = Patch { id: patch.id, kind: patch.kind, given_up_by: gardener }
}

fn Season.follow_up(edit self, edit patch: Patch, asked: Asked, roll: Int) {
  at = @people.find_where(person => person.id == asked.person_id) else panic("they're waiting")
  match roll {
    0 => @admin.send(Server.offers.withdraw(asked.offer_id))
    1 => {
      @admin.send(Server.offers.extend(asked.offer_id, calendar(asked.last_day + 1)))
      patch.asked = Asked { ..asked, last_day: asked.last_day + 1 }
    }
    2 => {
      @voice_of(@people[at]).send(Server.replies.accept(asked.offer_id))
      @hear_from(at)
      account = @people[at].account
      for edit earlier in @gone {
        if account is not none and earlier.0.account == account { earlier.1 = false }
      }

      @gone.push((@people[at], false))
      patch = Patch { id: patch.id, kind: patch.kind, gardener: @people.remove(at) }
    }
    else => {
      @voice_of(@people[at]).send(Server.replies.decline(asked.offer_id))
      @hear_from(at)
      patch.declined.push(asked.person_id)
      Person { since, written_at, declines, .. } = @people[at]
      @people[at].unforgiven.push(Refusal {
        offer_id: asked.offer_id,
        patch_id: patch.id,
        since,
        written_at,
        declines,
      })

      @people[at].declines += 1
      if @people[at].declines == 2 {
        person = @people.remove(at)
        @people.push(Person { ..person, since: @today, written_at: @step, declines: 0 })
        _ = @diary.add("sent to the back")
      }
    }
  }
}

// Picks someone who has declined, and tries one of their declines, which is usually the latest.
fn Season.forgive(edit self, edit dice: random.Rng) {
  decliners = @people.filter(person => not person.unforgiven.is_empty())
  if decliners.is_empty() { return }
  person = decliners[dice.below(decliners.size)]
  latest = person.unforgiven.size - 1
  chosen = if dice.below(3) == 0 { 0 } else { latest }
  Refusal { offer_id, patch_id, since, written_at, declines } = person.unforgiven[chosen]
  forgiving = Server.forgiveness.forgive(person.id, offer_id, "Our mistake")
  what = if declines == 0 { "forgiven a first" } else { "forgiven a second" }
  if not @attempt(what, @admin, forgiving, chosen == latest) { return }

  @people.retain(other => other.id != person.id)
  at = @people.count(other => (other.since, other.written_at) < (since, written_at))
  @people.insert(at, Person {
    ..person,
    since,
    written_at,
    declines,
    unforgiven: person.unforgiven[..latest],
  })

  for edit patch in @patches {
    if patch.id == patch_id { patch.declined.retain(id => id != person.id) }
  }
}

fn Season.give_back(edit self, index: Int) {
  patch = copy @patches[index]
  is_allowed = patch.asked is none
    and patch.given_up_by is some(last)
    and (last.account.map(account => @is_free(account)) else true)
  if @attempt(
    "given back",
    @admin,
    Server.plots.give_back(seen_plot(@admin, patch.id)),
    is_allowed,
  ) {
    @patches[index] = Patch { ..patch, gardener: patch.given_up_by, given_up_by: none }
  }
}

fn Season.ask_again(edit self, index: Int) {
  patch = copy @patches[index]
  is_allowed = patch.asked is none and not patch.missed.is_empty()
  if @attempt("asked again", @admin, Server.expiry.ask_again(patch.id), is_allowed) {
    @patches[index].missed.clear()
  }
}

fn Season.pause(edit self, at: Int, days: Int) {
  (person, until) = (copy @people[at], calendar(@today + days))
  is_allowed = days >= 1 and @offer_to(person) is none
  if @attempt("paused", @voice_of(person), Server.pauses.pause(person.id, until), is_allowed) {
    @people[at].absence = :back_on(until)
    @hear_from(at)
  }
}

fn Season.resume(edit self, at: Int) {
  person = copy @people[at]
  resuming = Server.pauses.resume(person.id)
  if @attempt("resumed", @voice_of(person), resuming, person.absence is not none) {
    @people[at].absence = none
    @hear_from(at)
  }
}

fn Season.call_roll(edit self, days: Int) {
  asked = @people.count(person => person.absence is none)
  census = Census { number: @step, last_day: @today + days, asked }
  calling = starting(asked, "{calendar(census.last_day)}")
  if not @attempt("called the roll", @admin, calling, days >= 14 and @census is none) { return }
  @census = census
  for edit person in @people {
    if person.absence is none { person.owes.push(census) }
  }
}

fn Season.cancel_census(edit self) {
  census = @census.take() else return
  cancel_roll_call(@admin)
  for edit person in @people { person.owes.retain(it => it.number != census.number) }
  _ = @diary.add("cancelled")
}

// Few offers would otherwise outlast a roll call.
fn Season.extend_past_the_close(edit self, index: Int, days: Int) {
  (some(census), some(asked)) = (copy @census, copy @patches[index].asked) else return
  last_day = max(census.last_day + days, asked.last_day + 1)
  @admin.send(Server.offers.extend(asked.offer_id, calendar(last_day)))
  @patches[index].asked = Asked { ..asked, last_day }
  @let_days_pass(census.last_day + 1 - @today)
}

fn Season.confirm(edit self, at: Int) {
  person = copy @people[at]
  confirming = Server.answers.confirm(person.id)
  if @attempt("confirmed", @voice_of(person), confirming, not person.owes.is_empty()) {
    @hear_from(at)
  }
}

fn Season.hear_from(edit self, at: Int) {
  if edit @census is some(census) and @people[at].is_awaited_by(census) { census.answered += 1 }
  @people[at].owes.clear()
  if @people[at].absence == :silent { @people[at].absence = none }
}

fn Season.pause_the_silent(edit self) {
  for at, person in copy @people {
    if person.owes.all(it => it.last_day >= @today) { continue }
    if @offer_to(person) is not none {
      _ = @diary.add("given until an offer ends")
      continue
    }

    owes = person.owes.filter(it => it.last_day >= @today)
    @people[at] = Person { ..person, absence: :silent, owes }
    _ = @diary.add("paused for silence")
  }
}

fn Season.let_days_pass(edit self, count: Int) {
  skip_days(count)
  @today += count
  for edit patch in @patches {
    asked = copy patch.asked else continue
    if @today <= asked.last_day { continue }
    patch.asked = none
    patch.missed.push(asked.person_id)
    for edit person in @people {
      if person.id == asked.person_id { person.misses += 1 }
    }
  }

  for edit person in @people {
    if person.absence is some(:back_on(day)) and day <= calendar(@today) {
      person.absence = none
      _ = @diary.add("came back")
    }
  }

  if @census is some(census) and census.last_day < @today { @census = none }
  @pause_the_silent()

  // A session doesn't last a whole season.
  @admin = signed_in("admin")
  @members = member_names.map(name => signed_in(name))
}

fn any_wishes(edit dice: random.Rng) -> Wishes {
  Wishes {
    sizes: List.filled_by(3, _ => PlotSize.all[dice.below(3)]),
    suns: List.filled_by(3, _ => Sun.all[dice.below(3)]),
    beds: List.filled_by(2, _ => Beds.all[dice.below(2)]),
  }
}

fn Season.take_any_step(edit self, edit dice: random.Rng, new_name: Str) {
  (account, index) = (dice.below(member_names.size), dice.below(@patches.size))
  match dice.below(52) {
    0 | 1 => @let_days_pass(1 + dice.below(2))
    2 | 3 => @add_on_paper(new_name, any_wishes(edit dice), @today - dice.below(6))
    4 | 5 => @join(new_name, any_wishes(edit dice), account)
    6..=11 if @people.is_empty() => {}
    6 | 7 => @change_ticks(dice.below(@people.size), any_wishes(edit dice))
    8 | 9 => @leave(dice.below(@people.size), is_by_choice: dice.below(2) == 0)
    10 | 11 => @link(dice.below(@people.size), account)
    12..=14 => @give_back(index)
    15 | 16 => @ask_again(index)
    17 => @forgive(edit dice)
    18..=27 if @people.is_empty() => {}
    18 => @pause(dice.below(@people.size), days: dice.below(6))
    19..=23 => @resume(dice.below(@people.size))
    24..=26 => @confirm(dice.below(@people.size))
    27 => @leave(@people.size - 1, is_by_choice: false)  // Their ticket may be given out again.
    28..=30 => @put_back(edit dice)
    31 | 32 => @call_roll(days: 13 + dice.below(3))
    33 if dice.below(2) == 0 => @cancel_census()
    33..=35 => @extend_past_the_close(index, days: dice.below(4))
    else => @advance(index, dice.below(6))
  }
}

// ## Comparing

fn absence_of(shown: Pause?) -> Absence? {
  pause = try shown
  if pause is :until(day, _) { :back_on(day) } else { :silent }
}

fn Season.compare_roll_call(self) {
  shown = @admin.send(Server.roll_calls.overview())
  expect shown.audience.count == @people.count(it => it.absence is none)
  expect shown.reprieved.map(it => copy it.id)
    == @people.filter(it => it.owes.any(owed => owed.last_day < @today)).map(it => copy it.id)
  expect shown.open.map(it => (it.closes_on, it.asked_count, it.answered_count))
    == @census.map(it => (calendar(it.last_day), it.asked, it.answered))
  if shown.open is some(open) and @census is some(census) {
    expect open.silent.map(it => copy it.id)
      == @people.filter(it => it.is_awaited_by(census)).map(it => copy it.id)
  }
}

fn Season.compare_secretarys_screens(self) {
  listed = @admin.send(Server.roster.list()).sorted_by(it => it.position)
  expect listed.size == @people.size
  for at, person in @people {
    row = listed[at]
    expect row.id == person.id and row.position == at + 1 and row.since == calendar(person.since)
    expect row.name == person.name and row.wishes == person.wishes
    expect row.has_declined == (person.declines == 1) and row.missed_count == person.misses
    expect row.has_account == (person.account is not none)
    expect absence_of(row.pause) == person.absence
  }

  expect @admin.send(Server.removals.list()).map(it => copy it.applicant_id)
    == @gone.filter(it => it.1).map(it => copy it.0.id).reversed()

  openings = @admin.send(Server.desk.overview()).openings
  vacant = @patches.filter(patch => patch.gardener is none and patch.asked is none)
  expect openings.map(it => (copy it.next?.id, it.skipped.map(skip => (copy skip.id, skip.reason))))
    == vacant.map(it => @turn(it))
  expect @admin.send(Server.plots.list()).map(it => (copy it.holder, copy it.last_holder))
    == @patches.map(it => (copy it.gardener?.name, copy it.given_up_by?.name))

  middle = @people.size / 2
  if @people.get(middle) is some(person) {
    @compare_entry(@admin.send(Server.applicants.one(person.id)), middle)
  }
}

fn Season.compare_members_screen(self, account: Int) {
  member = @members[account]
  expect member.send(Server.holdings.mine())?.id
    == @patches.first_where(it => it.gardener?.account == account)?.id
  if @people.find_where(it => it.account == account) is some(at) {
    @compare_entry(entry(member), at)
  } else {
    expect member.send(Server.applicants.mine()) is none
  }
}

fn Season.compare_entry(self, shown: applicants.Entry, at: Int) {
  expect shown.id == @people[at].id and shown.position == at + 1
  expect shown.waiting_count == @people.size
  expect absence_of(shown.pause) == @people[at].absence
  expect (shown.question is none) == @people[at].owes.is_empty()
  expect shown.paused_ahead == @people[..at].count(it => it.absence is not none)
  expect shown.offer.map(it => (copy it.id, it.reply_by))
    == @offer_to(@people[at]).map(it => (copy it.offer_id, calendar(it.last_day)))
  expect Set.of(shown.prospects.map(it => it.kind)).size == 18
  for prospect in shown.prospects {
    expect prospect.position
      == 1 + @people[..at].count(it => it.absence is none and it.would_take(prospect.kind))
    expect prospect.plot_count == @patches.count(it => it.kind == prospect.kind)
  }
}

// However someone with an account came to be waiting, their mail doesn't leave them thinking that
// they aren't, and has told them of whatever could cost them a plot.
fn Season.compare_mail(edit self, since: Checkpoint) {
  wait(1s)
  for account, name in member_names {
    edit inbox = @inboxes.get_or_insert(account, [])
    inbox.append(since.outgoing_calls("MAIL {name}@example.com"))
  }

  for person in @people {
    inbox = @inboxes.get(person.account else continue) else panic("each account has one")
    expect inbox.last()?.header("subject") != "You've been taken off the waiting list"
    if person.absence == :silent {
      expect has_letter(inbox, "plots will go past", "press Resume")
    }

    if @census is some(census) and person.is_awaited_by(census) {
      expect has_letter(inbox, "confirm", long_date(calendar(census.last_day)))
    }

    for i, patch in @patches {
      if patch.asked is some(asked) and asked.person_id == person.id {
        expect has_letter(inbox, "Plot {i}", long_date(calendar(asked.last_day)))
      }
    }
  }
}

fn has_letter(inbox: [OutgoingCall], topic: Str, detail: Str) -> Bool {
  inbox.any(letter => letter.body.contains(topic) and letter.body.contains(detail))
}

test "the server keeps the same list as a careful secretary would on paper" with scenarios {
  set_time_limit(5m)
  seed = each(1, 2, 3, 4)
  play(() => {
    var season = Season { admin: signed_in("admin"), members: member_names.map(it => joined(it)) }
    for i, kind in [sunny, shady, Kind { size: :medium, sun: :partial, beds: :raised }] {
      season.patches.push(Patch { id: add_plot(season.admin, "Plot {i}", kind), kind })
    }

    var dice = random.new(seed)
    for step in 0..1100 {
      season.step = step
      since = checkpoint()
      season.take_any_step(edit dice, new_name: "Applicant {step}")
      season.compare_mail(since)
      season.compare_secretarys_screens()
      season.compare_roll_call()
      season.compare_members_screen(step % member_names.size)
    }

    // A season that never got to one of these would pass without trying it.
    for what in [
      "backdated", "joined", "reticked", "left", "removed", "linked", "sent to the back",
      "given back", "asked again", "forgiven a first", "forgiven a second",
      "paused", "resumed", "came back", "called the roll", "cancelled", "confirmed",
      "paused for silence", "given until an offer ends", "put back",
    ] {
      expect season.diary.has(what)
    }
  })
}
