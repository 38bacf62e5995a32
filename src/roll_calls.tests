import tasks
import test_tabs { css }
import extra/data_table { Query }
import server/scenarios { TestClient, checkpoint, kill, wait }
import ../share/kinds { anything }
import ./answers
import ./applicants { Application }
import ./helpers/clock { late, skip_to }
import ./helpers/mailbox { last_letter_has, subjects }
import ./helpers/samples { date }
import ./helpers/steps {
  Cast, add_from_paper, applied, call_roll, cancel_roll_call, confirm_own, entry, move_garden,
  names_in_order, new_garden, next_for_each_plot, offering, open_roll_call, own_history, pause_own,
  positions, resume_own, starting, tally,
}
import ./helpers/users { id_of, invited, signed_in }
import ./main { play }
import ./minutes
import ./offers
import ./people
import ./replies
import ./roster

with scenarios

fn paused_for_silence(secretary: TestClient) -> List<Text> {
  secretary.send(Server.roster.list())
    .filter(it => it.pause == :for_not_answering)
    .map(it => copy it.name)
}

fn garden_history(secretary: TestClient) -> List<Text> {
  secretary.send(Server.minutes.list(Query { search: "roll call" })).rows.map(it => copy it.text)
}

test "a roll call asks just those who are waiting and not paused when it starts" {
  play(() => {
    Cast { admin, ann, bo, .. } = new_garden()
    pause_own(bo, "2027-04-01")
    expect admin.send(starting(3)) fails e and e.message.contains("The list has changed")
    admin.send(starting(2))
    resume_own(bo)
    _ = applied("eve")
    expect tally(admin) == "0 of 2, but not [ann, cy]"
    expect own_history(ann)[0]
      == "Asked in a roll call whether a plot is still wanted, to answer by March 15, 2027."
  })
}

test "a secretary's roll call closes 14 to 90 days ahead, and holds the time zone until it's cancelled" {
  play(() => {
    Cast { admin, ann, .. } = new_garden()
    for day in ["2027-03-14", "2027-05-31", "9999-12-31"] {
      expect admin.send(starting(3, day)) fails e and e.field == "closes_on"
    }

    expect ann.send(starting(3)) fails e and e.kind is :forbidden
    call_roll(admin)
    expect call_roll(admin) fails e and e.message == "A roll call is already open."
    expect move_garden(admin, "Europe/Paris") fails e and e.message.contains("during a roll call")

    cancelling = Server.roll_calls.cancel(open_roll_call(admin).id)
    expect ann.send(cancelling) fails e and e.kind is :forbidden
    admin.send(cancelling)
    move_garden(admin, "Europe/Paris")
    call_roll(admin, "2027-05-30")
    expect admin.send(cancelling) fails e and e.message == "That roll call is already over."
    expect garden_history(admin) == [
      "A roll call was started, asking 3 people to answer by May 30, 2027.",
      "The roll call was cancelled.",
      "A roll call was started, asking 3 people to answer by March 15, 2027.",
    ]
  })
}

test "when two secretaries start a roll call at once, everyone is asked once" {
  play(() => {
    Cast { admin, ann, .. } = new_garden()
    secretaries = [admin, invited("sam", :secretary).0]
    simulate(only: [], () => {
      replies = tasks.map_index(2, i => secretaries[i].post_call(starting(3)))
      expect replies.count(reply => reply.contains("already open")) == 1
    })

    expect own_history(ann).count(it => it.starts_with("Asked")) == 1
  })
}

// ## Closing

test "whoever hasn't answered when the closing date ends is paused, and can resume" {
  play(() => {
    Cast { admin, ann, bo, cy, .. } = new_garden()
    dee_id = add_from_paper(admin, "Dee", "2027-03-01")
    call_roll(admin)
    skip_to("2027-03-02")
    eve = applied("eve")
    confirm_own(bo)
    pause_own(cy, "2027-06-01")
    expect tally(admin) == "2 of 4, but not [ann, Dee]"
    admin.send(Server.answers.confirm(dee_id))
    skip_to("2027-03-15", late)
    expect next_for_each_plot(admin)[0] == "Plot 1: ann"

    skip_to("2027-03-16")
    expect paused_for_silence(admin) == ["ann"]
    expect garden_history(admin)[0] == "The roll call closed, and 1 person was paused."
    expect names_in_order(admin) == ["ann", "bo", "cy", "Dee", "eve"]
    expect next_for_each_plot(admin)[0] == "Plot 1: bo" and positions(eve) == (5, 3)
    expect confirm_own(ann) fails e and e.message.contains("is over")
    resume_own(ann)
    expect next_for_each_plot(admin)[0] == "Plot 1: ann"
  })
}

test "someone whose account is disabled is paused with no mail, and can resume once it's enabled" {
  play(() => {
    Cast { admin, ann, cy, .. } = new_garden()
    admin.send(Server.people.set_disabled(id_of(admin, "bo"), true))
    since = checkpoint()
    call_roll(admin)
    for member in [ann, cy] { confirm_own(member) }
    expect tally(admin) == "2 of 3, but not [bo]"
    skip_to("2027-03-16")
    expect paused_for_silence(admin) == ["bo"]
    expect last_letter_has("admin", since, "1 person was paused")

    skip_to("2027-03-17")
    admin.send(Server.people.set_disabled(id_of(admin, "bo"), false))
    wait(15m)
    bo = signed_in("bo")
    expect entry(bo).pause == :for_not_answering and subjects("bo", since).is_empty()
    resume_own(bo)
    expect entry(bo).pause is none and positions(bo) == (2, 2)
  })
}

test "someone with a live offer at the close has until it ends to answer" {
  play(() => {
    Cast { admin, ann, bo, cy, plot_ids } = new_garden()
    call_roll(admin)
    skip_to("2027-03-10")
    ids = [ann, bo, cy].map(member => entry(member).id)
    offer_ids = [0, 1, 2].map(i => admin.send(offering(plot_ids[i], ids[i], "2027-03-20")))
    skip_to("2027-03-16")
    expect paused_for_silence(admin).is_empty()
    expect garden_history(admin)[0] == "The roll call closed, and 0 people were paused."

    skip_to("2027-03-17")
    bo.send(Server.replies.decline(offer_ids[1]))
    admin.send(Server.offers.withdraw(offer_ids[2]))
    expect paused_for_silence(admin) == ["cy"]

    skip_to("2027-03-21")
    expect paused_for_silence(admin) == ["ann", "cy"] and not entry(ann).has_declined
    expect next_for_each_plot(admin) == ["Plot 1: bo", "Plot 2: ", "Plot 3: bo"]
  })
}

test "an offer that's extended after the close leaves longer to confirm" {
  play(() => {
    Cast { admin, ann, plot_ids, .. } = new_garden()
    offer = admin.send(offering(plot_ids[0], entry(ann).id, "2027-03-16"))
    call_roll(admin)
    skip_to("2027-03-16")
    admin.send(Server.offers.extend(offer, date("2027-03-20")))
    skip_to("2027-03-20", late)
    confirm_own(ann)
    skip_to("2027-03-21")
    expect paused_for_silence(admin) == ["bo", "cy"]
  })
}

test "an offer that ends with the closing date gives no more time, whichever job runs first" {
  play(() => {
    Cast { admin, ann, plot_ids, .. } = new_garden()
    _ = admin.send(offering(plot_ids[0], entry(ann).id, "2027-03-15"))
    call_roll(admin)
    skip_to("2027-03-15", late)
    simulate(only: [], () => skip_to("2027-03-16"))
    expect paused_for_silence(admin) == ["ann", "bo", "cy"]
    expect garden_history(admin).has("The roll call closed, and 3 people were paused.")
  })
}

test "a later roll call doesn't let someone off answering, but one answer does for both" {
  (meanwhile, is_paused) =
    each(("nothing", true), ("it's cancelled", true), ("she confirms", false))
  play(() => {
    Cast { admin, ann, plot_ids, .. } = new_garden()
    _ = admin.send(offering(plot_ids[0], entry(ann).id, "2027-03-20"))
    call_roll(admin)
    skip_to("2027-03-16")
    call_roll(admin, "2027-03-30")
    if meanwhile == "it's cancelled" { cancel_roll_call(admin) }
    if meanwhile == "she confirms" { confirm_own(ann) }
    skip_to("2027-03-21")
    expect (entry(ann).pause is not none) == is_paused

    skip_to("2027-03-31")
    lines = own_history(signed_in("ann")).count(it => it.starts_with("Paused"))
    expect lines == if is_paused { 1 } else { 0 }
  })
}

test "someone who is paused during the next roll call answers it by resuming" {
  play(() => {
    Cast { admin, ann, bo, cy, plot_ids } = new_garden()
    call_roll(admin)
    for member in [bo, cy] { confirm_own(member) }
    skip_to("2027-03-10")
    _ = admin.send(offering(plot_ids[0], entry(ann).id, "2027-03-20"))
    skip_to("2027-03-17")
    call_roll(admin, "2027-03-31")
    skip_to("2027-03-21")
    expect paused_for_silence(admin) == ["ann"] and tally(admin) == "0 of 3, but not [ann, bo, cy]"

    skip_to("2027-03-22")
    resume_own(ann)
    expect tally(admin) == "1 of 3, but not [bo, cy]"
    skip_to("2027-04-01")
    expect paused_for_silence(signed_in("admin")) == ["bo", "cy"]
  })
}

test "a roll call that's cancelled pauses nobody, and the next asks everyone again" {
  play(() => {
    Cast { admin, ann, bo, .. } = new_garden()
    call_roll(admin)
    confirm_own(bo)
    skip_to("2027-03-05")
    cancel_roll_call(admin)
    expect entry(ann).question is none
    for day in ["2027-03-08", "2027-03-16"] { skip_to(day) }
    expect paused_for_silence(admin).is_empty()
    call_roll(admin, "2027-03-30")
    expect tally(admin) == "0 of 3, but not [ann, bo, cy]"
  })
}

test "a roll call that was due to close while the server was stopped pauses all 63, once each" {
  play(() => {
    Cast { admin, .. } = new_garden()
    for i in 0..60 {
      _ = add_from_paper(admin, "Person {i}", "{2020 - i % 7}-01-31")
    }

    order = names_in_order(admin)
    call_roll(admin)
    skip_to(each("2027-03-14", "2027-03-07"))  // The second misses the reminder too.
    kill()
    since = checkpoint()
    skip_to("2027-03-17")
    scenarios.start([])
    wait(1m)

    expect paused_for_silence(admin).size == 63 and names_in_order(admin) == order
    for person in admin.send(Server.roster.list()) {
      lines = admin.send(Server.history.of_applicant(person.id))
      expect lines.count(it => it.text.starts_with("Paused with no end date")) == 1
    }

    expect subjects("admin", since).size == 1 and last_letter_has("admin", since, "63 people")
    expect subjects("ann", since) == ["You've been paused on the waiting list"]
    expect next_for_each_plot(admin) == ["Plot 1: ", "Plot 2: ", "Plot 3: "]
  })
}

// ## Through the page

test "the secretary sees how many will be asked, how many have answered and who hasn't"
    with test_tabs {
  play(() => {
    Cast { admin, ann, bo, cy, .. } = new_garden()
    dees = Application { name: "Dee", phone: "555 0101", wishes: anything }
    _ = admin.send(Server.roster.add(dees, date("2027-03-01")))
    tab = admin.open_tab("/")
    tab.click("Roll call")
    expect tab.is_visible("It will ask 4 people")
    tab.type("Closing date, 14 to 90 days ahead", "2027-03-15")
    tab.click("Start the roll call")
    confirm_own(bo)
    pause_own(cy, "2027-06-01")
    wait(5s)
    expect tab.texts(css(".stats dd")) == ["2 of 4", "2", "Mar 15, 2027", "14 days left"]
    expect tab.texts(css("td a, td:nth-child(2), td .badge"))
      == ["ann", "", "Dee", "555 0101", "No account"]

    admin.send(Server.roster.remove(entry(ann).id, "Moved away"))
    tab.click("Confirm for Dee")
    expect tab.texts(css(".stats dd"))[..3] == ["3 of 4", "0", "not counting 1 taken off the list"]
    expect tab.is_visible("Nobody is left to answer.")
    for label in ["Cancel the roll call", "Yes, call it off"] { tab.click(label) }
    expect tab.is_visible("It will ask 2 people")
  })
}

test "after the close, the secretary sees who was paused, and who still has time" with test_tabs {
  play(() => {
    Cast { admin, ann, bo, plot_ids, .. } = new_garden()
    _ = admin.send(offering(plot_ids[0], entry(ann).id, "2027-03-20"))
    call_roll(admin)
    confirm_own(bo)
    skip_to("2027-03-16")
    tab = admin.open_tab("/roll-call")
    expect tab.texts(css("section h2, td a")) == ["Still to answer a closed roll call", "ann"]
    for label in ["Waiting list", "Only paused (1)"] { tab.click(label) }
    expect tab.texts(css("td a, td .badge")) == ["cy", "Paused for not answering"]
  })
}
