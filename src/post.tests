import server/scenarios { TestClient, checkpoint, kill, last_as_reply, set_peer, start, wait }
import ../share/kinds { anything }
import ./answers
import ./applicants { Application }
import ./desk
import ./garden
import ./helpers/clock { late, skip_days, skip_to }
import ./helpers/mailbox { end_outage, last_letter_has, subjects }
import ./helpers/samples { date, only_sun, sunny }
import ./helpers/steps {
  Cast, add_from_paper, add_plot, applied, call_roll, cancel_roll_call, confirm_own, entry,
  move_garden, new_garden, offer_new_plot, offering, pause_own, put_back_now, resume_own, seen_plot,
  take_off,
}
import ./helpers/users { id_of, invited, joined, signed_in }
import ./main { play, play_with_relay }
import ./offers
import ./pauses
import ./replies
import ./roster

with scenarios

test "an offer is mailed, even through an outage and a restart" {
  play(() => {
    (admin, ann, _) = (signed_in("admin"), applied("ann"), applied("bo"))
    set_peer("smtp", :down)
    _ = offer_new_plot(admin, "Plot 1", ann)
    kill()
    since = checkpoint()
    set_peer("smtp", :ok)
    start([])
    wait(2m)
    expect subjects("ann", since) == ["You've been offered a plot"]
    expect subjects(each("bo", "admin"), since).is_empty()
    expect last_as_reply(since.outgoing_calls("MAIL")).contains("by the end of March 8, 2027")
  })
}

test "an offer is mailed after an outage of any length, if it's still live" {
  set_time_limit(120s)
  play(() => {
    (admin, ann) = (signed_in("admin"), applied("ann"))
    set_peer("smtp", :down)
    _ = admin.send(offering(add_plot(admin, "Plot 1", sunny), entry(ann).id, "2027-05-30"))
    for _ in 0..each(4, 89) {
      skip_days(1)
      wait(15m)
    }

    since = end_outage()
    expect subjects("ann", since).count(it => it == "You've been offered a plot") == 1
  })
}

test "someone who doesn't answer is reminded once, and the secretary hears how each offer ends" {
  play(() => {
    (admin, ann, bo) = (signed_in("admin"), applied("ann"), applied("bo"))
    (_, bos) = (offer_new_plot(admin, "Plot 1", ann), offer_new_plot(admin, "Plot 2", bo))
    wait(10s)
    since = checkpoint()
    bo.send(Server.replies.accept(bos))
    skip_days(5)
    expect subjects("ann", since).is_empty()
    for _ in 0..3 { skip_days(1) }
    expect subjects("ann", since) == ["Your offer runs out soon", "Your offer has run out"]
    expect subjects("admin", since) == ["An offer was accepted", "An offer has run out"]
    expect subjects("bo", since).is_empty()
  })
}

test "a reminder comes at noon, again for a later reply date, and not for an offer that's short" {
  (offered, reminded): (Text, Text) = ("You've been offered a plot", "Your offer runs out soon")
  play(() => {
    Cast { admin, ann, bo, plot_ids, .. } = new_garden()
    since = checkpoint()
    anns = admin.send(offering(plot_ids[0], entry(ann).id))
    _ = admin.send(offering(plot_ids[1], entry(bo).id, "2027-03-03"))
    wait(1m)
    skip_to("2027-03-06", 11h)
    expect subjects("ann", since) == [offered]
    skip_to("2027-03-06", 12h)
    expect subjects("ann", since) == [offered, reminded]

    skip_to("2027-03-07")
    admin.send(Server.offers.extend(anns, date("2027-03-12")))
    skip_to("2027-03-10", 11h + 59m)
    expect subjects("ann", since) == [offered, reminded, "You have longer to reply"]
    skip_to("2027-03-10", 12h)
    expect subjects("ann", since) == [offered, reminded, "You have longer to reply", reminded]
    expect last_letter_has("ann", since, "March 12, 2027")
    expect subjects("bo", since) == [offered, "Your offer has run out"]
  })
}

test "an acceptance that one secretary records for a paper entry is mailed to just the other" {
  play(() => {
    (Cast { admin, plot_ids, .. }, _) = (new_garden(), invited("sam", :secretary))
    id = add_from_paper(admin, "Dee", "2024-06-05")
    since = checkpoint()
    admin.send(Server.replies.accept(admin.send(offering(plot_ids[0], id))))
    wait(15m)
    expect seen_plot(admin, plot_ids[0]).value.holder == "Dee"
    expect subjects("sam", since) == ["An offer was accepted"]
    expect since.outgoing_calls("MAIL").size == 1
  })
}

test "an offer and its reminder are both mailed after an outage, once each" {
  play(() => {
    Cast { admin, ann, plot_ids, .. } = new_garden()
    set_peer("smtp", :down)
    _ = admin.send(offering(plot_ids[0], entry(ann).id))
    skip_to("2027-03-07")
    expect subjects("ann", end_outage()).sorted()
      == ["You've been offered a plot", "Your offer runs out soon"]
  })
}

test "an offer that's withdrawn during an outage isn't mailed afterward" {
  play(() => {
    (admin, ann) = (signed_in("admin"), applied("ann"))
    set_peer("smtp", :down)
    admin.send(Server.offers.withdraw(offer_new_plot(admin, "Plot 1", ann)))
    since = end_outage(time_to_send: 2m)
    expect subjects("ann", since) == ["Your offer has been withdrawn"]
  })
}

test "an offer that's withdrawn and made again during an outage is mailed just as it now stands" {
  play(() => {
    (admin, ann_id) = (signed_in("admin"), entry(applied("ann")).id)
    plot = add_plot(admin, "Plot 1", sunny)
    set_peer("smtp", :down)
    admin.send(Server.offers.withdraw(admin.send(offering(plot, ann_id, "2027-04-08"))))
    _ = admin.send(offering(plot, ann_id, "2027-03-08"))
    since = end_outage(time_to_send: 2m)
    expect subjects("ann", since) == ["You've been offered a plot"]
    expect last_as_reply(since.outgoing_calls("MAIL")).contains("by the end of March 8, 2027")
  })
}

// What becomes of an offer, and the subjects of the mail that its applicant should get about that.
table Fate  | news: List<Text> {
  left_open | ["You've been offered a plot"]
  extended  | ["You have longer to reply"]
  withdrawn | ["Your offer has been withdrawn"]
  missed    | ["Your offer has run out"]
  taken_off | ["You've been taken off the waiting list"]
  left      | []
  declined  | []
  accepted  | []
}

fn play_offer(admin: TestClient, ann: TestClient, plot_name: Str, fate: Fate) {
  (ann_id, today) = (entry(ann).id, admin.send(Server.garden.today()))
  reply_by = today.with_day(today.day + 1)
  offer = admin.send(offering(add_plot(admin, plot_name, sunny), ann_id, "{reply_by}"))
  match fate {
    :left_open => {}
    :extended => admin.send(Server.offers.extend(offer, today.with_day(20)))
    :withdrawn => admin.send(Server.offers.withdraw(offer))
    :missed => skip_days(2)
    :taken_off => {
      admin.send(Server.offers.withdraw(offer))
      admin.send(Server.roster.remove(ann_id, "Moved away"))
    }
    :left => {
      admin.send(Server.offers.withdraw(offer))
      ann.send(Server.applicants.leave(ann_id))
    }
    :declined => ann.send(Server.replies.decline(offer))
    :accepted => ann.send(Server.replies.accept(offer))
  }
}

test "whatever becomes of two offers during an outage, the applicant gets just the latest news" {
  first: Fate = each(:withdrawn, :missed, :declined)
  second = Fate.all[each(0..Fate.all.size)]
  play(() => {
    (admin, ann) = (signed_in("admin"), applied("ann"))
    set_peer("smtp", :down)
    play_offer(admin, ann, "Plot 1", first)
    play_offer(admin, ann, "Plot 2", second)
    since = end_outage()
    expect subjects("ann", since) == second.news
    expect subjects("admin", since).size
      == [first, second].count(fate => fate is :missed | :declined | :accepted)
  })
}

// ## Roll calls

const question: Text = "Do you still want a plot?"
const reminder: Text = "Reminder: do you still want a plot?"
const pause_notice: Text = "You've been paused on the waiting list"

// Midnight in Anchorage is 09:00 in UTC, and 08:00 once its clocks go forward on March 14.
test "a roll call mails those it asks, then those who don't answer, and then each secretary" {
  play(() => {
    Cast { admin, bo, cy, .. } = new_garden()
    (di, _) = (applied("di"), invited("sam", :secretary))
    move_garden(admin, "America/Anchorage")
    since = checkpoint()
    call_roll(admin)
    wait(1m)
    confirm_own(bo)
    pause_own(cy, "2027-06-01")
    admin.send(Server.roster.remove(entry(di).id, "Moved away"))
    skip_to("2027-03-07", late + 9h)
    expect subjects("ann", since) == [question]
    skip_to("2027-03-08", 9h)
    expect subjects("ann", since) == [question, reminder]
    skip_to("2027-03-15", late + 8h)
    expect last_letter_has("ann", since, "by the end of March 15, 2027")

    skip_to("2027-03-16", 8h)
    expect subjects("ann", since) == [question, reminder, pause_notice]
    expect last_letter_has("ann", since, "press Resume")
    expect subjects("bo", since) == [question] and subjects("cy", since) == [question]
    expect subjects("di", since) == [question, "You've been taken off the waiting list"]
    for name in ["admin", "sam"] {
      expect subjects(name, since) == ["The roll call has closed"]
      expect last_letter_has(name, since, "1 person was paused")
    }
  })
}

test "cancelling a roll call stops its mail, even what was held up" {
  play(() => {
    Cast { admin, .. } = new_garden()
    set_peer("smtp", :down)
    call_roll(admin)
    skip_to(each("2027-03-05", "2027-03-09"))
    cancel_roll_call(admin)
    is_followed = each(true, false)
    if is_followed { call_roll(admin, "2027-04-30") }
    since = end_outage()
    for day in ["2027-03-10", "2027-03-16"] { skip_to(day) }
    if is_followed {
      expect subjects("ann", since) == [question] and last_letter_has("ann", since, "April 30")
    } else {
      expect since.outgoing_calls("MAIL").is_empty()
    }
  })
}

test "an offer and a roll call are both mailed after an outage, whichever came first" {
  is_offer_first = each(true, false)
  play(() => {
    Cast { admin, ann, plot_ids, .. } = new_garden()
    set_peer("smtp", :down)
    if not is_offer_first { call_roll(admin) }
    _ = admin.send(offering(plot_ids[0], entry(ann).id, "2027-03-20"))
    if is_offer_first { call_roll(admin) }
    wait(1h)
    since = end_outage()
    expect subjects("ann", since).sorted() == [question, "You've been offered a plot"]
  })
}

test "after an outage through a whole roll call, only those who are still paused hear of it" {
  play(() => {
    Cast { admin, bo, cy, .. } = new_garden()
    set_peer("smtp", :down)
    call_roll(admin)
    skip_to("2027-03-08")
    confirm_own(bo)
    skip_to("2027-03-16")
    resume_own(cy)
    since = end_outage()
    expect subjects("ann", since) == [pause_notice]
    expect subjects("bo", since).is_empty() and subjects("cy", since).is_empty()
  })
}

test "nothing in a whole roll call replaces a held letter about a live offer" {
  play(() => {
    Cast { admin, ann, plot_ids, .. } = new_garden()
    set_peer("smtp", :down)
    _ = admin.send(offering(plot_ids[0], entry(ann).id, "2027-03-20"))
    call_roll(admin)
    for day in ["2027-03-08", "2027-03-16"] { skip_to(day) }
    confirm_own(ann)
    since = end_outage()
    expect subjects("ann", since) == ["You've been offered a plot"]
  })
}

// ## Putting back

const removal_notice: Text = "You've been taken off the waiting list"
const return_notice: Text = "You've been put back on the waiting list"

test "someone who is put back gets one letter, with the reason" {
  play(() => {
    Cast { admin, bo, .. } = new_garden()
    since = checkpoint()
    bo_id = take_off(admin, bo)
    skip_to("2027-03-10")
    put_back_now(admin, bo_id)
    wait(15m)
    expect subjects("bo", since) == [removal_notice, return_notice]
    expect last_letter_has("bo", since, "Wrong person")
    expect not last_letter_has("bo", since, "roll call") and since.outgoing_calls("MAIL").size == 2
  })
}

// What happens after Bo is taken off and before the relay is back, and the mail that he should get.
table Sequel             | news: List<Text> {
  put_back               | [return_notice]
  rejoined_and_put_back  | [return_notice]
  put_back_twice         | [return_notice]
  put_back_and_taken_off | [removal_notice]
  put_back_and_offered   | ["You've been offered a plot", return_notice]
}

test "being put back replaces a held letter about being taken off, and an offer doesn't replace it" {
  sequel = Sequel.all[each(0..Sequel.all.size)]
  play(() => {
    Cast { admin, ann, bo, plot_ids, .. } = new_garden()
    pause_own(ann, "2027-04-01")
    set_peer("smtp", :down)
    bo_id = take_off(admin, bo)
    if sequel is :rejoined_and_put_back {
      bo.send(Server.applicants.join(Application { name: "bo", wishes: anything }))
      _ = take_off(admin, bo)
    }

    put_back_now(admin, bo_id)
    match sequel {
      :put_back_twice => put_back_now(admin, take_off(admin, bo))
      :put_back_and_taken_off => { _ = take_off(admin, bo) }
      :put_back_and_offered => { _ = admin.send(offering(plot_ids[0], bo_id)) }
      else => {}
    }

    wait(1h)
    since = end_outage()
    expect subjects("bo", since).sorted() == sequel.news
  })
}

test "the letter about being put back says if a roll call still has to be answered" {
  play(() => {
    Cast { admin, ann, bo, .. } = new_garden()
    set_peer("smtp", :down)
    call_roll(admin)
    for member in [ann, bo] { put_back_now(admin, take_off(admin, member)) }
    confirm_own(bo)
    since = end_outage()
    for name in ["ann", "bo"] { expect subjects(name, since) == [return_notice] }
    expect last_letter_has("ann", since, "confirm by the end of March 15, 2027")
    expect not last_letter_has("bo", since, "roll call")
  })
}

test "someone who was paused for not answering isn't told so after being put back" {
  play(() => {
    Cast { admin, bo, .. } = new_garden()
    set_peer("smtp", :down)
    call_roll(admin)
    skip_to("2027-03-16")
    put_back_now(admin, take_off(admin, bo))
    since = end_outage()
    expect subjects("bo", since) == [return_notice] and entry(bo).pause is none
  })
}

// ## Linking

const link_notice: Text = "You're on the waiting list"

fn link_dee(admin: TestClient, id: Str) { admin.send(Server.roster.link(id, id_of(admin, "dee"))) }

test "someone who is linked hears that they're on the list, in place of a held letter that they're not" {
  is_relay_down = each(false, true)
  play(() => {
    Cast { admin, .. } = new_garden()
    (id, dee) = (add_from_paper(admin, "Dee", "2024-06-05"), applied("dee", only_sun))
    since = checkpoint()
    if is_relay_down { set_peer("smtp", :down) }
    _ = take_off(admin, dee)
    wait(1m)
    link_dee(admin, id)
    wait(1h)
    _ = end_outage()

    expect entry(dee).position == 1 and entry(dee).application.wishes == anything
    expect subjects("dee", since)
      == if is_relay_down { [link_notice] } else { [removal_notice, link_notice] }
    for words in ["since June 5, 2024, for: Any plot.", "change your ticks"] {
      expect last_letter_has("dee", since, words)
    }
  })
}

test "someone who is linked gets one letter, which gives their offer and their roll call" {
  play(() => {
    Cast { admin, plot_ids, .. } = new_garden()
    id = add_from_paper(admin, "Dee", "2024-06-05")
    call_roll(admin)
    _ = admin.send(offering(plot_ids[0], id))
    skip_to("2027-03-02")
    _ = joined("dee")
    since = checkpoint()
    link_dee(admin, id)
    wait(15m)
    expect subjects("dee", since) == [link_notice] and since.outgoing_calls("MAIL").size == 1
    for words in ["Plot 1", "decline by the end of March 8", "confirm by the end of March 15"] {
      expect last_letter_has("dee", since, words)
    }
  })
}

const paragraphs: List<Text> = [
  "paused until June 1, 2027",
  "paused with no end date",
  "Plot 1 is yours if you want it. Please accept or decline by the end of March 20, 2027",
  "a roll call that has closed",
  "confirm by the end of March 31, 2027",
]

// What has become of Dee's entry by the time that she's mailed, and which paragraphs she should
// get.
table Past            | told: List<Int> {
  answered            | []
  paused              | [0]
  silent              | [1]
  offered             | [2]
  reprieved           | [2, 3]
  reprieved_and_asked | [2, 3, 4]
  silent_and_asked    | [1, 4]
}

test "the letter about being linked tells of just the pause, offer and roll calls that still apply" {
  past = Past.all[each(0..Past.all.size)]
  play(() => {
    Cast { admin, plot_ids, .. } = new_garden()
    (id, _) = (add_from_paper(admin, "Dee", "2024-06-05", only_sun), joined("dee"))
    call_roll(admin)
    if past is :answered | :offered { admin.send(Server.answers.confirm(id)) }
    if past is :paused { admin.send(Server.pauses.pause(id, date("2027-06-01"))) }
    if past is not (:answered | :paused | :silent) {
      _ = admin.send(offering(plot_ids[0], id, "2027-03-20"))
    }

    skip_to("2027-03-17")
    if past is :reprieved_and_asked | :silent_and_asked { call_roll(admin, "2027-03-31") }
    if past is :silent_and_asked { skip_to("2027-03-21") }
    since = checkpoint()
    link_dee(admin, id)
    wait(15m)
    expect subjects("dee", since) == [link_notice] and last_letter_has("dee", since, "Full sun.")
    for i, words in paragraphs {
      expect last_letter_has("dee", since, words) == past.told.has(i)
    }
  })
}

test "a held letter about being linked is dropped just as one about being put back is" {
  (sequel, news): (Text, List<Text>) = each(
    ("declined", [link_notice]),
    ("accepted", []),
    ("left", []),
    ("taken off", [removal_notice]),
    ("put back", [return_notice]),
  )

  play(() => {
    Cast { admin, plot_ids, .. } = new_garden()
    (id, dee) = (add_from_paper(admin, "Dee", "2024-06-05"), joined("dee"))
    set_peer("smtp", :down)
    link_dee(admin, id)
    match sequel {
      "declined" => dee.send(Server.replies.decline(admin.send(offering(plot_ids[0], id))))
      "accepted" => dee.send(Server.replies.accept(admin.send(offering(plot_ids[0], id))))
      "left" => dee.send(Server.applicants.leave(id))
      "taken off" => { _ = take_off(admin, dee) }
      else => put_back_now(admin, take_off(admin, dee))
    }

    since = end_outage()
    expect subjects("dee", since) == news
    if sequel == "declined" { expect not last_letter_has("dee", since, "Plot 1") }
  })
}

// ## Refusals

test "a letter that gives no live offer's reply date is only logged if it's refused" {
  play(() => {
    Cast { admin, ann, plot_ids, .. } = new_garden()
    _ = admin.send(offering(plot_ids[0], entry(ann).id))
    wait(1m)
    since = checkpoint()
    set_peer("smtp", :status(552))
    call_roll(admin)
    wait(15m)
    expect since.log_lines().count(it => it.contains("the mail was refused")) == 3
    expect not admin.send(Server.desk.overview()).awaited[0].is_undelivered
  })
}

test "a refused letter about being linked gives a warning just if it told of an offer" {
  is_offer_first = each(true, false)
  play(() => {
    Cast { admin, plot_ids, .. } = new_garden()
    (id, _) = (add_from_paper(admin, "Dee", "2024-06-05"), joined("dee"))
    if is_offer_first { _ = admin.send(offering(plot_ids[0], id)) }
    set_peer("smtp", :status(552))
    link_dee(admin, id)
    wait(1m)
    if not is_offer_first {
      set_peer("smtp", :down)
      _ = admin.send(offering(plot_ids[0], id))
      wait(1m)
    }

    expect admin.send(Server.desk.overview()).awaited[0].is_undelivered == is_offer_first
  })
}

// The fake relay only refuses an address, and can't word its answer, so this plays one by hand.
test "a full mailbox gives a warning, whether the relay says so before or after it has the text" {
  (answer, is_after_text, is_for_good) = each(
    ("552 5.2.2 Mailbox full", false, true),
    ("552 5.2.2 Mailbox full", true, true),
    ("452 4.2.2 Mailbox full", true, false),
    ("554 5.7.1 Relay access denied", false, false),
  )

  play_with_relay("127.0.0.1:2525", () => {
    admin = signed_in("admin")
    admin.send(Server.applicants.join(Application { name: "Admin", wishes: anything }))
    scenarios.listen_at("relay", 2525)
    _ = offer_new_plot(admin, "Plot 1", admin)
    var replies: List<Text> = ["220 Ready", "250 Hello", "250 Sender OK"]
    if is_after_text { replies += ["250 Recipient OK", "354 Go on"] }
    for reply in replies + [answer, "221 Bye"] { _ = scenarios.write("relay", "{reply}\r\n", 1s) }
    wait(10s)
    expect admin.send(Server.desk.overview()).awaited[0].is_undelivered == is_for_good
  })
}

test "a slow relay's word on an earlier reply date doesn't end a warning" {
  play(() => {
    Cast { admin, ann, plot_ids, .. } = new_garden()
    since = checkpoint()
    set_peer("smtp", :slow(20s))
    offer = admin.send(offering(plot_ids[0], entry(ann).id))
    wait(5s)
    set_peer("smtp", :status(552))
    admin.send(Server.offers.extend(offer, date("2027-03-12")))
    for time in [5s, 5m] {
      wait(time)
      expect admin.send(Server.desk.overview()).awaited[0].is_undelivered
    }

    expect subjects("ann", since) == ["You've been offered a plot"]
  })
}
