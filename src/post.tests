import server/scenarios {
  Checkpoint, TestClient, checkpoint, kill, last_as_reply, set_peer, start, wait,
}
import ./account { signed_in }
import ./applicants { applied, entry }
import ./expiry { skip_days }
import ./garden
import ./main { play }
import ./offers { offer_new_plot, offering }
import ./plots { add_plot, sunny }
import ./replies
import ./roster

with scenarios

pub fn subjects(name: Str, since: Checkpoint) -> List<Text> {
  sent = since.outgoing_calls("MAIL {name}@example.com")
  List.filled_by(sent.size, i => Text(last_as_reply(sent[..i + 1]).header("subject")))
}

test "an offer is mailed, even through an outage and a restart" {
  play(() => {
    (admin, ann, _) = (signed_in("admin"), applied("ann"), applied("bo"))
    set_peer("smtp", :down)
    _ = offer_new_plot(admin, "Plot 1", ann)
    kill()
    since = checkpoint()
    set_peer("smtp", :ok)
    start([])
    wait(2m)
    expect subjects("ann", since) == ["You've been offered a plot"]
    expect subjects(each("bo", "admin"), since).is_empty()
    expect last_as_reply(since.outgoing_calls("MAIL")).contains("by the end of March 8, 2027")
  })
}

test "an offer is mailed after an outage of any length, if it's still live" {
  set_time_limit(120s)
  play(() => {
    (admin, ann) = (signed_in("admin"), applied("ann"))
    set_peer("smtp", :down)
    _ = admin.send(offering(add_plot(admin, "Plot 1", sunny), entry(ann).id, "2027-05-30"))
    for _ in 0..each(4, 89) {
      skip_days(1)
      wait(15m)
    }

    since = checkpoint()
    set_peer("smtp", :ok)
    wait(15m)
    expect subjects("ann", since).count(it => it == "You've been offered a plot") == 1
  })
}

test "someone who doesn't answer is reminded once, and the secretary hears how each offer ends" {
  play(() => {
    (admin, ann, bo) = (signed_in("admin"), applied("ann"), applied("bo"))
    (_, bos) = (offer_new_plot(admin, "Plot 1", ann), offer_new_plot(admin, "Plot 2", bo))
    wait(10s)
    since = checkpoint()
    bo.send(Server.replies.accept(bos))
    skip_days(5)
    expect subjects("ann", since).is_empty()
    for _ in 0..3 { skip_days(1) }
    expect subjects("ann", since) == ["Your offer runs out soon", "Your offer has run out"]
    expect subjects("admin", since) == ["An offer was accepted", "An offer has run out"]
    expect subjects("bo", since).is_empty()
  })
}

test "an offer that's withdrawn during an outage isn't mailed afterward" {
  play(() => {
    (admin, ann) = (signed_in("admin"), applied("ann"))
    set_peer("smtp", :down)
    admin.send(Server.offers.withdraw(offer_new_plot(admin, "Plot 1", ann)))
    since = checkpoint()
    set_peer("smtp", :ok)
    wait(2m)
    expect subjects("ann", since) == ["Your offer has been withdrawn"]
  })
}

test "an offer that's withdrawn and made again during an outage is mailed just as it now stands" {
  play(() => {
    (admin, ann_id) = (signed_in("admin"), entry(applied("ann")).id)
    plot = add_plot(admin, "Plot 1", sunny)
    set_peer("smtp", :down)
    admin.send(Server.offers.withdraw(admin.send(offering(plot, ann_id, "2027-04-08"))))
    _ = admin.send(offering(plot, ann_id, "2027-03-08"))
    since = checkpoint()
    set_peer("smtp", :ok)
    wait(2m)
    expect subjects("ann", since) == ["You've been offered a plot"]
    expect last_as_reply(since.outgoing_calls("MAIL")).contains("by the end of March 8, 2027")
  })
}

// What becomes of an offer, and the subjects of the mail that its applicant should get about that.
table Fate  | news: List<Text> {
  left_open | ["You've been offered a plot"]
  extended  | ["You have longer to reply"]
  withdrawn | ["Your offer has been withdrawn"]
  missed    | ["Your offer has run out"]
  taken_off | ["You've been taken off the waiting list"]
  left      | []
  declined  | []
  accepted  | []
}

fn play_offer(admin: TestClient, ann: TestClient, plot_name: Str, fate: Fate) {
  (ann_id, today) = (entry(ann).id, admin.send(Server.garden.today()))
  reply_by = today.with_day(today.day + 1)
  offer = admin.send(offering(add_plot(admin, plot_name, sunny), ann_id, "{reply_by}"))
  match fate {
    :left_open => {}
    :extended => admin.send(Server.offers.extend(offer, today.with_day(20)))
    :withdrawn => admin.send(Server.offers.withdraw(offer))
    :missed => skip_days(2)
    :taken_off => {
      admin.send(Server.offers.withdraw(offer))
      admin.send(Server.roster.remove(ann_id, "Moved away"))
    }
    :left => {
      admin.send(Server.offers.withdraw(offer))
      ann.send(Server.applicants.leave(ann_id))
    }
    :declined => ann.send(Server.replies.decline(offer))
    :accepted => ann.send(Server.replies.accept(offer))
  }
}

test "whatever becomes of two offers during an outage, the applicant gets just the latest news" {
  first: Fate = each(:withdrawn, :missed, :declined)
  second = Fate.all[each(0..Fate.all.size)]
  play(() => {
    (admin, ann) = (signed_in("admin"), applied("ann"))
    set_peer("smtp", :down)
    play_offer(admin, ann, "Plot 1", first)
    play_offer(admin, ann, "Plot 2", second)
    since = checkpoint()
    set_peer("smtp", :ok)
    wait(15m)
    expect subjects("ann", since) == second.news
    expect subjects("admin", since).size
      == [first, second].count(fate => fate is :missed | :declined | :accepted)
  })
}
