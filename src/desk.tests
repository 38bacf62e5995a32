import random
import test_tabs { css }
import server/scenarios {
  PeerResponse, TestClient, becomes_true, checkpoint, kill, set_peer, start, wait,
}
import ../share/kinds { Kind, Wishes, anything }
import ./applicants
import ./garden
import ./helpers/clock { skip_days, skip_to }
import ./helpers/samples { date, only_sun, shady, sunny }
import ./helpers/steps {
  Cast, add_from_paper, add_plot, applied, call_roll, cancel_roll_call, entry, new_garden, offering,
  tick,
}
import ./helpers/users { id_of, joined, signed_in }
import ./main { play }
import ./offers
import ./people
import ./replies
import ./roster

with scenarios, test_tabs

test "the desk names who is next, and says why each earlier person is skipped" {
  play(() => {
    (admin, ann, bo, cy) = (signed_in("admin"), applied("ann"), applied("bo"), applied("cy"))
    _ = (
      applied("di"),
      applied("ed", only_sun),
      add_from_paper(admin, "Pearl", "2020-01-01", only_sun),
    )
    (plot, _) = (add_plot(admin, "Plot 1", shady), add_plot(admin, "Plot 3", sunny, "Olive"))
    ann.send(Server.replies.decline(admin.send(offering(plot, entry(ann).id))))
    _ = admin.send(offering(plot, entry(bo).id, "2027-03-02"))
    tick(ann, Wishes { ..anything, sizes: [:small] })
    _ = admin.send(
      offering(add_plot(admin, "Plot 2", Kind { ..shady, size: :large }), entry(cy).id)
    )
    skip_days(2)

    tab = admin.open_tab("/")
    expect tab.texts(css(".stats dd")) == ["1", "1", "6", "3"]
    expect tab.texts(css(".candidate a")) == ["di", "cy"]
    expect tab.is_visible("5th overall, waiting since Mar 1, 2027")
    tab.click("4 people are skipped, at no cost to them")
    expect tab.texts(css("details a")) == ["Pearl", "ann", "bo", "cy"]
    expect tab.texts(css("details small"))
      == ["Doesn't suit them", "Declined it", "Missed the reply date", "Considering another plot"]

    tab.click("Go back to those who missed it")
    expect tab.texts(css(".candidate a")) == ["bo", "cy"]
  })
}

const disabled_warning = "Their account is disabled, so they can't answer. An admin can enable it, or you can take them off the list, after withdrawing any offer."

test "the desk warns of a disabled account, before and after the offer, until it's enabled" {
  play(() => {
    (admin, _, _) = (signed_in("admin"), applied("ann"), applied("bo"))
    for name in ["Plot 1", "Plot 2"] { _ = add_plot(admin, name, sunny) }
    admin.send(Server.people.set_disabled(id_of(admin, "ann"), true))
    tab = admin.open_tab("/")
    expect tab.texts(css(".candidate a")) == ["ann", "ann"]
    expect tab.texts(css(".alert")) == [disabled_warning, disabled_warning]

    tab.click("Offer Plot 1 to ann")
    expect tab.texts(css(".candidate .eyebrow, .candidate a, .alert"))
      == ["Next in line", "bo", "Offered to", "ann", disabled_warning]

    admin.send(Server.people.set_disabled(id_of(admin, "ann"), false))
    expect becomes_true(5s, () => tab.count(css(".alert")) == 0)
    anns_tab = signed_in("ann").open_tab("/")
    for label in ["Accept", "Yes, accept"] { anns_tab.click(label) }
    expect anns_tab.is_visible("Plot 1 is yours")
  })
}

const undelivered_warning = "A letter about this offer wasn't delivered, so please contact them."

test "the desk warns of an offer whose letter was refused, until a later one is accepted" {
  play(() => {
    Cast { admin, ann, bo, cy, plot_ids } = new_garden()
    (tab, since) = (admin.open_tab("/"), checkpoint())
    set_peer("smtp", :status(552))
    anns = admin.send(offering(plot_ids[0], entry(ann).id))
    wait(1m)
    expect since.was_logged("552")
    set_peer("smtp", :ok)
    _ = admin.send(offering(plot_ids[1], entry(bo).id))
    wait(1m)
    shown = css(".candidate a, .alert")
    expect tab.texts(shown) == ["cy", "ann", undelivered_warning, "bo"]
    kill()
    start([])
    tab.reload()
    expect tab.texts(shown) == ["cy", "ann", undelivered_warning, "bo"]

    skip_to("2027-03-02")
    admin.send(Server.offers.extend(anns, date("2027-03-12")))
    wait(1m)
    expect tab.texts(shown) == ["cy", "bo", "ann"]
    set_peer("smtp", :down)
    _ = admin.send(offering(plot_ids[2], entry(cy).id))
    wait(15m)
    expect tab.texts(shown) == ["bo", "cy", "ann"]
  })
}

test "a refused reminder gives a warning, which a new offer of that plot doesn't inherit" {
  play(() => {
    Cast { admin, ann, plot_ids, .. } = new_garden()
    tab = admin.open_tab("/")
    offer = admin.send(offering(plot_ids[0], entry(ann).id))
    wait(1m)
    expect tab.texts(css(".alert")).is_empty()
    set_peer("smtp", :status(552))
    skip_to("2027-03-06", 12h)
    wait(1m)
    expect tab.texts(css(".alert")) == [undelivered_warning]

    set_peer("smtp", :down)
    admin.send(Server.offers.withdraw(offer))
    _ = admin.send(offering(plot_ids[0], entry(ann).id))
    wait(15m)
    expect tab.texts(css(".candidate a, .alert")) == ["bo", "bo", "ann"]
  })
}

type Errand = offer | extend | withdraw | let_time_pass | link | call_roll

table Relay | response: PeerResponse {
  accepts   | :ok
  refuses   | :status(552)
  defers    | :status(451)
  is_down   | :down
}

// Dee's offer, if she has one. `is_reminded` is true once the time for its reminder has passed.
data Pending { id: Text, reply_by: time.Date, is_reminded: Bool = false }

data Dealings { id: Text, has_account: Bool = false, pending: Pending? = none }

fn days_after(day: time.Date, count: Int) -> time.Date {
  day.plus_days(count) else panic("it's only 2027")
}

// Does nothing if it can't be done now. Returns whether it should tell Dee of a reply date.
fn Dealings.run(edit self, admin: TestClient, errand: Errand) -> Bool {
  today = admin.send(Server.garden.today())
  match (errand, copy @pending) {
    (:offer | :extend, none) => {
      reply_by = days_after(today, 5)
      id = admin.send(offering(add_plot(admin, "{Clock.now()}", sunny), @id, "{reply_by}"))
      @pending = Pending { id, reply_by }
    }
    (:extend, some(was)) => {
      reply_by = days_after(was.reply_by, 5)
      admin.send(Server.offers.extend(was.id, reply_by))
      @pending = Pending { id: was.id, reply_by }
    }
    (:withdraw, some(was)) => {
      admin.send(Server.offers.withdraw(was.id))
      @pending = none
    }
    (:let_time_pass, some(was)) => {
      skip_to("{days_after(was.reply_by, if was.is_reminded { 1 } else { -1 })}")
      @pending = if was.is_reminded { none } else { Pending { ..was, is_reminded: true } }
    }
    (:link, _) if not @has_account => {
      admin.send(Server.roster.link(@id, id_of(admin, "dee")))
      @has_account = true
    }
    (:call_roll, _) => {
      call_roll(admin, "{days_after(today, 14)}")
      wait(15m)
      cancel_roll_call(admin)
      return false
    }
    else => return false
  }

  @has_account and @pending is not none
}

test "the desk warns just when the relay's last word on a live offer's reply date was a refusal" {
  set_time_limit(5m)
  seed = each(0..12)
  play(() => {
    _ = joined("dee")
    var dealings = Dealings { id: add_from_paper(signed_in("admin"), "Dee", "2024-06-05") }
    var dice = random.new(seed), is_letter_waiting = false, was_refused = false
    for _ in 0..25 {
      (admin, relay) = (signed_in("admin"), Relay.all[dice.below(Relay.all.size)])
      set_peer("smtp", relay.response, optional: true)
      if dealings.run(admin, Errand.all[dice.below(Errand.all.size)]) { is_letter_waiting = true }
      before = admin.send(Server.applicants.one(dealings.id))
      wait(15m)
      expect admin.send(Server.applicants.one(dealings.id)) == before

      if dealings.pending is none {
        (is_letter_waiting, was_refused) = (false, false)
      } else if is_letter_waiting and relay is :accepts | :refuses {
        (is_letter_waiting, was_refused) = (false, relay is :refuses)
      }

      expect admin.send(Server.desk.overview()).awaited.any(it => it.is_undelivered) == was_refused
    }
  })
}

test "an offer is made once on a bad network, and is then extended and withdrawn" {
  play(() => {
    (admin, _) = (signed_in("admin"), applied("ann"))
    _ = add_plot(admin, "Plot 1", sunny)
    tab = admin.open_tab("/")
    tab.set_network(each(:ok, :lost_reply(1), :repeat(5s)))
    tab.click("Offer Plot 1 to ann")
    wait(45s)
    tab.set_network(:ok)
    expect tab.is_visible("Reply by Monday, March 15, 2027") and tab.is_visible("14 days left")

    tab.click("Give more time")
    tab.type("New reply date", "2027-03-20")
    tab.click("Save")
    expect tab.is_visible("19 days left")
    for label in ["Withdraw", "Withdraw it"] { tab.click(label) }
    expect tab.is_visible("Nobody owes you a reply.") and tab.is_visible("Offer Plot 1 to ann")
  })
}

test "an offer isn't made to someone who has just unticked that plot" {
  play(() => {
    (admin, ann, _) = (signed_in("admin"), applied("ann"), applied("bo"))
    _ = add_plot(admin, "Plot 1", shady)
    tab = admin.open_tab("/")
    tab.set_network(:late_request(2s))
    tab.click("Offer Plot 1 to ann")
    tick(ann, only_sun)
    expect becomes_true(10s, () => tab.has_text(css("body"), "someone else is next"))
    expect admin.send(Server.desk.overview()).awaited.is_empty()
  })
}

test "a new garden's desk says how to begin, and a member can't open it" {
  play(() => {
    expect signed_in("admin").open_tab("/").is_visible("Set up your garden")
    expect applied("ann").send(Server.desk.overview()) fails e and e.kind is :forbidden
  })
}

test "the usual reply date follows the settings" {
  play(() => {
    (admin, _) = (signed_in("admin"), applied("ann"))
    for name in ["Plot 1", "Plot 2", "Plot 3"] { _ = add_plot(admin, name, sunny) }
    tab = admin.open_tab("/settings")
    tab.type("Days usually given to reply", "5")
    for label in ["Save", "Offers", "Offer Plot 2 to ann"] { tab.click(label) }
    expect tab.is_visible("5 days left") and tab.texts(css(".stats dd")) == ["2", "1", "1", "3"]
    expect tab.count(css(".alert", text: "There's nobody to offer it to just now.")) == 2
  })
}

test "the secretary is told what each decline that they record will cost" {
  play(() => {
    admin = signed_in("admin")
    pearl_id = add_from_paper(admin, "Pearl", "2020-01-01")
    tab = admin.open_tab("/")
    for (plot, cost) in [("Plot 1", "A first decline keeps"), ("Plot 2", "This is a second")] {
      _ = admin.send(offering(add_plot(admin, plot, sunny), pearl_id))
      wait(2s)
      tab.click("Decline")
      expect tab.has_text(css("dialog"), cost)
      tab.click("Yes, decline")
    }

    tab.visit("/list/{pearl_id}")
    expect tab.is_visible("Declined Plot 2. That's a second decline, so moved to the back.")
  })
}

test "a stray click outside a form's dialog doesn't lose what was typed" {
  set_time_limit(120s)
  (address, clicks, field, typed): (Text, List<Text>, Text, Text) = each(
    ("/list", ["Add someone"], "Full name", "Quin"),
    ("/list", ["Pearl", "Edit"], "Note for the secretary (optional)", "A bad back"),
    ("/list", ["Pearl", "Take off the list"], "Reason, which they'll see", "Moved away"),
    ("/plots", ["Add a plot"], "Plot name", "Plot 3"),
    ("/plots", ["Actions for Plot 2", "Edit"], "Plot name", "Plot 3"),
    ("/offers", ["Give more time"], "New reply date", "2027-03-20"),
  )

  play(() => {
    admin = signed_in("admin")
    (plot, _) = (add_plot(admin, "Plot 1", sunny), add_plot(admin, "Plot 2", sunny))
    _ = admin.send(offering(plot, add_from_paper(admin, "Pearl", "2020-01-01")))
    tab = admin.open_tab(address)
    for label in clicks { tab.click(label) }
    tab.type(field, typed)
    tab.point_at(css("dialog"), -20.0, 20.0)
    tab.pointer_down()
    tab.pointer_up()
    expect tab.is_visible("Cancel") and tab.value(field) == typed
    tab.press("escape")
    expect not tab.is_visible("Cancel")
  })
}
