import tasks
import test_tabs { css }
import server/scenarios { becomes_true, wait }
import ./applicants
import ./helpers/clock { skip_days }
import ./helpers/samples { only_sun, shady, sunny }
import ./helpers/steps {
  add_from_paper, add_plot, applied, entry, names_in_order, offer_new_plot, offering, seen_plot,
  tick,
}
import ./helpers/users { signed_in }
import ./main { play }
import ./offers
import ./plots

with scenarios

test "whoever accepts gets the plot and leaves the list" {
  play(() => {
    (admin, ann, _) = (signed_in("admin"), applied("ann"), applied("bo"))
    offer = offer_new_plot(admin, "Plot 1", ann)
    ann.send(Server.replies.accept(offer))
    expect admin.send(Server.plots.list())[0].holder == "ann" and names_in_order(admin) == ["bo"]
    expect ann.send(Server.replies.decline(offer)) fails e
      and e.message.contains("already been accepted")
  })
}

test "a second decline sends you to the back with a clean slate, ahead of later arrivals" {
  play(() => {
    (admin, ann, _) = (signed_in("admin"), applied("ann"), applied("bo"))
    ann.send(Server.replies.decline(offer_new_plot(admin, "Plot 1", ann)))
    expect entry(ann).has_declined and names_in_order(admin) == ["ann", "bo"]
    ann.send(Server.replies.decline(offer_new_plot(admin, "Plot 2", ann)))
    _ = applied("cy")
    expect not entry(ann).has_declined and names_in_order(admin) == ["bo", "ann", "cy"]
  })
}

test "a declined plot moves on, so that it can't count twice" {
  play(() => {
    (admin, ann, bo) = (signed_in("admin"), applied("ann"), applied("bo"))
    plot = add_plot(admin, "Plot 1", sunny)
    ann.send(Server.replies.decline(admin.send(offering(plot, entry(ann).id))))
    expect admin.send(offering(plot, entry(ann).id)) fails e and e.message.contains("someone else")
    _ = admin.send(offering(plot, entry(bo).id))
  })
}

test "unticking a plot after it's offered doesn't make declining it free" {
  play(() => {
    (admin, ann) = (signed_in("admin"), applied("ann"))
    offer = admin.send(offering(add_plot(admin, "Plot 1", shady), entry(ann).id))
    tick(ann, only_sun)
    ann.send(Server.replies.decline(offer))
    expect entry(ann).has_declined
  })
}

test "only you answer your offer, unless you have no account" {
  play(() => {
    (admin, ann, bo) = (signed_in("admin"), applied("ann"), applied("bo"))
    anns = offer_new_plot(admin, "Plot 1", ann)
    pearl_id = add_from_paper(admin, "Pearl", "2020-01-01")
    pearls = admin.send(offering(add_plot(admin, "Plot 2", sunny), pearl_id))
    for reply in [Server.replies.accept(anns), Server.replies.decline(anns)] {
      expect bo.send(reply) fails e and e.kind is :not_found
      expect admin.send(reply) fails e and e.kind is :forbidden
    }

    expect bo.send(Server.replies.decline(pearls)) fails e and e.kind is :not_found
    admin.send(Server.replies.accept(pearls))
  })
}

test "if an offer is accepted, declined and withdrawn at once, just one of those happens" {
  play(() => {
    (admin, ann) = (signed_in("admin"), applied("ann"))
    (plot, ann_id) = (add_plot(admin, "Plot 1", sunny), entry(ann).id)
    offer = admin.send(offering(plot, ann_id))
    senders = [copy ann, ann, copy admin]
    endings = [
      Server.replies.accept(offer),
      Server.replies.decline(offer),
      Server.offers.withdraw(offer),
    ]
    simulate(only: [], () => {
      worked = tasks.map_index(3, i => senders[i].post_call(endings[i]).status() == 200)
      expect worked.count(it => it) == 1
      expect worked[0] == (seen_plot(admin, plot).value.holder == "ann")
      expect worked[1] == admin.send(Server.applicants.one(ann_id)).has_declined
    })
  })
}

test "a decline counts once, even if the server crashes or its reply is lost" {
  play(() => {
    (admin, ann, _) = (signed_in("admin"), applied("ann"), applied("bo"))
    declining = Server.replies.decline(offer_new_plot(admin, "Plot 1", ann))
    same_call = ann.with_header("idempotency-key", "no-thanks")
    _ = simulate(() => same_call.post_call(declining))
    same_call.send(declining)
    expect ann.send(declining) fails e and e.message.contains("already been declined")
    expect entry(ann).has_declined and entry(ann).position == 1
  })
}

// ## Through the page

test "offers arrive on an open screen, which says what each decline will cost" with test_tabs {
  play(() => {
    (admin, ann, _) = (signed_in("admin"), applied("ann"), applied("bo"))
    tab = ann.open_tab("/")
    for (plot, cost, position, declines) in [
      ("Plot 1", "A first decline keeps", "1st", "1 of 2"),
      ("Plot 2", "This is a second", "2nd", "0 of 2"),
    ] {
      _ = offer_new_plot(admin, plot, ann)
      wait(2s)
      expect tab.is_visible("{plot} is yours if you want it")
      expect tab.is_visible("Reply by the end of Monday, March 8, 2027. 7 days left.")
      tab.click("Decline")
      expect tab.has_text(css("dialog"), cost)
      tab.click("Yes, decline")
      figures = tab.texts(css(".stats dd"))
      expect figures[0] == position and figures[4] == declines
    }
  })
}

test "an expired offer can't be accepted from an old screen" with test_tabs {
  play(() => {
    (admin, ann, bo) = (signed_in("admin"), applied("ann"), applied("bo"))
    plot = add_plot(admin, "Plot 1", sunny)
    _ = admin.send(offering(plot, entry(ann).id))
    tab = ann.open_tab("/")
    tab.set_network(:offline)
    skip_days(8)
    _ = admin.send(offering(plot, entry(bo).id, "2027-03-20"))

    for label in ["Accept", "Yes, accept"] { tab.click(label) }
    tab.set_network(:ok)
    expect becomes_true(30s, () => tab.has_text(css("body"), "This offer has run out"))
    expect admin.open_tab("/plots").texts(css("td"))[4..6] == ["", "On offer"]
    expect admin.open_tab("/plots").is_visible("1 plot, 0 vacant, 1 on offer")
    expect admin.open_tab("/list").texts(css("td:last-child")) == ["Missed 1 offer", "Has an offer"]
  })
}

test "the secretary records an answer, but only for someone with no account" with test_tabs {
  play(() => {
    admin = signed_in("admin")
    _ = offer_new_plot(admin, "Plot 1", applied("ann"))
    plot = add_plot(admin, "Plot 2", sunny)
    _ = admin.send(offering(plot, add_from_paper(admin, "Pearl", "2020-01-01")))
    tab = admin.open_tab("/")
    expect tab.count("Accept") == 1
    for label in ["Accept", "Yes, accept"] { tab.click(label) }
    expect seen_plot(admin, plot).value.holder == "Pearl"
  })
}
