import tasks
import server/scenarios
import ./account { signed_in }
import ./applicants { applied, entry, tick }
import ./main { play }
import ./offers { offer_new_plot, offering }
import ./plots { add_plot, seen_plot, shady, sunny }
import ./queue { only_sun }
import ./roster { add_from_paper, names_in_order }

with scenarios

test "whoever accepts gets the plot and leaves the list" {
  play(() => {
    (admin, ann, _) = (signed_in("admin"), applied("ann"), applied("bo"))
    offer = offer_new_plot(admin, "Plot 1", ann)
    ann.send(Server.replies.accept(offer))
    expect admin.send(Server.plots.list())[0].holder == "ann" and names_in_order(admin) == ["bo"]
    expect ann.send(Server.replies.decline(offer)) fails e
      and e.message.contains("already been accepted")
  })
}

test "a second decline sends you to the back with a clean slate, ahead of later arrivals" {
  play(() => {
    (admin, ann, _) = (signed_in("admin"), applied("ann"), applied("bo"))
    ann.send(Server.replies.decline(offer_new_plot(admin, "Plot 1", ann)))
    expect entry(ann).has_declined and names_in_order(admin) == ["ann", "bo"]
    ann.send(Server.replies.decline(offer_new_plot(admin, "Plot 2", ann)))
    _ = applied("cy")
    expect not entry(ann).has_declined and names_in_order(admin) == ["bo", "ann", "cy"]
  })
}

test "a declined plot moves on, so that it can't count twice" {
  play(() => {
    (admin, ann, bo) = (signed_in("admin"), applied("ann"), applied("bo"))
    plot = add_plot(admin, "Plot 1", sunny)
    ann.send(Server.replies.decline(admin.send(offering(plot, entry(ann).id))))
    expect admin.send(offering(plot, entry(ann).id)) fails e and e.message.contains("someone else")
    _ = admin.send(offering(plot, entry(bo).id))
  })
}

test "unticking a plot after it's offered doesn't make declining it free" {
  play(() => {
    (admin, ann) = (signed_in("admin"), applied("ann"))
    offer = admin.send(offering(add_plot(admin, "Plot 1", shady), entry(ann).id))
    tick(ann, only_sun)
    ann.send(Server.replies.decline(offer))
    expect entry(ann).has_declined
  })
}

test "only you answer your offer, unless you have no account" {
  play(() => {
    (admin, ann, bo) = (signed_in("admin"), applied("ann"), applied("bo"))
    anns = offer_new_plot(admin, "Plot 1", ann)
    pearl_id = add_from_paper(admin, "Pearl", "2020-01-01")
    pearls = admin.send(offering(add_plot(admin, "Plot 2", sunny), pearl_id))
    for reply in [Server.replies.accept(anns), Server.replies.decline(anns)] {
      expect bo.send(reply) fails e and e.kind is :not_found
      expect admin.send(reply) fails e and e.kind is :forbidden
    }

    expect bo.send(Server.replies.decline(pearls)) fails e and e.kind is :not_found
    admin.send(Server.replies.accept(pearls))
  })
}

test "if an offer is accepted, declined and withdrawn at once, just one of those happens" {
  play(() => {
    (admin, ann) = (signed_in("admin"), applied("ann"))
    (plot, ann_id) = (add_plot(admin, "Plot 1", sunny), entry(ann).id)
    offer = admin.send(offering(plot, ann_id))
    senders = [copy ann, ann, copy admin]
    endings = [
      Server.replies.accept(offer),
      Server.replies.decline(offer),
      Server.offers.withdraw(offer),
    ]
    simulate(only: [], () => {
      worked = tasks.map_index(3, i => senders[i].post_call(endings[i]).status() == 200)
      expect worked.count(it => it) == 1
      expect worked[0] == (seen_plot(admin, plot).value.holder == "ann")
      expect worked[1] == admin.send(Server.applicants.one(ann_id)).has_declined
    })
  })
}

test "a decline counts once, even if the server crashes or its reply is lost" {
  play(() => {
    (admin, ann, _) = (signed_in("admin"), applied("ann"), applied("bo"))
    declining = Server.replies.decline(offer_new_plot(admin, "Plot 1", ann))
    same_call = ann.with_header("idempotency-key", "no-thanks")
    _ = simulate(() => same_call.post_call(declining))
    same_call.send(declining)
    expect ann.send(declining) fails e and e.message.contains("already been declined")
    expect entry(ann).has_declined and entry(ann).position == 1
  })
}
