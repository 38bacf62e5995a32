import tasks
import server/scenarios
import ./applicants
import ./helpers/samples { date, only_sun, shady, sunny }
import ./helpers/steps { add_plot, applied, entry, names_in_order, offering, seen_plot, tick }
import ./helpers/users { invited, signed_in }
import ./main { play }
import ./plots
import ./roster

test "a plot can only be offered to the longest-waiting person it suits" with scenarios {
  play(() => {
    (admin, ann, bo, cy) = (signed_in("admin"), applied("ann"), applied("bo"), applied("cy"))
    plot = add_plot(admin, "Plot 1", shady)
    tick(ann, only_sun)
    for other in [ann, cy] {
      expect admin.send(offering(plot, entry(other).id)) fails e
        and e.message.contains("someone else is next")
    }

    expect bo.send(offering(plot, entry(bo).id)) fails e and e.kind is :forbidden
    _ = admin.send(offering(plot, entry(bo).id))
    expect names_in_order(admin) == ["ann", "bo", "cy"]
  })
}

test "when two secretaries offer at once, a plot and a person each get one offer" with scenarios {
  play(() => {
    (secretaries, ann_id) =
      ([signed_in("admin"), invited("sam", :secretary).0], entry(applied("ann")).id)
    plot_ids = ["Plot 1", "Plot 2"].map(name => add_plot(secretaries[0], name, sunny))
    simulate(only: [], () => {
      replies =
        tasks.map_index(4, i => secretaries[i % 2].post_call(offering(plot_ids[i / 2], ann_id)))
      expect replies.count(reply => reply.status() == 200) == 1
      expect replies.count(reply => reply.contains("already on offer")) == 1
      expect replies.count(reply => reply.contains("nobody left")) == 2
    })
  })
}

test "an offer needs a vacant plot and a reasonable reply date" with scenarios {
  play(() => {
    (admin, ann_id) = (signed_in("admin"), entry(applied("ann")).id)
    (held, vacant) = (add_plot(admin, "Plot 1", sunny, "Olive"), add_plot(admin, "Plot 2", sunny))
    expect admin.send(offering(held, ann_id)) fails e and e.message == "That plot is in use."
    for day in ["2027-02-28", "2027-03-01", "2027-05-31", "9999-12-31"] {
      expect admin.send(offering(vacant, ann_id, day)) fails e and e.field == "reply_by"
    }

    _ = admin.send(offering(vacant, ann_id, each("2027-03-02", "2027-05-30")))
  })
}

test "an offer holds its plot and its applicant until it's withdrawn, which is free"
    with scenarios {
  play(() => {
    (admin, ann) = (signed_in("admin"), applied("ann"))
    (plot, ann_id) = (add_plot(admin, "Plot 1", sunny), entry(ann).id)
    offer = admin.send(offering(plot, ann_id))
    details = seen_plot(admin, plot).value.details
    shading = calls.Edit.of(details, plots.PlotDetails { ..details, kind: shady })
    expect admin.send(Server.plots.change(plot, shading)) fails e and e.message.contains("on offer")
    expect admin.send(Server.plots.delete(seen_plot(admin, plot))) fails e
      and e.message.contains("on offer")
    expect admin.send(Server.roster.remove(ann_id, "Moved")) fails e
      and e.message.contains("Withdraw")
    expect ann.send(Server.applicants.leave(ann_id)) fails e and e.message.contains("Answer")

    admin.send(Server.offers.withdraw(offer))
    expect not entry(ann).has_declined
    _ = admin.send(offering(plot, ann_id))
  })
}

// March 7 ends in Pago Pago an hour after March 8 has ended in Kiritimati.
test "a reply date that was set in another time zone isn't brought forward" {
  var db = State {}
  db.settings.time_zone = "Pacific/Kiritimati"
  offer = Offer {
    plot_id: "1",
    applicant_id: "ann",
    plot: plots.PlotDetails { name: "Plot 1", kind: sunny },
    reply_by: date("2027-03-08"),
    expires_at: garden.end_of(db, date("2027-03-08")),
  }

  db.settings.time_zone = "Pacific/Pago_Pago"
  now = date("2027-03-01").start_of_day()
  expect later_deadline(db, now, offer, date("2027-03-07")) fails e and e.field == "reply_by"
}
