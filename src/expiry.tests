import server/scenarios { day, kill, start, wait }
import ./desk
import ./garden
import ./helpers/clock { set_clock, skip_days }
import ./helpers/samples { date, sunny }
import ./helpers/steps {
  add_plot, applied, entry, move_garden, offer_new_plot, offering, seen_plot,
}
import ./helpers/users { signed_in }
import ./main { play }
import ./offers
import ./plots
import ./replies

with scenarios

test "an offer lasts until the garden's midnight, and no longer" {
  play(() => {
    (admin, ann, bo) = (signed_in("admin"), applied("ann"), applied("bo"))
    move_garden(admin, "America/New_York")
    (anns, bos) = (offer_new_plot(admin, "Plot 1", ann), offer_new_plot(admin, "Plot 2", bo))
    midnight = date("2027-03-09").start_of_day() + 5h

    set_clock(midnight - 2s)
    ann.send(Server.replies.accept(anns))
    set_clock(midnight)
    reply = each(Server.replies.accept(bos), Server.replies.decline(bos))
    expect bo.send(reply) fails e and e.message.contains("has run out")
  })
}

// Each offer is made on March 1. `hours` is from the start of the reply date in UTC to its end in
// the garden.
test "an offer lasts until midnight across a change of the clocks" {
  (time_zone, reply_by, hours) = each(
    ("America/New_York", "2027-03-13", 29h),  // The clocks go forward two hours later.
    ("America/New_York", "2027-03-14", 28h),  // This day has 23 hours.
    ("Australia/Sydney", "2027-04-04", 14h),  // This one has 25.
    ("Atlantic/Azores", "2027-03-27", 25h),   // Midnight is skipped.
    ("America/Santiago", "2027-04-03", 28h),  // The hour before midnight comes twice.
  )

  play(() => {
    (admin, ann, bo) = (signed_in("admin"), applied("ann"), applied("bo"))
    move_garden(admin, time_zone)
    _ = admin.send(offering(add_plot(admin, "Plot 1", sunny), entry(ann).id, reply_by))
    admin.send(Server.offers.extend(offer_new_plot(admin, "Plot 2", bo), date(reply_by)))
    expect_offers_to_end(["ann", "bo"], date(reply_by).start_of_day() + hours)
  })
}

fn expect_offers_to_end(names: [Str], deadline: Moment) {
  set_clock(deadline - 10m)
  members = names.map(name => signed_in(name))
  set_clock(deadline - 10s)
  wait(5s)
  expect members.all(member => entry(member).offer is not none)
  wait(10s)
  expect members.all(member => entry(member).offer is none)
}

// The offer is made while the garden is on UTC. `hours` is from the start of its reply date there.
test "an offer lasts until the garden's date turns, even if its time zone is corrected" {
  (time_zone, hours) = each(("Australia/Sydney", 23h), ("America/Los_Angeles", 25h))
  play(() => {
    (admin, ann, reply_by) = (signed_in("admin"), applied("ann"), date("2027-03-08"))
    offer = offer_new_plot(admin, "Plot 1", ann)
    move_garden(admin, time_zone) catch e { expect e.field == "time_zone" }
    set_clock(reply_by.start_of_day() + hours)
    is_in_time = ann.send(Server.garden.today()) <= reply_by
    _ = ann.post_call(Server.replies.accept(offer))
    expect (admin.send(Server.plots.list())[0].holder == "ann") == is_in_time
  })
}

test "an offer that runs out moves on and costs nothing, even if the server was down" {
  play(() => {
    (admin, ann, bo) = (signed_in("admin"), applied("ann"), applied("bo"))
    plot = add_plot(admin, "Plot 1", sunny)
    _ = admin.send(offering(plot, entry(ann).id))
    kill()
    skip_days(8)
    start([])
    wait(5s)
    expect entry(ann).position == 1 and not entry(ann).has_declined
    _ = admin.send(offering(plot, entry(bo).id, "2027-03-20"))
  })
}

test "asking again brings back those who missed a plot, but not those who declined it" {
  play(() => {
    (admin, ann, bo) = (signed_in("admin"), applied("ann"), applied("bo"))
    plot = add_plot(admin, "Plot 1", sunny)
    ann.send(Server.replies.decline(admin.send(offering(plot, entry(ann).id))))
    missed = admin.send(offering(plot, entry(bo).id))
    skip_days(8)
    again = offering(plot, entry(bo).id, "2027-03-20")
    expect admin.send(again) fails e and e.message.contains("nobody left")

    admin.send(Server.expiry.ask_again(plot))
    renewed = admin.send(again)
    expect bo.send(Server.replies.accept(missed)) fails e and e.message.contains("has run out")
    bo.send(Server.replies.accept(renewed))
  })
}

test "a plot that's kept after all, and given up a year later, starts from the top of the list" {
  play(() => {
    (admin, ann, _) = (signed_in("admin"), applied("ann"), applied("bo"))
    (plot, ann_id) = (add_plot(admin, "Plot 1", sunny, "Olive"), entry(ann).id)
    admin.send(Server.plots.vacate(seen_plot(admin, plot)))
    offer = admin.send(offering(plot, ann_id))
    if each("misses", "declines") == "declines" { ann.send(Server.replies.decline(offer)) }
    skip_days(8)
    admin.send(Server.plots.give_back(seen_plot(admin, plot)))

    skip_days(365)
    secretary = signed_in("admin")
    secretary.send(Server.plots.vacate(seen_plot(secretary, plot)))
    expect secretary.send(Server.desk.overview()).openings[0].next?.name == "ann"
  })
}

test "a reply date can be put back while the offer is live, but never brought forward" {
  play(() => {
    (admin, ann, bo) = (signed_in("admin"), applied("ann"), applied("bo"))
    (anns, bos) = (offer_new_plot(admin, "Plot 1", ann), offer_new_plot(admin, "Plot 2", bo))
    expect admin.send(Server.offers.extend(anns, date("2027-03-05"))) fails e
      and e.field == "reply_by"
    admin.send(Server.offers.extend(anns, date("2027-03-15")))
    skip_days(10)
    expect admin.send(Server.offers.extend(bos, date("2027-03-15"))) fails e
      and e.message.contains("has run out")
    ann.send(Server.replies.accept(anns))
  })
}
