import calls { Edit }
import server/access_test { Customer }
import server/scenarios { TestClient, anonymous }
import server/two_worlds
import ../share/kinds { Kind, Wishes, anything }
import ./answers
import ./applicants { Application }
import ./helpers/samples { date, only_sun, sunny }
import ./helpers/steps { add_plot, applied, call_roll, entry, offer_new_plot, offering, tick }
import ./helpers/users { invited, joined, signed_in }
import ./holdings
import ./main { play }
import ./pauses
import ./people
import ./plots { PlotDetails }
import ./replies

// This fails if a user can see or change what's another's, or use what's only for staff. It finds
// each export by itself. What's meant to be shared is listed here.
test "each route keeps users apart" with scenarios {
  set_time_limit(5m)
  access_test.run(play_in_roll_call, set_up_users, [
    :shared("/_calls/account/join"),
    :shared("/_calls/reset/*"),
    // These count the garden's plots and applicants. A later test shows that they name nobody
    // else.
    :shared_reply("/_calls/applicants/newcomer_prospects"),
    :shared_reply("/_calls/applicants/mine /_calls/applicants/one"),
  ])
}

// The test above lets a `:shared` route send anything. This one plays a scene twice, changing only
// a secret, and fails if any route then sends an outsider something different. Copy it for each
// thing that your app hides, such as a private title or a bid.
test "only staff can tell what a member's email address is" with scenarios {
  set_time_limit(5m)
  two_worlds.run(play, worlds => {
    (admin, (bo, _)) = (signed_in("admin"), invited("bo"))
    _ = worlds.secretly_either(
      owner: admin,
      outsiders: [bo, anonymous()],
      () => admin.post_call(Server.people.invite("Ann", "ann@example.com", :member)),
      () => admin.post_call(Server.people.invite("Ann", "amy@example.com", :member)),
    )
  })
}

test "other applicants can't tell someone's name, phone or note" with scenarios {
  set_time_limit(5m)
  two_worlds.run(play, worlds => {
    (admin, ann, bo) = (signed_in("admin"), joined("ann"), joined("bo"))
    first = Application { name: "Ann Ash", phone: "555 0101", note: "A bad back", wishes: only_sun }
    second = Application { name: "Amy Elm", wishes: only_sun }
    _ = worlds.secretly_either(
      owner: ann,
      outsiders: [copy bo, anonymous()],
      () => ann.post_call(Server.applicants.join(first)),
      () => ann.post_call(Server.applicants.join(second)),
    )

    // The history keeps the name that she joined with.
    secret = entry(ann).application
    renaming = Edit.of(secret, Application { ..secret, name: "{secret.name} Jr" })
    _ = ann.send(Server.applicants.change(entry(ann).id, renaming))

    bo.send(Server.applicants.join(Application { name: "Bo", wishes: only_sun }))
    _ = bo.post_call(Server.applicants.one(entry(ann).id))
    _ = bo.post_call(Server.applicants.change(entry(ann).id, Edit.of(first, first)))
    ann.send(Server.replies.accept(offer_new_plot(admin, "Plot 1", ann)))
  })
}

test "a member can't tell which gardener a plot was added with" with scenarios {
  set_time_limit(5m)
  two_worlds.run(play, worlds => {
    (admin, bo) = (signed_in("admin"), applied("bo"))
    details = PlotDetails { name: "Plot 1", kind: sunny }
    _ = worlds.secretly_either(
      owner: admin,
      outsiders: [bo, anonymous()],
      () => admin.post_call(Server.plots.add(details, "Dee Park")),
      () => admin.post_call(Server.plots.add(details, "Eve Lane")),
    )
  })
}

// List what a lower role may use after `except`, so that a route that's added later is refused too.
const only_for_admins = """
  /_calls/people/* except /_calls/people/list /_calls/people/invite /_calls/people/withdraw
  /_calls/people/set_disabled
  """

// A roll call asks the whole garden, so it starts once, with someone to ask for each set-up.
fn play_in_roll_call(scene: fn()) {
  play(() => {
    for name in access_test.names { _ = applied("asked-{name}", only_sun) }
    call_roll(signed_in("admin"))
    scene()
  })
}

// This is called for each of two users, on one server. If the test can't make an export work, it
// prints a line to add here, and a release waits for that.
fn set_up_users(name: Str) -> Customer {
  (user, signed_out, admin) = (applied(name), joined("old-{name}"), signed_in("admin"))
  expect signed_out.post("/_calls/sign_out", "").status() == 204
  ((clerk, _), (leaver, leaver_id)) =
    (invited("clerk-{name}", :secretary), invited("left-{name}", :secretary))

  go_through_the_list(name, user, admin)
  asked = signed_in("asked-{name}")
  asked.send(Server.answers.confirm(entry(asked).id))
  Customer {
    people: [user, asked],
    staff: [copy admin, copy clerk],  // They may see every user's data.
    staff_only: [
      "/_calls/people/*",
      "/_calls/desk/*",
      "/_calls/expiry/*",
      "/_calls/forgiveness/*",
      "/_calls/minutes/*",
      "/_calls/offers/*",
      "/_calls/plots/*",
      "/_calls/removals/*",
      "/_calls/roll_calls/*",
      "/_calls/roster/*",
      "/_calls/garden/* except /_calls/garden/name /_calls/garden/today",
    ],
    refused: [(signed_out, "/_calls/account/my_name"), (clerk, only_for_admins)],
    leavers: [(leaver, admin.new_call(Server.people.set_disabled(leaver_id, true)))],
  }
}

// The user leaves, gets a plot and gives it up, pauses, and ends with an offer to answer.
fn go_through_the_list(name: Str, user: TestClient, admin: TestClient) {
  // Each user wants a plot that nobody else does, so that they're next whoever has joined before.
  kind = Kind { ..sunny, sun: if name == access_test.names[0] { :partial } else { :shade } }
  joining =
    Server.applicants.join(Application { name, wishes: Wishes { ..anything, suns: [kind.sun] } })
  plot = add_plot(admin, "{kind.sun.label} corner", kind)

  user.send(Server.applicants.leave(entry(user).id))
  user.send(joining)
  user.send(Server.replies.accept(admin.send(offering(plot, entry(user).id))))
  _ = user.send(Server.holdings.mine())
  user.send(Server.holdings.give_up(plot))
  user.send(joining)
  tick(user, Wishes { ..anything, suns: [kind.sun], sizes: [kind.size] })
  user.send(Server.pauses.pause(entry(user).id, date("2027-04-01")))
  user.send(Server.pauses.resume(entry(user).id))
  _ = admin.send(offering(plot, entry(user).id))
  _ = user.send(Server.applicants.one(entry(user).id))
}
