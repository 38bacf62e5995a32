import calls { Edit }
import random
import test_tabs { css }
import server/scenarios { TestClient }
import ../share/kinds { anything }
import ./applicants { Application }
import ./helpers/clock { skip_days }
import ./helpers/samples { only_sun, shady, sunny }
import ./helpers/steps {
  add_from_paper, add_plot, applied, entry, garden_rows, offer_new_plot, offering, tick,
}
import ./helpers/users { id_of, joined, signed_in }
import ./holdings
import ./main { play }
import ./offers
import ./replies
import ./roster

with scenarios, test_tabs

test "an applicant can read all that happened to their place, even once it's gone" {
  play(() => {
    (admin, ann, bo, cy) =
      (signed_in("admin"), applied("ann", only_sun), applied("bo"), applied("cy", only_sun))
    _ = admin.send(offering(add_plot(admin, "Plot 1", shady), entry(bo).id))
    ann.send(Server.replies.decline(offer_new_plot(admin, "Plot 2", ann)))
    admin.send(Server.offers.withdraw(offer_new_plot(admin, "Plot 3", ann)))
    _ = offer_new_plot(admin, "Plot 4", ann)
    skip_days(8)
    tick(ann, anything)
    expect bo.send(Server.history.of_applicant(entry(ann).id)) fails e and e.kind is :not_found
    admin.send(Server.roster.remove(entry(ann).id, "Moved away."))

    tab = ann.open_tab("/")
    tab.click("Show earlier")
    expect tab.texts(css(".timeline p")) == [
      "Taken off the list by the secretary: Moved away.",
      "Changed ticks to: Any plot.",
      "The offer of Plot 4 ran out. Place kept.",
      "Offered Plot 4, to answer by March 8, 2027.",
      "The offer of Plot 3 was withdrawn. Place kept.",
      "Offered Plot 3, to answer by March 8, 2027.",
      "Declined Plot 2. That's a first decline, so place kept.",
      "Offered Plot 2, to answer by March 8, 2027.",
      "Skipped for Plot 1, which didn't suit. Place kept.",
      "Joined the list, for: Full sun.",
    ]
    expect tab.texts(css(".timeline small"))[2..4] == ["Mar 9, 2027", "Mar 1, 2027"]

    // Cy was behind Bo, so Plot 1 never went past them.
    expect cy.send(Server.history.mine()).size == 1
  })
}

test "the secretary sees who has let offers run out" {
  play(() => {
    (admin, ann, _) = (signed_in("admin"), applied("ann"), applied("bo"))
    ann.send(Server.replies.decline(offer_new_plot(admin, "Plot 1", ann)))
    _ = offer_new_plot(admin, "Plot 2", ann)
    skip_days(8)
    tab = admin.open_tab("/list")
    expect tab.texts(css("td .badge")) == ["Declined once", "Missed 1 offer"]
    tab.click("ann")
    expect tab.is_visible("The offer of Plot 2 ran out. Place kept.")
  })
}

test "an applicant sees each change to their details, but not a name that the entry once had" {
  play(() => {
    (admin, quin) = (signed_in("admin"), joined("quin"))
    id = add_from_paper(admin, "Pearl", "2020-01-31")
    var was = Application { name: "Pearl", wishes: anything }
    for (phone, note) in [("", ""), ("555 0101", ""), ("555 0101", ""), ("555 0101", "Bad back")] {
      now = Application { name: "Quin", phone, note, wishes: anything }
      was = admin.send(Server.applicants.change(id, Edit.of(was, now)))
    }

    admin.send(Server.roster.link(id, id_of(admin, "quin")))
    expect entry(quin).application == was
    expect quin.send(Server.history.mine()).map(it => copy it.text) == [
      "Linked to an account.",
      "Changed the phone number or the note.",
      "Changed the phone number or the note.",
      "Changed the name.",
      "Added by the secretary, as waiting since January 31, 2020.",
    ]
  })
}

test "a member can change their ticks many times in a day, but not without end" {
  play(() => {
    ann = applied("ann")
    for i in 1..50 {
      tick(ann, if i % 2 == 1 { only_sun } else { anything })
    }

    tab = ann.open_tab("/")
    for label in ["Change my ticks", "Raised beds", "Save"] { tab.click(label) }
    expect ann.send(Server.history.mine()).size == 50
    expect tab.is_visible("That's too many changes for one day. Try again tomorrow.")

    skip_days(1)
    tab.click("Save")
    expect ann.send(Server.history.mine()).size == 51
  })
}

// Takes any step that a member can take alone, whether or not it's refused.
fn fidget(member: TestClient, edit dice: random.Rng) {
  application = Application {
    name: "Name {dice.below(2)}",
    phone: "{dice.below(2)}",
    wishes: if dice.below(2) == 0 { anything } else { only_sun },
  }

  _ = match member.send(Server.applicants.mine()) {
    none => member.post_call(Server.applicants.join(application))
    some(own) if dice.below(3) == 0 => member.post_call(Server.applicants.leave(own.id))
    some(own) =>
      member.post_call(Server.applicants.change(own.id, Edit.of(own.application, application)))
  }
}

test "whatever a member does in a day, it leaves few rows behind, and holds up nobody else" {
  var dice = random.new(each(1, 2, 3))
  play(() => {
    ann = joined("ann")
    at_first = garden_rows().size
    for _ in 0..300 { fidget(ann, edit dice) }

    // At most, that's 25 stays with an entry and a contact each, 50 lines, and one for leaving.
    expect 50 <= garden_rows().size - at_first <= 101
    tick(applied("bo"), only_sun)
  })
}

test "a member who has made too many changes can still answer offers, leave and give up a plot" {
  play(() => {
    (admin, ann) = (signed_in("admin"), applied("ann"))
    for i in 1..50 {
      tick(ann, if i % 2 == 1 { only_sun } else { anything })
    }

    expect tick(ann, anything) fails e and e.message.contains("too many changes")
    for plot in ["Plot 1", "Plot 2"] {
      ann.send(Server.replies.decline(offer_new_plot(admin, plot, ann)))
    }

    if each("leaves", "accepts") == "leaves" {
      ann.send(Server.applicants.leave(entry(ann).id))
    } else {
      plot = add_plot(admin, "Plot 3", sunny)
      ann.send(Server.replies.accept(admin.send(offering(plot, entry(ann).id))))
      ann.send(Server.holdings.give_up(plot))
    }
  })
}

test "a secretary can open a whole garden in a day, and all its offers can run out together" {
  play(() => {
    admin = signed_in("admin")
    for i in 0..60 {
      id = add_from_paper(admin, "Person {i}", "2020-01-31")
      _ = admin.send(offering(add_plot(admin, "Plot {i}", sunny), id))
    }

    skip_days(8)
    expect admin.send(Server.roster.list()).count(it => it.missed_count == 1) == 60
  })
}
