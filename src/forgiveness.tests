import tasks
import test_tabs { css }
import server/scenarios { TestClient, checkpoint, wait }
import ../share/kinds { Kind, Wishes, anything }
import ./applicants { Application }
import ./helpers/clock { skip_days }
import ./helpers/samples { date, shady, sunny }
import ./helpers/steps {
  add_from_paper, add_plot, applied, entry, forgive_latest, garden_rows, names_in_order,
  next_for_each_plot, offer_new_plot, offering, seen_plot,
}
import ./helpers/users { invited, signed_in }
import ./main { play }
import ./plots
import ./replies

with scenarios

// Returns the offer's id.
fn decline_new_plot(secretary: TestClient, name: Str, member: TestClient) -> Text {
  offer = offer_new_plot(secretary, name, member)
  member.send(Server.replies.decline(offer))
  offer
}

test "a second decline is forgiven, and then the first" {
  play(() => {
    (admin, ann) = (signed_in("admin"), applied("ann"))
    (bo, _) = (applied("bo", Wishes { ..anything, beds: [:raised] }), applied("cy"))
    (bo_id, plot_ids) = (entry(bo).id, [1, 2, 3].map(it => add_plot(admin, "Plot {it}", shady)))
    _ = admin.send(offering(plot_ids[0], entry(ann).id))
    bo.send(Server.replies.decline(admin.send(offering(plot_ids[1], bo_id))))
    skip_days(1)
    bo.send(Server.replies.decline(admin.send(offering(plot_ids[2], bo_id))))
    expect names_in_order(admin) == ["ann", "cy", "bo"]

    wrong = seen_plot(admin, plot_ids[2]).value.details
    corrected = PlotDetails { ..wrong, kind: Kind { ..shady, beds: :ground } }
    _ = admin.send(Server.plots.change(plot_ids[2], calls.Edit.of(wrong, corrected)))
    forgive_latest(admin, bo_id, "It has no raised beds")
    expect names_in_order(admin) == ["ann", "bo", "cy"]
    expect entry(bo).since == date("2027-03-01") and entry(bo).has_declined
    expect bo.send(Server.history.mine())[0].text
      == "The decline of Plot 3 was forgiven: It has no raised beds"
    expect next_for_each_plot(admin) == ["Plot 2: cy", "Plot 3: cy"]

    forgive_latest(admin, bo_id)
    expect entry(bo).position == 2 and not entry(bo).has_declined
    expect next_for_each_plot(admin) == ["Plot 2: bo", "Plot 3: cy"]
    expect admin.send(Server.forgiveness.latest(bo_id)) is none
  })
}

test "forgiving doesn't take the plot from whoever was offered it next" {
  play(() => {
    (admin, ann, bo) = (signed_in("admin"), applied("ann"), applied("bo"))
    plot = add_plot(admin, "Plot 1", sunny)
    ann.send(Server.replies.decline(admin.send(offering(plot, entry(ann).id))))
    bos = admin.send(offering(plot, entry(bo).id))
    forgive_latest(admin, entry(ann).id)
    bo.send(Server.replies.accept(bos))
    expect seen_plot(admin, plot).value.holder == "bo"

    _ = decline_new_plot(admin, "Plot 2", ann)
    expect entry(ann).has_declined
    expect ann.send(Server.history.mine())[0].text.contains("a first decline")
  })
}

test "each earlier place is still there to return to, whoever has been entered since" {
  play(() => {
    (admin, ann) = (signed_in("admin"), applied("ann"))
    for number in 1..=4 {
      _ = decline_new_plot(admin, "Plot {number}", ann)
      skip_days(1)
    }

    _ = (add_from_paper(admin, "Pearl", "2027-03-01"), add_from_paper(admin, "Quin", "2027-03-02"))
    expect names_in_order(admin) == ["Pearl", "Quin", "ann"]
    for standing in [(2, true), (2, false), (1, true), (1, false)] {
      forgive_latest(admin, entry(ann).id)
      expect (entry(ann).position, entry(ann).has_declined) == standing
    }
  })
}

test "a refusal to forgive changes nothing" {
  play(() => {
    (admin, (sam, _)) = (signed_in("admin"), invited("sam", :secretary))
    sam.send(Server.applicants.join(Application { name: "sam", wishes: anything }))
    (id, offer, bo) = (entry(sam).id, decline_new_plot(admin, "Plot 1", sam), applied("bo"))
    forgiving = Server.forgiveness.forgive(id, offer, "Our mistake")
    at_first = garden_rows()
    expect bo.send(forgiving) fails e and e.kind is :forbidden
    expect sam.send(forgiving) fails e and e.message.contains("Ask another secretary")
    expect admin.send(Server.forgiveness.forgive(id, offer, "\u{200F}")) fails e
      and e.field == "reason"
    for reason in ["", " ", "é".repeat(201)] {
      body: Text = `{"id":"` + id + `","offer_id":"` + offer + `","reason":"` + reason + `"}`
      expect admin.post("/_calls/forgiveness/forgive", body).contains("Give a reason")
    }

    expect garden_rows() == at_first

    sam.send(Server.applicants.leave(id))
    once_left = garden_rows()
    expect admin.send(forgiving) fails e and e.message == "That entry is no longer on the list."
    expect garden_rows() == once_left and admin.send(Server.forgiveness.latest(id)) is none
  })
}

test "when two secretaries forgive at once, just one decline is forgiven" {
  play(() => {
    (secretaries, ann) = ([signed_in("admin"), invited("sam", :secretary).0], applied("ann"))
    offers = ["Plot 1", "Plot 2"].map(name => decline_new_plot(secretaries[0], name, ann))
    forgiving = Server.forgiveness.forgive(entry(ann).id, offers[1], "Our mistake")
    simulate(only: [], () => {
      replies = tasks.map_index(2, i => secretaries[i].post_call(forgiving))
      expect replies.count(reply => reply.contains("no longer their latest")) == 1
    })

    expect entry(ann).has_declined
  })
}

test "forgiving takes a reason of 200 characters, works for a deleted plot, and sends no mail" {
  play(() => {
    (admin, ann) = (signed_in("admin"), applied("ann"))
    (plot, _) = (add_plot(admin, "Plot 1", sunny), invited("sam", :secretary))
    ann.send(Server.replies.decline(admin.send(offering(plot, entry(ann).id))))
    admin.send(Server.plots.delete(seen_plot(admin, plot)))
    wait(1m)
    since = checkpoint()
    forgive_latest(admin, entry(ann).id, "é".repeat(200))
    wait(1m)
    expect not entry(ann).has_declined and since.outgoing_calls("MAIL").is_empty()
  })
}

// ## Through the page

test "the secretary is told what forgiving will do, and the history says who did it"
    with test_tabs {
  play(() => {
    (admin, _) = (signed_in("admin"), applied("ann"))
    id = add_from_paper(admin, "Pearl", "2020-01-31")
    for (name, kind) in [("Plot 1", sunny), ("Plot 2", shady)] {
      admin.send(Server.replies.decline(admin.send(offering(add_plot(admin, name, kind), id))))
    }

    tab = admin.open_tab("/list/{id}")
    tab.click("Forgive a decline")
    expect tab.texts(css("dialog h2, dialog p"))[..3] == [
      "Forgive Pearl for declining Plot 2?",
      "It was offered as: Small, shade, raised beds.",
      "They'll return to the place that they had, waiting since Jan 31, 2020. Their earlier decline will count again.",
    ]
    tab.click("Forgive")
    expect tab.attribute("Reason, which they'll see", "aria-invalid") == "true"
    tab.type("Reason, which they'll see", "It has no raised beds")
    tab.click("Forgive")
    expect tab.texts(css(".stats dd"))[..5]
      == ["1st", "of 2 waiting", "7 yr 1 mo", "since Jan 31, 2020", "1 of 2"]

    tab.click("Forgive a decline")
    expect tab.is_visible("Forgive Pearl for declining Plot 1?")
    expect tab.is_visible("They'll stay where they are, with a clean slate.")
    tab.type("Reason, which they'll see", "Misheard")
    tab.click("Forgive")
    expect tab.is_visible("0 of 2") and not tab.is_visible("Forgive a decline")

    tab.visit("/history?search=misheard")
    expect tab.texts(css("td"))[..3]
      == ["The decline of Plot 1 was forgiven: Misheard", "Pearl", "Admin"]
  })
}

test "an open form is refused once another secretary has forgiven its decline" with test_tabs {
  play(() => {
    (admin, (sam, _)) = (signed_in("admin"), invited("sam", :secretary))
    (ann, _) = (applied("ann"), applied("bo"))
    for name in ["Plot 1", "Plot 2"] { _ = decline_new_plot(admin, name, ann) }
    tabs = [admin.open_tab("/list/{entry(ann).id}"), sam.open_tab("/list/{entry(ann).id}")]
    for tab in tabs {
      tab.click("Forgive a decline")
      tab.type("Reason, which they'll see", "Our mistake")
    }

    tabs[0].click("Forgive")
    wait(5s)  // The second screen catches up.
    for _ in 0..2 {
      tabs[1].click("Forgive")
      expect tabs[1].has_text(css("dialog"), "no longer their latest")
    }

    expect entry(ann).position == 1 and entry(ann).has_declined
  })
}

test "someone who is forgiven while declining isn't sent to the back unwarned" with test_tabs {
  play(() => {
    (admin, ann) = (signed_in("admin"), applied("ann"))
    for name in ["Plot 1", "Plot 2"] { _ = decline_new_plot(admin, name, ann) }
    _ = (applied("bo"), offer_new_plot(admin, "Plot 3", ann))
    tab = ann.open_tab("/")
    tab.click("Decline")
    expect tab.has_text(css("dialog"), "A first decline keeps the place")

    forgive_latest(admin, entry(ann).id)
    wait(5s)
    tab.click("Yes, decline")
    expect tab.has_text(css("body"), "this would now be a second decline")
    expect entry(ann).position == 1 and entry(ann).offer is not none

    tab.click("Decline")
    expect tab.has_text(css("dialog"), "This is a second decline")
    tab.click("Yes, decline")
    expect entry(ann).position == 2
  })
}
