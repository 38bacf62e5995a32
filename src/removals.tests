import tasks
import test_tabs { css }
import server/scenarios { TestClient, becomes_true, checkpoint, wait }
import ../share/kinds { anything }
import ./applicants { Application }
import ./helpers/clock { skip_to }
import ./helpers/samples { date, sunny, waiting }
import ./helpers/steps {
  Cast, add_from_paper, add_plot, applied, call_roll, confirm_own, entry, forgive_latest,
  names_in_order, new_garden, next_for_each_plot, offering, own_history, put_back_now, putting_back,
  seen_plot, take_off, tally,
}
import ./helpers/users { invited, signed_in }
import ./holdings
import ./main { play }
import ./pauses
import ./plots
import ./replies
import ./roster

with scenarios

fn taken_off(secretary: TestClient) -> List<Text> {
  secretary.send(Server.removals.list()).map(it => copy it.name)
}

test "someone who is put back has their place and their wait, and both lines in their history" {
  play(() => {
    Cast { admin, bo, .. } = new_garden()
    skip_to("2027-03-02")
    bo_id = take_off(admin, bo)
    skip_to("2027-03-03")
    _ = applied("dee")
    skip_to("2027-03-10")
    expect taken_off(admin) == ["bo"]
    old_screen = putting_back(admin, bo_id)
    admin.send(old_screen)

    expect names_in_order(admin) == ["ann", "bo", "cy", "dee"] and taken_off(admin).is_empty()
    expect entry(bo).since == date("2027-03-01")
    expect own_history(bo)[..2] == [
      "Put back on the list by the secretary: Wrong person",
      "Taken off the list by the secretary: Moved away",
    ]
    expect admin.send(old_screen) fails e and e.message == "They're already on the list."
    _ = take_off(admin, bo)
    expect admin.send(old_screen) fails e and e.message.contains("taken off again")
  })
}

test "putting back disturbs no offer, and keeps a decline that can then be forgiven" {
  play(() => {
    Cast { admin, ann, bo, plot_ids, .. } = new_garden()
    ann.send(Server.replies.decline(admin.send(offering(plot_ids[0], entry(ann).id))))
    ann_id = take_off(admin, ann)
    bos = admin.send(offering(plot_ids[1], entry(bo).id))
    put_back_now(admin, ann_id)
    expect entry(bo).offer?.id == bos and entry(ann).position == 1 and entry(ann).has_declined
    expect next_for_each_plot(admin) == ["Plot 1: cy", "Plot 3: ann"]
    forgive_latest(admin, ann_id)
    expect next_for_each_plot(admin) == ["Plot 1: ann", "Plot 3: ann"]
  })
}

test "only a secretary sees or puts back those who were taken off, and nobody who left or got a plot" {
  play(() => {
    Cast { admin, ann, bo, cy, plot_ids } = new_garden()
    (ann_id, cy_id) = (entry(ann).id, entry(cy).id)
    if each(false, true) {
      for member in [ann, cy] { put_back_now(admin, take_off(admin, member)) }
    }

    ann.send(Server.replies.accept(admin.send(offering(plot_ids[0], ann_id))))
    cy.send(Server.applicants.leave(cy_id))
    bo_id = take_off(admin, bo)
    expect taken_off(admin) == ["bo"]
    for id in [ann_id, cy_id] {
      expect put_back_now(admin, id) fails e and e.message.contains("left or accepted")
    }

    for member in [bo, cy] {
      expect taken_off(member) fails e and e.kind is :forbidden
      expect member.send(Server.removals.latest(bo_id)) fails e and e.kind is :forbidden
      expect member.send(putting_back(admin, bo_id)) fails e and e.kind is :forbidden
    }

    removal_id = admin.send(Server.removals.list())[0].id
    for reason in ["   ", "\u{200F}", "é".repeat(201)] {
      body: Text =
        `{"id":"` + bo_id + `","removal_id":"` + removal_id + `","reason":"` + reason + `"}`
      expect admin.post("/_calls/removals/put_back", body).contains("Give a reason")
    }

    admin.send(putting_back(admin, bo_id, "é".repeat(200)))
    expect names_in_order(admin) == ["bo"]
  })
}

test "a secretary's own entry is put back by another" {
  play(() => {
    (Cast { admin, .. }, (sam, _)) = (new_garden(), invited("sam", :secretary))
    sam.send(Server.applicants.join(Application { name: "sam", wishes: anything }))
    id = take_off(admin, sam)
    expect put_back_now(sam, id) fails e and e.message.contains("Ask another secretary")
    put_back_now(admin, id)
    expect entry(sam).position == 4
  })
}

test "a paper entry comes back first and not paused, as often as it's taken off, with no mail" {
  play(() => {
    Cast { admin, .. } = new_garden()
    id = add_from_paper(admin, "Dee", "2024-06-05")
    admin.send(Server.pauses.pause(id, date("2027-06-01")))
    (application, since) = (admin.send(Server.applicants.one(id)).application, checkpoint())
    for _ in 0..2 {
      admin.send(Server.roster.remove(id, "Moved away"))
      put_back_now(admin, id)
      dees = admin.send(Server.applicants.one(id))
      expect dees.position == 1 and dees.since == date("2024-06-05") and dees.pause is none
      expect dees.application == application and next_for_each_plot(admin)[0] == "Plot 1: Dee"
    }

    wait(15m)
    expect since.outgoing_calls("MAIL").is_empty()
  })
}

test "when two secretaries put someone back at once, it's done once" {
  play(() => {
    Cast { admin, bo, .. } = new_garden()
    call = putting_back(admin, take_off(admin, bo))
    secretaries = [admin, invited("sam", :secretary).0]
    simulate(only: [], () => {
      replies = tasks.map_index(2, i => secretaries[i].post_call(call))
      expect replies.count(reply => reply.contains("already on the list")) == 1
    })

    expect own_history(bo).count(it => it.starts_with("Put back")) == 1
  })
}

// ## Those who have joined again

test "someone who has joined again is put back once their newer entry is off the list" {
  play(() => {
    Cast { admin, bo, .. } = new_garden()
    first_id = take_off(admin, bo)
    bo.send(Server.applicants.join(Application { name: "bo", wishes: anything }))
    expect put_back_now(admin, first_id) fails e and e.message.contains("Take that one off first")
    _ = take_off(admin, bo)
    put_back_now(admin, first_id)
    expect names_in_order(admin) == ["ann", "bo", "cy"] and entry(bo).id == first_id
  })
}

test "someone who joins again just as they're put back is on the list once" {
  play(() => {
    Cast { admin, bo, .. } = new_garden()
    joining = Server.applicants.join(Application { name: "bo", wishes: anything })
    (clients, both) = ([copy admin, copy bo], [putting_back(admin, take_off(admin, bo)), joining])
    simulate(only: [], () => {
      replies = tasks.map_index(2, i => clients[i].post_call(both[i]))
      expect replies.count(reply => reply.contains("on the list")) == 1
    })

    expect names_in_order(admin).sorted() == ["ann", "bo", "cy"]
  })
}

fn join_again(member: TestClient, name: Str) {
  member.send(Server.applicants.join(Application { name, wishes: anything }))
}

test "an entry isn't listed or put back once its account has accepted a plot, though a later one is" {
  play(() => {
    Cast { admin, ann, bo, cy, plot_ids } = new_garden()
    first_id = take_off(admin, ann)
    old_form = putting_back(admin, first_id)
    join_again(ann, "ann")
    for i, member in [bo, cy, ann] {
      member.send(Server.replies.accept(admin.send(offering(plot_ids[i], entry(member).id))))
    }

    expect taken_off(admin).is_empty()
    _ = applied("dee")
    ann.send(Server.holdings.give_up(plot_ids[2]))
    expect admin.send(old_form) fails e and e.message.contains("since accepted a plot")
    expect admin.send(Server.removals.latest(first_id)) is none
    expect next_for_each_plot(admin) == ["Plot 3: dee"]

    join_again(ann, "ann")
    expect admin.send(old_form) fails e and e.message.contains("since accepted a plot")
    third_id = take_off(admin, ann)
    expect admin.send(Server.removals.list()).map(it => copy it.applicant_id) == [third_id]
    put_back_now(admin, third_id)
    expect names_in_order(admin) == ["dee", "ann"]
  })
}

test "a later stay that ended in leaving doesn't stop someone from being put back" {
  play(() => {
    Cast { admin, bo, .. } = new_garden()
    first_id = take_off(admin, bo)
    join_again(bo, "bo")
    bo.send(Server.applicants.leave(entry(bo).id))
    expect taken_off(admin) == ["bo"]
    put_back_now(admin, first_id)
    expect names_in_order(admin) == ["ann", "bo", "cy"]
  })
}

test "a decline stays with the entry that made it, when an earlier one is put back" {
  play(() => {
    Cast { admin, ann, bo, cy, plot_ids } = new_garden()
    first_id = take_off(admin, ann)
    for member in [bo, cy] { member.send(Server.applicants.leave(entry(member).id)) }
    join_again(ann, "ann")
    ann.send(Server.replies.decline(admin.send(offering(plot_ids[0], entry(ann).id))))
    second_id = take_off(admin, ann)
    put_back_now(admin, first_id)

    expect not entry(ann).has_declined
    expect next_for_each_plot(admin) == ["Plot 1: ann", "Plot 2: ann", "Plot 3: ann"]
    expect own_history(ann).has("Declined Plot 1. That's a first decline, so place kept.")
    expect admin.send(Server.removals.list()).map(it => copy it.applicant_id) == [second_id]
  })
}

test "nobody is put back while they have a plot" {
  play(() => {
    (admin, ann) = (signed_in("admin"), applied("ann"))
    plot_id = add_plot(admin, "Plot 1", sunny)
    ann.send(Server.replies.accept(admin.send(offering(plot_id, entry(ann).id))))
    ann.send(Server.holdings.give_up(plot_id))
    join_again(ann, "ann")
    id = take_off(admin, ann)
    admin.send(Server.plots.give_back(seen_plot(admin, plot_id)))
    expect put_back_now(admin, id) fails e and e.message == "They have a plot now."
  })
}

// ## Places within a day

test "those who are put back go ahead of anyone who joined later on the same day" {
  play(() => {
    Cast { admin, ann, bo, cy, .. } = new_garden()
    ids = [ann, bo, cy].map(member => take_off(admin, member))
    _ = applied("dee")  // She gets Ann's old ticket, which is lower than Bo's and Cy's.
    for i in each([0, 1, 2], [2, 1, 0], [1, 2, 0]) { put_back_now(admin, ids[i]) }
    _ = applied("eve")
    expect names_in_order(admin) == ["ann", "bo", "cy", "dee", "eve"]
  })
}

test "the place before a second decline is still there after being put back" {
  play(() => {
    Cast { admin, ann, bo, plot_ids, .. } = new_garden()
    for member in [ann, bo] {
      for plot_id in plot_ids[..2] {
        member.send(Server.replies.decline(admin.send(offering(plot_id, entry(member).id))))
      }
    }

    bo_id = take_off(admin, bo)
    _ = applied("dee")
    put_back_now(admin, bo_id)
    expect names_in_order(admin) == ["cy", "ann", "bo", "dee"]
    forgive_latest(admin, bo_id)
    expect names_in_order(admin) == ["bo", "cy", "ann", "dee"]
    forgive_latest(admin, entry(ann).id)
    expect names_in_order(admin) == ["ann", "bo", "cy", "dee"]
  })
}

// ## Roll calls

test "a roll call that's still open has to be answered, and one that has closed doesn't" {
  play(() => {
    Cast { admin, ann, bo, cy, .. } = new_garden()
    call_roll(admin)
    skip_to("2027-03-02")
    confirm_own(cy)
    (ann_id, bo_id) = (take_off(admin, ann), take_off(admin, bo))
    skip_to("2027-03-05")
    put_back_now(admin, ann_id)
    expect tally(admin) == "1 of 3, but not [ann]"
    skip_to("2027-03-16")
    expect entry(ann).pause == :for_not_answering

    skip_to("2027-03-17")
    put_back_now(admin, bo_id)
    expect entry(bo).pause is none and entry(bo).question is none
    expect names_in_order(admin) == ["ann", "bo", "cy"]
    expect next_for_each_plot(admin)[0] == "Plot 1: bo"
  })
}

test "a roll call doesn't ask again for an answer, or ask someone who was off the list at its start" {
  play(() => {
    Cast { admin, ann, bo, .. } = new_garden()
    ann_id = take_off(admin, ann)
    call_roll(admin)
    confirm_own(bo)
    for id in [ann_id, take_off(admin, bo)] { put_back_now(admin, id) }
    expect tally(admin) == "1 of 2, but not [cy]"
  })
}

// ## Through the page

test "the list links to those who were taken off, latest first" with test_tabs {
  play(() => {
    Cast { admin, ann, cy, .. } = new_garden()
    dee_id = add_from_paper(admin, "Dee", "2024-06-05")
    tab = admin.open_tab("/list")
    tab.click("Who was taken off")
    expect tab.is_visible("There's nobody to put back.")

    _ = take_off(admin, cy)
    skip_to("2027-03-02")
    admin.send(Server.roster.remove(dee_id, "Never answers"))
    _ = take_off(admin, ann)
    tab.reload()
    expect tab.texts(css("td a")) == ["ann", "Dee", "cy"]
    expect tab.texts(css("td"))[4..8] == ["Dee", "Mar 2, 2027", "Never answers", "Jun 5, 2024"]
    tab.click("Dee")
    expect tab.address() == "/list/{dee_id}"
  })
}

const reason_field = "Reason, which they'll see"

test "the secretary puts someone back from their page, and both histories say why" with test_tabs {
  play(() => {
    Cast { admin, bo, .. } = new_garden()
    skip_to("2027-03-02")
    _ = take_off(admin, bo)
    skip_to("2027-03-10")
    (tab, bos) = (admin.open_tab("/list"), bo.open_tab("/"))
    for label in ["Who was taken off", "bo", "Put back on the list"] { tab.click(label) }
    expect tab.texts(css("dialog h2, dialog p"))[..2]
      == ["Put bo back on the list?", "They were taken off on Mar 2, 2027: Moved away"]
    expect tab.has_text(css("dialog"), "waiting since Mar 1, 2027")
    tab.type(reason_field, " \u{200F}")
    tab.click("Put them back")
    expect tab.attribute(reason_field, "aria-invalid") == "true"
    tab.type(reason_field, "Wrong person")
    tab.click("Put them back")

    expect tab.is_visible("bo is back on the list.") and not tab.is_visible("Put them back")
    expect tab.texts(css(".stats dd"))[..4]
      == ["2nd", "of 3 waiting", "9 days", "since Mar 1, 2027"]
    expect becomes_true(5s, () => bos.is_visible("You're 2nd in line"))
    tab.visit("/history?search=the list by")
    expect tab.texts(css("td"))[..3]
      == ["Put back on the list by the secretary: Wrong person", "bo", "Admin"]
    expect tab.is_visible("Taken off the list by the secretary: Moved away")
  })
}

test "the page of someone who left has no button, and an old screen's is refused" with test_tabs {
  play(() => {
    Cast { admin, bo, cy, .. } = new_garden()
    (bo_id, cy_id) = (take_off(admin, bo), entry(cy).id)
    cy.send(Server.applicants.leave(cy_id))
    tab = admin.open_tab("/list/{cy_id}")
    expect tab.is_visible("No longer on the list") and not tab.is_visible("Put back on the list")

    tab.visit("/list/{bo_id}")
    tab.click("Put back on the list")
    tab.type(reason_field, "In hospital")
    tab.set_network(:offline)
    put_back_now(admin, bo_id)
    tab.click("Put them back")
    tab.set_network(:ok)
    expect becomes_true(20s, () => tab.has_text(css("body"), "They're already on the list."))
    expect own_history(bo).count(it => it.starts_with("Put back")) == 1
  })
}
