import test_tabs { css }
import server/scenarios { becomes_true, set_peer }
import ../share/kinds { anything }
import ./applicants
import ./helpers/clock { skip_days, skip_to }
import ./helpers/mailbox { end_outage, subjects }
import ./helpers/samples { only_sun }
import ./helpers/steps {
  Cast, add_from_paper, applied, call_roll, confirm_own, entry, forgive_latest, new_garden,
  next_for_each_plot, offering, own_history, pause_own, resume_own, tally, tick,
}
import ./helpers/users { id_of, joined, signed_in }
import ./main { play }
import ./offers
import ./replies
import ./roster

with scenarios

test "confirming, pausing, leaving, accepting and declining each answer a roll call" {
  play(() => {
    Cast { admin, ann, bo, cy, plot_ids } = new_garden()
    (di, ed, _) = (applied("di"), applied("ed"), applied("fay"))
    call_roll(admin)
    ann.send(Server.replies.accept(admin.send(offering(plot_ids[0], entry(ann).id))))
    bo.send(Server.replies.decline(admin.send(offering(plot_ids[1], entry(bo).id))))
    cy.send(Server.applicants.leave(entry(cy).id))
    pause_own(di, "2027-04-01")
    resume_own(di)
    confirm_own(ed)
    expect tally(admin) == "5 of 6, but not [fay]"
    expect confirm_own(ed) fails e and e.message.contains("already been answered")
    expect own_history(ed)[0] == "Confirmed that a plot is still wanted."
  })
}

test "nothing else answers it" {
  play(() => {
    Cast { admin, ann, bo, cy, plot_ids } = new_garden()
    (dee_id, _) = (add_from_paper(admin, "Dee", "2027-03-01"), joined("dee"))
    ann.send(Server.replies.decline(admin.send(offering(plot_ids[0], entry(ann).id))))
    call_roll(admin)
    forgive_latest(admin, entry(ann).id)
    _ = admin.send(offering(plot_ids[0], entry(ann).id, "2027-03-02"))
    admin.send(Server.offers.withdraw(admin.send(offering(plot_ids[1], entry(bo).id))))
    tick(bo, only_sun)
    admin.send(Server.roster.remove(entry(cy).id, "Moved away"))
    admin.send(Server.roster.link(dee_id, id_of(admin, "dee")))
    skip_days(2)
    expect tally(admin) == "0 of 4, but not [ann, bo, Dee]"
    expect [ann, bo].all(member => entry(member).pause is none)
  })
}

test "the secretary confirms only for someone who has no account" {
  play(() => {
    Cast { admin, bo, cy, .. } = new_garden()
    for_dee = Server.answers.confirm(add_from_paper(admin, "Dee", "2027-03-01"))
    for_bo = Server.answers.confirm(entry(bo).id)
    call_roll(admin)
    for call in [for_bo, for_dee] { expect cy.send(call) fails e and e.kind is :not_found }
    expect admin.send(for_bo) fails e and e.kind is :forbidden
    admin.send(for_dee)
    expect tally(admin) == "1 of 4, but not [ann, bo, cy]"
  })
}

test "the daily limit never stops confirming" {
  play(() => {
    Cast { admin, ann, .. } = new_garden()
    call_roll(admin)
    for i in 1..50 {
      tick(ann, if i % 2 == 1 { only_sun } else { anything })
    }

    expect pause_own(ann, "2027-04-01") fails e and e.message.contains("too many changes")
    confirm_own(ann)
    expect tally(admin) == "1 of 3, but not [bo, cy]"
  })
}

// ## Confirming while paused

// That entry, which has to be first, misses one roll call while it has an offer. That gets it
// paused on March 21, during a second one. It's then March 24.
fn pause_between_roll_calls(cast: Cast, id: Str) {
  Cast { admin, bo, cy, plot_ids, .. } = cast
  call_roll(admin)
  for member in [bo, cy] { confirm_own(member) }
  skip_to("2027-03-10")
  _ = admin.send(offering(plot_ids[0], id, "2027-03-20"))
  skip_to("2027-03-17")
  call_roll(admin, "2027-03-31")
  skip_to("2027-03-21")
  expect admin.send(Server.applicants.one(id)).pause == :for_not_answering
  skip_to("2027-03-24")
}

test "confirming ends a pause for not answering, with or without an account" with test_tabs {
  is_on_paper = each(false, true)
  play(() => {
    cast = new_garden()
    Cast { admin, ann, .. } = cast
    if is_on_paper { ann.send(Server.applicants.leave(entry(ann).id)) }
    id = if is_on_paper { add_from_paper(admin, "ann", "2020-01-01") } else { entry(ann).id }
    pause_between_roll_calls(cast, id)
    tab = if is_on_paper { admin.open_tab("/list/{id}") } else { ann.open_tab("/") }
    tab.click(if is_on_paper { "Confirm for them" } else { "Yes, I still want one" })

    expect not tab.is_visible("Resume")
    expect next_for_each_plot(admin) == ["Plot 1: bo", "Plot 2: ann", "Plot 3: ann"]
    expect tally(admin) == "1 of 3, but not [bo, cy]"
    expect admin.send(Server.history.of_applicant(id))[..2].map(it => copy it.text)
      == ["Resumed, so plots can be offered again.", "Confirmed that a plot is still wanted."]

    skip_to("2027-04-01")
    listed = signed_in("admin").send(Server.roster.list())
    expect listed.filter(it => it.pause is not none).map(it => copy it.name) == ["bo", "cy"]
  })
}

test "the daily limit doesn't stop confirming from ending a pause, and no held letter follows" {
  play(() => {
    cast = new_garden()
    set_peer("smtp", :down)
    pause_between_roll_calls(cast, entry(cast.ann).id)
    for i in 0..50 {
      tick(cast.ann, if i % 2 == 0 { only_sun } else { anything })
    }

    expect resume_own(cast.ann) fails e and e.message.contains("too many changes")
    confirm_own(cast.ann)
    expect entry(cast.ann).pause is none

    since = end_outage()
    expect subjects("ann", since) == ["Your offer has run out"]
  })
}

test "someone who is paused can't confirm a roll call that didn't ask them" {
  play(() => {
    Cast { admin, ann, bo, cy, .. } = new_garden()
    call_roll(admin)
    for member in [bo, cy] { confirm_own(member) }
    skip_to("2027-03-17")
    call_roll(admin, "2027-03-31")
    expect tally(admin) == "0 of 2, but not [bo, cy]"
    expect confirm_own(ann) fails e and e.message.contains("is over")
    expect entry(ann).pause == :for_not_answering
    resume_own(ann)
    expect entry(ann).pause is none
  })
}

// ## Through the page

test "a member's page asks whether they still want a plot, until they say so" with test_tabs {
  play(() => {
    Cast { admin, ann, .. } = new_garden()
    call_roll(admin)
    tab = ann.open_tab("/")
    expect tab.texts(css(".banner h1, .banner h2"))
      == ["Do you still want a plot?", "You're 1st in line"]
    expect tab.has_text(css(".sunny"), "by the end of Monday, March 15, 2027")
    tab.click("Yes, I still want one")
    expect not tab.is_visible("Do you still want a plot?")
    expect tally(admin) == "1 of 3, but not [bo, cy]"
  })
}

test "the question can also be answered by pausing or leaving" with test_tabs {
  play(() => {
    Cast { admin, ann, bo, .. } = new_garden()
    call_roll(admin)
    (anns, bos) = (ann.open_tab("/"), bo.open_tab("/"))
    anns.click("Yes, but pause me")
    anns.type("Pause until", "2027-06-01")
    anns.click("Save")
    for label in ["No, take me off", "Leave"] { bos.click(label) }
    expect tally(admin) == "2 of 3, but not [cy]"
  })
}

test "confirming from a screen that's older than the close is refused, and resuming works"
    with test_tabs {
  play(() => {
    Cast { admin, ann, .. } = new_garden()
    call_roll(admin)
    skip_to("2027-03-15", 24h - 10s)
    tab = ann.open_tab("/")
    tab.set_network(:offline)
    skip_to("2027-03-16")
    tab.click("Yes, I still want one")
    tab.set_network(:ok)
    expect becomes_true(20s, () => tab.has_text(css("body"), "That roll call is over"))
    expect becomes_true(20s, () => tab.is_visible("Resume"))
    expect tab.texts(css(".banner h1, .banner h2"))
      == ["You're paused, since you didn't answer the roll call"]
    tab.click("Resume")
    expect tab.texts(css("h1")) == ["You're 1st in line"]
  })
}

test "someone with an offer is still asked after the close, with or without an account"
    with test_tabs {
  play(() => {
    Cast { admin, ann, plot_ids, .. } = new_garden()
    dee_id = add_from_paper(admin, "Dee", "2020-01-01")
    for i, id in [dee_id, entry(ann).id] { _ = admin.send(offering(plot_ids[i], id, "2027-03-20")) }
    call_roll(admin)
    skip_to("2027-03-16")
    for (tab, button) in [
      (ann.open_tab("/"), "Yes, I still want one"),
      (admin.open_tab("/list/{dee_id}"), "Confirm for them"),
    ] {
      expect tab.has_text(css("main"), "before the offer ends")
      tab.click(button)
      expect not tab.has_text(css("main"), "before the offer ends")
    }
  })
}
