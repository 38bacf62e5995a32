import tasks
import test_tabs { css }
import server/scenarios { checkpoint, kill, set_peer, start, wait }
import ./applicants
import ./desk
import ./helpers/clock { late, skip_to }
import ./helpers/mailbox { end_outage, subjects }
import ./helpers/samples { date, only_sun, shady, sunny }
import ./helpers/steps {
  Cast, add_from_paper, add_plot, applied, entry, forgive_latest, move_garden, names_in_order,
  new_garden, next_for_each_plot, offer_new_plot, offering, own_history, pause_own, positions,
  resume_own, tick,
}
import ./helpers/users { id_of, joined, signed_in }
import ./main { play }
import ./replies
import ./roster

with scenarios

test "a plot goes past someone who is paused, and the desk and their history say why" {
  play(() => {
    Cast { admin, ann, bo, plot_ids, .. } = new_garden()
    pause_own(ann, "2027-04-01")
    opening = admin.send(Server.desk.overview()).openings[0]
    expect opening.next?.name == "bo"
    expect opening.skipped == [desk.Skipped { id: entry(ann).id, name: "ann", reason: :paused }]

    _ = admin.send(offering(plot_ids[0], entry(bo).id))
    resume_own(ann)
    expect resume_own(ann) fails e and e.message == "That entry isn't paused."
    expect own_history(ann)[..3] == [
      "Resumed, so plots can be offered again.",
      "Skipped for Plot 1 while paused. Place kept.",
      "Paused until April 1, 2027. Place kept.",
    ]
  })
}

test "a pause keeps a decline, outlasts its forgiving, and disturbs nobody's offer" {
  play(() => {
    Cast { admin, ann, bo, plot_ids, .. } = new_garden()
    ann_id = entry(ann).id
    ann.send(Server.replies.decline(admin.send(offering(plot_ids[0], ann_id))))
    pause_own(ann, "2027-04-01")
    bos = admin.send(offering(plot_ids[1], entry(bo).id))
    expect pause_own(bo, "2027-04-01") fails e and e.message == "There's an offer to answer first."
    resume_own(ann)
    expect entry(bo).offer?.id == bos

    ann.send(Server.replies.decline(admin.send(offering(plot_ids[2], ann_id))))
    expect names_in_order(admin) == ["bo", "cy", "ann"]
    pause_own(ann, "2027-04-01")
    forgive_latest(admin, ann_id)
    expect names_in_order(admin) == ["ann", "bo", "cy"]
    expect entry(ann).has_declined and entry(ann).pause is not none
    expect next_for_each_plot(admin) == ["Plot 1: cy", "Plot 3: cy"]
  })
}

test "a pause is until a day from tomorrow to 365 days ahead, and stops an old desk's offer" {
  play(() => {
    Cast { admin, ann, plot_ids, .. } = new_garden()
    for day in ["0001-01-01", "2027-03-01", "2028-03-01", "9999-12-31"] {
      expect pause_own(ann, day) fails e and e.field == "until"
    }

    for day in ["2027-03-02", "2028-02-29"] {
      pause_own(ann, day)
      expect entry(ann).pause is some(:until(saved, _)) and saved == date(day)
    }

    expect admin.send(offering(plot_ids[0], entry(ann).id)) fails e
      and e.message.contains("someone else is next")
  })
}

test "nobody else pauses or resumes for someone who has an account" {
  play(() => {
    Cast { admin, ann, bo, cy, .. } = new_garden()
    pause_own(ann, "2027-04-01")
    for call in [
      Server.pauses.resume(entry(ann).id),
      Server.pauses.pause(entry(bo).id, date("2027-04-01")),
    ] {
      expect cy.send(call) fails e and e.kind is :not_found
      expect admin.send(call) fails e and e.kind is :forbidden
    }
  })
}

test "a paused entry can be linked and edited, and its pause ends with its stay" {
  play(() => {
    (admin, dee) = (signed_in("admin"), joined("dee"))
    id = add_from_paper(admin, "Dee", "2020-01-01")
    pausing = Server.pauses.pause(id, date("2027-04-01"))
    admin.send(pausing)
    admin.send(Server.roster.link(id, id_of(admin, "dee")))
    tick(dee, only_sun)
    expect entry(dee).pause is not none
    expect admin.send(Server.pauses.resume(id)) fails e and e.kind is :forbidden

    if each("leaves", "is taken off") == "leaves" {
      dee.send(Server.applicants.leave(id))
    } else {
      admin.send(Server.roster.remove(id, "Moved away"))
    }

    expect admin.send(Server.applicants.one(id)).pause is none
    expect dee.send(pausing) fails e and e.message == "That entry is no longer on the list."
  })
}

test "of a pause and an offer that are sent at once, just one is taken" {
  play(() => {
    (admin, ann) = (signed_in("admin"), applied("ann"))
    (plot, id) = (add_plot(admin, "Plot 1", sunny), entry(ann).id)
    simulate(only: [], () => {
      _ = tasks.map_index(2, i => match i {
        0 => admin.post_call(offering(plot, id))
        else => ann.post_call(Server.pauses.pause(id, date("2027-04-01")))
      })
    })

    expect (entry(ann).pause is none) != (entry(ann).offer is none)
  })
}

test "the daily limit treats pausing and resuming as edits" {
  play(() => {
    ann = applied("ann")
    for _ in 0..24 {
      pause_own(ann, "2027-04-01")
      resume_own(ann)
    }

    pause_own(ann, "2027-04-01")
    expect pause_own(ann, "2027-05-01") fails e and e.message.contains("too many changes")
    expect resume_own(ann) fails e and e.message.contains("too many changes")
  })
}

test "a pause ends as its day begins, with one letter" {
  play(() => {
    Cast { ann, .. } = new_garden()
    since = checkpoint()
    pause_own(ann, each("2027-03-02", "2027-06-01"))
    pause_own(ann, "2027-04-01")
    skip_to("2027-03-31", late)
    admin = signed_in("admin")
    expect next_for_each_plot(admin)[0] == "Plot 1: bo"

    skip_to("2027-04-01")
    expect next_for_each_plot(admin)[0] == "Plot 1: ann"
    expect entry(signed_in("ann")).since == date("2027-03-01")
    expect own_history(signed_in("ann"))[0] == "The pause ended, so plots can be offered again."
    kill()
    start([])
    wait(1m)
    expect subjects("ann", since) == ["Your pause has ended"]
  })
}

test "a pause follows the garden to a new time zone" {
  (time_zone, hours) = each(("Australia/Sydney", 13h), ("America/Los_Angeles", 32h))
  play(() => {
    Cast { admin, ann, bo, .. } = new_garden()
    for member in [ann, bo] { pause_own(member, "2027-03-05") }
    move_garden(admin, time_zone)
    skip_to("2027-03-04", hours - 1m)
    expect [ann, bo].all(member => entry(member).pause is not none)
    skip_to("2027-03-04", hours)
    expect [ann, bo].all(member => entry(member).pause is none)
  })
}

test "a pause ends at once if its day has begun in the new time zone" {
  play(() => {
    Cast { admin, ann, .. } = new_garden()
    pause_own(ann, "2027-03-02")
    skip_to("2027-03-01", 20h)
    move_garden(admin, "Australia/Sydney")
    wait(1s)
    expect entry(ann).pause is none
  })
}

test "a held letter about a pause's end goes beside an offer's, but not after another pause" {
  play(() => {
    Cast { admin, ann, bo, .. } = new_garden()
    for member in [ann, bo] { pause_own(member, "2027-03-02") }
    set_peer("smtp", :down)
    skip_to("2027-03-02")
    _ = offer_new_plot(admin, "Plot 4", ann)
    pause_own(bo, "2027-04-01")
    since = end_outage()
    expect subjects("ann", since).sorted() == ["You've been offered a plot", "Your pause has ended"]
    expect subjects("bo", since).is_empty()
  })
}

test "a position for a kind leaves out others who are paused, and the overall one doesn't" {
  play(() => {
    Cast { ann, bo, cy, .. } = new_garden()
    pause_own(ann, "2027-04-01")
    expect [ann, bo, cy].map(it => positions(it)) == [(1, 1), (2, 1), (3, 2)]
    expect joined("di").send(Server.applicants.newcomer_prospects()).all(it => it.position == 3)
    pause_own(cy, "2027-04-01")
    expect [ann, bo, cy].map(it => entry(it).paused_ahead) == [0, 1, 1]
  })
}

// ## Through the page

test "an applicant is told how many paused people are ahead, but not who" with test_tabs {
  play(() => {
    Cast { admin, ann, bo, .. } = new_garden()
    pause_own(ann, "2027-04-01")
    tab = bo.open_tab("/")
    expect tab.texts(css(".banner h1, .banner p:not([class])"))
      == ["You're 1st in line", "1 paused person is ahead of you, and may come back."]
    expect not tab.has_text(css("main"), "ann")

    _ = offer_new_plot(admin, "Plot 4", bo)
    wait(5s)
    expect tab.texts(css(".stats dd"))[..3]
      == ["2nd", "of 3 waiting", "1 paused ahead, who may come back"]
  })
}

test "those who are paused aren't counted among those whom a plot wouldn't suit" with test_tabs {
  play(() => {
    _ = add_plot(signed_in("admin"), "Plot 1", shady)
    for member in [applied("ann"), applied("bo", only_sun)] { pause_own(member, "2027-04-01") }
    _ = (applied("cy", only_sun), applied("di"))
    expect applied("ed").open_tab("/").texts(css(".banner h1, .banner p:not([class])")) == [
      "You're 2nd in line",
      "Of the 4 ahead of you overall, 1 wouldn't take a plot like this.",
      "2 paused people are ahead of you, and may come back.",
    ]
  })
}

test "a paused person's page leads with the pause, and says where they'd stand" with test_tabs {
  play(() => {
    Cast { ann, .. } = new_garden()
    tab = ann.open_tab("/")
    tab.click("Pause for a while")
    tab.type("Pause until", "2027-03-01")
    tab.click("Save")
    expect tab.is_visible("Choose a day from tomorrow to 365 days ahead.")
    tab.type("Pause until", "2027-04-01")
    tab.click("Save")
    expect tab.texts(css("h1, .lead")) == [
      "You're paused until April 1, 2027",
      "If you resume now, you'll be 1st in line for: Large, full sun, open ground.",
    ]

    tab.click("Change the date")
    expect tab.value("Pause until") == ""
    tab.type("Pause until", "2027-03-20")
    tab.click("Save")
    expect tab.texts(css("h1")) == ["You're paused until March 20, 2027"]
    tab.click("Resume")
    expect tab.texts(css("h1")) == ["You're 1st in line"]
  })
}

test "the secretary pauses a paper entry, and narrows the list to those who are paused"
    with test_tabs {
  play(() => {
    Cast { admin, bo, .. } = new_garden()
    _ = add_from_paper(admin, "Dee", "2020-01-01")
    tab = admin.open_tab("/list")
    tab.click("Only paused (0)")
    expect tab.count(css("td a")) == 0 and not tab.has_text(css("main"), "Nobody is waiting")

    pause_own(bo, "2027-06-01")
    tab.reload()
    for label in ["Dee", "Pause"] { tab.click(label) }
    tab.type("Pause until", "2027-04-01")
    for label in ["Save", "Waiting list", "Only paused (2)"] { tab.click(label) }
    expect tab.texts(css("td a, td .badge"))
      == ["Dee", "Paused until Apr 1, 2027", "No account", "bo", "Paused until Jun 1, 2027"]

    tab.click("bo")
    expect tab.has_text(css(".alert"), "Paused until Jun 1, 2027") and not tab.is_visible("Resume")
    tab.click("Offers")
    tab.click(css("article:first-of-type summary"))
    expect tab.texts(css("details[open] small")) == ["Paused"]
    for label in ["Waiting list", "Dee", "Resume"] { tab.click(label) }
    expect next_for_each_plot(admin)[0] == "Plot 1: Dee"
  })
}
