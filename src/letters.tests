// The exact words of each letter. post.tests has who gets which, and when.
import server/scenarios { Checkpoint, checkpoint, last_as_reply, wait }
import ./helpers/clock { skip_to }
import ./helpers/samples { date }
import ./helpers/steps {
  Cast, add_from_paper, call_roll, entry, new_garden, offering, pause_own, put_back_now, take_off,
}
import ./helpers/users { id_of, joined }
import ./holdings
import ./main { play }
import ./offers
import ./pauses
import ./replies
import ./roster

with scenarios

// Each letter's subject, and then its paragraphs. The garden's signature is checked and left out.
fn letters_to(name: Str, since: Checkpoint) -> List<List<Text>> {
  sent = since.outgoing_calls("MAIL {name}@example.com")
  List.filled_by(sent.size, i => {
    letter = last_as_reply(sent[..i + 1])
    paragraphs = letter.body.replace("\r\n", "\n").trim().split_text("\n\n").list()
    expect paragraphs.last() == "Community garden\nhttps://app.example"
    [letter.header("subject")] + paragraphs[..paragraphs.size - 1].map(it => Text(it))
  })
}

test "the letters about an offer" {
  play(() => {
    Cast { admin, ann, plot_ids, .. } = new_garden()
    since = checkpoint()
    offer = admin.send(offering(plot_ids[0], entry(ann).id))
    wait(1m)
    skip_to("2027-03-07")
    admin.send(Server.offers.extend(offer, date("2027-03-09")))
    wait(1m)
    skip_to("2027-03-10")
    other = admin.send(offering(plot_ids[1], entry(ann).id, "2027-03-11"))
    wait(1m)
    admin.send(Server.offers.withdraw(other))
    wait(1m)
    expect letters_to("ann", since) == [
      [
        "You've been offered a plot",
        "Plot 1 is yours if you want it. Please accept or decline by the end of March 8, 2027.",
      ],
      [
        "Your offer runs out soon",
        "You have until the end of March 8, 2027 to accept or decline Plot 1.",
      ],
      [
        "You have longer to reply",
        "You now have until the end of March 9, 2027 to accept or decline Plot 1.",
      ],
      ["Your offer has run out", "The reply date for Plot 1 has passed. You've kept your place."],
      [
        "You've been offered a plot",
        "Plot 2 is yours if you want it. Please accept or decline by the end of March 11, 2027.",
      ],
      [
        "Your offer has been withdrawn",
        "The secretary has withdrawn the offer of Plot 2. You've kept your place.",
      ],
    ]
  })
}

const if_silent = "Otherwise you'll be paused, and plots will go past you until you resume. You'll keep your place either way."

const by_the_15th: Text =
  "If you still want a plot, please sign in and confirm by the end of March 15, 2027. {if_silent}"

const to_resume = "You've kept your place. To be offered plots again, sign in and press Resume."

test "the letters about a roll call, a pause and being taken off" {
  play(() => {
    Cast { admin, ann, .. } = new_garden()
    since = checkpoint()
    call_roll(admin)
    wait(1m)
    id = take_off(admin, ann)
    wait(1m)
    put_back_now(admin, id)
    wait(1m)
    for day in ["2027-03-08", "2027-03-16"] { skip_to(day) }
    pause_own(ann, "2027-03-17")
    skip_to("2027-03-17")
    expect letters_to("ann", since) == [
      ["Do you still want a plot?", by_the_15th],
      ["You've been taken off the waiting list", "The secretary gave this reason: Moved away"],
      [
        "You've been put back on the waiting list",
        "You have the place that you had before. The secretary gave this reason: Wrong person",
        "A roll call is open. {by_the_15th}",
      ],
      ["Reminder: do you still want a plot?", by_the_15th],
      [
        "You've been paused on the waiting list",
        "You didn't answer the roll call, so plots will go past you for now. {to_resume}",
      ],
      [
        "Your pause has ended",
        "You've kept your place, and can be offered a plot again. If you need longer, sign in and pause again.",
      ],
    ]
  })
}

test "the letter about being linked" {
  (past, news): (Text, List<Text>) = each(
    (
      "paused",
      ["You're paused until June 1, 2027, so plots will go past you for now. {to_resume}"],
    ),
    (
      "silent",
      [
        "You're paused with no end date, for not answering a roll call, so plots will go past you for now. {to_resume}",
      ],
    ),
    (
      "offered",
      [
        "Plot 1 is yours if you want it. Please accept or decline by the end of March 20, 2027.",
        "You haven't answered a roll call that has closed. If this offer ends before you accept, decline or confirm, you'll be paused, though you'll keep your place.",
        "A roll call is open. If you still want a plot, please sign in and confirm by the end of March 31, 2027. {if_silent}",
      ],
    ),
  )

  play(() => {
    Cast { admin, plot_ids, .. } = new_garden()
    (id, _) = (add_from_paper(admin, "Dee", "2024-06-05"), joined("dee"))
    call_roll(admin)
    if past == "paused" { admin.send(Server.pauses.pause(id, date("2027-06-01"))) }
    if past == "offered" { _ = admin.send(offering(plot_ids[0], id, "2027-03-20")) }
    skip_to("2027-03-16")
    call_roll(admin, "2027-03-31")
    since = checkpoint()
    admin.send(Server.roster.link(id, id_of(admin, "dee")))
    wait(1m)
    opening: List<Text> = [
      "You're on the waiting list",
      "The secretary has linked your entry to your account, so you now answer for yourself.",
      "You've been on the list since June 5, 2024, for: Any plot. You can sign in and change your ticks, which won't cost you your place.",
    ]

    expect letters_to("dee", since) == [opening + news]
  })
}

test "the letters to a secretary" {
  play(() => {
    Cast { admin, ann, bo, cy, plot_ids } = new_garden()
    since = checkpoint()
    for plot_id in plot_ids[..2] {
      ann.send(Server.replies.decline(admin.send(offering(plot_id, entry(ann).id))))
      wait(1m)
    }

    bo.send(Server.replies.accept(admin.send(offering(plot_ids[2], entry(bo).id))))
    wait(1m)
    bo.send(Server.holdings.give_up(plot_ids[2]))
    _ = admin.send(offering(plot_ids[0], entry(cy).id))
    call_roll(admin)
    for day in ["2027-03-02", "2027-03-09", "2027-03-16"] { skip_to(day) }
    expect letters_to("admin", since) == [
      ["An offer was declined", "Plot 1 can be offered again."],
      ["An offer was declined", "Plot 2 can be offered again."],
      ["An offer was accepted", "Plot 3 has a new gardener."],
      ["A plot was given up", "Plot 3 can now be offered."],
      ["An offer has run out", "Plot 1 can be offered again."],
      ["The roll call has closed", "2 people were paused for not answering."],
    ]
  })
}
