import test_tabs { css }
import server/scenarios
import ./helpers/samples { date, only_sun }
import ./helpers/steps {
  Cast, add_from_paper, applied, entry, names_in_order, new_garden, next_for_each_plot, offering,
}
import ./helpers/users { id_of, joined, signed_in }
import ./holdings
import ./main { play }
import ./people
import ./replies

test "someone from the paper list keeps the time that they've waited" with scenarios, test_tabs {
  play(() => {
    ann = applied("ann", only_sun)
    tab = signed_in("admin").open_tab("/list")
    for label in ["Add someone", "Small", "Shade", "Part shade", "Raised beds"] { tab.click(label) }
    tab.type("Full name", "Pearl")
    tab.type("On the list since", "2024-05-02")
    tab.click("Add to the list")

    expect tab.is_visible("2 people waiting") and entry(ann).position == 2
    cells = tab.texts(css("td"))
    expect cells[..5]
      == ["1", "Pearl", "May 2, 2024", "Small · Part shade or shade · Raised beds", "No account"]
    expect cells[5..9] == ["2", "ann", "Mar 1, 2027", "Full sun"]
  })
}

test "a paper entry follows others of its day, and can't be dated oddly" with scenarios {
  play(() => {
    (admin, ann) = (signed_in("admin"), applied("ann"))
    _ = add_from_paper(admin, "Pearl", "2027-03-01")
    expect add_from_paper(admin, "Quin", "2027-03-02") fails e
      and e.message == "That day hasn't come yet."
    expect add_from_paper(admin, "Quin", "0024-03-01") fails e and e.message == "Check the year."
    expect add_from_paper(ann, "ann", "2020-03-01") fails e and e.kind is :forbidden
    expect names_in_order(admin) == ["ann", "Pearl"]
  })
}

test "the secretary edits a paper entry, and hands it to its new account"
    with scenarios, test_tabs {
  play(() => {
    (admin, _, pearl) = (signed_in("admin"), applied("ann"), joined("pearl"))
    _ = add_from_paper(admin, "Pearl", "2024-05-02")
    tab = admin.open_tab("/list")
    for label in ["Pearl", "Edit", "Large"] { tab.click(label) }
    tab.type("Phone (optional)", "555 0101")
    for label in ["Save", "Link to an account"] { tab.click(label) }
    tab.type("Their account", "pearl")
    for label in ["pearl (pearl@example.com)", "Link"] { tab.click(label) }

    expect tab.is_visible("pearl@example.com · 555 0101") and not tab.is_visible("Edit")
    expect tab.texts(css(".stats dd"))[..3] == ["1st", "of 2 waiting", "2 yr 9 mo"]
    expect entry(pearl).position == 1
      and entry(pearl).application.wishes.label() == "Small or medium"
  })
}

test "an entry is linked only once, to someone else who can use it and isn't waiting"
    with scenarios {
  play(() => {
    (admin, ann, _) = (signed_in("admin"), applied("ann"), joined("bo"))
    admin.send(Server.people.invite("cy", "cy@example.com", :member))
    pearls = add_from_paper(admin, "Pearl", "2024-05-02")
    for (name, why) in [
      ("admin", "Ask another"),
      ("ann", "an entry of its own"),
      ("cy", "can't sign in"),
    ] {
      expect admin.send(Server.roster.link(pearls, id_of(admin, name))) fails e
        and e.message.contains(why)
    }

    expect admin.send(Server.roster.link(entry(ann).id, id_of(admin, "bo"))) fails e
      and e.message == "This entry already has an account."
  })
}

test "an account that has given up its plot can be linked to an older paper entry" with scenarios {
  play(() => {
    Cast { admin, ann, plot_ids, .. } = new_garden()
    ann.send(Server.replies.accept(admin.send(offering(plot_ids[0], entry(ann).id))))
    linking =
      Server.roster.link(add_from_paper(admin, "Ann on paper", "2024-06-05"), id_of(admin, "ann"))
    expect admin.send(linking) fails e and e.message == "That account already has a plot."

    ann.send(Server.holdings.give_up(plot_ids[0]))
    admin.send(linking)
    expect entry(ann).position == 1 and entry(ann).since == date("2024-06-05")
    expect next_for_each_plot(admin) == [1, 2, 3].map(number => "Plot {number}: Ann on paper")
  })
}

test "the secretary takes someone off the list, and the rest move up" with scenarios, test_tabs {
  play(() => {
    (ann, bo) = (applied("ann"), applied("bo"))
    expect bo.send(Server.roster.remove(entry(ann).id, "In my way")) fails e
      and e.kind is :forbidden
    tab = signed_in("admin").open_tab("/list")
    for label in ["ann", "Take off the list"] { tab.click(label) }
    tab.type("Reason, which they'll see", "Moved away")
    tab.click("Take them off")
    expect tab.is_visible("No longer on the list") and entry(bo).position == 1
  })
}
