import tasks
import test_tabs { css }
import server/scenarios { anonymous, day, wait }
import ../share/kinds { anything }
import ./helpers/samples { only_sun, shady, sunny }
import ./helpers/steps { add_plot, applied, entry, tick }
import ./helpers/users { joined, signed_in }
import ./main { play }

test "changing your ticks keeps your place, and moves others up for what you dropped"
    with scenarios {
  play(() => {
    _ = add_plot(signed_in("admin"), "Plot 1", shady)
    (ann, bo) = (applied("ann"), applied("bo"))
    tick(ann, only_sun)
    expect (entry(ann).position, entry(bo).position) == (1, 2)
    expect entry(bo).prospects.has(Prospect { kind: shady, position: 1, plot_count: 1 })
    expect entry(bo).prospects.has(Prospect { kind: sunny, position: 2, plot_count: 0 })
  })
}

test "someone who leaves and comes back starts at the back" with scenarios {
  play(() => {
    (ann, bo) = (applied("ann"), applied("bo"))
    first_stay = entry(ann)
    ann.send(Server.applicants.leave(first_stay.id))
    ann.send(Server.applicants.join(first_stay.application))
    expect (entry(ann).position, entry(bo).position, entry(bo).waiting_count) == (2, 1, 2)
    expect ann.send(Server.applicants.leave(first_stay.id)) fails e
      and e.message == "That entry is no longer on the list."
  })
}

test "joining from two devices at once makes one entry" with scenarios {
  play(() => {
    ann = joined("ann")
    joining = Server.applicants.join(Application { name: "ann", wishes: anything })
    simulate(only: [], () => {
      replies = tasks.map_index(2, _ => ann.post_call(joining))
      expect replies.count(reply => reply.contains("You're already on the list.")) == 1
    })

    expect entry(ann).waiting_count == 1
  })
}

test "only its owner changes an entry, and only they and the secretary see it" with scenarios {
  play(() => {
    (anns, bo, admin) = (entry(applied("ann")), applied("bo"), signed_in("admin"))
    changing = Server.applicants.change(anns.id, Edit.of(anns.application, entry(bo).application))
    expect anonymous().send(Server.applicants.one(anns.id)) fails e and e.kind is :signed_out
    expect bo.send(Server.applicants.one(anns.id)) fails e and e.kind is :not_found
    expect bo.send(Server.applicants.leave(anns.id)) fails e and e.kind is :not_found
    expect bo.send(changing) fails e and e.kind is :not_found
    expect admin.send(changing) fails e and e.kind is :forbidden
    expect admin.send(Server.applicants.one(anns.id)).application == anns.application
  })
}

// ## Through the page

test "a newcomer sees where they'd start, and has to tick something in each row"
    with scenarios, test_tabs {
  play(() => {
    admin = signed_in("admin")
    for i, kind in [sunny, sunny, shady] { _ = add_plot(admin, "Plot {i}", kind, "Olive") }
    _ = (applied("ann", only_sun), applied("bo", only_sun), applied("cy"))
    tab = joined("di").open_tab("/")
    for label in ["Small", "Shade", "Join the list"] { tab.click(label) }
    expect tab.is_visible("Tick at least one kind of bed.")

    tab.click("Raised beds")
    expect tab.texts(css(".ticked p")) == ["2nd for 1 plot"]
    expect tab.texts(css(".unticked p")) == ["4th if ticked, for 2 plots"]
    tab.click("Join the list")
    expect tab.is_visible("You're on the list.")

    // Raised beds are the second table, in which Small is the first row and Shade the last column.
    expect tab.texts(css("table + table tbody tr:first-child td:last-child p"))
      == ["2nd for 1 plot"]
  })
}

test "an applicant sees their real position beside their overall one" with scenarios, test_tabs {
  play(() => {
    admin = signed_in("admin")
    for i, kind in [sunny, shady] { _ = add_plot(admin, "Plot {i}", kind, "Olive") }
    _ = (
      applied("ann", only_sun),
      applied("bo", only_sun),
      applied("cy", Wishes { ..anything, sizes: [:small] }),
    )
    (di, _) = (applied("di"), applied("ed"))
    wait(day * 3)
    tab = di.open_tab("/")

    // Di would be first for a large plot in the shade, but the garden has none.
    expect tab.texts(css(".banner h1, .banner .lead"))
      == ["You're 2nd in line", "Small, shade, raised beds"]
    expect tab.is_visible("Of the 3 ahead of you overall, 2 wouldn't take a plot like this.")
    expect tab.texts(css(".stats dd"))[..5]
      == ["4th", "of 5 waiting", "3 days", "since Mar 1, 2027", "0 of 2"]
    expect tab.count(css(".rival")) == 1 and tab.count(css(".bystander")) == 2
    expect tab.texts(css(".ticked strong")) == ["3rd", "2nd"]
  })
}

test "an applicant is told if their ticks rule out every plot, and can leave"
    with scenarios, test_tabs {
  play(() => {
    _ = add_plot(signed_in("admin"), "Plot 1", shady)
    tab = applied("ann").open_tab("/")
    for label in ["Change my ticks", "Raised beds", "Save"] { tab.click(label) }
    expect tab.is_visible("No plot here suits you yet")
      and tab.is_visible("You'd accept: Open ground")
    for label in ["Leave the list", "Leave"] { tab.click(label) }
    expect tab.is_visible("Join the waiting list")
  })
}
