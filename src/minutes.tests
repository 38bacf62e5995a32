import calls { Edit }
import test_tabs { css }
import server/scenarios { wait }
import ./applicants { Application }
import ./helpers/samples { only_sun, shady }
import ./helpers/steps {
  add_from_paper, add_plot, applied, entry, offer_new_plot, offering, seen_plot,
}
import ./helpers/users { signed_in }
import ./main { play }
import ./plots
import ./replies

test "the secretary reads and searches who did what, and a member can't" with scenarios, test_tabs {
  play(() => {
    (admin, ann) = (signed_in("admin"), applied("ann"))
    _ = add_from_paper(admin, "Pearl", "2020-01-31", only_sun)
    _ = admin.send(offering(add_plot(admin, "Plot 1", shady), entry(ann).id))
    expect ann.send(Server.minutes.list(Query {})) fails e and e.kind is :forbidden

    tab = admin.open_tab("/history")
    expect tab.texts(css("td:nth-child(2)")) == ["ann", "", "Pearl", "ann"]
    expect tab.texts(css("td:nth-child(3)")) == ["Admin", "Admin", "Admin", "ann"]
    tab.type("Search", "pearl")
    wait(2s)
    expect tab.texts(css("td")) == [
      "Added by the secretary, as waiting since January 31, 2020.",
      "Pearl",
      "Admin",
      "Mar 1, 2027, 9:00 AM",
    ]
  })
}

test "the history leads to the details of someone who now has a plot" with scenarios, test_tabs {
  play(() => {
    (admin, ann) = (signed_in("admin"), applied("ann"))
    ann.send(Server.replies.accept(offer_new_plot(admin, "Plot 1", ann)))
    tab = admin.open_tab("/history?search=accepted")
    tab.click(css("td a"))
    expect tab.is_visible("Got a plot") and tab.is_visible("ann@example.com")
  })
}

test "someone whose entry was given another name can still be found in the history" with scenarios {
  play(() => {
    admin = signed_in("admin")
    id = add_from_paper(admin, "Pearl", "2020-01-31")
    was = admin.send(Server.applicants.one(id)).application
    _ = admin.send(Server.applicants.change(id, Edit.of(was, Application { ..was, name: "Quin" })))
    found = admin.send(Server.minutes.list(Query { search: "pearl" })).rows
    expect found.map(it => "{it.applicant}: {it.text} ({it.done_by})")
      == ["Quin: Changed the name. It was Pearl. (Admin)"]
  })
}

test "a plot that's deleted and added again as someone's can be found by their name"
    with scenarios, test_tabs {
  play(() => {
    admin = signed_in("admin")
    admin.send(Server.plots.delete(seen_plot(admin, add_plot(admin, "Plot 1", shady))))
    _ = add_plot(admin, "Plot 1", shady, "Dee Park")
    tab = admin.open_tab("/history")
    tab.type("Search", "Dee Park")
    wait(2s)
    expect tab.texts(css("td")) == [
      "Plot 1 was added: Small, shade, raised beds. Its gardener was entered as Dee Park.",
      "",
      "Admin",
      "Mar 1, 2027, 9:00 AM",
    ]
  })
}
