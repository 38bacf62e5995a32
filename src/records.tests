import calls { Edit }
import test_tabs { css }
import server/scenarios { anonymous }
import ../share/kinds { anything }
import ./account
import ./applicants { Application }
import ./garden
import ./helpers/samples { sunny }
import ./helpers/steps { add_from_paper, add_plot, names_in_order }
import ./helpers/users { joined, signed_in }
import ./main { play }
import ./roster

const mark = "\u{200F}"  // right-to-left

test "a name or a reason can have a right-to-left mark, but not just that" with scenarios {
  play(() => {
    admin = signed_in("admin")
    id = add_from_paper(admin, "{mark}דנה", "2020-01-01")
    saved = admin.send(Server.garden.settings())
    renaming = Edit.of(saved, garden.Settings { ..saved, name: mark })

    expect add_from_paper(admin, mark, "2020-01-01") fails e and e.field == "name"
    expect add_plot(admin, mark, sunny) fails e and e.field == "name"
    expect admin.send(Server.garden.change(renaming)) fails e and e.field == "name"
    expect admin.send(Server.roster.remove(id, mark)) fails e and e.field == "reason"
    expect names_in_order(admin) == ["{mark}דנה"]
  })
}

test "nobody creates an account or joins the list with nothing to read as their name"
    with scenarios {
  play(() => {
    signing_up = Server.account.join(mark, "ann@example.com", "a-password", none)
    joining = Server.applicants.join(Application { name: mark, wishes: anything })
    expect anonymous().send(signing_up) fails e and e.field == "name"
    expect joined("bo").send(joining) fails e and e.field == "name"
  })
}

test "each of the secretary's forms marks a field that has nothing to read"
    with scenarios, test_tabs {
  set_time_limit(120s)
  (address, clicks, field, button): (Text, List<Text>, Text, Text) = each(
    ("/list", ["Pearl", "Edit"], "Full name", "Save"),
    ("/list", ["Pearl", "Take off the list"], "Reason, which they'll see", "Take them off"),
    ("/plots", ["Actions for Plot 1", "Edit"], "Plot name", "Save"),
    ("/plots", ["Add a plot"], "Who gardens it now?", "Add plot"),
    ("/people", [], "Their name", "Invite"),
    ("/settings", [], "Garden's name", "Save"),
  )

  play(() => {
    admin = signed_in("admin")
    _ = (add_plot(admin, "Plot 1", sunny), add_from_paper(admin, "Pearl", "2020-01-01"))
    tab = admin.open_tab(address)
    for label in clicks { tab.click(label) }
    if button == "Add plot" { tab.type("Plot name", "Plot 2") }
    if button == "Invite" { tab.type("Their email", "ann@example.com") }
    tab.type(field, " {mark}")
    tab.click(button)
    expect tab.attribute(field, "aria-invalid") == "true" and tab.count(css(".field-error")) == 1
  })
}
