import test_tabs { css }
import server/scenarios { TestClient }
import ./helpers/samples { shady, sunny }
import ./helpers/steps { add_plot, seen_plot }
import ./helpers/users { joined, signed_in }
import ./main { play }

test "a secretary records a plot, which is listed and drawn as it is" with scenarios, test_tabs {
  play(() => {
    admin = signed_in("admin")
    _ = add_plot(admin, "Plot 10", sunny)
    tab = admin.open_tab("/plots")
    tab.click("Add a plot")
    tab.type("Plot name", "Plot 9")
    tab.type("Size", "Small")
    tab.type("Sun", "Shade")
    tab.type("Beds", "Raised beds")
    tab.type("Who gardens it now?", "Olive")
    tab.click("Add plot")

    expect tab.is_visible("2 plots, 1 vacant")
    expect tab.texts(css("td strong")) == ["Plot 9", "Plot 10"]
    expect tab.texts(css("td"))[1..6] == ["Small", "Shade", "Raised beds", "Olive", "In use"]
    parts = [".plant", ".sun", ".cloud", ".plank"]
    expect parts.map(part => tab.count(css("svg[aria-label^=Small] {part}"))) == [1, 0, 1, 2]
    expect parts.map(part => tab.count(css("svg[aria-label^=Large] {part}"))) == [3, 1, 0, 0]
  })
}

test "two plots can't share a name, however it's typed" with scenarios {
  play(() => {
    admin = signed_in("admin")
    _ = add_plot(admin, "Plot 1", sunny)
    expect add_plot(admin, " plot 1", shady) fails e and e.message == "Another plot has that name."
  })
}

fn rename(secretary: TestClient, id: Str, name: Str) {
  saved = seen_plot(secretary, id).value.details
  _ = secretary.send(Server.plots.change(id, Edit.of(saved, PlotDetails { ..saved, name })))
}

test "any run of white space in a plot's name is compared as one space" with scenarios {
  play(() => {
    admin = signed_in("admin")
    (first, second) = (add_plot(admin, "Plot 1", sunny), add_plot(admin, "Plot 2", sunny))
    for twin in ["Plot  1", "Plot\t1", "Plot\u{A0}1", "plot \n\u{3000}1 "] {
      expect add_plot(admin, twin, sunny) fails e and e.message == "Another plot has that name."
      expect rename(admin, second, twin) fails e and e.message == "Another plot has that name."
    }

    for name in ["Plot1", "Plot 11"] { _ = add_plot(admin, name, sunny) }
    rename(admin, first, "Plot  1")
    expect add_plot(admin, "Plot 1", sunny) fails e and e.field == "name"
    expect admin.send(Server.plots.list()).map(it => copy it.details.name)
      == ["Plot  1", "Plot 2", "Plot1", "Plot 11"]
  })
}

test "a member can't list or add plots" with scenarios {
  play(() => {
    ann = joined("ann")
    expect ann.send(Server.plots.list()) fails e and e.kind is :forbidden
    expect add_plot(ann, "Plot 1", sunny) fails e and e.kind is :forbidden
  })
}

test "a plot is edited, given up, given back, and in the end deleted" with scenarios, test_tabs {
  play(() => {
    admin = signed_in("admin")
    _ = add_plot(admin, "Plot 1", sunny, "Olive")
    tab = admin.open_tab("/plots")
    for label in ["Actions for Plot 1", "Edit"] { tab.click(label) }
    tab.type("Sun", "Shade")
    for label in ["Save", "Actions for Plot 1", "Mark as given up", "Yes, it's vacant"] {
      tab.click(label)
    }

    expect tab.texts(css("td"))[1..6] == ["Large", "Shade", "Open ground", "", "Vacant"]

    for label in ["Actions for Plot 1", "Give back to Olive", "Give it back"] { tab.click(label) }
    expect tab.texts(css("td"))[4..6] == ["Olive", "In use"]

    for label in ["Actions for Plot 1", "Mark as given up", "Yes, it's vacant"] { tab.click(label) }
    for label in ["Actions for Plot 1", "Delete", "Delete it"] { tab.click(label) }
    expect tab.is_visible("0 plots, 0 vacant")
  })
}

test "a plot isn't deleted while it's in use, or from an old screen" with scenarios {
  play(() => {
    admin = signed_in("admin")
    id = add_plot(admin, "Plot 1", sunny, "Olive")
    in_use = seen_plot(admin, id)
    expect admin.send(Server.plots.delete(in_use)) fails e and e.message == "That plot is in use."
    admin.send(Server.plots.vacate(in_use))
    expect admin.send(Server.plots.delete(in_use)) fails e and e.code == "changed_elsewhere"
  })
}
