import test_tabs
import server/scenarios { TestClient }
import ../share/kinds { anything }
import ./applicants { Application }
import ./desk
import ./helpers/steps { add_from_paper, applied, offer_new_plot, seen_plot }
import ./helpers/users { id_of, signed_in }
import ./main { play }
import ./plots
import ./replies
import ./roster

// Returns Ann, who has accepted Plot 1, and its id.
fn gardener() -> (TestClient, Text) {
  ann = applied("ann")
  ann.send(Server.replies.accept(offer_new_plot(signed_in("admin"), "Plot 1", ann)))
  id = ann.send(Server.holdings.mine())?.id else panic("she has no plot")
  (ann, id)
}

test "a gardener gives up their plot, and the desk names who is next" with scenarios, test_tabs {
  play(() => {
    ((ann, plot), bo) = (gardener(), applied("bo"))
    expect bo.send(Server.holdings.mine()) is none
    expect bo.send(Server.holdings.give_up(plot)) fails e and e.kind is :not_found
    tab = ann.open_tab("/")
    expect tab.is_visible("Plot 1 is yours")
    for label in ["Give up my plot", "Give it up"] { tab.click(label) }
    expect tab.is_visible("Join the waiting list")
    expect signed_in("admin").send(Server.desk.overview()).openings[0].next?.name == "bo"
  })
}

test "nobody has a plot and a place on the list at once" with scenarios {
  play(() => {
    ((ann, plot), admin) = (gardener(), signed_in("admin"))
    joining = Server.applicants.join(Application { name: "ann", wishes: anything })
    linking = Server.roster.link(add_from_paper(admin, "Ann", "2020-01-01"), id_of(admin, "ann"))
    expect ann.send(joining) fails e and e.message.contains("already have a plot")
    expect admin.send(linking) fails e and e.message.contains("already has a plot")

    ann.send(Server.holdings.give_up(plot))
    ann.send(joining)
    expect admin.send(Server.plots.give_back(seen_plot(admin, plot))) fails e
      and e.message.contains("has since joined")
  })
}
