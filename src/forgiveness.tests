import server/scenarios { TestClient, stored_rows }
import ../share/kinds { Kind, Wishes, anything }
import ./account { signed_in }
import ./applicants { Application, applied, entry }
import ./desk
import ./expiry { skip_days }
import ./main { play }
import ./offers { offer_new_plot, offering }
import ./people { invited }
import ./plots { add_plot, seen_plot, shady, sunny }
import ./queue { date }
import ./replies
import ./roster { names_in_order }

with scenarios

// Returns the offer's id.
fn decline_new_plot(secretary: TestClient, name: Str, member: TestClient) -> Text {
  offer = offer_new_plot(secretary, name, member)
  member.send(Server.replies.decline(offer))
  offer
}

fn forgive_latest(secretary: TestClient, id: Str, reason: Str = "Our mistake") {
  shown = secretary.send(Server.forgiveness.latest(id)) else panic("there's nothing to forgive")
  secretary.send(Server.forgiveness.forgive(id, shown.offer_id, reason))
}

fn next_for_each_plot(secretary: TestClient) -> List<Text> {
  secretary.send(Server.desk.overview()).openings
    .map(it => "{it.plot.name}: {it.next?.name else ""}")
}

test "a second decline is forgiven, and then the first" {
  play(() => {
    (admin, ann) = (signed_in("admin"), applied("ann"))
    (bo, _) = (applied("bo", Wishes { ..anything, beds: [:raised] }), applied("cy"))
    (bo_id, plot_ids) = (entry(bo).id, [1, 2, 3].map(it => add_plot(admin, "Plot {it}", shady)))
    _ = admin.send(offering(plot_ids[0], entry(ann).id))
    bo.send(Server.replies.decline(admin.send(offering(plot_ids[1], bo_id))))
    skip_days(1)
    bo.send(Server.replies.decline(admin.send(offering(plot_ids[2], bo_id))))
    expect names_in_order(admin) == ["ann", "cy", "bo"]

    wrong = seen_plot(admin, plot_ids[2]).value.details
    corrected = PlotDetails { ..wrong, kind: Kind { ..shady, beds: :ground } }
    _ = admin.send(Server.plots.change(plot_ids[2], calls.Edit.of(wrong, corrected)))
    forgive_latest(admin, bo_id, "It has no raised beds")
    expect names_in_order(admin) == ["ann", "bo", "cy"]
    expect entry(bo).since == date("2027-03-01") and entry(bo).has_declined
    expect bo.send(Server.history.mine())[0].text
      == "The decline of Plot 3 was forgiven: It has no raised beds"
    expect next_for_each_plot(admin) == ["Plot 2: cy", "Plot 3: cy"]

    forgive_latest(admin, bo_id)
    expect entry(bo).position == 2 and not entry(bo).has_declined
    expect next_for_each_plot(admin) == ["Plot 2: bo", "Plot 3: cy"]
    expect admin.send(Server.forgiveness.latest(bo_id)) is none
  })
}

test "forgiving doesn't take the plot from whoever was offered it next" {
  play(() => {
    (admin, ann, bo) = (signed_in("admin"), applied("ann"), applied("bo"))
    plot = add_plot(admin, "Plot 1", sunny)
    ann.send(Server.replies.decline(admin.send(offering(plot, entry(ann).id))))
    bos = admin.send(offering(plot, entry(bo).id))
    forgive_latest(admin, entry(ann).id)
    bo.send(Server.replies.accept(bos))
    expect seen_plot(admin, plot).value.holder == "bo"

    _ = decline_new_plot(admin, "Plot 2", ann)
    expect entry(ann).has_declined
    expect ann.send(Server.history.mine())[0].text.contains("a first decline")
  })
}

test "a refusal to forgive changes nothing" {
  play(() => {
    (admin, (sam, _)) = (signed_in("admin"), invited("sam", :secretary))
    sam.send(Server.applicants.join(Application { name: "sam", wishes: anything }))
    (id, offer, bo) = (entry(sam).id, decline_new_plot(admin, "Plot 1", sam), applied("bo"))
    forgiving = Server.forgiveness.forgive(id, offer, "Our mistake")
    at_first = garden_rows()
    expect bo.send(forgiving) fails e and e.kind is :forbidden
    expect sam.send(forgiving) fails e and e.message.contains("Ask another secretary")
    expect admin.send(Server.forgiveness.forgive(id, offer, "\u{200F}")) fails e
      and e.field == "reason"
    for reason in ["", " ", "é".repeat(201)] {
      body: Text = `{"id":"` + id + `","offer_id":"` + offer + `","reason":"` + reason + `"}`
      expect admin.post("/_calls/forgiveness/forgive", body).contains("Give a reason")
    }

    expect garden_rows() == at_first

    sam.send(Server.applicants.leave(id))
    once_left = garden_rows()
    expect admin.send(forgiving) fails e and e.message == "That entry is no longer on the list."
    expect garden_rows() == once_left and admin.send(Server.forgiveness.latest(id)) is none
  })
}

fn garden_rows() -> List<scenarios.StoredRow> {
  stored_rows().filter(row => not row.table.starts_with("kit_"))
}
