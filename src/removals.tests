import test_tabs { css }
import server/scenarios { TestClient }
import ../share/kinds { anything }
import ./applicants { Application, applied, entry }
import ./forgiveness { forgive_latest, next_for_each_plot }
import ./people { invited }
import ./queue { date }
import ./main { play }
import ./offers { offering }
import ./pauses { Cast, new_garden, own_history, skip_to }
import ./replies
import ./roster { add_from_paper, names_in_order }

with scenarios

// Returns their entry's id.
pub fn take_off(secretary: TestClient, member: TestClient) -> Text {
  id = entry(member).id
  secretary.send(Server.roster.remove(id, "Moved away"))
  id
}

fn taken_off(secretary: TestClient) -> List<Text> {
  secretary.send(Server.removals.list()).map(it => copy it.name)
}

// The call that their page would make now.
pub fn putting_back(
  secretary: TestClient,
  id: Str,
  reason: Str = "Wrong person",
) -> calls.ExportCall<()> {
  shown = secretary.send(Server.removals.list())
  Server.removals.put_back(id, shown.first_where(it => it.applicant_id == id)?.id else "", reason)
}

pub fn put_back_now(secretary: TestClient, id: Str) { secretary.send(putting_back(secretary, id)) }

test "someone who is put back has their place and their wait, and both lines in their history" {
  play(() => {
    Cast { admin, bo, .. } = new_garden()
    skip_to("2027-03-02")
    bo_id = take_off(admin, bo)
    skip_to("2027-03-03")
    _ = applied("dee")
    skip_to("2027-03-10")
    expect taken_off(admin) == ["bo"]
    old_screen = putting_back(admin, bo_id)
    admin.send(old_screen)

    expect names_in_order(admin) == ["ann", "bo", "cy", "dee"] and taken_off(admin).is_empty()
    expect entry(bo).since == date("2027-03-01")
    expect own_history(bo)[..2] == [
      "Put back on the list by the secretary: Wrong person",
      "Taken off the list by the secretary: Moved away",
    ]
    expect admin.send(old_screen) fails e and e.message == "They're already on the list."
    _ = take_off(admin, bo)
    expect admin.send(old_screen) fails e and e.message.contains("taken off again")
  })
}

test "putting back disturbs no offer, and keeps a decline that can then be forgiven" {
  play(() => {
    Cast { admin, ann, bo, plot_ids, .. } = new_garden()
    ann.send(Server.replies.decline(admin.send(offering(plot_ids[0], entry(ann).id))))
    ann_id = take_off(admin, ann)
    bos = admin.send(offering(plot_ids[1], entry(bo).id))
    put_back_now(admin, ann_id)
    expect entry(bo).offer?.id == bos and entry(ann).position == 1 and entry(ann).has_declined
    expect next_for_each_plot(admin) == ["Plot 1: cy", "Plot 3: ann"]
    forgive_latest(admin, ann_id)
    expect next_for_each_plot(admin) == ["Plot 1: ann", "Plot 3: ann"]
  })
}

test "only a secretary sees or puts back those who were taken off, and nobody who left or got a plot" {
  play(() => {
    Cast { admin, ann, bo, cy, plot_ids } = new_garden()
    (ann_id, cy_id) = (entry(ann).id, entry(cy).id)
    if each(false, true) {
      for member in [ann, cy] { put_back_now(admin, take_off(admin, member)) }
    }

    ann.send(Server.replies.accept(admin.send(offering(plot_ids[0], ann_id))))
    cy.send(Server.applicants.leave(cy_id))
    bo_id = take_off(admin, bo)
    expect taken_off(admin) == ["bo"]
    for id in [ann_id, cy_id] {
      expect put_back_now(admin, id) fails e and e.message.contains("left or accepted")
    }

    for member in [bo, cy] {
      expect taken_off(member) fails e and e.kind is :forbidden
      expect member.send(putting_back(admin, bo_id)) fails e and e.kind is :forbidden
    }

    removal_id = admin.send(Server.removals.list())[0].id
    for reason in ["   ", "\u{200F}", "é".repeat(201)] {
      body: Text =
        `{"id":"` + bo_id + `","removal_id":"` + removal_id + `","reason":"` + reason + `"}`
      expect admin.post("/_calls/removals/put_back", body).contains("Give a reason")
    }

    admin.send(putting_back(admin, bo_id, "é".repeat(200)))
    expect names_in_order(admin) == ["bo"]
  })
}

test "a secretary's own entry is put back by another" {
  play(() => {
    (Cast { admin, .. }, (sam, _)) = (new_garden(), invited("sam", :secretary))
    sam.send(Server.applicants.join(Application { name: "sam", wishes: anything }))
    id = take_off(admin, sam)
    expect put_back_now(sam, id) fails e and e.message.contains("Ask another secretary")
    put_back_now(admin, id)
    expect entry(sam).position == 4
  })
}

// ## Through the page

test "the list links to those who were taken off, latest first" with test_tabs {
  play(() => {
    Cast { admin, ann, cy, .. } = new_garden()
    dee_id = add_from_paper(admin, "Dee", "2024-06-05")
    tab = admin.open_tab("/list")
    tab.click("Who was taken off")
    expect tab.is_visible("There's nobody to put back.")

    _ = take_off(admin, cy)
    skip_to("2027-03-02")
    admin.send(Server.roster.remove(dee_id, "Never answers"))
    _ = take_off(admin, ann)
    tab.reload()
    expect tab.texts(css("td a")) == ["ann", "Dee", "cy"]
    expect tab.texts(css("td"))[4..8] == ["Dee", "Mar 2, 2027", "Never answers", "Jun 5, 2024"]
    tab.click("Dee")
    expect tab.address() == "/list/{dee_id}"
  })
}
