import test_tabs { css }
import server/scenarios { TestClient }
import ./applicants { entry }
import ./main { play }
import ./offers { offering }
import ./pauses { Cast, new_garden, skip_to }
import ./replies
import ./roster { add_from_paper }

with scenarios

// Returns their entry's id.
pub fn take_off(secretary: TestClient, member: TestClient) -> Text {
  id = entry(member).id
  secretary.send(Server.roster.remove(id, "Moved away"))
  id
}

fn taken_off(secretary: TestClient) -> List<Text> {
  secretary.send(Server.removals.list()).map(it => copy it.name)
}

test "only a secretary sees who was taken off, which isn't those who left or got a plot" {
  play(() => {
    Cast { admin, ann, bo, cy, plot_ids } = new_garden()
    ann.send(Server.replies.accept(admin.send(offering(plot_ids[0], entry(ann).id))))
    cy.send(Server.applicants.leave(entry(cy).id))
    _ = take_off(admin, bo)
    expect taken_off(admin) == ["bo"]
    for member in [bo, cy] { expect taken_off(member) fails e and e.kind is :forbidden }
  })
}

// ## Through the page

test "the list links to those who were taken off, latest first" with test_tabs {
  play(() => {
    Cast { admin, ann, cy, .. } = new_garden()
    dee_id = add_from_paper(admin, "Dee", "2024-06-05")
    tab = admin.open_tab("/list")
    tab.click("Who was taken off")
    expect tab.is_visible("There's nobody to put back.")

    _ = take_off(admin, cy)
    skip_to("2027-03-02")
    admin.send(Server.roster.remove(dee_id, "Never answers"))
    _ = take_off(admin, ann)
    tab.reload()
    expect tab.texts(css("td a")) == ["ann", "Dee", "cy"]
    expect tab.texts(css("td"))[4..8] == ["Dee", "Mar 2, 2027", "Never answers", "Jun 5, 2024"]
    tab.click("Dee")
    expect tab.address() == "/list/{dee_id}"
  })
}
