import test_tabs { css }
import server/scenarios { TestClient }
import ../share/kinds { anything }
import ./account { signed_in }
import ./applicants { applied, entry }
import ./main { play }
import ./queue { date, only_sun }

pub fn add_from_paper(
  secretary: TestClient,
  name: Str,
  since: Str,
  wishes: Wishes = anything,
) -> Text {
  secretary.send(Server.roster.add(Application { name, wishes }, date(since)))
}

pub fn names_in_order(secretary: TestClient) -> List<Text> {
  secretary.send(Server.roster.list()).sorted_by(it => it.position).map(it => copy it.name)
}

test "someone from the paper list keeps the time that they've waited" with scenarios, test_tabs {
  play(() => {
    ann = applied("ann", only_sun)
    tab = signed_in("admin").open_tab("/list")
    for label in ["Add someone", "Small", "Shade", "Part shade", "Raised beds"] { tab.click(label) }
    tab.type("Full name", "Pearl")
    tab.type("On the list since", "2024-05-02")
    tab.click("Add to the list")

    expect tab.is_visible("2 people waiting") and entry(ann).position == 2
    cells = tab.texts(css("td"))
    expect cells[..5]
      == ["1", "Pearl", "May 2, 2024", "Small · Part shade or shade · Raised beds", "No account"]
    expect cells[5..9] == ["2", "ann", "Mar 1, 2027", "Full sun"]
  })
}

test "a paper entry follows others of its day, and can't be dated oddly" with scenarios {
  play(() => {
    (admin, ann) = (signed_in("admin"), applied("ann"))
    _ = add_from_paper(admin, "Pearl", "2027-03-01")
    expect add_from_paper(admin, "Quin", "2027-03-02") fails e
      and e.message == "That day hasn't come yet."
    expect add_from_paper(admin, "Quin", "0024-03-01") fails e and e.message == "Check the year."
    expect add_from_paper(ann, "ann", "2020-03-01") fails e and e.kind is :forbidden
    expect names_in_order(admin) == ["ann", "Pearl"]
  })
}
