import calls { Edit }
import server/scenarios
import ./account { signed_in }
import ./garden
import ./main { play }
import ./plots { add_plot, sunny }
import ./roster { add_from_paper, names_in_order }

const mark = "\u{200F}"  // right-to-left

test "a name or a reason can have a right-to-left mark, but not just that" with scenarios {
  play(() => {
    admin = signed_in("admin")
    id = add_from_paper(admin, "{mark}דנה", "2020-01-01")
    saved = admin.send(Server.garden.settings())
    renaming = Edit.of(saved, garden.Settings { ..saved, name: mark })

    expect add_from_paper(admin, mark, "2020-01-01") fails e and e.field == "name"
    expect add_plot(admin, mark, sunny) fails e and e.field == "name"
    expect admin.send(Server.garden.change(renaming)) fails e and e.field == "name"
    expect admin.send(Server.roster.remove(id, mark)) fails e and e.field == "reason"
    expect names_in_order(admin) == ["{mark}דנה"]
  })
}
