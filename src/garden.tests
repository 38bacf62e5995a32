import test_tabs { open_tab }
import server/scenarios
import ./helpers/samples { date }
import ./helpers/steps { applied, move_garden, offer_new_plot }
import ./helpers/users { signed_in }
import ./main { play }
import ./offers

test "a secretary names the garden, and visitors see that" with scenarios, test_tabs {
  play(() => {
    tab = signed_in("admin").open_tab("/settings")
    tab.type("Garden's name", "Mill Lane")
    tab.type("Time zone", "Narnia")
    tab.click("Save")
    expect tab.is_visible("Choose a time zone from the list, such as Europe/London.")
    tab.type("Time zone", "new york")
    tab.click("America/New_York")
    tab.click("Save")
    expect signed_in("admin").send(Server.garden.settings()).time_zone == "America/New_York"
    expect open_tab("/").is_visible("Mill Lane")
  })
}

test "the time zone waits for live offers to end, and the other settings don't" with scenarios {
  play(() => {
    admin = signed_in("admin")
    offer = offer_new_plot(admin, "Plot 1", applied("ann"))
    expect move_garden(admin, "America/New_York") fails e and e.message.contains("awaits a reply")
    saved = admin.send(Server.garden.settings())
    _ = admin.send(Server.garden.change(Edit.of(saved, Settings { ..saved, reply_days: 7 })))
    admin.send(Server.offers.withdraw(offer))
    move_garden(admin, "America/New_York")
  })
}

test "today is the garden's day, and not the server's" with scenarios {
  play(() => {
    admin = signed_in("admin")
    expect admin.send(Server.garden.today()) == date("2027-03-01")
    move_garden(admin, "Pacific/Honolulu")
    expect admin.send(Server.garden.today()) == date("2027-02-28")
  })
}

test "in every time zone, the days around a change of the clocks end just as the date turns" {
  var db = State {}
  for name in tzdata.names() {
    db.settings.time_zone = name
    clocks = time_zone(db)
    var moment = date("2027-01-01").start_of_day()
    for _ in 0..2 {
      moment = clocks.next_change(moment) else moment
      for day in [day_of(db, moment - 1ms), day_of(db, moment)] {
        end = end_of(db, day)
        expect day_of(db, end - 1ms) == day and day_of(db, end) == day.plus_days(1)
      }
    }
  }
}
