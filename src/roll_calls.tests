import tasks
import extra/data_table { Query }
import server/scenarios { TestClient }
import ./applicants { applied }
import ./garden { move_garden }
import ./main { play }
import ./minutes
import ./pauses { Cast, new_garden, own_history, pause_own, resume_own }
import ./people { invited }
import ./queue { date }

with scenarios

fn starting(count: Int, closes_on: Str = "2027-03-15") -> calls.ExportCall<()> {
  Server.roll_calls.start(Seen.of(Audience { count }), date(closes_on))
}

pub fn call_roll(secretary: TestClient, closes_on: Str = "2027-03-15") {
  secretary.send(starting(secretary.send(Server.roll_calls.overview()).audience.count, closes_on))
}

fn open_roll_call(secretary: TestClient) -> Progress {
  secretary.send(Server.roll_calls.overview()).open else panic("no roll call is open")
}

pub fn cancel_roll_call(secretary: TestClient) {
  secretary.send(Server.roll_calls.cancel(open_roll_call(secretary).id))
}

// How many have answered, and who hasn't.
pub fn tally(secretary: TestClient) -> Text {
  Progress { answered_count, asked_count, silent, .. } = open_roll_call(secretary)
  "{answered_count} of {asked_count}, but not [{silent.map(it => copy it.name).join(", ")}]"
}

fn garden_history(secretary: TestClient) -> List<Text> {
  secretary.send(Server.minutes.list(Query { search: "roll call" })).rows.map(it => copy it.text)
}

test "a roll call asks just those who are waiting and not paused when it starts" {
  play(() => {
    Cast { admin, ann, bo, .. } = new_garden()
    pause_own(bo, "2027-04-01")
    expect admin.send(starting(3)) fails e and e.message.contains("The list has changed")
    admin.send(starting(2))
    resume_own(bo)
    _ = applied("eve")
    expect tally(admin) == "0 of 2, but not [ann, cy]"
    expect own_history(ann)[0]
      == "Asked in a roll call whether a plot is still wanted, to answer by March 15, 2027."
  })
}

test "a secretary's roll call closes 14 to 90 days ahead, and holds the time zone until it's cancelled" {
  play(() => {
    Cast { admin, ann, .. } = new_garden()
    for day in ["2027-03-14", "2027-05-31", "9999-12-31"] {
      expect admin.send(starting(3, day)) fails e and e.field == "closes_on"
    }

    expect ann.send(starting(3)) fails e and e.kind is :forbidden
    call_roll(admin)
    expect call_roll(admin) fails e and e.message == "A roll call is already open."
    expect move_garden(admin, "Europe/Paris") fails e and e.message.contains("during a roll call")

    cancelling = Server.roll_calls.cancel(open_roll_call(admin).id)
    expect ann.send(cancelling) fails e and e.kind is :forbidden
    admin.send(cancelling)
    move_garden(admin, "Europe/Paris")
    call_roll(admin, "2027-05-30")
    expect admin.send(cancelling) fails e and e.message == "That roll call is already over."
    expect garden_history(admin) == [
      "A roll call was started, asking 3 people to answer by May 30, 2027.",
      "The roll call was cancelled.",
      "A roll call was started, asking 3 people to answer by March 15, 2027.",
    ]
  })
}

test "when two secretaries start a roll call at once, everyone is asked once" {
  play(() => {
    Cast { admin, ann, .. } = new_garden()
    secretaries = [admin, invited("sam", :secretary).0]
    simulate(only: [], () => {
      replies = tasks.map_index(2, i => secretaries[i].post_call(starting(3)))
      expect replies.count(reply => reply.contains("already open")) == 1
    })

    expect own_history(ann).count(it => it.starts_with("Asked")) == 1
  })
}
