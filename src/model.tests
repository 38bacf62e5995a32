// Plays random seasons on the real server and on a paper list, and compares the two after each
// step. The paper list is written from the brief, and shares no logic with the server.
import random
import server/scenarios { TestClient }
import ../share/kinds { Kind, Sun, Wishes, anything }
import ./account { signed_in }
import ./applicants
import ./desk
import ./expiry { skip_days }
import ./garden
import ./main { play }
import ./offers { offering }
import ./plots { add_plot, seen_plot, sunny }
import ./replies
import ./roster { add_from_paper }

data Person { id: Text, suns: List<Sun>, declines: Int = 0 }
data Asked { offer_id: Text, person_id: Text }

data Patch {
  id: Text,
  sun: Sun,
  is_taken: Bool = false,
  asked: Asked? = none,
  passed: List<Text> = [],
}

// `people` is in the list's order.
data Paper { people: List<Person> = [], patches: List<Patch> = [] }

fn Paper.next(self, patch: Patch) -> Text? {
  @people.first_where(person => {
    person.suns.has(patch.sun)
      and not patch.passed.has(person.id)
      and not @patches.any(other => other.asked?.person_id == person.id)
  })?.id
}

fn Paper.add_person(edit self, admin: TestClient, take suns: List<Sun>) {
  today = admin.send(Server.garden.today())
  id = add_from_paper(admin, "Someone", "{today}", Wishes { ..anything, suns })
  @people.push(Person { id, suns })
}

// Takes a plot one stage on. If it's on offer, `roll` chooses how that ends.
fn Paper.advance(edit self, admin: TestClient, index: Int, roll: Int) {
  var patch = copy @patches[index]
  if patch.is_taken {
    admin.send(Server.plots.vacate(seen_plot(admin, patch.id)))
    patch = Patch { id: patch.id, sun: patch.sun }
  } else if patch.asked.take() is some(asked) {
    @end_offer(admin, edit patch, asked, roll)
  } else if @next(patch) is some(person_id) {
    tomorrow = admin.send(Server.garden.today()).plus_days(1) else panic("it's only 2027")
    patch.asked = Asked {
      offer_id: admin.send(offering(patch.id, person_id, "{tomorrow}")),
      person_id,
    }
  }

  @patches[index] = patch
}

fn Paper.end_offer(edit self, admin: TestClient, edit patch: Patch, asked: Asked, roll: Int) {
  at = @people.find_where(person => person.id == asked.person_id) else panic("they're waiting")
  match roll {
    0 => admin.send(Server.offers.withdraw(asked.offer_id))
    1 => {
      admin.send(Server.replies.accept(asked.offer_id))
      patch.is_taken = true
      _ = @people.remove(at)
    }
    else => {
      admin.send(Server.replies.decline(asked.offer_id))
      patch.passed.push(asked.person_id)
      @people[at].declines += 1
      if @people[at].declines == 2 {
        person = @people.remove(at)
        @people.push(Person { ..person, declines: 0 })
      }
    }
  }
}

fn Paper.let_offers_run_out(edit self) {
  skip_days(2)
  for edit patch in @patches {
    if patch.asked.take() is some(asked) { patch.passed.push(asked.person_id) }
  }
}

fn Paper.compare(self, admin: TestClient) {
  listed = admin.send(Server.roster.list()).sorted_by(it => it.position)
  expect listed.map(it => (copy it.id, it.has_declined))
    == @people.map(it => (copy it.id, it.declines == 1))

  vacant = @patches.filter(patch => not patch.is_taken and patch.asked is none)
  expect admin.send(Server.desk.overview()).openings.map(it => copy it.next?.id)
    == vacant.map(it => @next(it))

  middle = @people.size / 2
  person = @people.get(middle) else return
  for prospect in admin.send(Server.applicants.one(person.id)).prospects {
    expect prospect.position == 1 + @people[..middle].count(it => it.suns.has(prospect.kind.sun))
  }
}

test "the server keeps the same list as a careful secretary would on paper" with scenarios {
  set_time_limit(3m)
  seed = each(1, 2, 3, 4)
  play(() => {
    var admin = signed_in("admin"), paper = Paper {}, dice = random.new(seed)
    for sun in Sun.all {
      paper.patches.push(Patch { id: add_plot(admin, sun.name, Kind { ..sunny, sun }), sun })
    }

    for _ in 0..120 {
      match dice.below(16) {
        0 => {
          paper.let_offers_run_out()
          admin = signed_in("admin")  // A session doesn't last a whole season.
        }
        1..=3 => paper.add_person(admin, [Sun.all[dice.below(3)], Sun.all[dice.below(3)]])
        else => paper.advance(admin, dice.below(3), dice.below(6))
      }

      paper.compare(admin)
    }
  })
}
