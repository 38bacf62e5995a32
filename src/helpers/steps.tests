// What people do in a scene, and what they're then shown.
import calls { Edit, Seen }
import server/scenarios { StoredRow, TestClient, stored_rows }
import ../../share/kinds { Kind, Wishes, anything }
import ../answers
import ../applicants { Application, Entry }
import ../desk
import ../forgiveness
import ../garden { Settings }
import ../history
import ../offers { Proposal }
import ../pauses
import ../plots { ListedPlot, PlotDetails }
import ../records { PersonName }
import ../removals
import ../roll_calls { Audience, Progress }
import ../roster
import ./samples { date, sunny }
import ./users { joined, signed_in }

// ## The garden

pub data Cast {
  admin: TestClient,
  ann: TestClient,
  bo: TestClient,
  cy: TestClient,
  plot_ids: List<Text>,
}

// Ann, Bo and Cy join in that order and tick everything. Plots 1, 2 and 3 are vacant.
pub fn new_garden() -> Cast {
  admin = signed_in("admin")
  plot_ids = [1, 2, 3].map(number => add_plot(admin, "Plot {number}", sunny))
  Cast { admin, ann: applied("ann"), bo: applied("bo"), cy: applied("cy"), plot_ids }
}

pub fn move_garden(secretary: TestClient, time_zone: Str) {
  saved = secretary.send(Server.garden.settings())
  _ = secretary.send(Server.garden.change(Edit.of(saved, Settings { ..saved, time_zone })))
}

pub fn add_plot(secretary: TestClient, name: Str, kind: Kind, holder: PersonName? = none) -> Text {
  secretary.send(Server.plots.add(PlotDetails { name, kind }, holder))
}

pub fn seen_plot(secretary: TestClient, id: Str) -> Seen<ListedPlot> {
  all = secretary.send(Server.plots.list())
  Seen.of(all.first_where(it => it.id == id) else panic("there's no such plot"))
}

// This leaves out the library's own tables, such as those of sessions and replies, which empty
// themselves.
pub fn garden_rows() -> List<StoredRow> {
  stored_rows().filter(row => not row.table.starts_with("kit_"))
}

// ## The list

// Returns a new member who has joined the list.
pub fn applied(name: Str, wishes: Wishes = anything) -> TestClient {
  member = joined(name)
  member.send(Server.applicants.join(Application { name, wishes }))
  member
}

pub fn add_from_paper(
  secretary: TestClient,
  name: Str,
  since: Str,
  wishes: Wishes = anything,
) -> Text {
  secretary.send(Server.roster.add(Application { name, wishes }, date(since)))
}

pub fn tick(member: TestClient, wishes: Wishes) {
  Entry { id, application, .. } = entry(member)
  _ = member.send(Server.applicants.change(id, Edit.of(application, Application {
    ..application,
    wishes,
  })))
}

pub fn entry(member: TestClient) -> Entry {
  member.send(Server.applicants.mine()) else panic("they aren't on the list")
}

// Their overall position, and the one that they have for every kind.
pub fn positions(member: TestClient) -> (Int, Int) {
  own = entry(member)
  expect own.prospects.all(it => it.position == own.prospects[0].position)
  (own.position, own.prospects[0].position)
}

pub fn own_history(member: TestClient) -> List<Text> {
  member.send(Server.history.mine()).map(it => copy it.text)
}

pub fn names_in_order(secretary: TestClient) -> List<Text> {
  secretary.send(Server.roster.list()).sorted_by(it => it.position).map(it => copy it.name)
}

// ## Offers

pub fn offering(
  plot_id: Str,
  applicant_id: Str,
  reply_by: Str = "2027-03-08",
) -> calls.ExportCall<Text> {
  Server.offers.make(Seen.of(Proposal { plot_id, applicant_id }), date(reply_by))
}

// Adds a sunny plot, offers it to that member until March 8, and returns the offer's id.
pub fn offer_new_plot(secretary: TestClient, name: Str, member: TestClient) -> Text {
  secretary.send(offering(add_plot(secretary, name, sunny), entry(member).id))
}

pub fn next_for_each_plot(secretary: TestClient) -> List<Text> {
  secretary.send(Server.desk.overview()).openings
    .map(it => "{it.plot.name}: {it.next?.name else ""}")
}

pub fn forgive_latest(secretary: TestClient, id: Str, reason: Str = "Our mistake") {
  shown = secretary.send(Server.forgiveness.latest(id)) else panic("there's nothing to forgive")
  secretary.send(Server.forgiveness.forgive(id, shown.offer_id, reason))
}

// ## Pauses and roll calls

pub fn pause_own(member: TestClient, until: Str) {
  member.send(Server.pauses.pause(entry(member).id, date(until)))
}

pub fn resume_own(member: TestClient) { member.send(Server.pauses.resume(entry(member).id)) }

pub fn starting(count: Int, closes_on: Str = "2027-03-15") -> calls.ExportCall<()> {
  Server.roll_calls.start(Seen.of(Audience { count }), date(closes_on))
}

pub fn call_roll(secretary: TestClient, closes_on: Str = "2027-03-15") {
  secretary.send(starting(secretary.send(Server.roll_calls.overview()).audience.count, closes_on))
}

pub fn confirm_own(member: TestClient) { member.send(Server.answers.confirm(entry(member).id)) }

pub fn open_roll_call(secretary: TestClient) -> Progress {
  secretary.send(Server.roll_calls.overview()).open else panic("no roll call is open")
}

pub fn cancel_roll_call(secretary: TestClient) {
  secretary.send(Server.roll_calls.cancel(open_roll_call(secretary).id))
}

// How many have answered, and who hasn't.
pub fn tally(secretary: TestClient) -> Text {
  Progress { answered_count, asked_count, silent, .. } = open_roll_call(secretary)
  "{answered_count} of {asked_count}, but not [{silent.map(it => copy it.name).join(", ")}]"
}

// ## Taking off and putting back

// Returns their entry's id.
pub fn take_off(secretary: TestClient, member: TestClient) -> Text {
  id = entry(member).id
  secretary.send(Server.roster.remove(id, "Moved away"))
  id
}

// The call that their page would make now.
pub fn putting_back(
  secretary: TestClient,
  id: Str,
  reason: Str = "Wrong person",
) -> calls.ExportCall<()> {
  Server.removals.put_back(id, secretary.send(Server.removals.latest(id))?.id else "", reason)
}

pub fn put_back_now(secretary: TestClient, id: Str) { secretary.send(putting_back(secretary, id)) }
