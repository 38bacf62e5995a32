// One applicant, as the secretary sees them.
import ../../src/applicants { Entry }
import ../../src/forgiveness { Forgivable }
import ../../src/garden
import ../../src/history
import ../../src/people { Person }
import ../../src/removals
import ./application_forms { ApplicationDialog }
import ./forgive_dialog { ForgiveDialog }
import ./link_dialog { LinkDialog }
import ./pausing { PauseDialog, pause_label }
import ./position_grid { PositionGrid }
import ./put_back_dialog { PutBackButton }
import ./question
import ./shell { Shell }
import ./standing { Figures }
import ./take_off_dialog { TakeOffDialog }
import ./timeline { Timeline }

// An open form keeps its decline, so it can't turn into an earlier one when someone else forgives
// it.
type Chore = editing | linking | pausing | taking_off | forgiving(Forgivable)

view ApplicantScreen(id: Text) at "/list/{id}" in Shell {
  live entry = await Server.applicants.one(id)
  live milestones = await Server.history.of_applicant(id)
  live forgivable = await Server.forgiveness.latest(id)
  live taken_off = await Server.removals.latest(id)
  live accounts = await Server.people.list()
  live today = await Server.garden.today()
  live application = @entry.application

  <title>{@application.name}</title>
  <header>
    <hgroup>
      <h1>{@application.name}</h1>
      <p>{contact_line(@entry, @accounts)}</p>
    </hgroup>
    match @entry.status {
      :waiting => <Chores entry={@entry} accounts={@accounts} forgivable={@forgivable}/>
      :placed => <span class="badge success">"Got a plot"</span>
      :left => <div class="row">
        <span class="badge">"No longer on the list"</span>
        if @taken_off is some(taken_off) { <PutBackButton taken_off={taken_off}/> }
      </div>
    }
  </header>
  if not @application.note.is_blank() { <blockquote>{@application.note}</blockquote> }
  if @entry.status is :waiting {
    if @entry.pause is some(pause) {
      <p class="alert">
        "{pause_label(pause)}. Their place is kept, and each plot goes past them."
      </p>
    }
    if @entry.question is some(asked) {
      <p class="alert warning">
        "They have yet to answer the roll call, {question.deadline_label(asked)}."
      </p>
    }
    <Figures entry={@entry} today={@today}/>
    <section>
      <h2>
        "Position for each kind of plot"
        if @entry.pause is not none { ", if they resume" }
      </h2>
      <p>"Would accept: " <strong>{@application.wishes.label()}</strong></p>
      <PositionGrid prospects={@entry.prospects} wishes={@application.wishes}/>
    </section>
  }
  <Timeline title="History" milestones={@milestones}/>
}

fn contact_line(entry: Entry, accounts: [Person]) -> Text {
  email = match accounts.first_where(it => it.id == entry.account_id) {
    some(account) if account.is_disabled => "{account.email} (disabled)"
    some(account) => "{account.email}"
    none => "No account"
  }

  if entry.application.phone.is_blank() { email } else { "{email} · {entry.application.phone}" }
}

view Chores(entry: Entry, accounts: [Person], forgivable: Forgivable?) {
  var chore: Chore? = none

  <div class="row">
    if entry.account_id is none {
      if entry.question is not none {
        <button class="primary" on.click={await question.confirm(entry.id)}>
          "Confirm for them"
        </button>
      }
      <button on.click={@chore = :editing}>"Edit"</button>
      <button on.click={@chore = :linking}>"Link to an account"</button>
      if entry.pause is some(pause) {
        <button on.click={await pausing.resume(entry.id)}>"Resume"</button>
        <button on.click={@chore = :pausing}>{pausing.date_action(pause)}</button>
      } else if entry.offer is none {
        <button on.click={@chore = :pausing}>"Pause"</button>
      }
    }
    if forgivable is some(decline) {
      <button on.click={@chore = :forgiving(decline)}>"Forgive a decline"</button>
    }
    <button on.click={@chore = :taking_off}>"Take off the list"</button>
  </div>

  open = @chore else return

  match open {
    :editing => <ApplicationDialog entry={entry} on.close={@chore = none}/>
    :linking => <LinkDialog entry={entry} accounts={accounts} on.close={@chore = none}/>
    :pausing => <PauseDialog entry={entry} on.close={@chore = none}/>
    :taking_off => <TakeOffDialog entry={entry} on.close={@chore = none}/>
    :forgiving(decline) => <ForgiveDialog entry={entry} decline={decline} on.close={@chore = none}/>
  }
}
