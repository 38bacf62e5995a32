// Where a secretary starts a roll call, and follows its answers.
import calls
import locale
import time
import extra/data_table { DataTable, column }
import widgets/dialog
import widgets/toasts
import ../../share/wording { days_left }
import ../../src/garden
import ../../src/roll_calls { Audience, Progress, Silent }
import ./layout { Field }
import ./question
import ./shell { Shell }

view RollCallScreen() at "/roll-call" in Shell {
  live overview = await Server.roll_calls.overview()
  live today = await Server.garden.today()

  <title>"Roll call"</title>
  <header>
    <hgroup>
      <h1>"Roll call"</h1>
      <p>"Ask who still wants a plot. Those who don't answer are paused, and keep their place."</p>
    </hgroup>
    if @overview.open is some(open) {
      <button on.click={await cancel(open.id)}>"Cancel the roll call"</button>
    }
  </header>
  if @overview.open is some(open) {
    <Answers progress={open} today={@today}/>
  } else {
    <StartForm audience={@overview.audience}/>
  }
  if not @overview.reprieved.is_empty() {
    <section>
      <hgroup>
        <h2>"Still to answer a closed roll call"</h2>
        <p>"They had an offer at the close, so they have until it ends."</p>
      </hgroup>
      <SilentTable label="Still to answer" people={@overview.reprieved}/>
    </section>
  }
}

view StartForm(audience: Audience) {
  live decision = calls.deciding_on(audience)

  <form
    class="card slim"
    on.submit={
      await Server.roll_calls.start(@decision.seen, form)
      toasts.show("The roll call has started.", kind: :success)
    }
  >
    <hgroup>
      <h2>"It will ask {audience.count.with_noun("person", "people")}"</h2>
      <p>
        "That's everyone who is waiting and not paused. Those with an account will be mailed, and you'll need to ask the others yourself."
      </p>
    </hgroup>
    <Field label="Closing date, 14 to 90 days ahead" name="closes_on" type="date" required/>
    <footer><button class="primary">"Start the roll call"</button></footer>
  </form>
}

fn cancel(id: Text) {
  detail = "It will pause nobody, and send no more mail."
  if await dialog.confirm(
    "Cancel the roll call?",
    detail,
    accept: "Yes, call it off",
    is_destructive: true,
  ) {
    await Server.roll_calls.cancel(id)
  }
}

view Answers(progress: Progress, today: time.Date) {
  taken_off = progress.asked_count - progress.answered_count - progress.silent.size

  <dl class="stats">
    <div><dt>"Answered"</dt><dd>"{progress.answered_count} of {progress.asked_count}"</dd></div>
    <div>
      <dt>"Yet to answer"</dt>
      <dd>"{progress.silent.size}"</dd>
      if taken_off > 0 { <dd>"not counting {taken_off} taken off the list"</dd> }
    </div>
    <div>
      <dt>"Closes at the end of"</dt>
      <dd>{locale.date(progress.closes_on)}</dd>
      <dd>{days_left(today, progress.closes_on)}</dd>
    </div>
  </dl>
  <section>
    <h2>"Who hasn't answered"</h2>
    <SilentTable label="Who hasn't answered" people={progress.silent}/>
  </section>
}

view SilentTable(label: Str, people: List<Silent>) {
  live columns = [
    column("name", "Name", cell_class: "card-top"),
    column("phone", "Phone"),
    column("has_account", "Account", searchable: false),
  ]
  live table = data_table.table(people, person => person.id, @columns)

  <DataTable table={@table} label={label} empty="Nobody is left to answer.">
    view cell(person, field) {
      match field {
        "name" => <a href="/list/{person.id}"><strong>{person.name}</strong></a>
        "has_account" if person.has_account => "Has an account"
        "has_account" => <span class="row">
          <span class="badge">"No account"</span>
          <button
            class="link"
            aria-label="Confirm for {person.name}"
            on.click={await question.confirm(person.id)}
          >
            "Confirm for them"
          </button>
        </span>
        else => "{@table.cell_text(person, field)}"
      }
    }
  </DataTable>
}
