// The secretary's table of everyone who is waiting.
import fields
import icons { Icon }
import locale
import extra/data_table { DataTable, Query, column }
import ../../src/garden
import ../../src/roster { Listed }
import ./application_forms { PaperEntryDialog }
import ./pausing { pause_label }
import ./shell { Shell }

data Row { person: Listed, accepts: Text }

Row is fields.Fields

view ListScreen() at "/list" in Shell {
  live everyone = await Server.roster.list()
  live today = await Server.garden.today()
  live columns = [
    column("person.position", "#", width: 64, cell_class: "card-top"),
    column("person.name", "Name", cell_class: "card-top"),
    column("person.since", "Waiting since"),
    column("accepts", "Would accept", cell_class: "wrap"),
    column("notes", "Notes", has_data: false),
  ]
  var query = Query {}
  live only_paused = @query.filter_value("paused") == "yes"
  live paused = @everyone.filter(person => person.pause is not none)
  live shown = if @only_paused { @paused } else { @everyone }
  live rows = @shown.map(person => Row { person, accepts: person.wishes.label() })
  live table = data_table.table(
    @rows,
    row => row.person.id,
    @columns,
    @query,
    default_sort: "person.position",
    own_filters: ["paused"],
    on.query: @query = value,
  )
  var is_adding = false

  <title>"Waiting list"</title>
  <header>
    <hgroup>
      <h1>"Waiting list"</h1>
      <p>"{@everyone.size.with_noun("person", "people")} waiting"</p>
    </hgroup>
    <div class="row">
      <a class="button" href="/list/taken-off">"Who was taken off"</a>
      <button class="primary" on.click={@is_adding = true}>
        <Icon name={icons.plus}/>"Add someone"
      </button>
    </div>
  </header>
  <DataTable
    table={@table}
    label="Waiting list"
    empty="Nobody is waiting. Share this site's address, or add people from your paper list."
  >
    view filters() {
      <label>
        <input
          type="checkbox"
          checked={@only_paused}
          on.change={@table.show(
            @query.with_filter_value("paused", if checked { "yes" } else { "" })
          )}
        />
        "Only paused ({@paused.size})"
      </label>
    }
    view cell(row, field) {
      match field {
        "person.name" => <a class="row-link" href="/list/{row.person.id}">
          <strong>{row.person.name}</strong>
        </a>
        "person.since" => "{locale.date(row.person.since)}"
        "notes" => <Badges person={row.person}/>
        else => "{@table.cell_text(row, field)}"
      }
    }
  </DataTable>
  if @is_adding {
    <PaperEntryDialog today={@today} on.close={@is_adding = false}/>
  }
}

view Badges(person: Listed) {
  <span class="row">
    if person.has_offer { <span class="badge success">"Has an offer"</span> }
    if person.pause is some(pause) { <span class="badge hue-1">{pause_label(pause)}</span> }
    if person.has_declined { <span class="badge warning">"Declined once"</span> }
    if person.missed_count > 0 {
      <span class="badge">"Missed {person.missed_count.with_noun("offer", "offers")}"</span>
    }
    if not person.has_account { <span class="badge">"No account"</span> }
  </span>
}
