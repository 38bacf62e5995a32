// The secretary's table of those who were taken off the list.
import locale
import extra/data_table { DataTable, column }
import ../../src/removals
import ./shell { Shell }

view TakenOffScreen() at "/list/taken-off" in Shell {
  live everyone = await Server.removals.list()
  live columns = [
    column("name", "Name", cell_class: "card-top"),
    column("day", "Taken off", sortable: false),
    column("reason", "Reason", sortable: false, cell_class: "wrap"),
    column("since", "Had waited since"),
  ]
  live table = data_table.table(@everyone, taken_off => taken_off.id, @columns)

  <title>"Taken off the list"</title>
  <hgroup>
    <h1>"Taken off the list"</h1>
    <p>"The latest are first. Open someone's page to put them back."</p>
  </hgroup>
  <DataTable table={@table} label="Taken off the list" empty="There's nobody to put back.">
    view cell(taken_off, field) {
      match field {
        "name" => <a class="row-link" href="/list/{taken_off.applicant_id}">
          <strong>{taken_off.name}</strong>
        </a>
        "day" => "{locale.date(taken_off.day)}"
        "since" => "{locale.date(taken_off.since)}"
        else => "{@table.cell_text(taken_off, field)}"
      }
    }
  </DataTable>
}
