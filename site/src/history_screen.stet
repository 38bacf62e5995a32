// Everything that has happened, and who did it.
import locale
import extra/data_table { DataTable, Query, column }
import ../../src/minutes
import ./shell { Shell }

view HistoryScreen(
  edit search: Text = "",
  edit page: Int = 1,
  edit page_size: Int = 25,
) at "/history" in Shell {
  live found =
    await Server.minutes.list(Query { search: @search, page: @page, page_size: @page_size })
  live query = Query { search: @search, page: @page, page_size: @page_size }
  live columns = [
    column("text", "What happened", sortable: false, cell_class: "wrap"),
    column("applicant", "Applicant", sortable: false),
    column("done_by", "Done by", sortable: false),
    column("at", "When", sortable: false),
  ]
  live table = data_table.table(
    @found.rows,
    minute => minute.id,
    @columns,
    @query,
    server_total: @found.total,
    is_loading: @found.query != @query,
    on.query: (@search, @page, @page_size) = (value.search, value.page, value.page_size),
  )

  <title>"History"</title>
  <hgroup>
    <h1>"History"</h1><p>"Every change to the list and the plots. Nobody can edit it."</p>
  </hgroup>
  <DataTable table={@table} label="History" empty="Nothing has happened yet.">
    view cell(minute, field) {
      match (field, minute.applicant_id) {
        ("at", _) => "{locale.date_time(minute.at)}"
        ("applicant", some(id)) => <a href="/list/{id}">{minute.applicant}</a>
        else => "{@table.cell_text(minute, field)}"
      }
    }
  </DataTable>
}
