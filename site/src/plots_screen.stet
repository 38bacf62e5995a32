// The secretary's table of plots.
import fields
import icons { Icon }
import extra/data_table { DataTable, column }
import ../../src/plots { ListedPlot }
import ./plot_forms { EditPlotDialog, NewPlotDialog }
import ./plot_menu { PlotMenu }
import ./plot_picture { PlotPicture }
import ./shell { Shell }

// The table searches and filters by these words.
data Row { plot: ListedPlot, size: Text, sun: Text, beds: Text, status: Text }

Row is fields.Fields

fn Row.new(plot: ListedPlot) -> Row {
  kind = plot.details.kind
  status = if plot.is_on_offer {
    "On offer"
  } else if plot.holder is none {
    "Vacant"
  } else {
    "In use"
  }

  Row { plot, size: kind.size.label, sun: kind.sun.label, beds: kind.beds.label, status }
}

view PlotsScreen() at "/plots" in Shell {
  live all_plots = await Server.plots.list()
  live columns = [
    column("plot.details.name", "Plot"),
    column("size", "Size", filter: true),
    column("sun", "Sun", filter: true),
    column("beds", "Beds", filter: true),
    column("plot.holder", "Gardener"),
    column("status", "Status", filter: true),
    data_table.actions_column("Actions"),
  ]
  live table = data_table.table(
    @all_plots.map(plot => Row(plot)),
    row => row.plot.id,
    @columns,
    default_sort: "plot.details.name",
  )
  var is_adding = false
  var editing_id: Text? = none

  <title>"Plots"</title>
  <header>
    <hgroup>
      <h1>"Plots"</h1>
      vacant = @all_plots.count(plot => plot.holder is none and not plot.is_on_offer)
      on_offer = @all_plots.count(plot => plot.is_on_offer)
      <p>
        "{@all_plots.size.with_noun("plot", "plots")}, {vacant} vacant"
        if on_offer > 0 { ", {on_offer} on offer" }
      </p>
    </hgroup>
    <button class="primary" on.click={@is_adding = true}>
      <Icon name={icons.plus}/>"Add a plot"
    </button>
  </header>
  <DataTable table={@table} label="Plots" empty="Add every plot, including those that are in use.">
    view cell(row, field) {
      match field {
        "plot.details.name" => <span class="beside thumbnail">
          <PlotPicture kind={row.plot.details.kind}/><strong>{row.plot.details.name}</strong>
        </span>
        "status" => <span class="badge" class.warning={row.plot.holder is none}>{row.status}</span>
        "actions" if row.plot.is_on_offer => {}
        "actions" => <PlotMenu plot={row.plot} on.edit={@editing_id = row.plot.id}/>
        else => "{@table.cell_text(row, field)}"
      }
    }
  </DataTable>
  if @all_plots.first_where(it => it.id == @editing_id) is some(plot) {
    <EditPlotDialog plot={plot} on.close={@editing_id = none}/>
  }
  if @is_adding { <NewPlotDialog on.close={@is_adding = false}/> }
}
