// The secretary's record of the garden's plots.
import calls
import unicode
import server/backend { Staff, Tx }
import ./records { Holder, PersonName, Plot }
import ./state { State }

pub type PlotDetails = records.PlotDetails

pub data ListedPlot { key id: Text, details: PlotDetails, holder: Text? }

fn listed(id: Str, plot: Plot) -> ListedPlot {
  ListedPlot { id, details: plot.details, holder: plot.holder?.name }
}

export query list(_: Staff, db: State) -> List<ListedPlot> {
  db.plots.all().map(row => listed(row.key(), row.value()))
}

// `holder` is whoever gardens it already, if anyone does.
export mutation add(
  _: Staff,
  edit db: State,
  edit tx: Tx,
  details: PlotDetails,
  holder: PersonName?,
) -> Text {
  id = tx.new_id()
  check_name_is_free(db, id, details.name)
  db.plots.insert(id, Plot { details, holder: holder.map(name => Holder { name }) })
  id
}

fn check_name_is_free(db: State, id: Str, name: Str) {
  (other_id, _) = db.plots.find(it => it.name, unicode.name_key(name)) else return
  if other_id != id {
    fail calls.invalid("Another plot has that name.", field: "name")
  }
}
