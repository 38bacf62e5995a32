// The secretary's record of the garden's plots.
import calls { Edit, Seen }
import server/backend { Staff, Tx }
import ./history
import ./legible
import ./records { Happening, Holder, PersonName, Plot }
import ./state { State }

pub type PlotDetails = records.PlotDetails

pub data ListedPlot {
  key id: Text,
  details: PlotDetails,
  holder: Text?,
  last_holder: Text?,
  is_on_offer: Bool,
}

fn listed(db: State, id: Str, plot: Plot) -> ListedPlot {
  ListedPlot {
    id,
    details: plot.details,
    holder: plot.holder?.name,
    last_holder: plot.last_holder?.name,
    is_on_offer: db.is_on_offer(id),
  }
}

export query list(_: Staff, db: State) -> List<ListedPlot> {
  db.plots.all().map(row => listed(db, row.key(), row.value()))
}

// `holder` is whoever gardens it already, if anyone does.
export mutation add(
  _: Staff,
  edit db: State,
  edit tx: Tx,
  details: PlotDetails,
  holder: PersonName?,
) -> Text {
  legible.check_name(details.name)
  if holder is some(name) { legible.check_name(name, field: "holder") }
  id = tx.new_id()
  check_name_is_free(db, id, details.name)
  db.plots.insert(id, Plot { details, holder: holder.map(name => Holder { name }) })
  what: Happening = match holder {
    some(gardener) => :plot_added_in_use(details.kind, gardener)
    none => :plot_added(details.kind)
  }

  history.record(edit db, edit tx, what, plot_name: details.name)
  id
}

export mutation change(
  _: Staff,
  edit db: State,
  edit tx: Tx,
  id: Text,
  edited: Edit<PlotDetails>,
) -> PlotDetails {
  saved = plot_to_change(db, id)
  details = edited.over(saved.details)
  legible.check_name(details.name)
  check_name_is_free(db, id, details.name)
  db.plots.put(id, Plot { ..saved, details })
  history.record(edit db, edit tx, :plot_changed(details.kind), plot_name: details.name)
  details
}

export mutation vacate(_: Staff, edit db: State, edit tx: Tx, seen: Seen<ListedPlot>) {
  saved = plot_as_seen(db, seen)
  if saved.holder is none { fail calls.invalid("That plot is already vacant.") }
  db.plots.put(seen.value.id, saved.vacated())
  history.record(edit db, edit tx, :plot_vacated, plot_name: saved.details.name)
}

// Undoes `vacate`, after a slip or a change of heart.
export mutation give_back(_: Staff, edit db: State, edit tx: Tx, seen: Seen<ListedPlot>) {
  saved = plot_as_seen(db, seen)
  if saved.holder is not none { fail calls.invalid("That plot is in use.") }
  holder = saved.last_holder else fail calls.invalid("Nobody has given up that plot.")
  if holder.account_id is some(id) and (db.is_waiting(id) or db.has_plot(id)) {
    fail calls.invalid("{holder.name} has since joined the list again, or taken another plot.")
  }

  db.plots.put(seen.value.id, Plot { ..saved, holder, last_holder: none })
  history.record(edit db, edit tx, :plot_given_back, plot_name: saved.details.name)
}

export mutation delete(_: Staff, edit db: State, edit tx: Tx, seen: Seen<ListedPlot>) {
  saved = plot_as_seen(db, seen)
  if saved.holder is not none { fail calls.invalid("That plot is in use.") }
  db.plots.remove(seen.value.id)
  history.record(edit db, edit tx, :plot_deleted, plot_name: saved.details.name)
}

pub fn plot_to_change(db: State, id: Str) -> Plot {
  if db.is_on_offer(id) {
    fail calls.invalid("That plot is on offer. Withdraw the offer first.")
  }

  db.plots.get(id) else fail calls.not_found("That plot has been deleted.")
}

fn plot_as_seen(db: State, seen: Seen<ListedPlot>) -> Plot {
  saved = plot_to_change(db, seen.value.id)
  seen.check_unchanged(listed(db, seen.value.id, saved))
  saved
}

fn check_name_is_free(db: State, id: Str, name: Str) {
  if db.is_name_shared(id, name) {
    fail calls.invalid("Another plot has that name.", field: "name")
  }
}
