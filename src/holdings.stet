// The plot that a member gardens.
import calls
import server/backend { Tx, User }
import ./access
import ./history
import ./plots { PlotDetails }
import ./state { State }

pub data Holding { id: Text, plot: PlotDetails }

export query mine(user: User, db: State) -> Holding? {
  (id, plot) = try access.own_plot(db, user)
  Holding { id, plot: plot.details }
}

export mutation give_up(user: User, edit db: State, edit tx: Tx, id: Text) {
  (own_id, plot) = access.own_plot(db, user) else fail calls.not_found("You don't have a plot.")
  if own_id != id { fail calls.not_found("That isn't your plot.") }
  db.plots.put(id, plot.vacated())
  history.record(edit db, edit tx, :plot_vacated, plot_name: plot.details.name)
}
