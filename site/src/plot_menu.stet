// What a secretary can do to one plot.
import calls
import icons { Icon }
import widgets/dialog
import widgets/menus { Menu, MenuItem }
import ../../src/plots { ListedPlot }

pub view PlotMenu(plot: ListedPlot, on.edit) {
  live name = plot.details.name
  live decision = calls.deciding_on(plot)

  action vacate(holder: Text) {
    skip if running

    if await dialog.confirm("Has {holder} given up {@name}?", accept: "Yes, it's vacant") {
      await Server.plots.vacate(@decision.seen)
    }
  }

  action give_back(holder: Text) {
    skip if running

    if await dialog.confirm("Is {holder} keeping {@name} after all?", accept: "Give it back") {
      await Server.plots.give_back(@decision.seen)
    }
  }

  action delete() {
    skip if running

    if await dialog.confirm("Delete {@name}?", accept: "Delete it", is_destructive: true) {
      await Server.plots.delete(@decision.seen)
    }
  }

  <Menu aria-label="Actions for {@name}" class="ghost icon">
    view label() { <Icon name={icons.ellipsis}/> }
    <MenuItem on.click={on.edit()}>"Edit"</MenuItem>
    if plot.holder is some(holder) {
      <MenuItem on.click={vacate(holder)}>"Mark as given up"</MenuItem>
    } else {
      if plot.last_holder is some(holder) {
        <MenuItem on.click={give_back(holder)}>"Give back to {holder}"</MenuItem>
      }
      <MenuItem on.click={delete()}>"Delete"</MenuItem>
    }
  </Menu>
}
