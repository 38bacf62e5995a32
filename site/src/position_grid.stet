// Someone's position for every kind of plot, with the kinds that they've ticked picked out.
import ../../share/kinds { Beds, Kind, PlotSize, Sun, Wishes }
import ../../share/wording { ordinal }
import ../../src/applicants { Prospect }
import ./plot_picture { PlotPicture }

pub view PositionGrid(prospects: [Prospect], wishes: read Wishes?) {
  <div class="grids">
    for beds in Beds.all {
      <table>
        <caption>{beds.label}</caption>
        <thead>
          <tr>
            <td></td>
            for sun in Sun.all { <th scope="col">{sun.label}</th> }
          </tr>
        </thead>
        <tbody>
          for size in PlotSize.all {
            <tr>
              <th scope="row">{size.label}</th>
              for sun in Sun.all {
                kind = Kind { size, sun, beds }
                prospect = prospects.first_where(it => it.kind == kind) else continue
                <Cell prospect={prospect} is_ticked={wishes is some(ticks) and kind.suits(ticks)}/>
              }
            </tr>
          }
        </tbody>
      </table>
    }
  </div>
}

view Cell(prospect: Prospect, is_ticked: Bool) {
  <td>
    if prospect.plot_count == 0 {
      <div class="cell absent"><small>"No plots"</small></div>
    } else {
      <div class="cell" class.ticked={is_ticked} class.unticked={not is_ticked}>
        <PlotPicture kind={prospect.kind}/>
        <p>
          <strong>{ordinal(prospect.position)}</strong>
          <span class="sr-only">
            if is_ticked { " for " } else { " if ticked, for " }
          </span>
          <small>{prospect.plot_count.with_noun("plot", "plots")}</small>
        </p>
      </div>
    }
  </td>
}
