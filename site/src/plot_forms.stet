// The dialogs in which a secretary describes a plot.
import editing { Draft }
import ../../share/kinds { Beds, Kind, PlotSize, Sun }
import ../../src/plots { ListedPlot, PlotDetails }
import ./form_dialog { FormDialog }
import ./layout { Field }
import ./plot_picture { PlotPicture }

const usual_kind = Kind { size: :medium, sun: :full, beds: :ground }

pub view NewPlotDialog(on.close) {
  var draft = Draft<PlotDetails>.blank().preset((edit new) => new.kind.set(usual_kind))

  <FormDialog
    label="New plot"
    submit="Add plot"
    edits={edit @draft}
    key="new"
    on.submit={
      _ = await Server.plots.add(form)
      on.close()
    }
    on.close={on.close()}
  >
    <h2>"New plot"</h2>
    <PlotFields plot={edit @draft}/>
    <Field label="Who gardens it now?" name="holder" placeholder="Leave blank if it's vacant"/>
  </FormDialog>
}

pub view EditPlotDialog(plot: ListedPlot, on.close) {
  var draft = Draft.of(plot.details)

  <FormDialog
    label="Edit plot"
    submit="Save"
    edits={edit @draft}
    key={plot.id}
    on.submit={
      await Server.plots.change(plot.id, form)
      on.close()
    }
    on.close={on.close()}
  >
    <h2>"Edit plot"</h2>
    <PlotFields plot={edit @draft}/>
  </FormDialog>
}

view PlotFields(edit plot: Draft<PlotDetails>) {
  <div class="beside">
    <Field label="Plot name" value={edit @plot.name} placeholder="Plot 12" required autofocus/>
    if @plot.kind.value() is some(kind) { <PlotPicture kind={kind}/> }
  </div>
  <div class="columns short-fields">
    <label>
      "Size"
      <select value={edit @plot.kind.size}>
        for size in PlotSize.all { <option value={size.name}>{size.label}</option> }
      </select>
    </label>
    <label>
      "Sun"
      <select value={edit @plot.kind.sun}>
        for sun in Sun.all { <option value={sun.name}>{sun.label}</option> }
      </select>
    </label>
    <label>
      "Beds"
      <select value={edit @plot.kind.beds}>
        for beds in Beds.all { <option value={beds.name}>{beds.label}</option> }
      </select>
    </label>
  </div>
  <Field label="Note for whoever is offered it" value={edit @plot.note}/>
}
