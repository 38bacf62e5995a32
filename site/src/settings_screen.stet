// The garden's name, its time zone and how long people usually get to reply.
import editing { Draft }
import text_search
import widgets/combobox { Combobox }
import widgets/toasts
import ../../src/garden
import ./layout { Field }
import ./shell { Shell }

view SettingsScreen() at "/settings" in Shell {
  live settings = await Server.garden.settings()
  live zones = await Server.garden.time_zones()
  var draft = Draft.of(@settings)
  live typed_zone = @draft.time_zone.text()

  <title>"Garden settings"</title>
  <h1>"Garden settings"</h1>
  <form
    class="card slim"
    edits={edit @draft}
    key="settings"
    on.submit={
      await Server.garden.change(form)
      toasts.show("The settings are saved.", kind: :success)
    }
  >
    <Field label="Garden's name" value={edit @draft.name} required/>
    <label>
      "Time zone"
      <Combobox
        aria-label="Time zone"
        form-part={edit @draft.time_zone}
        text={@typed_zone}
        options={@zones.filter(zone => text_search.contains(zone, @typed_zone.replace(" ", "_")))}
        on.input={editing.enter(edit @draft.time_zone, value)}
        on.pick={editing.enter(edit @draft.time_zone, value)}
      >
        view row(zone) { {zone} }
      </Combobox>
      <small>"Type a large city nearby. Offers run out at midnight there."</small>
    </label>
    <Field
      label="Days usually given to reply"
      type="number"
      value={edit @draft.reply_days}
      required
    />
    <footer><button class="primary">"Save"</button></footer>
  </form>
}
