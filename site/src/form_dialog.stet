// The frame that every form in a dialog has.
import widgets/dialog
import ./layout { Field }

// `submit` is the main button's text. Any other attribute, such as `on.submit`, goes to the form.
// It's an AlertDialog, since a click outside a plain Dialog would lose what was typed.
pub view FormDialog(
  label: Str,
  submit: Str,
  is_destructive: Bool = false,
  is_roomy: Bool = false,
  on.close,
  children: view(),
  ...form,
) {
  <dialog.AlertDialog role="dialog" aria-label={label} class.roomy={is_roomy} on.close={on.close()}>
    <form ...>
      children()
      <footer>
        <button type="button" on.click={on.close()}>"Cancel"</button>
        <button class={if is_destructive { "danger" } else { "primary" }}>
          {submit}
        </button>
      </footer>
    </form>
  </dialog.AlertDialog>
}

pub view ReasonField() {
  <Field label="Reason, which they'll see" name="reason" required/>
}
