// A dialog that holds a form.
import form_state
import widgets/dialog

// The form has to have this id. Only one dialog is open at a time.
pub const dialog_form = "dialog-form"

// Escape, a tap outside and Android's Back are easy to hit by accident, so they ask before they
// drop what's been typed. The form's own Cancel doesn't.
pub view FormDialog(title: Str, children: view(), on.close) {
  fn dismiss() {
    may_close = not form_state.is_dirty(dialog_form)
      or await dialog.confirm(
        "Discard what you've typed?",
        accept: "Discard",
        decline: "Keep writing",
        is_destructive: true,
      )
    if may_close { await on.close() }
  }

  <dialog.Dialog aria-label={title} on.close={await dismiss()}>children()</dialog.Dialog>
}
