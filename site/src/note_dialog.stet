// A dialog that asks for a few words before a step is taken.
import ../../share/parcel { Note }
import ./form_dialog { FormDialog, dialog_form }

pub data Remark { note: Note }

// `children` says what the step will do. Each of the `suggestions` fills the field with one tap,
// for someone who is standing at a gate.
pub view NoteDialog(
  title: Str,
  label: Str,
  accept: Str,
  suggestions: List<Text> = [],
  children: view(),
  on.send: Remark,
  on.close,
) {
  var note = ""

  // A suggestion takes the place of another, but goes after the person's own words.
  fn suggest(suggestion: Str) {
    has_own_words = not @note.is_blank() and not suggestions.has(@note)
    @note = if has_own_words { "{@note}\n{suggestion}" } else { Text(suggestion) }
  }

  <FormDialog title={title} on.close={on.close()}>
    <form
      id={dialog_form}
      on.submit={
        await on.send(form)
        await on.close()
      }
    >
      <h2>{title}</h2>
      children()
      <div><label>{label} <textarea name="note" value={edit @note}></textarea></label></div>
      if not suggestions.is_empty() {
        <div class="row suggestions">
          for suggestion in suggestions {
            <button type="button" class="small" on.click={suggest(suggestion)}>{suggestion}</button>
          }
        </div>
      }
      <footer>
        <button type="button" on.click={on.close()}>"Go back"</button>
        <button class="primary">{accept}</button>
      </footer>
    </form>
  </FormDialog>
}
