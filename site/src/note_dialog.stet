// A dialog that asks for a few words before a step is taken.
import widgets/dialog
import ../../share/parcel { Note }

pub data Remark { note: Note }

// `children` says what the step will do. Each of the `suggestions` fills the field with one tap,
// for someone who is standing at a gate.
pub view NoteDialog(
  title: Str,
  label: Str,
  accept: Str,
  suggestions: List<Text> = [],
  children: view(),
  on.send: Remark,
  on.close,
) {
  var note = ""

  <dialog.Dialog aria-label={title} on.close={on.close()}>
    <form
      on.submit={
        await on.send(form)
        await on.close()
      }
    >
      <h2>{title}</h2>
      children()
      <div><label>{label} <textarea name="note" value={edit @note}></textarea></label></div>
      if not suggestions.is_empty() {
        <div class="row suggestions">
          for suggestion in suggestions {
            <button type="button" class="small" on.click={@note = copy suggestion}>
              {suggestion}
            </button>
          }
        </div>
      }
      <footer>
        <button type="button" on.click={on.close()}>"Go back"</button>
        <button class="primary">{accept}</button>
      </footer>
    </form>
  </dialog.Dialog>
}
