// The dialogs in which the manager settles a book, or reverses one of its lines.
import ../../share/cash { Amount }
import ../../share/naira { naira }
import ../../share/parcel { Note }
import ../../src/books { BookLine, BookPage }
import ./cash_parts { signed }
import ./form_dialog { FormDialog, dialog_form }
import ./layout { Field }
import ./note_dialog { NoteDialog, Remark }

pub table Settlement | title: Str          | accept: Str {
  hand_in            | "Record a hand-in"  | "Save the hand-in"
  write_off          | "Write some off"    | "Save the write-off"
  pay_back           | "Record a pay-back" | "Save the pay-back"
}

pub fn Settlement.is_possible(self, balance: Int) -> Bool {
  if self is :pay_back { balance < 0 } else { balance > 0 }
}

// Only a write-off has a note.
pub data Sum { amount: Amount, note: Note = "" }

pub view SettleDialog(settlement: Settlement, book: BookPage, on.send: Sum, on.close) {
  <FormDialog title={settlement.title} on.close={on.close()}>
    <form
      id={dialog_form}
      on.submit={
        await on.send(form)
        await on.close()
      }
    >
      <h2>{settlement.title}</h2>
      <p class="owed">
        if book.balance < 0 {
          "The shop owes " <bdi>{book.name}</bdi> " {naira(-book.balance)}."
        } else {
          <bdi>{book.name}</bdi> " owes {naira(book.balance)}."
        }
      </p>
      <Field
        label="Amount, in naira"
        name="amount"
        inputmode="numeric"
        autocomplete="off"
        required
      />
      if settlement is :write_off {
        <div>
          <label>"Reason, which the rider will see" <textarea name="note"></textarea></label>
        </div>
      }
      <footer>
        <button type="button" on.click={on.close()}>"Go back"</button>
        <button class="primary">{settlement.accept}</button>
      </footer>
    </form>
  </FormDialog>
}

pub view ReverseDialog(line: BookLine, on.send: Remark, on.close) {
  <NoteDialog
    title="Reverse line {line.number}?"
    label="Reason, which the rider will see"
    accept="Reverse it"
    on.send={await on.send(value)}
    on.close={on.close()}
  >
    <p>"That line stays in the book, and a new one of {signed(-line.amount)} undoes it."</p>
  </NoteDialog>
}
