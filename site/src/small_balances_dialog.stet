// Where the manager writes off small balances, and what they're told afterward.
import calls { Seen }
import widgets/toasts
import ../../share/cash { Amount, SmallBalancesReason }
import ../../share/naira { naira }
import ../../src/small_balances { Preview, ShownBook }
import ./form_dialog { FormDialog, dialog_form }
import ./layout { Field }

// The preview is kept as it first came, so what's confirmed is what was read.
data Plan { up_to: Amount, reason: SmallBalancesReason, preview: Preview }

// The manager may be on any screen by the time that the answer comes, so they're told in a toast.
fn carry_out(plan: Plan) {
  books = plan.preview.books
  shown =
    Map.of(books, it => (copy it.rider_id, ShownBook { lines: it.lines, balance: it.balance }))

  // allow(unchecked-edit): No refresh changes a Plan, and a book that has changed is only skipped.
  report = await Server.small_balances.write_off(plan.up_to, Seen.of(shown), plan.reason)
  skipped_ids = Set.of(report.skipped)
  var text =
    "Wrote off {report.books.with_noun("book", "books")}, for {naira(report.total)} in all."
  for book in books {
    if skipped_ids.has(book.rider_id) {
      text.add("\n{isolated(book.name)}'s book was skipped, because it had changed.")
    }
  }

  toasts.show(text, kind: if skipped_ids.is_empty() { :success } else { :warning }, duration: 0s)
}

// A toast can't hold a <bdi>. These marks stop a name from reversing what follows it.
fn isolated(name: Str) -> Text {
  if name.is_ascii() { Text(name) } else { "\u{2068}{name}\u{2069}" }
}

pub view SmallBalancesDialog(on.close) {
  var plan: Plan? = none

  fn ask(up_to: Amount, reason: SmallBalancesReason) {
    @plan = Plan { up_to, reason, preview: await Server.small_balances.preview(up_to) }
  }

  <FormDialog title="Write off small balances" on.close={on.close()}>
    // This is only hidden, so that going back finds it as it was left.
    <form id={dialog_form} hidden={@plan is not none} on.submit={await ask(form)}>
      <h2>"Write off small balances"</h2>
      <p>"This covers each book that owes up to the amount. You'll see them before it's saved."</p>
      <Field
        label="Up to, in naira"
        name="up_to"
        inputmode="numeric"
        autocomplete="off"
        autofocus={@plan is none}
        required
      />
      <div>
        <label>"Reason, which the riders will see" <textarea name="reason"></textarea></label>
      </div>
      <footer>
        <button type="button" on.click={on.close()}>"Cancel"</button>
        <button class="primary">"Show the books"</button>
      </footer>
    </form>
    if @plan is some(plan) {
      <PlanForm
        plan={plan}
        on.back={@plan = none}
        on.confirm={
          await carry_out(plan)
          await on.close()
        }
      />
    }
  </FormDialog>
}

view PlanForm(plan: Plan, on.back, on.confirm) {
  live books = plan.preview.books

  <form on.submit={await on.confirm()}>
    <h2 tabindex="-1" autofocus>
      if @books.is_empty() {
        "No book is covered"
      } else {
        "Write off {@books.size.with_noun("book", "books")}?"
      }
    </h2>
    if plan.preview.leaves_out_own {
      <p class="alert">"Your own book is left out, since only another manager can settle it."</p>
    }
    if @books.is_empty() {
      <p>"There's no balance of up to {naira(plan.up_to)} for you to write off."</p>
    } else {
      <ul class="list" aria-label="Books to write off">
        for book in @books {
          <li>
            <bdi class="grow">{book.name}</bdi><span class="number">"{naira(book.balance)}"</span>
          </li>
        }
      </ul>
      <p class="total"><span>"Total"</span><strong>"{naira(plan.preview.total)}"</strong></p>
    }
    <footer>
      <button type="button" on.click={on.back()}>"Go back"</button>
      if not @books.is_empty() {
        <button class="primary">"Write off {naira(plan.preview.total)}"</button>
      }
    </footer>
  </form>
}
