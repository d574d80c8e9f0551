// The manager's list of cash books, and the ceiling.
import editing { Draft }
import extra/data_table { DataTable }
import extra/text_order
import widgets/toasts
import ../../share/cash { Amount }
import ../../src/books { BookRow }
import ../../src/ceiling
import ./cash_parts { balance_text }
import ./layout { Shell }
import ./small_balances_dialog { SmallBalancesDialog }

view CashScreen() at "/cash" in Shell {
  live riders = await Server.books.list()
  live saved_ceiling = await Server.ceiling.current()
  live columns = [
    data_table.column("name", "Rider"),
    data_table.column("balance", "Owes", cell_class: "card-top"),
  ]

  // A table that sorts by two columns numbers their headings, so it's given the rows by name.
  live by_name = @riders.sorted_by(row => text_order.sort_key(row.name))
  live table = data_table.table(@by_name, row => copy row.id, @columns, default_sort: "-balance")
  var is_writing_off = false

  <title>"Cash"</title>
  <header>
    <hgroup>
      <h1>"Cash"</h1>
      <p>"What each rider owes. Open a book to read it, or to settle it."</p>
    </hgroup>
    <button on.click={@is_writing_off = true}>"Write off small balances"</button>
  </header>
  <DataTable table={@table} label="Cash books" empty="There are no riders yet.">
    view cell(row, field) {
      match field {
        "name" => {
          <a class="row-link" href="/cash/{row.id}">{row.name}</a>
          if row.role is not :rider { " " <span class="badge">"Now a {row.role.name}"</span> }
          if row.is_disabled { " " <span class="badge danger">"Disabled"</span> }
        }
        else => "{balance_text(row.balance)}"
      }
    }
  </DataTable>
  <CeilingForm saved={@saved_ceiling}/>
  if @is_writing_off { <SmallBalancesDialog on.close={@is_writing_off = false}/> }
}

view CeilingForm(saved: Amount?) {
  var draft = Draft.of(saved)

  <form
    class="card"
    edits={edit @draft}
    key="ceiling"
    on.submit={
      await Server.ceiling.update(form)
      toasts.show("The ceiling is saved.", kind: :success)
    }
  >
    <h2>"The cash ceiling"</h2>
    <p class="muted">
      "A pick-up is refused if what the rider owes, what they're carrying and that parcel come to more. Someone who owes nothing and carries nothing may still take any one parcel."
    </p>
    <div>
      <label>
        "Ceiling, in naira"
        <input inputmode="numeric" placeholder="None" value={edit @draft}/>
      </label>
    </div>
    <p class="muted">"Leave it blank for no ceiling."</p>
    <footer><button class="primary">"Save the ceiling"</button></footer>
  </form>
}
