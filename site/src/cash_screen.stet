// The manager's list of cash books.
import extra/data_table { DataTable }
import ../../src/books { BookRow }
import ./cash_parts { balance_text }
import ./layout { Shell }

view CashScreen() at "/cash" in Shell {
  live riders = await Server.books.list()
  live columns = [
    data_table.column("name", "Rider"),
    data_table.column("balance", "Owes", cell_class: "card-top"),
  ]
  live table =
    data_table.table(@riders, row => copy row.id, @columns, default_sort: "-balance,name")

  <title>"Cash"</title>
  <hgroup>
    <h1>"Cash"</h1>
    <p>"What each rider owes. Open a book to read it, or to settle it."</p>
  </hgroup>
  <DataTable table={@table} label="Cash books" empty="There are no riders yet.">
    view cell(row, field) {
      match field {
        "name" => {
          <a class="row-link" href="/cash/{row.id}">{row.name}</a>
          if row.role is not :rider { " " <span class="badge">"Now a {row.role.name}"</span> }
          if row.is_disabled { " " <span class="badge danger">"Disabled"</span> }
        }
        else => "{balance_text(row.balance)}"
      }
    }
  </DataTable>
}
