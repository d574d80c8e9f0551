// The manager's tables of orders and of customers. The search, the filter, the order and the page
// are in the address, so Back returns to the same rows.
import extra/data_table { DataTable, FilterOption, Query }
import ../../share/naira { naira }
import ../../share/parcel { Status }
import ../../src/registers { CustomerRow, OrderRow }
import ./layout { Shell }
import ./order_parts { StatusBadge, day_of }

view ParcelsScreen(
  edit search: Text = "",
  edit filter: Text = "",
  edit sort: Text = "",
  edit page: Int = 1,
  edit page_size: Int = 25,
) at "/parcels" in Shell {
  live found = await Server.registers.orders(Query {
    search: @search,
    filter: @filter,
    sort: @sort,
    page: @page,
    page_size: @page_size,
  })

  live query = Query {
    search: @search,
    filter: @filter,
    sort: @sort,
    page: @page,
    page_size: @page_size,
  }

  live statuses = Status.all.map(status => FilterOption { value: status.name, label: status.label })
  live columns = [
    data_table.column("number", "Order"),
    data_table.column(
      "status",
      "Status",
      sortable: false,
      options: @statuses,
      cell_class: "card-top",
    ),
    data_table.column("customer", "Customer"),
    data_table.column("area", "Area"),
    data_table.column("rider", "Rider", sortable: false),
    data_table.column("placed_at", "Placed", sortable: false),
    data_table.column("total", "Total"),
  ]
  live table = data_table.table(
    @found.rows,
    row => "{row.number}",
    @columns,
    @query,
    default_sort: "-number",
    server_total: @found.total,
    is_loading: @found.query != @query,
    on.query: (@search, @filter, @sort, @page, @page_size) = value.parts(),
  )

  <title>"Parcels"</title>
  <hgroup><h1>"Parcels"</h1><p>"Open one to read its log, or to correct its outcome."</p></hgroup>
  <DataTable table={@table} label="Parcels" empty="Nobody has ordered yet.">
    view cell(row, field) {
      match field {
        "number" => <a class="row-link" href="/orders/{row.number}">"{row.number}"</a>
        "status" => <StatusBadge status={row.status} dispute={row.dispute}/>
        "placed_at" => "{day_of(row.placed_at)}"
        "total" => "{naira(row.total)}"
        else => "{@table.cell_text(row, field)}"
      }
    }
  </DataTable>
}

view CustomersScreen(
  edit search: Text = "",
  edit filter: Text = "",
  edit sort: Text = "",
  edit page: Int = 1,
  edit page_size: Int = 25,
) at "/customers" in Shell {
  live found = await Server.registers.customers(Query {
    search: @search,
    filter: @filter,
    sort: @sort,
    page: @page,
    page_size: @page_size,
  })

  live query = Query {
    search: @search,
    filter: @filter,
    sort: @sort,
    page: @page,
    page_size: @page_size,
  }

  live columns = [
    data_table.column("name", "Customer"),
    data_table.column("rung", "Rung"),
    data_table.column("limit", "Limit"),
    data_table.column("unpaid", "On order"),
    data_table.column("accepted", "Accepted"),
    data_table.column("refused", "Refused"),
  ]
  live table = data_table.table(
    @found.rows,
    row => copy row.id,
    @columns,
    @query,
    default_sort: "name",
    server_total: @found.total,
    is_loading: @found.query != @query,
    on.query: (@search, @filter, @sort, @page, @page_size) = value.parts(),
  )

  <title>"Customers"</title>
  <hgroup><h1>"Customers"</h1><p>"Everyone who has placed an order."</p></hgroup>
  <DataTable table={@table} label="Customers" empty="Nobody has ordered yet.">
    view cell(row, field) {
      match field {
        "name" => <a class="row-link" href="/customers/{row.id}">{row.name}</a>
        "limit" => "{naira(row.limit)}"
        "unpaid" => <span class.danger={row.unpaid > row.limit}>{naira(row.unpaid)}</span>
        else => "{@table.cell_text(row, field)}"
      }
    }
  </DataTable>
}
