// One cash book, for its rider or the manager. The page is in the address, so Back returns to the
// same lines.
import extra/data_table { Query }
import ../../share/naira { naira }
import ../../src/books { BookLine, BookPage }
import ./cash_parts { BalanceFigure, balance_text }
import ./layout { Shell }
import ./order_parts { time_of }

view OwnBookScreen(edit page: Int = 1, edit page_size: Int = 25) at "/book" in Shell {
  live book = await Server.books.mine(Query { page: @page, page_size: @page_size })

  <title>"Your cash book"</title>
  <h1>"Your cash book"</h1>
  <dl class="stats"><BalanceFigure balance={@book.balance} is_own={true}/></dl>
  <BookLines book={@book} page={edit @page} page_size={edit @page_size} links_orders={false}/>
}

view BookScreen(id: Text, edit page: Int = 1, edit page_size: Int = 25) at "/cash/{id}" in Shell {
  live book = await Server.books.one(id, Query { page: @page, page_size: @page_size })

  <title>"{@book.name}'s cash book"</title>
  <h1><bdi>{@book.name}</bdi>"'s cash book"</h1>
  <dl class="stats"><BalanceFigure balance={@book.balance} is_own={false}/></dl>
  <BookLines book={@book} page={edit @page} page_size={edit @page_size} links_orders={true}/>
}

view BookLines(book: BookPage, edit page: Int, edit page_size: Int, links_orders: Bool) {
  live query = Query { page: @page, page_size: @page_size }
  live columns = [
    data_table.column("kind", "What", sortable: false, cell_class: "wrap"),
    data_table.column("amount", "Amount", sortable: false, cell_class: "card-top"),
    data_table.column("balance", "Balance", sortable: false),
    data_table.column("at", "When", sortable: false),
    data_table.column("made_by", "By", sortable: false),
  ]
  live table = data_table.table(
    book.lines.rows,
    line => "{line.number}",
    @columns,
    @query,
    server_total: book.lines.total,
    is_loading: book.lines.query != @query,
    on.query: (@page, @page_size) = (value.page, value.page_size),
  )

  <data_table.Table table={@table} label="Lines" empty="This book has no lines yet." class="book">
    view cell(line, field) {
      match field {
        "kind" => <Wording line={line} links_orders={links_orders}/>
        "amount" => "{if line.amount < 0 { "−" } else { "+" }}{naira(line.amount.abs())}"
        "balance" => "{balance_text(line.balance)}"
        "at" => "{time_of(line.at)}"
        else => <bdi>{line.made_by}</bdi>
      }
    }
  </data_table.Table>
  <data_table.Footer table={@table}/>
}

view Wording(line: BookLine, links_orders: Bool) {
  <div class="grow">
    <span class="muted">"{line.number}. "</span>
    if links_orders and line.kind.order() is some(order) {
      <a href="/orders/{order}">{title_of(line)}</a>
    } else {
      "{title_of(line)}"
    }
    if line.kind is :write_off(reason) | :reversal(_, reason) { <small>{reason}</small> }
  </div>
}

fn title_of(line: BookLine) -> Text {
  match line.kind {
    :accepted(order) => "Order {order} accepted"
    :correction(order) if line.amount > 0 => "Order {order} corrected to accepted"
    :correction(order) => "Order {order} corrected from accepted"
    :hand_in => "Hand-in"
    :write_off(_) => "Write-off"
    :pay_back => "Pay-back"
    :reversal(number, _) => "Reversal of line {number}"
  }
}
