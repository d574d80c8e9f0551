// One cash book, for its rider or the manager. The page is in the address, so Back returns to the
// same lines.
import calls
import extra/data_table { Query }
import ../../src/books { BookLine, BookPage }
import ../../src/settling
import ./cash_parts { BalanceFigure, balance_text, signed }
import ./layout { Shell }
import ./order_parts { time_of }
import ./settle_dialogs { ReverseDialog, SettleDialog, Settlement, Sum }

view OwnBookScreen(edit page: Int = 1, edit page_size: Int = 25) at "/book" in Shell {
  live book = await Server.books.mine(Query { page: @page, page_size: @page_size })

  <title>"Your cash book"</title>
  <h1>"Your cash book"</h1>
  <dl class="stats"><BalanceFigure balance={@book.balance} is_own={true}/></dl>
  <BookLines book={@book} page={edit @page} page_size={edit @page_size} links_orders={false}/>
}

view BookScreen(id: Text, edit page: Int = 1, edit page_size: Int = 25) at "/cash/{id}" in Shell {
  live book = await Server.books.one(id, Query { page: @page, page_size: @page_size })
  live decision = calls.deciding_on(@book.version)
  var settling: Settlement? = none
  var reversing: BookLine? = none

  fn settle(settlement: Settlement, sum: Sum) {
    match settlement {
      :hand_in => await Server.settling.hand_in(@decision.seen, sum.amount)
      :write_off => await Server.settling.write_off(@decision.seen, sum.amount, sum.note)
      :pay_back => await Server.settling.pay_back(@decision.seen, sum.amount)
    }
  }

  <title>"{@book.name}'s cash book"</title>
  <header>
    <hgroup>
      <h1><bdi>{@book.name}</bdi>"'s cash book"</h1>
      if not @book.may_settle {
        <p>"This is your own book, so only another manager can settle it."</p>
      }
    </hgroup>
    <div class="row">
      for choice in Settlement.all if @book.may_settle and choice.is_possible(@book.balance) {
        <button class.primary={choice is not :write_off} on.click={@settling = choice}>
          {choice.title}
        </button>
      }
    </div>
  </header>
  <dl class="stats"><BalanceFigure balance={@book.balance} is_own={not @book.may_settle}/></dl>
  <BookLines
    book={@book}
    page={edit @page}
    page_size={edit @page_size}
    links_orders={true}
    on.reverse={@reversing = value}
  />
  if @settling is some(settlement) {
    <SettleDialog
      settlement={settlement}
      book={@book}
      on.send={await settle(settlement, value)}
      on.close={@settling = none}
    />
  }
  if @reversing is some(line) {
    <ReverseDialog
      line={line}
      on.send={await Server.settling.reverse_line(@decision.seen, line.number, value.note)}
      on.close={@reversing = none}
    />
  }
}

view BookLines(
  book: BookPage,
  edit page: Int,
  edit page_size: Int,
  links_orders: Bool,
  on.reverse: BookLine,
) {
  live query = Query { page: @page, page_size: @page_size }
  live columns = [
    data_table.column("kind", "What", sortable: false, cell_class: "wrap"),
    data_table.column("amount", "Amount", sortable: false, cell_class: "card-top"),
    data_table.column("balance", "Balance", sortable: false),
    data_table.column("at", "When", sortable: false),
    data_table.column("made_by", "By", sortable: false),
    data_table.actions_column("Actions", width: 100),
  ].filter(column => book.may_settle or not column.is_actions)
  live table = data_table.table(
    book.lines.rows,
    line => "{line.number}",
    @columns,
    @query,
    server_total: book.lines.total,
    is_loading: book.lines.query != @query,
    on.query: (@page, @page_size) = (value.page, value.page_size),
  )

  <data_table.Table table={@table} label="Lines" empty="This book has no lines yet." class="book">
    view cell(line, field) {
      match field {
        "kind" => <Wording line={line} links_orders={links_orders}/>
        "amount" => "{signed(line.amount)}"
        "balance" => "{balance_text(line.balance)}"
        "at" => "{time_of(line.at)}"
        "made_by" => <bdi>{line.made_by}</bdi>
        else => if line.kind.is_settlement() and not line.is_reversed {
          <button
            class="ghost small"
            aria-label="Reverse line {line.number}"
            on.click={on.reverse(line)}
          >
            "Reverse"
          </button>
        }
      }
    }
  </data_table.Table>
  <data_table.Footer table={@table}/>
}

view Wording(line: BookLine, links_orders: Bool) {
  <div class="grow">
    <span class="muted">"{line.number}. "</span>
    if links_orders and line.kind.order() is some(order) {
      <a href="/orders/{order}">{title_of(line)}</a>
    } else {
      "{title_of(line)}"
    }
    if line.is_reversed { " " <span class="badge">"Reversed"</span> }
    if line.kind is :write_off(reason) | :reversal(_, reason) { <small>{reason}</small> }
  </div>
}

fn title_of(line: BookLine) -> Text {
  match line.kind {
    :accepted(order) => "Order {order} accepted"
    :correction(order) if line.amount > 0 => "Order {order} corrected to accepted"
    :correction(order) => "Order {order} corrected from accepted"
    :hand_in => "Hand-in"
    :write_off(_) => "Write-off"
    :pay_back => "Pay-back"
    :reversal(number, _) => "Reversal of line {number}"
  }
}
