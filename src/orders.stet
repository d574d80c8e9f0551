// Orders, as their customer and the manager see them.
import server/backend { User }
import ../share/parcel { Action, Address, Dispute, Line, Status, Step, Version }
import ./access
import ./account
import ./order { Order }
import ./state { State }

pub data OrderSummary {
  key number: Int,
  status: Status,
  dispute: Dispute,
  lines: List<Line>,
  total: Int,
  placed_at: Moment,
}

pub fn OrderSummary.new(number: Int, order: Order) -> OrderSummary {
  OrderSummary {
    number,
    status: order.status(),
    dispute: order.dispute(),
    lines: order.lines,
    total: order.total,
    placed_at: order.placed_at,
  }
}

pub data LogEntry { name: Text, at: Moment, step: Step, note: Text }

pub data OrderDetails {
  summary: OrderSummary,
  version: Version,
  customer_id: Text,
  customer_name: Text,
  is_own: Bool,
  address: Address?,
  log: List<LogEntry>,
  actions: List<Action>,
}

// The newest come first.
export query mine(user: User, db: State) -> List<OrderSummary> {
  access.orders_of(db, user, user.id)
    .reversed()
    .map(((number, order)) => OrderSummary(number, order))
}

export query details(user: User, db: State, number: Int) -> OrderDetails {
  order = access.order_to_read(db, user, number)
  OrderDetails {
    summary: OrderSummary(number, order),
    version: order.version(number),
    customer_id: order.customer_id,
    customer_name: account.name_of(db, order.customer_id),
    is_own: order.customer_id == user.id,
    address: access.address(db, user, number),
    log: order.log.map(entry => LogEntry {
      name: account.name_of(db, entry.user_id),
      at: entry.at,
      step: entry.step,
      note: entry.note,
    }),
    actions: access.actions(user, order),
  }
}
