// Orders, as their customer and the manager see them.
import server/backend { Request, User }
import server/members { Members }
import ../share/ladder { Outcome }
import ../share/parcel { Action, Address, Dispute, Hold, Line, Status, Step, Version }
import ./access
import ./account
import ./holds { Holds }
import ./order { Order }
import ./state { State, read_with_accounts }

pub data OrderSummary {
  key number: Int,
  status: Status,
  dispute: Dispute,
  lines: List<Line>,
  total: Int,
  placed_at: Moment,
}

fn OrderSummary.new(number: Int, order: Order, status: Status) -> OrderSummary {
  OrderSummary {
    number,
    status,
    dispute: order.dispute(),
    lines: order.lines,
    total: order.total,
    placed_at: order.placed_at,
  }
}

pub fn summaries_of(db: State, accounts: Members, orders: [(Int, Order)]) -> List<OrderSummary> {
  held = Holds(db, accounts, orders)
  orders.map(((number, order)) => OrderSummary(number, order, held.status_of(order)))
}

pub data LogEntry { name: Text, at: Moment, step: Step, note: Text }

pub data OrderDetails {
  summary: OrderSummary,
  hold: Hold?,
  version: Version,
  customer_id: Text,
  customer_name: Text,
  is_own: Bool,
  has_left_the_shop: Bool,
  rider_name: Text?,  // who has the parcel or recorded it, which is only given to the manager
  address: Address?,
  log: List<LogEntry>,
  actions: List<Action>,
  corrections: List<Outcome>,
  needs_another_manager_to_accept: Bool,
}

// The newest come first.
export query mine(user: User, request: Request) -> List<OrderSummary> {
  read_with_accounts(request, (db, accounts) => {
    summaries_of(db, accounts, access.orders_of(db, user, user.id)).reversed()
  })
}

export query details(user: User, request: Request, number: Int) -> OrderDetails {
  read_with_accounts(request, (db, accounts) => details_of(user, db, accounts, number))
}

pub fn details_of(user: User, db: State, accounts: Members, number: Int) -> OrderDetails {
  order = access.order_to_read(db, user, number)
  hold = holds.hold_on(db, accounts, order)
  is_own = order.customer_id == user.id
  OrderDetails {
    summary: OrderSummary(number, order, holds.status_shown(order, hold is not none)),
    hold,
    version: order.version(number),
    customer_id: order.customer_id,
    customer_name: account.name_of(db, order.customer_id),
    is_own,
    has_left_the_shop: order.has_left_the_shop(),
    rider_name: if is_own { none } else { order.rider_id().map(id => account.name_of(db, id)) },
    address: access.address(db, user, number),
    log: order.log.map(entry => LogEntry {
      name: account.name_of(db, entry.user_id),
      at: entry.at,
      step: entry.step,
      note: entry.note,
    }),
    actions: access.actions(user, order),
    corrections: access.corrections(user, order),
    needs_another_manager_to_accept: access.needs_another_manager_to_accept(user, order),
  }
}
