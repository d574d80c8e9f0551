// Placing an order.
import calls { Seen }
import server/backend { Tx, User }
import server/private_rows { Private }
import ../share/naira { naira }
import ../share/parcel { Address, Line, max_lines, total_of }
import ./access
import ./order { Entry, Order, first_order_number, max_orders_a_day }
import ./roles { Role }
import ./standing
import ./state { State }

// Where the user's latest order went, to save them typing it again.
export query last_address(user: User, db: State) -> Address? {
  (number, _) = try access.orders_of(db, user, user.id).last()
  access.address(db, user, number)
}

// `basket` has the prices that the customer agreed to, and is refused unless they're still the
// shop's. Mutations run one at a time, so an order that's placed at the same moment as another is
// tested against what that one left. This returns the order's number.
// allow(mass-assignment): The customer gives the whole address, and the lines are only compared.
export mutation place(
  user: User,
  edit db: State,
  edit tx: Tx,
  basket: Seen<List<Line>>,
  address: Address,
) -> Int {
  // The rules would all hold if every order were refused, so this says exactly when one is taken.
  claim succeeds
    == (user.role < Role.rider.rank() and can_order(old db, user.id, basket.value, tx.now))

  // It's saved as it was asked for, under a new number.
  claim if succeeds {
    (old db).orders.row(result) is none
      and db.orders.differs_only_at((old db).orders, result)
      and db.addresses.row(result) == Private(user.id, address)
      and db.orders.row(result) is some(saved)
      and (saved.customer_id, saved.lines, saved.area) == (user.id, basket.value, address.area)
  }

  access.check_role(user, :customer)
  if db.orders_that_day(user.id, tx.now) >= max_orders_a_day {
    fail calls.invalid(
      "You've placed {max_orders_a_day} orders today, which is the most. Please come back tomorrow."
    )
  }

  lines = basket.value
  check_lines(db, lines)
  total = total_of(lines)
  check_limit(db, user.id, total)

  number = first_order_number + db.orders.size()
  log: List<Entry> = [Entry { user_id: user.id, at: tx.now, step: :placed }]
  order = Order { customer_id: user.id, lines, total, area: address.area, placed_at: tx.now, log }
  db.orders.insert(number, order)
  db.addresses.insert(number, Private(user.id, address))
  db.unpaid.put(user.id, standing.unpaid_of(db, user.id) + total)
  number
}

spec fn can_order(db: State, customer_id: Text, lines: [Line], now: Moment) -> Bool {
  (db.unpaid.row(customer_id) else 0) + lines.sum(line => line.price * line.quantity)
      <= standing.limit_of(db, customer_id)
    and db.orders_that_day(customer_id, now) < 100
    and 1 <= lines.size <= 50
    and lines.all_distinct(line => line.product_id)
    and every line in lines { db.sells(line) }
}

fn check_lines(db: State, lines: [Line]) {
  if lines.is_empty() { fail calls.invalid("Your basket is empty.") }
  if lines.size > max_lines {
    fail calls.invalid("One order can have up to {max_lines} different products.")
  }

  if Set.of(lines.map(line => copy line.product_id)).size < lines.size {
    fail calls.invalid("Your basket lists a product twice.")
  }

  if lines.first_where(line => not db.sells(line)) is some(stale) {
    fail calls.invalid("{stale.name} has just changed or gone off sale. Please check your basket.")
  }
}

fn check_limit(db: State, customer_id: Str, total: Int) {
  claim succeeds
    == ((db.unpaid.row(customer_id) else 0) + total <= standing.limit_of(db, customer_id))

  (unpaid, limit) = (standing.unpaid_of(db, customer_id), standing.limit_of(db, customer_id))
  if unpaid + total <= limit { return }

  excess = "This order is {naira(unpaid + total - limit)} over your limit of {naira(limit)}"
  fail calls.invalid(
    if unpaid > 0 {
      "{excess}, since you already have {naira(unpaid)} on order."
    } else {
      "{excess}."
    }
  )
}
