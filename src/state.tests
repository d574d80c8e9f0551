// These tests break each rule in state.stet on purpose. The mutations never do, so nothing else
// would notice if a rule were weakened or removed. order_rules.tests and cash_rules.tests do the
// same for their rules, with the helpers here, since no other file can build a State.

import ../share/cash { Kind }
import ../share/parcel { Quantity }
import ../share/product { Price }
import ./book
import ./order { Entry, Stage, Visit }

const rice = Product { name: "Rice", price: 4_000 }
pub const home = Address { street: "1 Bode Thomas Street", area: "Yaba", phone: "08031234567" }

// It sells only rice, at ₦4,000.
pub fn new_shop() -> State {
  var shop = State {}
  shop.products.insert("rice", rice)
  shop
}

// Ada's limit is ₦15,000. She has order 1001, which is for rice.
pub fn one_order(stage: Stage = :waiting, bags: Quantity = 1) -> State {
  var sample = new_shop()
  force(edit sample, 1001, Order { ..rice_for("ada", bags), stage })
  sample
}

pub fn rice_for(customer_id: Str, bags: Quantity = 1, price: Price = 4_000) -> Order {
  lines: List<Line> = [Line("rice", Product { ..rice, price }, bags)]
  log: List<Entry> = [Entry { user_id: customer_id, at: Moment.epoch(), step: :placed }]
  Order { customer_id, lines, total: price * bags, area: "Yaba", placed_at: Moment.epoch(), log }
}

// Saves an order, with an address if it's new, and keeps its customer's total right. It makes none
// of a mutation's checks.
pub fn force(edit db: State, number: Int, order: Order) {
  if not db.orders.has(number) { db.addresses.put(number, Private(order.customer_id, home)) }
  change = order.unpaid() - (db.orders.get(number)?.unpaid() else 0)
  db.unpaid.put(order.customer_id, standing.unpaid_of(db, order.customer_id) + change)
  db.orders.put(number, order)
}

// Adds a line to a book in the same way.
pub fn force_line(edit db: State, user_id: Str, rider_id: Str, kind: Kind, amount: Int) {
  book.add_line(edit db, saved_state.fake_tx(user_id, Moment.epoch(), 0), rider_id, kind, amount)
}

// Returns the name of the rule that someone breaks by this edit, if any.
pub fn broken_by(
  user_id: Str,
  role: Role,
  before: State = one_order(),
  make_edit: fn(edit State),
) -> Text? {
  var tx = saved_state.fake_tx(user_id, Moment.epoch(), role.rank())
  broken_in(edit tx, before, make_edit)
}

// The same, for a test that has put accounts in its Tx.
pub fn broken_in(edit tx: saved_state.Tx, before: State, make_edit: fn(edit State)) -> Text? {
  var after = copy before
  make_edit(edit after)
  saved_state.run_rules(before, after, edit tx)
  tx.broken_rule.map(rule => "{rule.text()}")
}

test "only the manager can set someone else's name" {
  rule = "only the manager can set someone else's name"
  expect broken_by("ada", :customer, db => db.names.put("ada", "Ada")) is none
  expect broken_by("bo", each(:customer, :rider), db => db.names.put("ada", "Ada")) == rule
  expect broken_by("mo", :manager, db => db.names.put("ada", "Ada")) is none
}

test "a manager invites only in their own name" {
  rule = "a manager invites only in their own name"
  expect broken_by("mo", :manager, db => db.inviters.put("ada", "mo")) is none
  expect broken_by("mo", :manager, db => db.inviters.put("ada", "uche")) == rule
  expect broken_by("bo", each(:customer, :rider), db => db.inviters.put("ada", "bo")) == rule
}

test "only the manager changes the products" {
  rule = "only the manager changes the products"
  cheap = Product { ..rice, price: 1 }
  expect broken_by("mo", :manager, db => db.products.put("rice", cheap)) is none
  expect broken_by("bo", each(:customer, :rider), db => db.products.put("rice", cheap)) == rule
  expect broken_by("bo", :customer, db => db.products.remove("rice")) == rule
}

test "only the manager changes the ladder" {
  generous = Ladder { limits: [900_000, 1_000_000] }
  expect broken_by("mo", :manager, db => db.ladder = generous) is none
  expect broken_by("bo", each(:customer, :rider), db => db.ladder = generous)
    == "only the manager changes the ladder"
}

test "orders are numbered in one sequence" {
  expect broken_by("bo", :customer, db => force(edit db, each(1000, 1003), rice_for("bo")))
    == "orders are numbered in one sequence"
}

test "what's on order is the sum of the open orders" {
  rule = "what's on order is the sum of the open orders"
  expect broken_by("ada", :customer, db => db.unpaid.put("ada", 0)) == rule
  expect broken_by("ada", :customer, db => db.orders.put(1002, rice_for("ada"))) == rule
}

test "a release won't start on a history that has a gap or a repeat" {
  (positions, is_fine) =
    each(([1, 0], true), ([0, 0], false), ([0, 2], false), ([1, 2], false), ([-1, 0], false))
  var db = one_order()
  for i, position in positions {
    visit = Visit { rider_id: "rex", at: Moment.epoch(), position, outcome: :accepted }
    force(edit db, 1002 + i, Order { ..rice_for("bo"), stage: :visited(visit) })
  }

  expect standing.has_numbered_histories(db) == is_fine
}

test "every order has an address" {
  broken = broken_by("ada", :customer, db => {
    force(edit db, 1002, rice_for("ada"))
    db.addresses.remove(1002)
  })

  expect broken == "every order has an address"
}
