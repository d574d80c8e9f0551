// These tests break each rule in `State.rules` on purpose. The mutations never do, so nothing else
// would notice if a rule were weakened or removed. order_rules.tests and cash_rules.tests have
// more, and share the helpers here, since only this file can build a State.

import ../share/cash { Kind }
import ../share/parcel { Quantity }
import ../share/product { Price }
import ./book
import ./order { Entry, Stage, Visit }

const rice = Product { name: "Rice", price: 4_000 }
const home = Address { street: "1 Bode Thomas Street", area: "Yaba", phone: "08031234567" }
const elsewhere = Address { ..home, street: "9 Awolowo Road" }

pub fn new_shop() -> State { State {} }

// Ada's limit is ₦15,000. She has order 1001, which is for rice.
pub fn one_order(stage: Stage = :waiting, bags: Quantity = 1) -> State {
  var sample = State {}
  sample.products.insert("rice", rice)
  force(edit sample, 1001, Order { ..rice_for("ada", bags), stage })
  sample
}

pub fn rice_for(customer_id: Str, bags: Quantity = 1, price: Price = 4_000) -> Order {
  lines: List<Line> = [Line("rice", Product { ..rice, price }, bags)]
  log: List<Entry> = [Entry { user_id: customer_id, at: Moment.epoch(), step: :placed }]
  Order { customer_id, lines, total: price * bags, area: "Yaba", placed_at: Moment.epoch(), log }
}

// Saves an order, with an address if it's new, and keeps its customer's total right. It makes none
// of a mutation's checks.
pub fn force(edit db: State, number: Int, order: Order) {
  if not db.orders.has(number) { db.addresses.put(number, Private(order.customer_id, home)) }
  change = order.unpaid() - (db.orders.get(number)?.unpaid() else 0)
  db.unpaid.put(order.customer_id, standing.unpaid_of(db, order.customer_id) + change)
  db.orders.put(number, order)
}

// Adds a line to a book in the same way.
pub fn force_line(edit db: State, user_id: Str, rider_id: Str, kind: Kind, amount: Int) {
  book.add_line(edit db, saved_state.fake_tx(user_id, Moment.epoch(), 0), rider_id, kind, amount)
}

// Returns the name of the rule that someone breaks by this edit, if any.
pub fn broken_by(
  user_id: Str,
  role: Role,
  before: State = one_order(),
  make_edit: fn(edit State),
) -> Text? {
  var tx = saved_state.fake_tx(user_id, Moment.epoch(), role.rank())
  broken_in(edit tx, before, make_edit)
}

// The same, for a test that has put accounts in its Tx.
pub fn broken_in(edit tx: saved_state.Tx, before: State, make_edit: fn(edit State)) -> Text? {
  var after = copy before
  make_edit(edit after)
  saved_state.run_rules(before, after, edit tx)
  tx.broken_rule.map(rule => "{rule.text()}")
}

test "only the manager can set someone else's name" {
  rule = "only the manager can set someone else's name"
  expect broken_by("ada", :customer, db => db.names.put("ada", "Ada")) is none
  expect broken_by("bo", each(:customer, :rider), db => db.names.put("ada", "Ada")) == rule
  expect broken_by("mo", :manager, db => db.names.put("ada", "Ada")) is none
}

test "a manager invites only in their own name" {
  rule = "a manager invites only in their own name"
  expect broken_by("mo", :manager, db => db.inviters.put("ada", "mo")) is none
  expect broken_by("mo", :manager, db => db.inviters.put("ada", "uche")) == rule
  expect broken_by("bo", each(:customer, :rider), db => db.inviters.put("ada", "bo")) == rule
}

test "only the manager changes the products" {
  rule = "only the manager changes the products"
  cheap = Product { ..rice, price: 1 }
  expect broken_by("mo", :manager, db => db.products.put("rice", cheap)) is none
  expect broken_by("bo", each(:customer, :rider), db => db.products.put("rice", cheap)) == rule
  expect broken_by("bo", :customer, db => db.products.remove("rice")) == rule
}

test "only the manager changes the ladder" {
  generous = Ladder { limits: [900_000, 1_000_000] }
  expect broken_by("mo", :manager, db => db.ladder = generous) is none
  expect broken_by("bo", each(:customer, :rider), db => db.ladder = generous)
    == "only the manager changes the ladder"
}

test "no order takes a customer past their limit" {
  expect broken_by("ada", :customer, db => force(edit db, 1002, rice_for("ada", bags: 2))) is none
  expect broken_by("ada", :customer, db => force(edit db, 1002, rice_for("ada", bags: 3)))
    == "no order takes a customer past their limit"
}

test "a customer who is over their limit can't swap one order for another" {
  broken = broken_by("ada", :customer, before: one_order(bags: 5), db => {
    force(edit db, 1002, rice_for("ada", bags: 4))
    force(edit db, 1001, Order { ..rice_for("ada", bags: 5), stage: :canceled })
  })

  expect broken == "nobody orders while they're over their limit"
}

test "nobody places more than 100 orders in a day" {
  earlier = each(99, 100)
  var before = State {}
  before.products.insert("rice", rice)
  for i in 0..earlier {
    force(edit before, 1001 + i, Order { ..rice_for("ada"), stage: :canceled })
  }

  expect broken_by(
    "ada",
    :customer,
    before: before,
    db => force(edit db, 1001 + earlier, rice_for("ada")),
  ) == if earlier == 100 { some("nobody places more than 100 orders in a day") } else { none }
}

test "no parcel is picked up while its customer is over their limit or disabled" {
  (price, is_disabled): (Price, Bool) = (each(15_000, 15_001), each(true, false))
  var tx = saved_state.fake_tx("rex", Moment.epoch(), Role.rider.rank())
  id = members.add_account(edit tx, "cy@example.com", members.no_password(), database).id
  if is_disabled {
    members.disable(edit tx, id, members.allowed_by_app(), database)
  }

  var before = State {}, order = rice_for(id, price: price)
  force(edit before, 1001, order)
  order.stage = :on_the_way("rex")
  order.log.push(Entry { user_id: "rex", at: Moment.epoch(), step: :picked_up })
  rule = "no parcel is picked up while its customer is over their limit or disabled"
  expect broken_in(edit tx, before, db => force(edit db, 1001, order))
    == if price == 15_001 or is_disabled { some(rule) } else { none }
}

test "a customer never cancels a parcel that has left the shop" {
  (user_id, role): (Str, Role) = each(("ada", :customer), ("ada", :manager), ("mo", :manager))
  var before = State {}, order = rice_for("ada")
  order.log.push(Entry { user_id: "rex", at: Moment.epoch(), step: :picked_up })
  order.log.push(Entry { user_id: "rex", at: Moment.epoch(), step: :brought_back, note: "Out" })
  force(edit before, 1001, order)

  order.stage = :canceled
  order.log.push(Entry { user_id, at: Moment.epoch(), step: :canceled, note: "A reason" })
  rule = "a customer never cancels a parcel that has left the shop"
  expect broken_by(user_id, role, before: before, db => force(edit db, 1001, order))
    == if user_id == "ada" { some(rule) } else { none }
}

test "orders are numbered in one sequence" {
  expect broken_by("bo", :customer, db => force(edit db, each(1000, 1003), rice_for("bo")))
    == "orders are numbered in one sequence"
}

test "what's on order is the sum of the open orders" {
  rule = "what's on order is the sum of the open orders"
  expect broken_by("ada", :customer, db => db.unpaid.put("ada", 0)) == rule
  expect broken_by("ada", :customer, db => db.orders.put(1002, rice_for("ada"))) == rule
}

test "only a customer orders, and in their own name" {
  rule = "only a customer orders, and in their own name"
  expect broken_by("bo", :customer, db => force(edit db, 1002, rice_for("ada"))) == rule
  expect broken_by("bo", each(:rider, :manager), db => force(edit db, 1002, rice_for("bo"))) == rule

  // An order that began as accepted would be a free rung.
  visit = Visit { rider_id: "rex", at: Moment.epoch(), position: 0, outcome: :accepted }
  accepted = Order { ..rice_for("bo"), stage: :visited(visit) }
  expect broken_by("bo", :customer, db => force(edit db, 1002, accepted)) == rule
}

test "an order is charged at the listed prices" {
  expect broken_by(
    "bo",
    :customer,
    db => force(edit db, 1002, rice_for("bo", price: each(1, 4_001))),
  ) == "an order is charged at the listed prices"
}

test "a release won't start on a history that has a gap or a repeat" {
  (positions, is_fine) =
    each(([1, 0], true), ([0, 0], false), ([0, 2], false), ([1, 2], false), ([-1, 0], false))
  var db = one_order()
  for i, position in positions {
    visit = Visit { rider_id: "rex", at: Moment.epoch(), position, outcome: :accepted }
    force(edit db, 1002 + i, Order { ..rice_for("bo"), stage: :visited(visit) })
  }

  expect standing.has_numbered_histories(db) == is_fine
}

test "only its customer says where an order goes" {
  rule = "only its customer says where an order goes"
  expect broken_by("bo", :customer, db => force(edit db, 1002, rice_for("bo"))) is none
  expect broken_by(
    "bo",
    :customer,
    db => db.addresses.put(1001, Private(each("ada", "bo"), elsewhere)),
  ) == rule
  expect broken_by("ada", :customer, db => db.addresses.put(1002, Private("ada", home))) == rule
  expect broken_by("ada", :customer, db => db.addresses.remove(1001)) == rule
}

test "not even its customer can change an order's address" {
  stage = each(Stage.waiting, :on_the_way("rex"), :canceled)
  expect broken_by(
    "ada",
    :customer,
    before: one_order(stage: stage),
    db => db.addresses.put(1001, Private("ada", elsewhere)),
  ) == "an order's address never changes"
}

test "every order has an address" {
  broken = broken_by("ada", :customer, db => {
    force(edit db, 1002, rice_for("ada"))
    db.addresses.remove(1002)
  })

  expect broken == "every order has an address"
}
