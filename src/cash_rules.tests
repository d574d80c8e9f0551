// Like state.tests, these break each rule on purpose. Order 1001 is Ada's, for ₦4,000.
import ../share/cash { Amount, Kind }
import ../share/ladder { Outcome }
import ./order { Entry, Visit }
import ./state { broken_by, force, force_line, new_shop, rice_for }

// Rex has collected ₦4,000 for order 1001, and Bo has refused order 1002. The shop owes Tim ₦500,
// after two hand-ins of which the first is reversed.
fn two_books() -> State {
  var db = new_shop()
  for (number, customer_id, outcome) in [(1001, "ada", Outcome.accepted), (1002, "bo", :refused)] {
    visit = Visit { rider_id: "rex", at: Moment.epoch(), position: 0, outcome }
    force(edit db, number, Order { ..rice_for(customer_id), stage: :visited(visit) })
  }

  force_line(edit db, "rex", "rex", :accepted(1001), 4_000)
  for _ in 0..2 { force_line(edit db, "mo", "tim", :hand_in, -500) }
  force_line(edit db, "mo", "tim", :reversal(1, "Twice"), 500)
  db
}

fn broken_by_manager(make_edit: fn(edit State)) -> Text? {
  broken_by("mo", :manager, before: two_books(), make_edit)
}

// This makes no line.
fn correct(edit db: State, user_id: Str, number: Int, outcome: Outcome) {
  _ = db.orders.update(number, order => {
    if edit order.stage is :visited(visit) { visit.outcome = outcome }
    order.log.push(Entry { user_id, at: Moment.epoch(), step: :corrected(outcome), note: "Why" })
  })
}

// The manager corrects order 1001 to refused, and makes this line.
fn broken_by_line(rider_id: Str, kind: Kind, amount: Int) -> Text? {
  broken_by_manager(db => {
    correct(edit db, "mo", 1001, :refused)
    force_line(edit db, "mo", rider_id, kind, amount)
  })
}

// The same with the right line, which is then spoiled.
fn broken_by_spoiling(spoil: fn(edit CashLine)) -> Text? {
  broken_by_manager(db => {
    correct(edit db, "mo", 1001, :refused)
    force_line(edit db, "mo", "rex", :correction(1001), -4_000)
    _ = db.cash_lines.update(("rex", 2), line => spoil(edit line))
  })
}

test "a balance is the sum of its book's lines, and a book counts them" {
  expect broken_by_manager(db => db.books.put("rex", Book { lines: 1, balance: 0 }))
    == "a balance is the sum of its book's lines"
  expect broken_by_manager(db => db.books.put("rex", Book { lines: 0, balance: 4_000 }))
    == "a book counts its lines"
}

test "no line is ever changed or removed" {
  broken = broken_by_manager(db => {
    if each(true, false) {
      _ = db.cash_lines.update(("rex", 1), line => { line.kind = :accepted(1002) })
    } else {
      db.cash_lines.remove(("rex", 1))
      db.books.remove("rex")
    }
  })

  expect broken == "no line is ever changed or removed"
}

test "a new line has the balance after it, its time and its maker" {
  expect broken_by_spoiling(line => { line.balance = 1 })
    == "a new line ends its book, with the balance after it"

  rule = "a line says truly who made it and when"
  expect broken_by_spoiling(line => { line.user_id = "rex" }) == rule
  expect broken_by_spoiling(line => { line.at = Moment.epoch() - 24h }) == rule
}

test "a parcel that becomes or stops being accepted gets a line in its rider's book" {
  rule = "a parcel that becomes or stops being accepted gets a line"
  expect broken_by_line("rex", :correction(1001), -4_000) is none
  expect broken_by_line("tim", :correction(1001), -4_000) == rule
  expect broken_by_line("rex", :correction(1002), -4_000) == rule
  expect broken_by_manager(db => correct(edit db, "mo", 1001, :shop_fault)) == rule
  expect broken_by_manager(db => correct(edit db, "mo", 1002, :accepted)) == rule
  expect broken_by_manager(db => correct(edit db, "mo", 1002, :shop_fault)) is none
}

test "a parcel gets just one line, for its total, and none unless its cash has changed" {
  rule = "a parcel's line is for the change in what was paid"
  expect broken_by_line("rex", :correction(1001), each(-3_999, 0, 4_000)) == rule
  expect broken_by_manager(db => {
    force_line(edit db, "mo", "rex", :correction(1001), each(-4_000, 0))
  }) == rule

  twice = broken_by_manager(db => {
    correct(edit db, "mo", 1001, :refused)
    for _ in 0..2 { force_line(edit db, "mo", "rex", :correction(1001), -4_000) }
  })

  expect twice == "a new line ends its book, with the balance after it"
}

const wrong_person = "only a manager settles or corrects cash, and never their own"

test "no manager makes a line in their own book by a correction" {
  broken = broken_by("rex", :manager, before: two_books(), db => {
    correct(edit db, "rex", 1001, :refused)
    force_line(edit db, "rex", "rex", :correction(1001), -4_000)
  })

  expect broken == wrong_person
}

fn broken_by_settling(rider_id: Str, kind: Kind, amount: Int) -> Text? {
  broken_by_manager(db => force_line(edit db, "mo", rider_id, kind, amount))
}

test "only a manager settles cash, and never their own" {
  (user_id, role): (Str, Role) =
    each(("rex", :rider), ("rex", :manager), ("tim", :rider), ("ada", :customer))
  expect broken_by(
    user_id,
    role,
    before: two_books(),
    db => force_line(edit db, user_id, "rex", :hand_in, -1),
  ) == wrong_person
}

test "no more is settled than is owed" {
  (rule, kind) = ("no more is settled than is owed", each(Kind.hand_in, :write_off("Lost")))
  expect broken_by_settling("rex", kind, each(-1, -4_000)) is none
  expect broken_by_settling("rex", kind, each(-4_001, 0, 1)) == rule
  expect broken_by_settling("tim", :pay_back, 500) is none
  expect broken_by_settling("tim", :pay_back, each(501, 0, -1)) == rule
  expect broken_by_settling("rex", :pay_back, 1) == rule
}

test "a reversal is the opposite of a settlement that hasn't been reversed" {
  rule = "a reversal undoes a settlement, and only once"
  expect broken_by_settling("tim", :reversal(2, "Why"), 500) is none
  expect broken_by_settling("tim", :reversal(2, "Why"), each(-500, 499)) == rule
  expect broken_by_settling("tim", :reversal(each(1, 4), "Why"), 500) == rule
  expect broken_by_settling("tim", :reversal(3, "Why"), -500) == rule
  expect broken_by_settling("rex", :reversal(1, "Why"), -4_000) == rule
}

test "a write-off or a reversal has a reason" {
  rule = "a write-off or a reversal has a reason"
  expect broken_by_settling("rex", :write_off(" "), -1) == rule
  expect broken_by_settling("tim", :reversal(2, ""), 500) == rule
}

test "only the manager changes the ceiling" {
  expect broken_by_manager(db => db.ceiling = 1) is none
  expect broken_by("rex", each(:rider, :customer), before: two_books(), db => db.ceiling = 1)
    == "only the manager changes the ceiling"
}

// In one change, a rider picks up this many parcels of ₦4,000.
fn broken_by_picking_up(rider_id: Str, parcels: Int, ceiling: Amount) -> Text? {
  var before = two_books()
  before.ceiling = ceiling
  for i in 0..parcels { force(edit before, 1003 + i, rice_for("cy")) }

  var order = Order { ..rice_for("cy"), stage: :on_the_way(rider_id) }
  order.log.push(Entry { user_id: rider_id, at: Moment.epoch(), step: :picked_up })
  broken_by(rider_id, :rider, before: before, db => {
    for i in 0..parcels { force(edit db, 1003 + i, order) }
  })
}

test "no pick-up takes a rider past the ceiling, unless they owed nothing and carried nothing" {
  rule = "no pick-up takes a rider past the ceiling"
  expect broken_by_picking_up("rex", 1, 8_000) is none
  expect broken_by_picking_up("rex", 1, 7_999) == rule
  expect broken_by_picking_up("tim", 1, 1) is none
  expect broken_by_picking_up("tim", 2, 8_000) is none
  expect broken_by_picking_up("tim", 2, each(1, 7_999)) == rule
}
