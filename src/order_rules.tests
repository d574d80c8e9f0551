// Like state.tests, these break each rule on purpose. Order 1001 is Ada's.
import server/members
import server/saved_state
import ../share/ladder { Outcome }
import ../share/parcel { Dispute, Note }
import ../share/product { Price }
import ./order { Entry, Stage }
import ./state {
  broken_by, broken_in, database, force, force_line, home, new_shop, one_order, rice_for,
}

const wrong_person = "only the right person moves an order on"
const with_rex = Stage.on_the_way("rex")

fn visited(outcome: Outcome, rider_id: Str = "rex", position: Int = 0) -> Stage {
  :visited(Visit { rider_id, at: Moment.epoch(), position, outcome })
}

fn disputed(dispute: Dispute, outcome: Outcome = :refused) -> Stage {
  :visited(Visit { rider_id: "rex", at: Moment.epoch(), position: 0, outcome, dispute })
}

// Ada's order at this stage, with one more step in its log.
fn logged(stage: Stage, user_id: Str, step: Step, note: Note = "A reason") -> Order {
  var order = Order { ..rice_for("ada"), stage }
  order.log.push(Entry { user_id, at: Moment.epoch(), step, note })
  order
}

// The rules about the log come last, so `step` only matters if the move itself is allowed.
fn broken_by_move(
  user_id: Str,
  role: Role,
  from: Stage,
  to: Stage,
  step: Step = :placed,
  note: Note = "A reason",
) -> Text? {
  broken_by(user_id, role, before: one_order(stage: from), db => {
    force(edit db, 1001, logged(to, user_id, step, note))
    if step is :recorded(:accepted) { force_line(edit db, user_id, "rex", :accepted(1001), 4_000) }
    if step is :corrected(:accepted) {
      force_line(edit db, user_id, "rex", :correction(1001), 4_000)
    }
  })
}

// ## How much a customer may order

test "no order takes a customer past their limit" {
  expect broken_by("ada", :customer, db => force(edit db, 1002, rice_for("ada", bags: 2))) is none
  expect broken_by("ada", :customer, db => force(edit db, 1002, rice_for("ada", bags: 3)))
    == "no order takes a customer past their limit"
}

test "a customer who is over their limit can't swap one order for another" {
  broken = broken_by("ada", :customer, before: one_order(bags: 5), db => {
    force(edit db, 1002, rice_for("ada", bags: 4))
    force(edit db, 1001, Order { ..rice_for("ada", bags: 5), stage: :canceled })
  })

  expect broken == "nobody orders while they're over their limit"
}

test "nobody places more than 100 orders in a day" {
  earlier = each(99, 100)
  var before = new_shop()
  for i in 0..earlier {
    force(edit before, 1001 + i, Order { ..rice_for("ada"), stage: :canceled })
  }

  expect broken_by(
    "ada",
    :customer,
    before: before,
    db => force(edit db, 1001 + earlier, rice_for("ada")),
  ) == if earlier == 100 { some("nobody places more than 100 orders in a day") } else { none }
}

// ## An order's customer, prices and address

const elsewhere = Address { ..home, street: "9 Awolowo Road" }

test "only a customer orders, and in their own name" {
  rule = "only a customer orders, and in their own name"
  expect broken_by("bo", :customer, db => force(edit db, 1002, rice_for("ada"))) == rule
  expect broken_by("bo", each(:rider, :manager), db => force(edit db, 1002, rice_for("bo"))) == rule

  // An order that began as accepted would be a free rung.
  visit = Visit { rider_id: "rex", at: Moment.epoch(), position: 0, outcome: :accepted }
  accepted = Order { ..rice_for("bo"), stage: :visited(visit) }
  expect broken_by("bo", :customer, db => force(edit db, 1002, accepted)) == rule
}

test "an order is charged at the listed prices" {
  expect broken_by(
    "bo",
    :customer,
    db => force(edit db, 1002, rice_for("bo", price: each(1, 4_001))),
  ) == "an order is charged at the listed prices"
}

test "only its customer says where an order goes" {
  rule = "only its customer says where an order goes"
  expect broken_by("bo", :customer, db => force(edit db, 1002, rice_for("bo"))) is none
  expect broken_by(
    "bo",
    :customer,
    db => db.addresses.put(1001, Private(each("ada", "bo"), elsewhere)),
  ) == rule
  expect broken_by("ada", :customer, db => db.addresses.put(1002, Private("ada", home))) == rule
  expect broken_by("ada", :customer, db => db.addresses.remove(1001)) == rule
}

test "not even its customer can change an order's address" {
  stage = each(Stage.waiting, :on_the_way("rex"), :canceled)
  expect broken_by(
    "ada",
    :customer,
    before: one_order(stage: stage),
    db => db.addresses.put(1001, Private("ada", elsewhere)),
  ) == "an order's address never changes"
}

test "an order is never removed, and its terms never change" {
  rule = "an order is never removed, and its terms never change"
  expect broken_by(
    "mo",
    :manager,
    before: one_order(stage: visited(:refused)),
    db => db.orders.remove(1001),
  ) == rule
  larger = Order { ..rice_for("ada", bags: 2), log: logged(:waiting, "mo", :brought_back).log }
  expect broken_by("mo", :manager, db => force(edit db, 1001, larger)) == rule
}

// ## The steps that an order takes

test "no parcel is picked up while its customer is over their limit or disabled" {
  (price, is_disabled): (Price, Bool) = (each(15_000, 15_001), each(true, false))
  var tx = saved_state.fake_tx("rex", Moment.epoch(), Role.rider.rank())
  id = members.add_account(edit tx, "cy@example.com", members.no_password(), database).id
  if is_disabled {
    members.disable(edit tx, id, members.allowed_by_app(), database)
  }

  var before = new_shop(), order = rice_for(id, price: price)
  force(edit before, 1001, order)
  order.stage = :on_the_way("rex")
  order.log.push(Entry { user_id: "rex", at: Moment.epoch(), step: :picked_up })
  rule = "no parcel is picked up while its customer is over their limit or disabled"
  expect broken_in(edit tx, before, db => force(edit db, 1001, order))
    == if price == 15_001 or is_disabled { some(rule) } else { none }
}

test "a customer never cancels a parcel that has left the shop" {
  (user_id, role): (Str, Role) = each(("ada", :customer), ("ada", :manager), ("mo", :manager))
  var before = new_shop(), order = rice_for("ada")
  order.log.push(Entry { user_id: "rex", at: Moment.epoch(), step: :picked_up })
  order.log.push(Entry { user_id: "rex", at: Moment.epoch(), step: :brought_back, note: "Out" })
  force(edit before, 1001, order)

  order.stage = :canceled
  order.log.push(Entry { user_id, at: Moment.epoch(), step: :canceled, note: "A reason" })
  rule = "a customer never cancels a parcel that has left the shop"
  expect broken_by(user_id, role, before: before, db => force(edit db, 1001, order))
    == if user_id == "ada" { some(rule) } else { none }
}

test "a customer cancels only their own order, and only while it's waiting" {
  expect broken_by_move("ada", :customer, :waiting, :canceled, :canceled) is none
  expect broken_by_move("mo", :manager, each(:waiting, with_rex), :canceled, :canceled) is none
  expect broken_by_move("bo", each(:customer, :rider), :waiting, :canceled) == wrong_person
  expect broken_by_move("ada", each(:customer, :manager), with_rex, :canceled) == wrong_person
}

test "one rider carries a parcel at a time" {
  expect broken_by_move("rex", :rider, :waiting, with_rex, :picked_up) is none
  expect broken_by_move("rex", :rider, with_rex, :waiting, :brought_back) is none
  expect broken_by_move("rex", :customer, :waiting, with_rex) == wrong_person
  expect broken_by_move("tim", :rider, :waiting, with_rex) == wrong_person
  expect broken_by_move("tim", :rider, with_rex, each(:waiting, :on_the_way("tim"))) == wrong_person
}

test "only the rider who carries a parcel records its outcome, and never for their own order" {
  expect broken_by_move("rex", :rider, with_rex, visited(:refused), :recorded(:refused)) is none
  expect broken_by_move("rex", :rider, :waiting, visited(:refused)) == wrong_person
  expect broken_by_move("rex", :rider, with_rex, visited(:refused, "tim")) == wrong_person
  expect broken_by_move("tim", each(:rider, :manager), with_rex, visited(:refused)) == wrong_person
  expect broken_by_move("ada", :rider, :on_the_way("ada"), visited(:accepted, "ada"))
    == wrong_person
}

test "a finished order is never opened again" {
  finished = each(visited(:refused), :canceled)
  expect broken_by_move("mo", :manager, finished, each(:waiting, with_rex)) == wrong_person
  expect broken_by_move("mo", :manager, visited(:refused), :canceled) == wrong_person
}

test "a new outcome goes at the end of the history" {
  expect broken_by_move("rex", :rider, with_rex, visited(:refused, position: each(-1, 1)))
    == "a new outcome goes at the end of the history"
}

test "only the manager corrects a recorded outcome, never their own, and it keeps its place" {
  rule = "only the manager corrects a recorded outcome"
  (refused, accepted) = (visited(:refused), visited(:accepted))
  expect broken_by_move("mo", :manager, refused, accepted, :corrected(:accepted)) is none
  expect broken_by_move("rex", :rider, refused, accepted) == rule
  expect broken_by_move("ada", each(:customer, :manager), refused, accepted) == rule
  expect broken_by_move("mo", :manager, refused, visited(:accepted, position: 1)) == rule
}

test "only a refusal is disputed, only by its customer, and only once" {
  rule = "only a refusal is disputed, and only once"
  expect broken_by_move("ada", :customer, visited(:refused), disputed(:open), :disputed) is none
  expect broken_by_move("mo", :manager, visited(:refused), disputed(each(:open, :answered))) == rule
  expect broken_by_move("rex", :rider, with_rex, disputed(each(:open, :answered))) == rule
  expect broken_by_move("ada", :customer, disputed(:answered), disputed(:open)) == rule

  outcome: Outcome = each(:accepted, :shop_fault)
  expect broken_by_move("ada", :customer, visited(outcome), disputed(:open, outcome)) == rule
}

test "a dispute ends with the manager's answer, and a correction can't leave it open" {
  rule = "only a refusal is disputed, and only once"
  (open, answered) = (disputed(:open), disputed(:answered))
  expect broken_by_move("mo", :manager, open, answered, :upheld) is none
  expect broken_by_move("mo", :manager, open, disputed(:answered, :accepted), :corrected(:accepted))
    is none
  expect broken_by_move("mo", :manager, open, disputed(:open, :accepted)) == rule
  expect broken_by_move("mo", :manager, each(open, answered), disputed(:not_raised)) == rule
}

// ## An order's log

test "every step is logged, and the log is never rewritten" {
  var rewritten = logged(:canceled, "mo", :canceled)
  rewritten.log[0].note = "I never wanted this"
  unlogged = Order { ..rice_for("ada"), stage: :canceled }
  for order in [unlogged, logged(:canceled, "ada", :canceled), rewritten] {
    expect broken_by("mo", :manager, db => force(edit db, 1001, order))
      == "every step is logged, and the log is never rewritten"
  }
}

data Move { user_id: Text, role: Role, from: Stage, to: Stage, step: Step, needs_reason: Bool }

fn Move.new(user_id: Str, from: Stage, to: Stage, step: Step, needs_reason: Bool = true) -> Move {
  role: Role = match user_id {
    "mo" => :manager
    "rex" => :rider
    else => :customer
  }

  Move { user_id, role, from, to, step, needs_reason }
}

const allowed_moves: List<Move> = [
  Move("ada", :waiting, :canceled, :canceled, needs_reason: false),
  Move("mo", :waiting, :canceled, :canceled),
  Move("mo", with_rex, :canceled, :canceled),
  Move("rex", :waiting, with_rex, :picked_up, needs_reason: false),
  Move("rex", with_rex, :waiting, :brought_back),
  Move("mo", with_rex, :waiting, :brought_back),
  Move("rex", with_rex, visited(:accepted), :recorded(:accepted), needs_reason: false),
  Move("rex", with_rex, visited(:refused), :recorded(:refused)),
  Move("rex", with_rex, visited(:shop_fault), :recorded(:shop_fault)),
  Move("mo", visited(:refused), visited(:accepted), :corrected(:accepted)),
  Move("mo", disputed(:open), disputed(:answered, :shop_fault), :corrected(:shop_fault)),
  Move("ada", visited(:refused), disputed(:open), :disputed),
  Move("mo", disputed(:open), disputed(:answered), :upheld),
]

const wrong_step = "the log names the step that was taken"

test "each move can be logged as its own step, and as no other" {
  for Move { user_id, role, from, to, step, .. } in allowed_moves {
    for logged_step in allowed_moves.map(move => move.step) + [Step.placed] {
      broken = broken_by_move(user_id, role, from, to, logged_step)
      expect if logged_step == step { broken is none } else { broken == wrong_step }
    }
  }

  var order = rice_for("ada")
  order.log[0].step = :recorded(:accepted)
  expect broken_by("ada", :customer, db => force(edit db, 1002, order)) == wrong_step
}

test "nobody writes in the log of an order that hasn't changed" (step: Step) {
  stage = each(:waiting, with_rex, :canceled)
  expect broken_by_move("bo", :customer, stage, stage, step) == wrong_step
  expect broken_by_move("mo", :manager, visited(:refused), visited(:refused), step) == wrong_step
}

test "a step that needs a reason has one" {
  for Move { user_id, role, from, to, step, needs_reason } in allowed_moves {
    for note in ["", " "] {
      broken = broken_by_move(user_id, role, from, to, step, note)
      expect if needs_reason {
        broken == "a step that needs a reason has one"
      } else {
        broken is none
      }
    }
  }
}

test "a step is dated when it's taken" {
  (rule, other_day) = ("a step is dated when it's taken", Moment.epoch() + each(-24h, 24h))
  placed = Order { ..rice_for("ada"), placed_at: other_day }
  expect broken_by("ada", :customer, db => force(edit db, 1002, placed)) == rule

  var canceled = logged(:canceled, "ada", :canceled)
  canceled.log[1].at = other_day
  expect broken_by("ada", :customer, db => force(edit db, 1001, canceled)) == rule

  visit = Visit { rider_id: "rex", at: other_day, position: 0, outcome: :accepted }
  expect broken_by_move("rex", :rider, with_rex, :visited(visit), :recorded(:accepted)) == rule
}
