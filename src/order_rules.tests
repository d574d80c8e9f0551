// Like state.tests, these break each rule on purpose. Order 1 is Ada's.
import ../share/ladder { Outcome }
import ../share/parcel { Dispute }
import ./order { Entry, Stage, Visit }
import ./state { broken_by, force, rice_for }

const wrong_person = "only the right person moves an order on"
const with_rex = Stage.on_the_way("rex")

fn visited(outcome: Outcome, rider_id: Str = "rex", position: Int = 0) -> Stage {
  :visited(Visit { rider_id, at: Moment.epoch(), position, outcome })
}

fn disputed(dispute: Dispute, outcome: Outcome = :refused) -> Stage {
  :visited(Visit { rider_id: "rex", at: Moment.epoch(), position: 0, outcome, dispute })
}

// Ada's order at this stage, with a step by each of these people after hers.
fn logged(stage: Stage, user_ids: [Str]) -> Order {
  var order = Order { ..rice_for("ada"), stage }
  for user_id in user_ids {
    order.log.push(Entry { user_id, at: Moment.epoch(), step: :picked_up })
  }

  order
}

fn broken_by_move(user_id: Str, role: Role, from: Stage, to: Stage) -> Text? {
  broken_by(user_id, role, stage: from, db => force(edit db, 1, logged(to, [user_id])))
}

test "a customer cancels only their own order, and only while it's waiting" {
  expect broken_by_move("ada", :customer, :waiting, :canceled) is none
  expect broken_by_move("mo", :manager, each(:waiting, with_rex), :canceled) is none
  expect broken_by_move("bo", each(:customer, :rider), :waiting, :canceled) == wrong_person
  expect broken_by_move("ada", each(:customer, :manager), with_rex, :canceled) == wrong_person
}

test "one rider carries a parcel at a time" {
  expect broken_by_move("rex", :rider, :waiting, with_rex) is none
  expect broken_by_move("rex", :rider, with_rex, :waiting) is none
  expect broken_by_move("rex", :customer, :waiting, with_rex) == wrong_person
  expect broken_by_move("tim", :rider, :waiting, with_rex) == wrong_person
  expect broken_by_move("tim", :rider, with_rex, each(:waiting, :on_the_way("tim"))) == wrong_person
}

test "only the rider who carries a parcel records its outcome, and never for their own order" {
  expect broken_by_move("rex", :rider, with_rex, visited(:refused)) is none
  expect broken_by_move("rex", :rider, :waiting, visited(:refused)) == wrong_person
  expect broken_by_move("rex", :rider, with_rex, visited(:refused, "tim")) == wrong_person
  expect broken_by_move("tim", each(:rider, :manager), with_rex, visited(:refused)) == wrong_person
  expect broken_by_move("ada", :rider, :on_the_way("ada"), visited(:accepted, "ada"))
    == wrong_person
}

test "a finished order is never opened again" {
  finished = each(visited(:refused), :canceled)
  expect broken_by_move("mo", :manager, finished, each(:waiting, with_rex)) == wrong_person
  expect broken_by_move("mo", :manager, visited(:refused), :canceled) == wrong_person
}

test "a new outcome goes at the end of the history" {
  expect broken_by_move("rex", :rider, with_rex, visited(:refused, position: each(-1, 1)))
    == "a new outcome goes at the end of the history"
}

test "an order is never removed, and its terms never change" {
  rule = "an order is never removed, and its terms never change"
  expect broken_by("mo", :manager, stage: visited(:refused), db => db.orders.remove(1)) == rule
  larger = Order { ..rice_for("ada", bags: 2), log: logged(:waiting, ["mo"]).log }
  expect broken_by("mo", :manager, db => force(edit db, 1, larger)) == rule
}

test "every step is logged, and the log is never rewritten" {
  var rewritten = logged(:canceled, ["mo"])
  rewritten.log[0].note = "I never wanted this"
  for order in [logged(:canceled, []), logged(:canceled, ["ada"]), rewritten] {
    expect broken_by("mo", :manager, db => force(edit db, 1, order))
      == "every step is logged, and the log is never rewritten"
  }
}

test "only the manager corrects a recorded outcome, never their own, and it keeps its place" {
  rule = "only the manager corrects a recorded outcome"
  (refused, accepted) = (visited(:refused), visited(:accepted))
  expect broken_by_move("mo", :manager, refused, accepted) is none
  expect broken_by_move("rex", :rider, refused, accepted) == rule
  expect broken_by_move("ada", each(:customer, :manager), refused, accepted) == rule
  expect broken_by_move("mo", :manager, refused, visited(:accepted, position: 1)) == rule
}

test "only a refusal is disputed, only by its customer, and only once" {
  rule = "only a refusal is disputed, and only once"
  expect broken_by_move("ada", :customer, visited(:refused), disputed(:open)) is none
  expect broken_by_move("mo", :manager, visited(:refused), disputed(each(:open, :answered))) == rule
  expect broken_by_move("rex", :rider, with_rex, disputed(each(:open, :answered))) == rule
  expect broken_by_move("ada", :customer, disputed(:answered), disputed(:open)) == rule

  outcome: Outcome = each(:accepted, :shop_fault)
  expect broken_by_move("ada", :customer, visited(outcome), disputed(:open, outcome)) == rule
}

test "a dispute ends with the manager's answer, and a correction can't leave it open" {
  rule = "only a refusal is disputed, and only once"
  (open, answered) = (disputed(:open), disputed(:answered))
  expect broken_by_move("mo", :manager, open, disputed(:answered, each(:refused, :accepted)))
    is none
  expect broken_by_move("mo", :manager, open, disputed(:open, :accepted)) == rule
  expect broken_by_move("mo", :manager, each(open, answered), disputed(:not_raised)) == rule
}
