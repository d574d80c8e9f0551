// The steps that an order can take once it has been placed. Each is given the version that the
// person saw, and is refused if the order has moved on since.
//
// `State.rules` would hold if every step were refused. So each of these claims exactly when it's
// taken, and that it's saved as it was asked for.
import calls { Seen }
import server/backend { Tx, User }
import ../share/ladder { Outcome }
import ../share/naira { naira }
import ../share/parcel { Action, Note, Step, Version }
import ./access
import ./book
import ./carrying_spec { carries_one_more }
import ./ceiling
import ./history_changes { correction_keeps_its_place, new_outcome_comes_last }
import ./history_spec { all_are_numbered }
import ./holds
import ./order { Entry, Order, Stage, Visit }
import ./roles { Role }
import ./standing
import ./state { State }

// Canceling moves nobody on the ladder. The manager has to tell the customer why.
export mutation cancel(user: User, edit db: State, edit tx: Tx, seen: Seen<Version>, note: Note) {
  claim succeeds
    == (unchanged(old db, seen) is some(was)
      and ((was.customer_id == user.id
          and was.stage is :waiting
          and every entry in was.log { entry.step is not :picked_up })
        or (may_manage(user, was)
          and was.stage is :waiting | :on_the_way(_)
          and not note.is_blank())))
  claim if succeeds { is_saved(old db, db, seen, :canceled, note) }

  order = order_as_seen(:cancel, db, user, seen)
  if order.customer_id != user.id { check_given(note, "Tell the customer why.") }
  move(edit db, tx, seen.value.number, order, :canceled, :canceled, note)
}

export mutation pick_up(user: User, edit db: State, edit tx: Tx, seen: Seen<Version>) {
  claim succeeds
    == (unchanged(old db, seen) is some(was)
      and may_deliver(user, was)
      and was.stage is :waiting
      and not holds.is_held(old db, (old tx).members, was)
      and has_room_for(old db, user, was))
  claim if succeeds { is_saved(old db, db, seen, :picked_up, "") }

  order = order_as_seen(:pick_up, db, user, seen)

  // The reason is the customer's business, so the rider isn't told it.
  if holds.hold_on(db, tx.members, order) is not none {
    fail calls.forbidden("That parcel is on hold.")
  }

  if ceiling.purse_of(db, user.id).excess_with(order.total) is some(excess) {
    fail calls.forbidden("That parcel would take you {naira(excess)} over the cash ceiling.")
  }

  move(edit db, tx, seen.value.number, order, :on_the_way(user.id), :picked_up, "")
  proof carries_one_more(old db, db, user.id, seen.value.number)
  prove db.carried_by(user.id) == (old db).carried_by(user.id) + order.total
}

// For another try, as when nobody was at home.
export mutation bring_back(
  user: User,
  edit db: State,
  edit tx: Tx,
  seen: Seen<Version>,
  note: Note,
) {
  claim succeeds
    == (unchanged(old db, seen) is some(was)
      and was.stage is :on_the_way(rider_id)
      and (may_manage(user, was) or (may_deliver(user, was) and rider_id == user.id))
      and not note.is_blank())
  claim if succeeds { is_saved(old db, db, seen, :brought_back, note) }

  order = order_as_seen(:bring_back, db, user, seen)
  check_given(note, "Say why it's coming back.")
  move(edit db, tx, seen.value.number, order, :waiting, :brought_back, note)
}

export mutation record(
  user: User,
  edit db: State,
  edit tx: Tx,
  seen: Seen<Version>,
  outcome: Outcome,
  note: Note,
) {
  claim succeeds
    == (unchanged(old db, seen) is some(was)
      and may_deliver(user, was)
      and was.stage == :on_the_way(user.id)
      and (outcome is :accepted or not note.is_blank()))
  claim if succeeds { is_saved(old db, db, seen, :recorded(outcome), note) }

  // So the customer takes one step on the ladder, from wherever they were (`Ladder.rung_after`).
  claim if succeeds and all_are_numbered(old db) and unchanged(old db, seen) is some(was) {
    standing.history_of(db, was.customer_id)
      == standing.history_of(old db, was.customer_id) + [outcome]
  }

  // `State.invariants` needs this, and finds it far more easily here.
  claim if succeeds and all_are_numbered(old db) { all_are_numbered(db) }

  order = order_as_seen(:record, db, user, seen)
  if outcome is not :accepted { check_given(note, "Say what happened.") }
  position = standing.history_of(db, order.customer_id).size
  visit = Visit { rider_id: user.id, at: tx.now, position, outcome }
  spec saved = visit
  move(edit db, tx, seen.value.number, order, :visited(visit), :recorded(outcome), note)
  if outcome is :accepted {
    book.add_line(edit db, tx, user.id, :accepted(seen.value.number), order.total)
  }

  proof if all_are_numbered(old db) {
    new_outcome_comes_last(old db, db, order.customer_id, seen.value.number, saved)
  }
}

// The outcome keeps its place in the history, so the customer ends up where they would have if it
// had been right from the start. This also answers an open dispute.
export mutation correct(
  user: User,
  edit db: State,
  edit tx: Tx,
  seen: Seen<Version>,
  outcome: Outcome,
  note: Note,
) {
  claim succeeds
    == (unchanged(old db, seen) is some(was)
      and may_manage(user, was)
      and was.stage is :visited(recorded)
      and outcome != recorded.outcome
      and (recorded.rider_id != user.id
        or (outcome is not :accepted and recorded.outcome is not :accepted))
      and not note.is_blank())
  claim if succeeds { is_saved(old db, db, seen, :corrected(outcome), note) }

  claim if succeeds
      and all_are_numbered(old db)
      and unchanged(old db, seen) is some(was)
      and was.stage is :visited(recorded) {
    standing.history_of(db, was.customer_id)
      == standing.history_of(old db, was.customer_id).with_item_at(recorded.position, outcome)
  }

  order = order_as_seen(:correct, db, user, seen)
  var visit = visit_of(order)
  if outcome == visit.outcome {
    fail calls.invalid("That's what is already recorded.", field: "outcome")
  }

  amount = order.cash_change_to(outcome)
  if amount != 0 { access.check_may_write_in(user, visit.rider_id) }
  check_given(note, "Tell the customer why.")
  visit.outcome = outcome
  if visit.dispute is :open { visit.dispute = :answered }
  spec saved = visit
  move(edit db, tx, seen.value.number, order, :visited(visit), :corrected(outcome), note)
  if amount != 0 {
    book.add_line(edit db, tx, visit.rider_id, :correction(seen.value.number), amount)
  }

  proof if all_are_numbered(old db) {
    correction_keeps_its_place(old db, db, order.customer_id, seen.value.number, saved)
  }
}

// The refusal goes on counting until the manager corrects it.
export mutation dispute(user: User, edit db: State, edit tx: Tx, seen: Seen<Version>, note: Note) {
  claim succeeds
    == (unchanged(old db, seen) is some(was)
      and was.customer_id == user.id
      and was.stage is :visited(Visit { outcome: :refused, dispute: :not_raised, .. })
      and not note.is_blank())
  claim if succeeds { is_saved(old db, db, seen, :disputed, note) }

  order = order_as_seen(:dispute, db, user, seen)
  check_given(note, "Tell the manager what happened.")
  visit = Visit { ..visit_of(order), dispute: :open }
  move(edit db, tx, seen.value.number, order, :visited(visit), :disputed, note)
}

// Answers a dispute by saying that the refusal stands.
export mutation uphold(user: User, edit db: State, edit tx: Tx, seen: Seen<Version>, note: Note) {
  claim succeeds
    == (unchanged(old db, seen) is some(was)
      and may_manage(user, was)
      and was.stage is :visited(Visit { dispute: :open, .. })
      and not note.is_blank())
  claim if succeeds { is_saved(old db, db, seen, :upheld, note) }

  order = order_as_seen(:uphold, db, user, seen)
  check_given(note, "Tell the customer why.")
  visit = Visit { ..visit_of(order), dispute: :answered }
  move(edit db, tx, seen.value.number, order, :visited(visit), :upheld, note)
}

fn visit_of(order: Order) -> Visit {
  proved require order.stage is :visited(_)

  order.visit() else panic("access.stet allows this only after a visit")
}

fn order_as_seen(action: Action, db: State, user: User, seen: Seen<Version>) -> Order {
  number = seen.value.number
  order = access.order_to(action, db, user, number)
  seen.check_unchanged(order.version(number), "This order has just changed. Please look again.")
  order
}

fn check_given(note: Note, request: Str) {
  if note.is_blank() { fail calls.invalid(request, field: "note") }
}

// Saves an order at its next stage, logs the step, and keeps its customer's total right.
fn move(edit db: State, tx: Tx, number: Int, order: Order, stage: Stage, step: Step, note: Note) {
  var moved = Order { ..order, stage }
  moved.log.push(Entry { user_id: tx.user_id, at: tx.now, step, note })

  unpaid = standing.unpaid_of(db, order.customer_id) - order.unpaid() + moved.unpaid()
  db.unpaid.put(order.customer_id, unpaid)
  db.orders.put(number, moved)
}

// ## What the claims mean
// These don't use access.stet, so a slip there can't change them.

// The order, unless it has moved on since it was seen.
spec fn unchanged(db: State, seen: Seen<Version>) -> Order? {
  order = try db.orders.row(seen.value.number)
  if order.log.size == seen.value.steps { order } else { none }
}

spec fn may_manage(user: User, order: Order) -> Bool {
  user.id != order.customer_id and user.role >= Role.manager.rank()
}

spec fn may_deliver(user: User, order: Order) -> Bool {
  user.id != order.customer_id and Role.rider.rank() <= user.role < Role.manager.rank()
}

spec fn has_room_for(db: State, user: User, order: Order) -> Bool {
  most = db.ceiling else return true
  (balance, carrying) = (db.book_of(user.id).balance, db.carried_by(user.id))
  (balance <= 0 and carrying == 0) or max(0, balance) + carrying + order.total <= most
}

// Whether this order, and no other, has one more entry in its log, with this step and note.
// `State.rules` proves that the order itself changed as that step says.
spec fn is_saved(before: State, after: State, seen: Seen<Version>, step: Step, note: Str) -> Bool {
  number = seen.value.number
  after.orders.differs_only_at(before.orders, number)
    and after.orders.row(number) is some(order)
    and order.log.size == seen.value.steps + 1
    and order.log.last() is some(entry)
    and entry.step == step
    and entry.note == note
}
