// Where a customer stands. No rung or limit is saved: each is worked out from their orders.
import ../share/allowance { Allowance }
import ../share/ladder { Outcome }
import ./state { State }

// The outcomes of a customer's parcels, in the order that they were first recorded.
pub fn history_of(db: State, customer_id: Str) -> List<Outcome> {
  db.orders
    .all_with_key(it => it.customer, customer_id)
    .values()
    .filter_map(order => order.visit())
    .sorted_by(visit => visit.position)
    .map(visit => visit.outcome)
}

pub fn allowance_of(db: State, customer_id: Str) -> Allowance {
  rung = db.ladder.rung_after(history_of(db, customer_id))
  Allowance { ladder: db.ladder, rung, unpaid: unpaid_of(db, customer_id) }
}

pub fn limit_of(db: State, customer_id: Str) -> Int {
  // The rules and the mutations both call this, so only this claim would notice a mistake in it.
  claim result == db.ladder.limits[db.ladder.rung_after(history_of(db, customer_id)) - 1]

  allowance_of(db, customer_id).limit()
}

pub fn unpaid_of(db: State, customer_id: Str) -> Int { db.unpaid.get(customer_id) else 0 }

// Everyone who has ever ordered, since a total stays when it's back to 0.
pub fn customer_ids(db: State) -> List<Text> { db.unpaid.all().keys() }
