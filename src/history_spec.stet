// What a customer's history is, for the claims about it. This reads each order by its number, so it
// shares no index, filter or sort with standing.stet. None of it ever runs.
import ../share/ladder { Outcome }
import ./order { Visit }
import ./state { State }

// The visit that's recorded for an order, if that order is this customer's.
pub spec fn visit_for(db: State, customer_id: Str, number: Int) -> Visit? {
  order = try db.orders.row(number)
  if order.customer_id == customer_id and order.stage is :visited(visit) { visit } else { none }
}

// Whether `history` has the outcome of each of the customer's visits at its position, and no more.
pub spec fn is_history_of(history: [Outcome], db: State, customer_id: Str) -> Bool {
  every position in 0..history.size { is_taken(db, customer_id, position) } and every number: Int {
    if visit_for(db, customer_id, number) is some(visit) {
      0 <= visit.position < history.size and history[visit.position] == visit.outcome
    }
  }
}

// Whether the positions of the customer's visits count from 0, with no gap and no repeat.
// `State.invariants` proves that they always do.
pub spec fn is_numbered(db: State, customer_id: Str) -> Bool {
  has_no_repeats(db, customer_id) and every number: Int {
    if visit_for(db, customer_id, number) is some(visit) {
      visit.position == 0 or (visit.position > 0 and is_taken(db, customer_id, visit.position - 1))
    }
  }
}

pub spec fn all_are_numbered(db: State) -> Bool {
  every customer_id: Text { is_numbered(db, customer_id) }
}

pub spec fn has_no_repeats(db: State, customer_id: Str) -> Bool {
  every number: Int {
    if visit_for(db, customer_id, number) is some(visit) {
      every other: Int {
        other == number or visit_for(db, customer_id, other)?.position != visit.position
      }
    }
  }
}

spec fn is_taken(db: State, customer_id: Str, position: Int) -> Bool {
  any number: Int { visit_for(db, customer_id, number)?.position == position }
}
