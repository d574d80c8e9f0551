// Where a customer stands. No rung or limit is saved: each is worked out from their orders.
import ../share/allowance { Allowance }
import ../share/ladder { Outcome }
import ./history_spec { all_are_numbered, has_no_repeats, is_history_of, is_numbered, visit_for }
import ./order { Order, Visit }
import ./state { State }

// The outcomes of a customer's parcels, in the order that they were first recorded.
pub fn history_of(db: State, customer_id: Str) -> List<Outcome> {
  // The rules and the mutations both call this, so only this claim would notice a mistake in it.
  claim if is_numbered(db, customer_id) { is_history_of(result, db, customer_id) }

  visits = visits_to(db, customer_id)
  proof if is_numbered(db, customer_id) { counts_from_zero(visits) }
  visits.map(visit => visit.outcome)
}

pub fn allowance_of(db: State, customer_id: Str) -> Allowance {
  rung = db.ladder.rung_after(history_of(db, customer_id))
  Allowance { ladder: db.ladder, rung, unpaid: unpaid_of(db, customer_id) }
}

pub fn limit_of(db: State, customer_id: Str) -> Int {
  // The rules and the mutations both call this, so only this claim would notice a mistake in it.
  claim result == db.ladder.limits[db.ladder.rung_after(history_of(db, customer_id)) - 1]

  allowance_of(db, customer_id).limit()
}

// How many naira a customer is over their limit, or 0. Every rider's round asks this of everyone
// who is waiting, so it doesn't replay a history if even the bottom rung would do.
pub fn excess_of(db: State, customer_id: Str) -> Int {
  claim result == max(0, unpaid_of(db, customer_id) - limit_of(db, customer_id))

  if unpaid_of(db, customer_id) <= db.ladder.limit_at(1) { return 0 }
  allowance_of(db, customer_id).excess()
}

pub fn unpaid_of(db: State, customer_id: Str) -> Int { db.unpaid.get(customer_id) else 0 }

// Everyone who has ever ordered, since a total stays when it's back to 0.
pub fn customer_ids(db: State) -> List<Text> { db.unpaid.all().keys() }

// ## Gathering a history

// `State.invariants` asks this of the rows that a release starts with.
pub fn has_numbered_histories(db: State) -> Bool {
  claim result == all_are_numbered(db)

  var checked = Set<Text>()
  for row in db.orders.all() {
    invariant every customer_id in checked { is_numbered(db, customer_id) }
    invariant every number: Int {
      if db.orders.row(number) is some(order) {
        _rest.rows_left().has(number) or checked.has(order.customer_id)
      }
    }

    customer_id = row.value().customer_id
    if checked.has(customer_id) { continue }
    if not has_numbered_visits(db, customer_id) { return false }
    checked.add(customer_id)
  }

  true
}

fn has_numbered_visits(db: State, customer_id: Str) -> Bool {
  claim result == is_numbered(db, customer_id)

  visits = visits_to(db, customer_id)
  proof if is_numbered(db, customer_id) { counts_from_zero(visits) }
  for position, visit in visits {
    if visit.position != position { return false }
  }

  true
}

fn visits_to(db: State, customer_id: Str) -> List<Visit> {
  claim every visit in result {
    any number: Int { visit_for(db, customer_id, number) == visit }
  }

  claim every number: Int {
    if visit_for(db, customer_id, number) is some(visit) {
      any found in result { found == visit }
    }
  }

  claim every i in 1..result.size { result[i - 1].position <= result[i].position }
  claim result.all_distinct(visit => visit.position) == has_no_repeats(db, customer_id)

  rows = db.orders.all_with_key(it => it.customer, customer_id).to_list()
  prove every (number, order) in rows { order.visit() == visit_for(db, customer_id, number) }
  prove every number: Int {
    visit_for(db, customer_id, number) is none or any i in 0..rows.size { rows[i].0 == number }
  }

  prove rows.all_distinct(row => row.0)                     // No order comes twice.
  prove has_no_repeats(db, customer_id) == are_apart(rows)  // The rows are each order, once.

  visits = rows.filter_map(((_, order)) => order.visit())
  proof keeps_apart(rows)
  spec by_number = visits

  // No visit has been left out.
  prove every number: Int {
    if visit_for(db, customer_id, number) is some(visit) {
      any found in visits { found == visit }
    }
  }

  in_order = visits.sorted_by(visit => visit.position)
  proof permutation_distinct(in_order, by_number, visit => visit.position)
  in_order
}

// Whether no two of these orders have a visit at the same position.
spec fn are_apart(rows: [(Int, Order)]) -> Bool {
  every i in 0..rows.size {
    every j in 0..i {
      rows[i].1.visit() is none or rows[i].1.visit()?.position != rows[j].1.visit()?.position
    }
  }
}

proof fn keeps_apart(rows: [(Int, Order)]) {
  claim are_apart(rows)
    == rows.filter_map(((_, order)) => order.visit()).all_distinct(visit => visit.position)
}

// If positions rise, and each but 0 has the one below it, then they are 0, 1, 2 and so on.
proof fn counts_from_zero(visits: [Visit]) {
  require every i in 1..visits.size { visits[i - 1].position < visits[i].position }
  require every visit in visits {
    visit.position == 0 or any earlier in visits { earlier.position == visit.position - 1 }
  }

  claim every i in 0..visits.size { visits[i].position == i }
}
