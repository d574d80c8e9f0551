// Proves how a customer's history can differ between two states. `State.rules` says who may record
// or correct an outcome, and these say that nothing else counts. None of this ever runs.
import ./history_spec { all_are_numbered, is_numbered, visit_for }
import ./order { Visit }
import ./standing { history_of }
import ./state { State }

// Ordering, canceling, picking up, bringing back, disputing, upholding and whatever happens to
// other people's parcels all leave a customer's history as it was.
pub proof fn only_outcomes_count(before: State, after: State, customer_id: Str) {
  require is_numbered(before, customer_id)
  require every number: Int {
    (was, now) = (visit_for(before, customer_id, number), visit_for(after, customer_id, number))
    was?.position == now?.position and was?.outcome == now?.outcome
  }

  claim history_of(after, customer_id) == history_of(before, customer_id)
  claim is_numbered(after, customer_id)

  prove is_numbered(after, customer_id)
}

pub proof fn new_outcome_comes_last(
  before: State,
  after: State,
  customer_id: Str,
  number: Int,
  visit: Visit,
) {
  require all_are_numbered(before) and after.orders.differs_only_at(before.orders, number)
  require before.orders.row(number)?.customer_id == customer_id
  require visit_for(before, customer_id, number) is none
  require visit_for(after, customer_id, number) == visit
  require visit.position == history_of(before, customer_id).size
  claim history_of(after, customer_id) == history_of(before, customer_id) + [visit.outcome]
  claim all_are_numbered(after)

  prove is_numbered(after, customer_id)
  prove every other_id: Text {
    if other_id != customer_id { is_numbered(after, other_id) }
  } by {
    only_outcomes_count(before, after, other_id)
  }
}

pub proof fn correction_keeps_its_place(
  before: State,
  after: State,
  customer_id: Str,
  number: Int,
  visit: Visit,
) {
  require is_numbered(before, customer_id) and after.orders.differs_only_at(before.orders, number)
  require visit_for(before, customer_id, number)?.position == visit.position
  require visit_for(after, customer_id, number) == visit
  claim history_of(after, customer_id)
    == history_of(before, customer_id).with_item_at(visit.position, visit.outcome)

  prove is_numbered(after, customer_id)
}
