// Which waiting parcels have to stay in the shop. No hold is saved: each is worked out when it's
// needed, so it starts and ends by itself and changes nothing.
import server/members { Members }
import ../share/parcel { Hold, Status }
import ./order { Order }
import ./standing
import ./state { State }

// Why this order is on hold, or none if it isn't.
pub fn hold_on(db: State, accounts: Members, order: Order) -> Hold? {
  claim (result is not none) == is_held(db, accounts, order)
  claim if result is some(hold) {
    hold.excess == max(0, over_limit_by(db, order.customer_id))
      and hold.is_disabled == (accounts.get(order.customer_id)?.disabled == true)
  }

  if order.stage is not :waiting { return none }
  excess = standing.excess_of(db, order.customer_id)
  is_disabled = accounts.get(order.customer_id)?.disabled == true
  if excess > 0 or is_disabled { Hold { excess, is_disabled } } else { none }
}

// Which of a list of orders are on hold. Each customer's history is replayed only once, however
// many parcels they have.
pub type Holds { by_customer: Map<Text, Bool> }

pub fn Holds.new(db: State, accounts: Members, orders: [(Int, Order)]) -> Holds {
  claim every (_, order) in orders { result.covers(order) == is_held(db, accounts, order) }

  var by_customer = Map<Text, Bool>()
  for done, (_, order) in orders {
    invariant every id, has_hold in by_customer { has_hold == is_untrusted(db, accounts, id) }
    invariant every (_, earlier) in orders[..done] {
      earlier.stage is not :waiting or by_customer.has(earlier.customer_id)
    }

    if order.stage is :waiting and not by_customer.has(order.customer_id) {
      by_customer[order.customer_id] = hold_on(db, accounts, order) is not none
    }
  }

  Holds { by_customer }
}

// This only knows the orders that it was made from, so include each waiting one that you'll ask
// about.
pub fn Holds.covers(self, order: Order) -> Bool {
  order.stage is :waiting and @by_customer.get(order.customer_id) == true
}

pub fn Holds.status_of(self, order: Order) -> Status { status_shown(order, @covers(order)) }

// The status that an order's customer and the manager see.
pub fn status_shown(order: Order, is_on_hold: Bool) -> Status {
  if is_on_hold { :on_hold } else { order.status() }
}

// ## What the claims mean

pub spec fn is_held(db: State, accounts: Members, order: Order) -> Bool {
  order.stage is :waiting and is_untrusted(db, accounts, order.customer_id)
}

spec fn is_untrusted(db: State, accounts: Members, customer_id: Str) -> Bool {
  over_limit_by(db, customer_id) > 0 or accounts.get(customer_id)?.disabled == true
}

spec fn over_limit_by(db: State, customer_id: Str) -> Int {
  (db.unpaid.row(customer_id) else 0) - standing.limit_of(db, customer_id)
}
