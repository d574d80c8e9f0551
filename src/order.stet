// An order, as it's saved.
import server/store
import ../share/cash { cash_change }
import ../share/ladder { Outcome }
import ../share/parcel { Area, Dispute, Line, Note, Status, Step, Version, status_after, total_of }
import ./shop_day { start_of_day }

pub const first_order_number = 1001

// No order is ever removed, and canceling frees the limit. So without this, anyone who joined could
// fill the server.
pub const max_orders_a_day = 100

// The area is copied from the address, so that riders can choose a parcel without seeing the rest.
pub data Order {
  customer_id: Text,
  lines: List<Line>,
  total: Int,
  area: Area,
  placed_at: Moment,
  log: List<Entry>,
  stage: Stage = :waiting,
} where total > 0 and total == total_of(lines)

pub type Stage = waiting | on_the_way(rider_id: Text) | visited(visit: Visit) | canceled

// What a rider found at the door. `position` is its place in the customer's history, from 0. A time
// wouldn't do for that, since two can be equal and a clock can be set back.
pub data Visit {
  rider_id: Text,
  at: Moment,
  position: Int,
  outcome: Outcome,
  dispute: Dispute = :not_raised,
}

pub data Entry { user_id: Text, at: Moment, step: Step, note: Note = "" }

pub fn Order.version(self, number: Int) -> Version { Version { number, steps: @log.size } }

// Whoever is carrying it, or recorded its outcome.
pub fn Order.rider_id(self) -> Text? {
  match @stage {
    :on_the_way(rider_id) => rider_id
    :visited(visit) => visit.rider_id
    :waiting | :canceled => none
  }
}

pub fn Order.visit(self) -> Visit? {
  claim every visit: Visit { (result == visit) == (@stage == :visited(visit)) }

  if @stage is :visited(visit) { visit } else { none }
}

pub fn Order.dispute(self) -> Dispute { @visit()?.dispute else :not_raised }

pub fn Order.is_corrected(self) -> Bool { @log.any(entry => entry.step is :corrected(_)) }

// This stays true once it has been brought back.
pub fn Order.has_left_the_shop(self) -> Bool { @log.any(entry => entry.step is :picked_up) }

pub fn Order.is_open(self) -> Bool { @stage is :waiting | :on_the_way(_) }

// How much of its customer's limit this order takes up.
pub fn Order.unpaid(self) -> Int {
  claim result == if @stage is :visited(_) | :canceled { 0 } else { @total }

  if @is_open() { @total } else { 0 }
}

// What its rider's book gains or loses if this order is given that outcome.
pub fn Order.cash_change_to(self, outcome: Outcome) -> Int {
  cash_change(@total, @status(), outcome)
}

pub fn Order.status(self) -> Status {
  match @stage {
    :waiting => :waiting
    :on_the_way(_) => :on_the_way
    :canceled => :canceled
    :visited(visit) => status_after(visit.outcome)
  }
}

pub data OrderIndexes {
  customer: store.Index<Text>,
  customer_and_day: store.Index<(Text, Moment)>,  // by the midnight before it was placed
  status: store.Index<Text>,                      // by the Status's name
  visited_at: store.Index<Moment>,
  carrier: store.Index<Text>,  // by rider id, while it's on the way
}

pub OrderIndexes is store.Indexes<Int, Order> {
  fn add_keys(edit self, _number: Int, order: Order) {
    @customer.add(order.customer_id)
    @customer_and_day.add((order.customer_id, start_of_day(order.placed_at)))
    @status.add(order.status().name)
    if order.visit() is some(visit) { @visited_at.add(visit.at) }
    if order.stage is :on_the_way(rider_id) { @carrier.add(rider_id) }
  }
}
