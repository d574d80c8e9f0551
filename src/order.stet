// An order, as it's saved.
import server/store
import ../share/ladder { Outcome }
import ../share/parcel { Area, Line, Status, total_of }

// The area is copied from the address, so that riders can choose a parcel without seeing the rest.
pub data Order {
  customer_id: Text,
  lines: List<Line>,
  total: Int,
  area: Area,
  placed_at: Moment,
  stage: Stage = :waiting,
} where total > 0 and total == total_of(lines)

pub type Stage = waiting | on_the_way(rider_id: Text) | visited(visit: Visit) | canceled

// What a rider found at the door. `position` is its place in the customer's history, from 0. A time
// wouldn't do for that, since two can be equal and a clock can be set back.
pub data Visit { rider_id: Text, at: Moment, position: Int, outcome: Outcome }

pub fn Order.visit(self) -> Visit? {
  if @stage is :visited(visit) { visit } else { none }
}

pub fn Order.is_open(self) -> Bool { @stage is :waiting | :on_the_way(_) }

// How much of its customer's limit this order takes up.
pub fn Order.unpaid(self) -> Int {
  claim result == if @stage is :visited(_) | :canceled { 0 } else { @total }

  if @is_open() { @total } else { 0 }
}

pub fn Order.status(self) -> Status {
  match @stage {
    :waiting => :waiting
    :on_the_way(_) => :on_the_way
    :canceled => :canceled
    :visited(visit) => match visit.outcome {
      :accepted => :accepted
      :refused => :refused
      :shop_fault => :shop_fault
    }
  }
}

pub data OrderIndexes { customer: store.Index<Text> }

pub OrderIndexes is store.Indexes<Int, Order> {
  fn add_keys(edit self, _number: Int, order: Order) { @customer.add(order.customer_id) }
}
