// The part of `State.rules` that's about orders. `was` is none for an order that's being placed,
// and `now` for one that's being removed. These don't use access.stet, so a slip there can't change
// them.
import server/private_rows { Private }
import server/saved_state { Tx }
import ../share/parcel { Address, Line, Step }
import ./order { Order, Visit, max_orders_a_day }
import ./roles { Role }
import ./standing
import ./state { State }

// ## How much a customer may order

pub fn keep_limit_rules(before: State, after: State, edit tx: Tx) {
  within_limit = after.unpaid.all_changes(before.unpaid, (customer_id, old_total, new_total) => {
    rises_only_to_the_limit(customer_id, old_total else 0, new_total else 0, before)
  })

  kept_limit = tx.keeps_rule("no order takes a customer past their limit", within_limit)
  proved require kept_limit

  orders_fit = after.orders.all_changes(
    before.orders,
    (_, was, now) => is_no_swap_over_the_limit(was, now, before, after),
  )
  kept_fit = tx.keeps_rule("nobody orders while they're over their limit", orders_fit)
  proved require kept_fit

  few_orders =
    after.orders.all_changes(before.orders, (_, was, now) => is_not_one_too_many(was, now, after))
  kept_few = tx.keeps_rule("nobody places more than 100 orders in a day", few_orders)
  proved require kept_few
}

// A limit can fall below what's already on order, so only a total that goes up is limited.
fn rises_only_to_the_limit(customer_id: Str, old_total: Int, total: Int, before: State) -> Bool {
  total <= old_total or total <= standing.limit_of(before, customer_id)
}

// The rule above would let a customer who is over their limit swap one order for another. It has
// already tested a total that goes up, so that history isn't replayed again.
fn is_no_swap_over_the_limit(was: Order?, now: Order?, before: State, after: State) -> Bool {
  (none, some(order)) = (was, now) else return true
  (id, total) = (order.customer_id, after.unpaid.get(order.customer_id) else 0)
  total > (before.unpaid.get(id) else 0) or total <= standing.limit_of(before, id)
}

fn is_not_one_too_many(was: Order?, now: Order?, after: State) -> Bool {
  (none, some(order)) = (was, now) else return true
  after.orders_that_day(order.customer_id, order.placed_at) <= max_orders_a_day
}

// ## An order's customer, prices and address

pub fn keep_term_rules(before: State, after: State, edit tx: Tx) {
  own_orders = after.orders.all_changes(
    before.orders,
    (_, was, now) => is_placed_by_its_customer(was, now, tx),
  )
  kept_own_orders = tx.keeps_rule("only a customer orders, and in their own name", own_orders)
  proved require kept_own_orders

  fair_prices = after.orders.all_new_values(
    before.orders,
    order => order.lines,
    lines => are_as_listed(lines, before),
  )
  kept_prices = tx.keeps_rule("an order is charged at the listed prices", fair_prices)
  proved require kept_prices

  own_address = after.addresses.all_changes(before.addresses, (number, _, address) => {
    is_given_by_its_customer(number, address, after, tx)
  })

  kept_address = tx.keeps_rule("only its customer says where an order goes", own_address)
  proved require kept_address

  same_addresses = after.addresses.all_old_rows(before.addresses, _ => false)
  kept_addresses = tx.keeps_rule("an order's address never changes", same_addresses)
  proved require kept_addresses

  same_terms = after.orders.all_changes(before.orders, (_, was, now) => keeps_its_terms(was, now))
  kept_terms = tx.keeps_rule("an order is never removed, and its terms never change", same_terms)
  proved require kept_terms
}

fn is_placed_by_its_customer(was: Order?, now: Order?, tx: Tx) -> Bool {
  (none, some(order)) = (was, now) else return true
  tx.role < Role.rider.rank() and order.customer_id == tx.user_id and order.stage is :waiting
}

fn are_as_listed(lines: [Line], before: State) -> Bool { lines.all(line => before.sells(line)) }

fn is_given_by_its_customer(number: Int, address: Private<Address>?, after: State, tx: Tx) -> Bool {
  address?.owner == tx.user_id and after.orders.get(number)?.customer_id == tx.user_id
}

fn keeps_its_terms(was: Order?, now: Order?) -> Bool {
  earlier = was else return true
  later = now else return false
  later == Order { ..earlier, stage: later.stage, log: later.log }
}

// ## The steps that an order takes

pub fn keep_step_rules(before: State, after: State, edit tx: Tx) {
  moves_are_allowed =
    after.orders.all_changes(before.orders, (_, was, now) => moves_as_allowed(was, now, tx))
  kept_moves = tx.keeps_rule("only the right person moves an order on", moves_are_allowed)
  proved require kept_moves

  are_trusted = after.orders.all_changes(
    before.orders,
    (_, was, now) => leaves_only_if_trusted(was, now, before, tx),
  )
  kept_holds = tx.keeps_rule(
    "no parcel is picked up while its customer is over their limit or disabled",
    are_trusted,
  )
  proved require kept_holds

  no_late_cancel = after.orders.all_changes(
    before.orders,
    (_, was, now) => stays_ordered_once_it_has_left(was, now, tx),
  )
  kept_trips =
    tx.keeps_rule("a customer never cancels a parcel that has left the shop", no_late_cancel)
  proved require kept_trips

  by_manager =
    after.orders.all_changes(before.orders, (_, was, now) => is_corrected_by_manager(was, now, tx))
  kept_outcomes = tx.keeps_rule("only the manager corrects a recorded outcome", by_manager)
  proved require kept_outcomes

  fair_disputes =
    after.orders.all_changes(before.orders, (_, was, now) => is_disputed_once(was, now, tx))
  kept_disputes = tx.keeps_rule("only a refusal is disputed, and only once", fair_disputes)
  proved require kept_disputes

  history_grows =
    after.orders.all_changes(before.orders, (_, was, now) => joins_end_of_history(was, now, before))
  kept_history = tx.keeps_rule("a new outcome goes at the end of the history", history_grows)
  proved require kept_history
}

fn moves_as_allowed(was: Order?, now: Order?, tx: Tx) -> Bool {
  (some(earlier), some(later)) = (was, now) else return true
  is_own = earlier.customer_id == tx.user_id
  is_manager = not is_own and tx.role >= Role.manager.rank()
  is_rider = not is_own and Role.rider.rank() <= tx.role < Role.manager.rank()

  match (earlier.stage, later.stage) {
    (:waiting, :canceled) => is_own or is_manager
    (:on_the_way(_), :canceled) => is_manager
    (:waiting, :on_the_way(rider_id)) => is_rider and rider_id == tx.user_id
    (:on_the_way(rider_id), :waiting) => is_manager or (is_rider and rider_id == tx.user_id)
    (:on_the_way(rider_id), :visited(visit)) =>
      is_rider and rider_id == tx.user_id and visit.rider_id == rider_id
    (:visited(_), :visited(_)) => true  // `is_corrected_by_manager` covers this.
    else => later.stage == earlier.stage
  }
}

fn leaves_only_if_trusted(was: Order?, now: Order?, before: State, tx: Tx) -> Bool {
  (some(earlier), some(later)) = (was, now) else return true
  (:waiting, :on_the_way(_)) = (earlier.stage, later.stage) else return true
  id = earlier.customer_id
  (before.unpaid.get(id) else 0) <= standing.limit_of(before, id)
    and tx.members.get(id)?.disabled != true
}

// The log is true and is never rewritten, so it has every trip that the parcel has been on.
fn stays_ordered_once_it_has_left(was: Order?, now: Order?, tx: Tx) -> Bool {
  (some(earlier), some(later)) = (was, now) else return true
  is_canceled_by_customer = later.stage is :canceled and later.customer_id == tx.user_id
  not is_canceled_by_customer or earlier.log.all(entry => entry.step is not :picked_up)
}

fn is_corrected_by_manager(was: Order?, now: Order?, tx: Tx) -> Bool {
  earlier = was else return true
  recorded = earlier.visit() else return true
  visit = now?.visit() else return false
  if earlier.customer_id == tx.user_id { return visit == Visit { ..recorded, dispute: :open } }

  tx.role >= Role.manager.rank()
    and visit == Visit { ..recorded, outcome: visit.outcome, dispute: visit.dispute }
}

// A dispute only goes forward, so it's raised once. It stays open only on a refusal, which is where
// the manager's overview looks for it.
fn is_disputed_once(was: Order?, now: Order?, tx: Tx) -> Bool {
  later = now else return true
  visit = later.visit() else return true
  recorded = was?.visit() else return visit.dispute is :not_raised
  is_own = later.customer_id == tx.user_id

  match (recorded.dispute, visit.dispute) {
    (:not_raised, :open) => is_own and visit.outcome is :refused
    (:open, :open) => visit.outcome == recorded.outcome
    (:open, :answered) => not is_own and tx.role >= Role.manager.rank()
    else => visit.dispute == recorded.dispute
  }
}

fn joins_end_of_history(was: Order?, now: Order?, before: State) -> Bool {
  (some(earlier), some(later)) = (was, now) else return true
  (none, some(visit)) = (earlier.visit(), later.visit()) else return true
  visit.position == standing.history_of(before, earlier.customer_id).size
}

// ## An order's log

pub fn keep_log_rules(before: State, after: State, edit tx: Tx) {
  are_logged = after.orders.all_changes(before.orders, (_, was, now) => is_logged(was, now, tx))
  kept_log = tx.keeps_rule("every step is logged, and the log is never rewritten", are_logged)
  proved require kept_log

  true_steps =
    after.orders.all_changes(before.orders, (_, was, now) => logs_the_step_taken(was, now))
  kept_steps = tx.keeps_rule("the log names the step that was taken", true_steps)
  proved require kept_steps

  has_reasons = after.orders.all_changes(before.orders, (_, _, now) => gives_its_reason(now, tx))
  kept_reasons = tx.keeps_rule("a step that needs a reason has one", has_reasons)
  proved require kept_reasons

  true_times = after.orders.all_changes(before.orders, (_, was, now) => is_dated_now(was, now, tx))
  kept_times = tx.keeps_rule("a step is dated when it's taken", true_times)
  proved require kept_times
}

fn is_logged(was: Order?, now: Order?, tx: Tx) -> Bool {
  later = now else return true
  entry = later.log.last() else return false
  entry.user_id == tx.user_id and later.log[..later.log.size - 1] == (was?.log else [])
}

fn logs_the_step_taken(was: Order?, now: Order?) -> Bool {
  later = now else return true
  later.log.last() is some(entry) and step_between(was, later) == entry.step
}

// This is none for a change that's no step at all, so nobody can just write in an order's log.
fn step_between(was: Order?, later: Order) -> Step? {
  earlier = was else return :placed
  match (earlier.stage, later.stage) {
    (:waiting | :on_the_way(_), :canceled) => :canceled
    (:waiting, :on_the_way(_)) => :picked_up
    (:on_the_way(_), :waiting) => :brought_back
    (:on_the_way(_), :visited(visit)) => :recorded(visit.outcome)
    (:visited(recorded), :visited(visit)) => match (recorded.dispute, visit.dispute) {
      _ if visit.outcome != recorded.outcome => :corrected(visit.outcome)
      (:not_raised, :open) => :disputed
      (:open, :answered) => :upheld
      else => none
    }
    else => none
  }
}

fn gives_its_reason(now: Order?, tx: Tx) -> Bool {
  later = now else return true
  entry = later.log.last() else return false
  match entry.step {
    :placed | :picked_up | :recorded(:accepted) => true
    :canceled if later.customer_id == tx.user_id => true
    else => not entry.note.is_blank()
  }
}

// A day's cash goes by the time of each visit, so a rider could hide some by backdating one.
fn is_dated_now(was: Order?, now: Order?, tx: Tx) -> Bool {
  later = now else return true
  later.log.last()?.at == tx.now
    and (was is not none or later.placed_at == tx.now)
    and (was?.visit() is not none or later.visit() is none or later.visit()?.at == tx.now)
}
