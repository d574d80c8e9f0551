// How one order may change, for `State.rules`. `was` is none for an order that's being placed, and
// `now` for one that's being removed. These don't use access.stet, so a slip there can't change
// them.
import server/saved_state { Tx }
import ../share/parcel { Step }
import ./order { Order, Visit }
import ./roles { Role }
import ./standing
import ./state { State }

pub fn is_placed_by_its_customer(was: Order?, now: Order?, tx: Tx) -> Bool {
  (none, some(order)) = (was, now) else return true
  tx.role < Role.rider.rank() and order.customer_id == tx.user_id and order.stage is :waiting
}

pub fn keeps_its_terms(was: Order?, now: Order?) -> Bool {
  earlier = was else return true
  later = now else return false
  later == Order { ..earlier, stage: later.stage, log: later.log }
}

pub fn moves_as_allowed(was: Order?, now: Order?, tx: Tx) -> Bool {
  (some(earlier), some(later)) = (was, now) else return true
  is_own = earlier.customer_id == tx.user_id
  is_manager = not is_own and tx.role >= Role.manager.rank()
  is_rider = not is_own and Role.rider.rank() <= tx.role < Role.manager.rank()

  match (earlier.stage, later.stage) {
    (:waiting, :canceled) => is_own or is_manager
    (:on_the_way(_), :canceled) => is_manager
    (:waiting, :on_the_way(rider_id)) => is_rider and rider_id == tx.user_id
    (:on_the_way(rider_id), :waiting) => is_manager or (is_rider and rider_id == tx.user_id)
    (:on_the_way(rider_id), :visited(visit)) =>
      is_rider and rider_id == tx.user_id and visit.rider_id == rider_id
    (:visited(_), :visited(_)) => true  // `is_corrected_by_manager` covers this.
    else => later.stage == earlier.stage
  }
}

pub fn leaves_only_if_trusted(was: Order?, now: Order?, before: State, tx: Tx) -> Bool {
  (some(earlier), some(later)) = (was, now) else return true
  (:waiting, :on_the_way(_)) = (earlier.stage, later.stage) else return true
  id = earlier.customer_id
  (before.unpaid.get(id) else 0) <= standing.limit_of(before, id)
    and tx.members.get(id)?.disabled != true
}

// The log is true and is never rewritten, so it has every trip that the parcel has been on.
pub fn stays_ordered_once_it_has_left(was: Order?, now: Order?, tx: Tx) -> Bool {
  (some(earlier), some(later)) = (was, now) else return true
  is_canceled_by_customer = later.stage is :canceled and later.customer_id == tx.user_id
  not is_canceled_by_customer or earlier.log.all(entry => entry.step is not :picked_up)
}

pub fn is_corrected_by_manager(was: Order?, now: Order?, tx: Tx) -> Bool {
  earlier = was else return true
  recorded = earlier.visit() else return true
  visit = now?.visit() else return false
  if earlier.customer_id == tx.user_id { return visit == Visit { ..recorded, dispute: :open } }

  tx.role >= Role.manager.rank()
    and visit == Visit { ..recorded, outcome: visit.outcome, dispute: visit.dispute }
}

// A dispute only goes forward, so it's raised once. It stays open only on a refusal, which is where
// the manager's overview looks for it.
pub fn is_disputed_once(was: Order?, now: Order?, tx: Tx) -> Bool {
  later = now else return true
  visit = later.visit() else return true
  recorded = was?.visit() else return visit.dispute is :not_raised
  is_own = later.customer_id == tx.user_id

  match (recorded.dispute, visit.dispute) {
    (:not_raised, :open) => is_own and visit.outcome is :refused
    (:open, :open) => visit.outcome == recorded.outcome
    (:open, :answered) => not is_own and tx.role >= Role.manager.rank()
    else => visit.dispute == recorded.dispute
  }
}

pub fn joins_end_of_history(was: Order?, now: Order?, before: State) -> Bool {
  (some(earlier), some(later)) = (was, now) else return true
  (none, some(visit)) = (earlier.visit(), later.visit()) else return true
  visit.position == standing.history_of(before, earlier.customer_id).size
}

pub fn is_logged(was: Order?, now: Order?, tx: Tx) -> Bool {
  later = now else return true
  entry = later.log.last() else return false
  entry.user_id == tx.user_id and later.log[..later.log.size - 1] == (was?.log else [])
}

pub fn logs_the_step_taken(was: Order?, now: Order?) -> Bool {
  later = now else return true
  later.log.last() is some(entry) and step_between(was, later) == entry.step
}

// This is none for a change that's no step at all, so nobody can just write in an order's log.
fn step_between(was: Order?, later: Order) -> Step? {
  earlier = was else return :placed
  match (earlier.stage, later.stage) {
    (:waiting | :on_the_way(_), :canceled) => :canceled
    (:waiting, :on_the_way(_)) => :picked_up
    (:on_the_way(_), :waiting) => :brought_back
    (:on_the_way(_), :visited(visit)) => :recorded(visit.outcome)
    (:visited(recorded), :visited(visit)) => match (recorded.dispute, visit.dispute) {
      _ if visit.outcome != recorded.outcome => :corrected(visit.outcome)
      (:not_raised, :open) => :disputed
      (:open, :answered) => :upheld
      else => none
    }
    else => none
  }
}

pub fn gives_its_reason(now: Order?, tx: Tx) -> Bool {
  later = now else return true
  entry = later.log.last() else return false
  match entry.step {
    :placed | :picked_up | :recorded(:accepted) => true
    :canceled if later.customer_id == tx.user_id => true
    else => not entry.note.is_blank()
  }
}

// A day's cash goes by the time of each visit, so a rider could hide some by backdating one.
pub fn is_dated_now(was: Order?, now: Order?, tx: Tx) -> Bool {
  later = now else return true
  later.log.last()?.at == tx.now
    and (was is not none or later.placed_at == tx.now)
    and (was?.visit() is not none or later.visit() is none or later.visit()?.at == tx.now)
}
