// Who may see and do what. Queries and mutations get their rows from these functions, and don't
// test the user themselves.
//
// An export that's open to every manager, and to nobody else, usually just takes `Staff`. Those
// that correct an outcome, answer a dispute, settle cash or write off small balances take `User`
// and ask here, since no manager may do those to their own order or book.
import calls
import server/backend { User }
import server/members { Members }
import server/private_rows
import server/private_rows { Private }
import ../share/ladder { Outcome }
import ../share/parcel { Action, Address, Dispute, Status }
import ../share/product { Product }
import ./book { Book }
import ./holds { Holds }
import ./order { Order }
import ./roles
import ./roles { Role }
import ./state { State }

// How someone with the wrong role is refused. `no_permission` has the words that `Staff` refuses
// in, so choose it for a query that keeps other roles out of a screen. The one screen that names
// its role instead is /round.
pub type Wording = names_the_role | no_permission

// Refuses anyone who doesn't have exactly this role.
pub fn check_role(user: User, role: Role, wording: Wording = :names_the_role) {
  if roles.with_rank(user.role) == role { return }
  match wording {
    :names_the_role => fail calls.forbidden("Only a {role.name} can do that.")
    :no_permission => fail calls.forbidden("You don't have permission to do that.")
  }
}

// Everyone who is signed in may see what's on sale. These are by id.
pub fn products_on_sale(db: State) -> List<(Text, Product)> {
  db.products.all().to_list().filter(((_, product)) => product.is_on_sale)
}

// ## Orders

// What someone is to one order. Its customer stays that even if they've since joined the staff.
type Party = its_customer | its_rider | another_rider | manager | stranger

fn party_to(order: Order, user: User) -> Party {
  if order.customer_id == user.id { return :its_customer }
  match roles.with_rank(user.role) {
    :customer => :stranger
    :rider => if order.rider_id() == user.id { :its_rider } else { :another_rider }
    :manager => :manager
  }
}

// Why an action isn't allowed, or none if it is.
fn refusal(action: Action, party: Party, order: Order) -> Str? {
  status = order.status()
  match action {
    :cancel if party is :its_customer and status is :waiting and order.has_left_the_shop() =>
      "This order has already been out with a rider, so only the manager can cancel it."
    :cancel => cancel_refusal(party, status)
    :pick_up => pick_up_refusal(party, status)
    :bring_back => bring_back_refusal(party, status)
    :record => record_refusal(party, status)
    :correct => correct_refusal(party, status)
    :dispute => dispute_refusal(party, status, order.dispute())
    :uphold => uphold_refusal(party, order.dispute())
  }
}

// In each of these tables, the first row that matches wins.
table cancel_refusal(party: Party, status: Status) -> Str? {
  :its_customer or :manager | :waiting    => none
  :manager                  | :on_the_way => none
  :its_customer             | :on_the_way => "A rider has already set off with this order."
  :its_customer or :manager | _           => "This order is already finished."
  _                         | _           => "Only its customer or the manager can cancel an order."
}

table pick_up_refusal(party: Party, status: Status) -> Str? {
  :another_rider               | :waiting => none
  :its_rider or :another_rider | _        => "That parcel is no longer waiting."
  :its_customer                | _        => "You can't deliver your own order."
  _                            | _        => "Only a rider can pick up a parcel."
}

table bring_back_refusal(party: Party, status: Status) -> Str? {
  :its_rider or :manager | :on_the_way => none
  :manager               | _           => "No rider has that parcel."
  _                      | _           => "You aren't carrying that parcel."
}

table record_refusal(party: Party, status: Status) -> Str? {
  :its_rider | :on_the_way => none
  :its_rider | _           => "That's already recorded. Only the manager can correct it."
  _          | _           => "You aren't carrying that parcel."
}

table correct_refusal(party: Party, status: Status) -> Str? {
  :manager      | :accepted or :refused or :shop_fault => none
  :manager      | _                                    => "This order has no outcome to correct."
  :its_customer | _                                    => "You can't correct your own order."
  _             | _                                    => "Only the manager can correct an outcome."
}

table dispute_refusal(party: Party, status: Status, dispute: Dispute) -> Str? {
  :its_customer | :refused | :not_raised => none
  :its_customer | :refused | _           => "You've already asked the manager about this order."
  :its_customer | _        | _           => "Only a refusal can be disputed."
  _             | _        | _           => "Only its customer can dispute a refusal."
}

table uphold_refusal(party: Party, dispute: Dispute) -> Str? {
  :manager      | :open => none
  :manager      | _     => "This order has no dispute to answer."
  :its_customer | _     => "You can't answer your own dispute."
  _             | _     => "Only the manager can answer a dispute."
}

// The page offers just these, so it shows no button that the server would refuse.
pub fn actions(user: User, order: Order) -> List<Action> {
  Action.all
    .filter(action => refusal(action, party_to(order, user), order) is none)
    .filter(action => action is not :correct or not corrections(user, order).is_empty())
}

// The outcomes that `user` may correct this order to.
pub fn corrections(user: User, order: Order) -> List<Outcome> {
  visit = order.visit() else return []
  if refusal(:correct, party_to(order, user), order) is not none { return [] }
  Outcome.all.filter(outcome => {
    outcome != visit.outcome
      and (order.cash_change_to(outcome) == 0 or may_write_in(user, visit.rider_id))
  })
}

// Whether `corrections` leaves out "accepted" because `user` recorded this parcel as a rider, so
// that its line would go in their own book.
pub fn needs_another_manager_to_accept(user: User, order: Order) -> Bool {
  visit = order.visit() else return false
  party_to(order, user) is :manager
    and visit.outcome is not :accepted
    and not may_write_in(user, visit.rider_id)
}

const no_such_order = "We can't find that order."

// The whole of an order, with its log, is only for its customer and the manager.
pub fn order_to_read(db: State, user: User, number: Int) -> Order {
  claim if succeeds {
    db.orders.row(number) == result
      and (result.customer_id == user.id or user.role >= Role.manager.rank())
  }

  found = db.orders.get(number) else fail calls.not_found(no_such_order)
  if party_to(found, user) is not :its_customer | :manager { fail calls.not_found(no_such_order) }
  found
}

// All of one customer's orders, by number, with the oldest first.
pub fn orders_of(db: State, user: User, customer_id: Str) -> List<(Int, Order)> {
  claim succeeds == (customer_id == user.id or user.role >= Role.manager.rank())
  claim if succeeds {
    every (number, order) in result {
      db.orders.row(number) == order and order.customer_id == customer_id
    }
  }

  if customer_id != user.id { check_role(user, :manager) }
  db.orders.all_with_key(it => it.customer, customer_id).to_list()
}

// This is the only function that can look inside a saved address.
pub fn address(db: State, user: User, number: Int) -> Address? {
  claim (result is not none)
    == (db.addresses.row(number) is not none
      and db.orders.row(number) is some(its_order)
      and (its_order.customer_id == user.id
        or user.role >= Role.manager.rank()
        or (user.role >= Role.rider.rank() and its_order.stage == :on_the_way(user.id))))

  // It's this order's address, and not another's.
  claim if result is some(given) and db.addresses.row(number) is some(saved) {
    saved == Private(saved.owner, given)
  }

  (found, stored) = (try db.orders.get(number), try db.addresses.get(number))
  may_see = match party_to(found, user) {
    :its_customer | :manager => true
    :its_rider => found.is_open()
    :another_rider | :stranger => false
  }

  if may_see { copy stored.read(private_rows.read_as(stored.owner)) } else { none }
}

// Returns the order if `user` may do `action` to it.
pub fn order_to(action: Action, db: State, user: User, number: Int) -> Order {
  order = db.orders.get(number) else fail calls.not_found(no_such_order)
  party = party_to(order, user)
  if party is :stranger { fail calls.not_found(no_such_order) }
  if refusal(action, party, order) is some(reason) { fail calls.forbidden(reason) }
  order
}

// ## A rider's parcels
// Each list is by number, with the oldest first.

pub fn waiting_parcels(db: State, accounts: Members, user: User) -> List<(Int, Order)> {
  claim if succeeds {
    every (_, order) in result { not holds.is_held(db, accounts, order) }
  }

  // No other parcel is kept from the riders.
  claim every number: Int {
    if succeeds
        and db.orders.row(number) is some(order)
        and order.customer_id != user.id
        and order.stage is :waiting
        and not holds.is_held(db, accounts, order) {
      any row in result { row.0 == number }
    }
  }

  check_role(user, :rider)
  waiting = db.orders_that_are(:waiting)
  prove every number: Int {
    db.orders.row(number)?.stage != :waiting or any row in waiting { row.0 == number }
  }

  held = Holds(db, accounts, waiting)
  prove every (number, order) in waiting { db.orders.row(number) == order }
  waiting.filter(((_, order)) => party_to(order, user) is :another_rider and not held.covers(order))
}

pub fn carried_parcels(db: State, user: User) -> List<(Int, Order)> {
  claim every (number, order) in result {
    db.orders.row(number) == order and order.stage == :on_the_way(user.id)
  }

  // No parcel drops off its rider's round.
  claim every number: Int {
    if user.role == Role.rider.rank()
        and db.orders.row(number) is some(order)
        and order.customer_id != user.id
        and order.stage == :on_the_way(user.id) {
      any row in result { row.0 == number }
    }
  }

  db.orders_that_are(:on_the_way).filter(((_, order)) => party_to(order, user) is :its_rider)
}

pub fn recorded_parcels(db: State, user: User, since: Moment) -> List<(Int, Order)> {
  db.orders_visited(since).filter(((_, order)) => party_to(order, user) is :its_rider)
}

// ## Cash books

// A book's lines are read only once this has given its reader the book.
pub fn book_to_read(db: State, user: User, rider_id: Str) -> Book {
  claim succeeds
    == (user.role >= Role.manager.rank()
      or (user.role >= Role.rider.rank() and rider_id == user.id))
  claim if succeeds { result == db.book_of(rider_id) }

  if roles.with_rank(user.role) is not :rider or rider_id != user.id { check_role(user, :manager) }
  db.book_of(rider_id)
}

// For a line that a manager makes. They may have been a rider, and so have a book of their own.
pub fn may_write_in(user: User, rider_id: Str) -> Bool {
  roles.with_rank(user.role) is :manager and rider_id != user.id
}

pub fn check_may_write_in(user: User, rider_id: Str) {
  check_role(user, :manager)
  if not may_write_in(user, rider_id) {
    fail calls.forbidden("Only another manager can change your own cash book.")
  }
}
