// Who may see and do what. Queries and mutations get their rows from these functions, and don't
// test the user themselves. Those that only a manager may call take `Staff`, which refuses anyone
// else.
import calls
import server/backend { User }
import ../share/parcel { Action, Status }
import ../share/product { Product }
import ./order { Order }
import ./roles
import ./roles { Role }
import ./state { State }

pub fn check_role(user: User, role: Role) {
  if roles.with_rank(user.role) != role { fail calls.forbidden("Only a {role.name} can do that.") }
}

// Everyone who is signed in may see what's on sale. These are by id.
pub fn products_on_sale(db: State) -> List<(Text, Product)> {
  db.products.all().to_list().filter(((_, product)) => product.is_on_sale)
}

// ## Orders

// What someone is to one order. Its customer stays that even if they've since joined the staff.
type Party = its_customer | its_rider | another_rider | manager | stranger

fn party_to(order: Order, user: User) -> Party {
  if order.customer_id == user.id { return :its_customer }
  match roles.with_rank(user.role) {
    :customer => :stranger
    :rider => if order.rider_id() == user.id { :its_rider } else { :another_rider }
    :manager => :manager
  }
}

// Why an action isn't allowed, or none if it is. The first row that matches wins.
table refusal(action: Action, party: Party, status: Status) -> Str? {
  :cancel     | :its_customer or :manager    | :waiting    => none
  :cancel     | :manager                     | :on_the_way => none
  :cancel     | :its_customer                | :on_the_way => "A rider has already set off with this order."
  :cancel     | :its_customer or :manager    | _           => "This order is already finished."
  :cancel     | _                            | _           => "Only its customer or the manager can cancel an order."
  :pick_up    | :another_rider               | :waiting    => none
  :pick_up    | :its_rider or :another_rider | _           => "That parcel is no longer waiting."
  :pick_up    | :its_customer                | _           => "You can't deliver your own order."
  :pick_up    | _                            | _           => "Only a rider can pick up a parcel."
  :bring_back | :its_rider or :manager       | :on_the_way => none
  :bring_back | :manager                     | _           => "No rider has that parcel."
  :bring_back | _                            | _           => "You aren't carrying that parcel."
  :record     | :its_rider                   | :on_the_way => none
  :record     | :its_rider                   | _           => "That's already recorded. Only the manager can correct it."
  :record     | _                            | _           => "You aren't carrying that parcel."
}

// The page offers just these, so it shows no button that the server would refuse.
pub fn actions(user: User, order: Order) -> List<Action> {
  Action.all.filter(action => refusal(action, party_to(order, user), order.status()) is none)
}

const no_such_order = "We can't find that order."

// Returns the order if `user` may do `action` to it.
pub fn order_to(action: Action, db: State, user: User, number: Int) -> Order {
  order = db.orders.get(number) else fail calls.not_found(no_such_order)
  party = party_to(order, user)
  if party is :stranger { fail calls.not_found(no_such_order) }
  if refusal(action, party, order.status()) is some(reason) { fail calls.forbidden(reason) }
  order
}
