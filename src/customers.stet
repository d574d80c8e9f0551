// Customers' limits, and how they came by them.
import calls
import server/backend { Request, Staff, User }
import ../share/allowance { Allowance }
import ../share/ladder { Outcome }
import ../share/parcel { Dispute, Hold }
import ./access
import ./holds
import ./order { Visit }
import ./orders { OrderSummary, summaries_of }
import ./standing
import ./state { State, read_with_accounts }

// One visit, and what it did to the customer's rung.
pub data Move {
  key number: Int,
  at: Moment,
  outcome: Outcome,
  dispute: Dispute,
  is_corrected: Bool,
  from_rung: Int,
  to_rung: Int,
}

// Staff can't order, so they're shown no limit of their own. The shop, the basket and the limit's
// screen all await this, which keeps staff out of them.
export query my_allowance(user: User, db: State) -> Allowance {
  access.check_role(user, :customer, wording: :no_permission)
  standing.allowance_of(db, user.id)
}

// Why the user's waiting parcels are on hold, or none if none is. A hold covers them all.
export query my_hold(user: User, request: Request) -> Hold? {
  access.check_role(user, :customer, wording: :no_permission)
  read_with_accounts(request, (db, accounts) => {
    // Whoever is signed in isn't disabled, so this spares most customers a walk of their orders.
    if standing.excess_of(db, user.id) == 0 { return none }
    own = access.orders_of(db, user, user.id)
    (_, waiting) = try own.first_where(((_, order)) => order.stage is :waiting)
    holds.hold_on(db, accounts, waiting)
  })
}

export query my_moves(user: User, db: State) -> List<Move> { moves_of(db, user, user.id) }

pub data Customer {
  name: Text,
  allowance: Allowance,
  open_orders: List<OrderSummary>,
  moves: List<Move>,
}

export query one(staff: Staff, request: Request, id: Text) -> Customer {
  user = User.of_staff(staff)
  read_with_accounts(request, (db, accounts) => {
    name = db.name_of(id) else fail calls.not_found("We can't find that customer.")
    open_orders = access.orders_of(db, user, id).filter(((_, order)) => order.is_open())
    Customer {
      name,
      allowance: standing.allowance_of(db, id),
      open_orders: summaries_of(db, accounts, open_orders),
      moves: moves_of(db, user, id),
    }
  })
}

// The newest come first.
fn moves_of(db: State, user: User, customer_id: Str) -> List<Move> {
  visited = access.orders_of(db, user, customer_id)
    .filter_map(
      ((number, order)) => order.visit().map(visit => (number, order.is_corrected(), visit))
    )
    .sorted_by(((_, _, visit)) => visit.position)

  var moves = List<Move>()
  for (number, is_corrected, visit) in visited {
    Visit { at, outcome, dispute, .. } = visit
    from_rung = moves.last()?.to_rung else 1
    to_rung = db.ladder.step(from_rung, outcome)
    moves.push(Move { number, at, outcome, dispute, is_corrected, from_rung, to_rung })
  }

  moves.reversed()
}
