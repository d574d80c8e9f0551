// The shop's ladder, which the manager keeps.
import calls { Edit }
import server/backend { Staff, User }
import ../share/ladder { Ladder }
import ./access
import ./standing
import ./state { State }

// Visitors may read this too, since it's the shop's offer.
export query current(_user: User?, db: State) -> Ladder by anyone { db.ladder }

// The editor awaits this in place of `current`, so that it opens only for a manager.
export query to_edit(_: Staff, db: State) -> Ladder { db.ladder }

// No rung is saved anywhere, so every customer's limit follows at once.
// allow(mass-assignment): The manager may set the whole ladder.
export mutation update(_: Staff, edit db: State, change: Edit<Ladder>) -> Ladder {
  // So a hold that this starts or ends changes no order or history.
  claim identical(db.orders, old db.orders)

  db.ladder = change.over(db.ladder)
  db.ladder
}

// How many customers a ladder would affect, of those who have ever ordered.
pub data Effect {
  ladder: Ladder,
  on_each_rung: List<Int>,
  raised: Int = 0,
  lowered: Int = 0,
  over_limit: Int = 0,
  shuts_out_newcomers: Bool,
}

// allow(mass-assignment): This ladder is only tried, and isn't saved.
export query effect_of(_: Staff, db: State, ladder: Ladder) -> Effect {
  cheapest = access.products_on_sale(db).map(((_, product)) => product.price).min()
  var effect = Effect {
    ladder,
    on_each_rung: List.filled(ladder.top(), 0),
    shuts_out_newcomers: (cheapest else 0) > ladder.limit_at(1),
  }

  for id in standing.customer_ids(db) {
    rung = ladder.rung_after(standing.history_of(db, id))
    (limit, limit_now) = (ladder.limit_at(rung), standing.limit_of(db, id))
    effect.on_each_rung[rung - 1] += 1
    if limit > limit_now { effect.raised += 1 }
    if limit < limit_now { effect.lowered += 1 }
    if limit < standing.unpaid_of(db, id) { effect.over_limit += 1 }
  }

  effect
}
