// The shop's ladder, which the manager keeps.
import calls { Edit }
import server/backend { Staff, User }
import ../share/ladder { Ladder }
import ./state { State }

// Visitors may read this too, since it's the shop's offer.
export query current(_user: User?, db: State) -> Ladder by anyone { db.ladder }

// No rung is saved anywhere, so every customer's limit follows at once.
// allow(mass-assignment): The manager may set the whole ladder.
export mutation update(_: Staff, edit db: State, change: Edit<Ladder>) -> Ladder {
  db.ladder = change.over(db.ladder)
  db.ladder
}
