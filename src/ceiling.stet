// The most of the shop's money that a rider may set off with, which the manager keeps.
import calls { Edit }
import server/backend { Staff }
import ../share/cash { Amount, Purse }
import ./state { State }

export query current(_: Staff, db: State) -> Amount? { db.ceiling }

// None removes it. A rider who is already past a new ceiling keeps the parcels that they have.
export mutation update(_: Staff, edit db: State, change: Edit<Amount?>) -> Amount? {
  db.ceiling = change.over(db.ceiling)
  db.ceiling
}

pub fn purse_of(db: State, rider_id: Text) -> Purse {
  Purse {
    balance: db.book_of(rider_id).balance,
    carrying: db.carried_by(rider_id),
    ceiling: db.ceiling,
  }
}
