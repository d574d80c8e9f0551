// The most of the shop's money that a rider may set off with, which the manager keeps.
import calls { Edit }
import server/backend { Staff }
import ../share/cash { Amount, Purse }
import ./state { State, on_the_way_with, sum_of_totals }

export query current(_: Staff, db: State) -> Amount? { db.ceiling }

// None removes it. A rider who is already past a new ceiling keeps the parcels that they have.
export mutation update(_: Staff, edit db: State, change: Edit<Amount?>) -> Amount? {
  db.ceiling = change.over(db.ceiling)
  db.ceiling
}

pub fn purse_of(db: State, rider_id: Text) -> Purse {
  Purse {
    balance: db.book_of(rider_id).balance,
    carrying: db.carried_by(rider_id),
    ceiling: db.ceiling,
  }
}

// A pick-up adds just that parcel's total to what its rider is carrying.
pub proof fn carries_one_more(before: State, after: State, rider_id: Text, number: Int) {
  require after.orders.differs_only_at(before.orders, number)
  require before.orders.row(number)?.stage == :waiting
  require after.orders.row(number)?.stage == :on_the_way(rider_id)
  claim sum_of_totals(on_the_way_with(after.orders.entries(), rider_id))
    == sum_of_totals(on_the_way_with(before.orders.entries(), rider_id))
      + (after.orders.row(number)?.total else 0)

  was = on_the_way_with(before.orders.entries(), rider_id)
  now = on_the_way_with(after.orders.entries(), rider_id)
  prove was.strictly_sorted((a, b) => a.0 < b.0)
  prove now.strictly_sorted((a, b) => a.0 < b.0)
  at = now.find_where(row => row.0 == number) else return
  prove every row in was {
    any other in now.without(at) { identical(other, row) }
  }

  prove every row in now.without(at) {
    any other in was { identical(other, row) }
  }

  prove now.without(at).strictly_sorted((a, b) => a.0 < b.0)
  same_members_sorted(now.without(at), was, (a, b) => a.0 < b.0)
  sum_without(now, at, row => row.1.total)
}
