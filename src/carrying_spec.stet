// What a rider is carrying, for the claim on `State.carried_by`, and the two proofs that the
// ceiling's rule rests on. None of this ever runs.
import ./order { Order }
import ./state { State }

pub spec fn on_the_way_with(rows: [(Int, Order)], rider_id: Text) -> [(Int, Order)] {
  rows.filter(row => row.1.stage == :on_the_way(rider_id))
}

pub spec fn sum_of_totals(rows: [(Int, Order)]) -> Int { rows.sum(row => row.1.total) }

// The index of carriers gives the same rows as the filter above, and in the same order.
pub proof fn index_has_what_is_carried(db: State, rider_id: Text, rows: [(Int, Order)]) {
  require identical(rows, db.orders.all_with_key(it => it.carrier, rider_id).to_list())
  claim identical(rows, on_the_way_with(db.orders.entries(), rider_id))

  carried = on_the_way_with(db.orders.entries(), rider_id)
  prove every i in 1..rows.size { rows[i - 1].0 < rows[i].0 }
  prove every row in rows {
    any other in carried { identical(other, row) }
  }

  prove every number: Int {
    db.orders.row(number)?.stage != :on_the_way(rider_id) or any row in rows { row.0 == number }
  }

  prove every (number, order) in rows { identical(db.orders.row(number), some(order)) }
  prove every (number, order) in carried {
    identical(db.orders.row(number), some(order)) and order.stage == :on_the_way(rider_id)
  }

  prove carried.strictly_sorted((a, b) => a.0 < b.0)
  prove every row in carried {
    any other in rows { identical(other, row) }
  }

  same_members_sorted(rows, carried, (a, b) => a.0 < b.0)
}

// A pick-up adds just that parcel's total to what its rider is carrying.
pub proof fn carries_one_more(before: State, after: State, rider_id: Text, number: Int) {
  require after.orders.differs_only_at(before.orders, number)
  require before.orders.row(number)?.stage == :waiting
  require after.orders.row(number)?.stage == :on_the_way(rider_id)
  claim sum_of_totals(on_the_way_with(after.orders.entries(), rider_id))
    == sum_of_totals(on_the_way_with(before.orders.entries(), rider_id))
      + (after.orders.row(number)?.total else 0)

  was = on_the_way_with(before.orders.entries(), rider_id)
  now = on_the_way_with(after.orders.entries(), rider_id)
  prove was.strictly_sorted((a, b) => a.0 < b.0)
  prove now.strictly_sorted((a, b) => a.0 < b.0)
  at = now.find_where(row => row.0 == number) else return
  prove every row in was {
    any other in now.without(at) { identical(other, row) }
  }

  prove every row in now.without(at) {
    any other in was { identical(other, row) }
  }

  prove now.without(at).strictly_sorted((a, b) => a.0 < b.0)
  same_members_sorted(now.without(at), was, (a, b) => a.0 < b.0)
  sum_without(now, at, row => row.1.total)
}
