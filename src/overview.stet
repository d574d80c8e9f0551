// The manager's first screen: what needs a decision, and how deliveries are going.
import server/backend { Now, Request, Staff }
import ./account
import ./holds { Holds }
import ./order { Order }
import ./registers { CustomerRow, OrderRow }
import ./shop_day { start_of_day }
import ./standing
import ./state { State, read_with_accounts }

const days_shown = 14

pub data Tally { accepted: Int, refused: Int, shop_faults: Int }
pub data Day { key start: Moment, tally: Tally }
pub data RiderDay { key id: Text, name: Text, carrying: Int, tally: Tally, cash: Int }

pub data Overview {
  unpaid: Int,
  waiting: Int,  // for a rider, so not those on hold
  on_hold: Int,
  on_the_way: Int,
  riders_owe: Int,  // with nothing taken off for what the shop owes others
  disputes: List<OrderRow>,
  over_limit: List<CustomerRow>,
  days: List<Day>,         // with today last
  riders: List<RiderDay>,  // those who carry a parcel, or have recorded one today
}

export query today(_: Staff, request: Request, now: Now) -> Overview {
  read_with_accounts(request, (db, accounts) => {
    owing = standing.customer_ids(db)
      .filter(id => standing.unpaid_of(db, id) > 0)
      .map(id => CustomerRow(db, id))

    at_the_shop = db.orders_that_are(:waiting)
    held = Holds(db, accounts, at_the_shop)
    on_hold = at_the_shop.count(((_, order)) => held.covers(order))

    Overview {
      unpaid: owing.sum(customer => customer.unpaid),
      waiting: at_the_shop.size - on_hold,
      on_hold,
      on_the_way: db.orders_that_are(:on_the_way).size,
      riders_owe: db.books.all().values().sum(book => max(0, book.balance)),
      disputes: db.orders_that_are(:refused)
        .filter(((_, order)) => order.dispute() is :open)
        .map(((number, order)) => OrderRow(db, held, number, order)),
      over_limit: owing.filter(customer => customer.unpaid > customer.limit),
      days: recent_days(db, start_of_day(now)),
      riders: riders_since(db, start_of_day(now)),
    }
  })
}

fn Tally.new(orders: [Order]) -> Tally {
  Tally {
    accepted: orders.count(order => order.status() is :accepted),
    refused: orders.count(order => order.status() is :refused),
    shop_faults: orders.count(order => order.status() is :shop_fault),
  }
}

fn recent_days(db: State, midnight: Moment) -> List<Day> {
  List.filled_by(days_shown, i => {
    start = midnight - 24h * (days_shown - 1 - i)
    visited = db.orders.all_by(it => it.visited_at).from(start).before(start + 24h).values()
    Day { start, tally: Tally(visited) }
  })
}

fn riders_since(db: State, midnight: Moment) -> List<RiderDay> {
  var by_rider = Map<Text, List<Order>>()
  for (_, order) in db.orders_that_are(:on_the_way) + db.orders_visited(midnight) {
    if order.rider_id() is some(id) { by_rider.get_or_insert(id, []).push(order) }
  }

  riders = by_rider.map((id, orders) => RiderDay {
    id,
    name: account.name_of(db, id),
    carrying: orders.count(order => order.is_open()),
    tally: Tally(orders),
    cash: orders.filter(order => order.status() is :accepted).sum(order => order.total),
  })

  riders.sorted_by(rider => copy rider.name)
}
