// The manager's tables of every order and every customer, a page at a time.
import fields
import text_search
import extra/data_table { Query, ServerPage }
import server/backend { Request, Staff }
import ../share/parcel { Dispute, Status }
import ./account
import ./holds { Holds }
import ./order { Order }
import ./standing
import ./state { State, read_with_accounts }

pub data OrderRow {
  key number: Int,
  customer_id: Text,
  customer: Text,
  area: Text,
  rider: Text,
  status: Status,
  dispute: Dispute,
  placed_at: Moment,
  total: Int,
}

pub OrderRow is fields.Fields

pub fn OrderRow.new(db: State, held: Holds, number: Int, order: Order) -> OrderRow {
  OrderRow {
    number,
    customer_id: order.customer_id,
    customer: account.name_of(db, order.customer_id),
    area: order.area,
    rider: account.name_of(db, order.rider_id() else ""),
    status: held.status_of(order),
    dispute: order.dispute(),
    placed_at: order.placed_at,
    total: order.total,
  }
}

export query orders(_: Staff, request: Request, query: Query) -> ServerPage<OrderRow> {
  read_with_accounts(request, (db, accounts) => {
    (words, statuses) = (query.search_words(), query.filter_values("status"))
    held = Holds(db, accounts, db.orders_that_are(:waiting))
    var rows = db.orders.all().map(row => OrderRow(db, held, row.key(), row.value()))
    rows.retain(row => statuses.is_empty() or statuses.has(row.status.name))
    rows.retain(row => has_words("{row.number} {row.customer} {row.area} {row.rider}", words))

    sort = query.order("-number")
    match sort.field {
      "customer" => rows.sort_by(row => text_search.fold(row.customer))
      "area" => rows.sort_by(row => text_search.fold(row.area))
      "total" => rows.sort_by(row => row.total)
      else => {}  // They're already in the order of their numbers.
    }

    if sort.is_descending { rows.reverse() }
    query.page_of(rows)
  })
}

pub data CustomerRow {
  key id: Text,
  name: Text,
  rung: Int,
  limit: Int,
  unpaid: Int,
  accepted: Int,
  refused: Int,
}

pub CustomerRow is fields.Fields

pub fn CustomerRow.new(db: State, id: Str) -> CustomerRow {
  (allowance, history) = (standing.allowance_of(db, id), standing.history_of(db, id))
  CustomerRow {
    id,
    name: account.name_of(db, id),
    rung: allowance.rung,
    limit: allowance.limit(),
    unpaid: allowance.unpaid,
    accepted: history.count(outcome => outcome is :accepted),
    refused: history.count(outcome => outcome is :refused),
  }
}

export query customers(_: Staff, db: State, query: Query) -> ServerPage<CustomerRow> {
  words = query.search_words()
  var rows = standing.customer_ids(db).map(id => CustomerRow(db, id))
  rows.retain(row => has_words(row.name, words))

  sort = query.order("name")
  match sort.field {
    "rung" | "limit" => rows.sort_by(row => row.rung)
    "unpaid" => rows.sort_by(row => row.unpaid)
    "accepted" => rows.sort_by(row => row.accepted)
    "refused" => rows.sort_by(row => row.refused)
    else => rows.sort_by(row => text_search.fold(row.name))
  }

  if sort.is_descending { rows.reverse() }
  query.page_of(rows)
}

fn has_words(text: Str, words: [Text]) -> Bool {
  words.all(word => text_search.contains(text, word))
}
