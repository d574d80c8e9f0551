// Proves that a name reaches only those who may see it. Each function here changes someone's name,
// and claims that a query's reply or refusal stays the same. main.stet proves that every other
// query that reads a name is the manager's. Nothing calls this code, and it doesn't ask access.stet
// who may see what, so a slip there can't change it.
import extra/data_table { Query }
import server/backend { Now, User }
import server/members { Members }
import ./account
import ./account { UserName }
import ./books
import ./orders
import ./roles { Role }
import ./rounds
import ./state { State }

// An account has only its own name.
pub fn account_hides_names(
  edit db: State,
  user: User,
  person_id: Str,
  other_name: UserName,
) -> ProofOnly<Bool> fails nothing {
  claim result

  before = answer(() => account.me(user, db))
  db.set_name(person_id, other_name)
  after = answer(() => account.me(user, db))
  proof_only(person_id == user.id or identical(before, after))
}

// An order tells its customer who took each step, and tells nobody else but a manager anything.
pub fn order_hides_names(
  edit db: State,
  accounts: Members,
  user: User,
  number: Int,
  person_id: Str,
  other_name: UserName,
) -> ProofOnly<Bool> fails nothing {
  claim result

  spec may_know = person_id == user.id
    or user.role >= Role.manager.rank()
    or (db.orders.row(number) is some(order)
      and order.customer_id == user.id
      and any entry in order.log { entry.user_id == person_id })

  before = answer(() => orders.details_of(user, db, accounts, number))
  db.set_name(person_id, other_name)
  after = answer(() => orders.details_of(user, db, accounts, number))
  proof_only(may_know or identical(before, after))
}

// A round names a customer only while its rider is carrying one of their parcels.
pub fn round_hides_names(
  edit db: State,
  accounts: Members,
  user: User,
  now: Now,
  person_id: Str,
  other_name: UserName,
) -> ProofOnly<Bool> fails nothing {
  claim result

  spec may_know = user.role >= Role.rider.rank() and any number: Int {
    db.orders.row(number) is some(order)
      and order.customer_id == person_id
      and order.stage == :on_the_way(user.id)
  }

  before = answer(() => rounds.round_of(user, db, accounts, now))
  db.set_name(person_id, other_name)
  after = answer(() => rounds.round_of(user, db, accounts, now))
  proof_only(may_know or identical(before, after))
}

// A book tells its rider who made each line, and tells nobody else but a manager anything.
pub fn book_hides_names(
  edit db: State,
  user: User,
  rider_id: Text,
  query: Query,
  person_id: Str,
  other_name: UserName,
) -> ProofOnly<Bool> fails nothing {
  claim result

  spec may_know = person_id == user.id
    or user.role >= Role.manager.rank()
    or (user.role >= Role.rider.rank()
      and any number: Int { db.cash_lines.row((user.id, number))?.user_id == person_id })

  before = answer(() => books.page_of(user, db, rider_id, query))
  db.set_name(person_id, other_name)
  after = answer(() => books.page_of(user, db, rider_id, query))
  proof_only(may_know or identical(before, after))
}

type Answer<T, E> = replied(T) | refused(E)

fn answer<T, E>(query: fn() -> T fails E) -> Answer<T, E> {
  :replied(query() catch failure { return :refused(failure) })
}
