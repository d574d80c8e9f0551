// What the server saves, and the rules that it follows. Those about orders and cash are written out
// in order_rules.stet and cash_rules.stet. Rows are held in memory, and each change is synced to a
// log on disk before the reply is sent.
import error
import server/backend { Request }
import server/members
import server/private_rows { Private }
import server/saved_state
import server/store
import ../share/cash { Amount }
import ../share/ladder { Ladder }
import ../share/parcel { Address, Line, Status }
import ../share/product { Product }
import ./book { Book, CashLine, CashLineIndexes }
import ./carrying_spec { index_has_what_is_carried, on_the_way_with, sum_of_totals }
import ./cash_rules
import ./history_spec { all_are_numbered }
import ./order { Order, OrderIndexes, first_order_number }
import ./order_rules
import ./roles { Role }
import ./shop_day { start_of_day }
import ./standing

// A form shows the message that follows each `where`.
pub type UserName = Text
  where not it.is_blank() and it.char_count() <= 100, "Enter a name of up to 100 characters."

pub type State {
  names: store.Table<Text, UserName> = store.Table(),        // by user id
  pub products: store.Table<Text, Product> = store.Table(),  // by id
  pub ladder: Ladder = Ladder { limits: [15_000, 25_000, 50_000, 80_000, 120_000, 200_000] },
  pub ceiling: Amount? = none,

  // Both of these are by the order's number.
  pub orders: store.Table<Int, Order, store.InMemory, OrderIndexes> = store.Table(),
  pub addresses: store.Table<Int, Private<Address>> = store.Table(),

  pub unpaid: store.Table<Text, Int> = store.Table(),  // what's on order, by customer id

  // These are by rider id, and each book's lines are numbered from 1.
  pub books: store.Table<Text, Book> = store.Table(),
  pub cash_lines: store.Table<(Text, Int), CashLine, store.InMemory, CashLineIndexes> =
    store.Table(),

  // Who last invited each account, by its id. An invitation from before this was kept has no row.
  pub inviters: store.Table<Text, Text> = store.Table(),
}

pub State is store.Tables

// The only way to read a name. main.stet lists the queries that may come here.
pub fn State.name_of(self, user_id: Str) -> UserName? { @names.get(user_id) }

pub fn State.set_name(edit self, user_id: Str, name: UserName) { @names.put(user_id, name) }
pub fn State.remove_name(edit self, user_id: Str) { @names.remove(user_id) }

pub spec fn State.differs_only_in_people(self, before: State) -> Bool {
  identical(self, State { ..before, names: @names, inviters: @inviters })
}

// A book isn't saved until it has a line.
pub fn State.book_of(self, rider_id: Str) -> Book {
  // The rules and the mutations both call this, so only this claim would notice a mistake in it.
  claim result == (@books.row(rider_id) else Book { lines: 0, balance: 0 })

  @books.get(rider_id) else Book {}
}

pub fn State.is_reversed(self, rider_id: Text, number: Int) -> Bool {
  // The rules and the mutations both call this, so only this claim would notice a mistake in it.
  claim result == any key: (Text, Int) {
    @cash_lines.row(key) is some(line)
      and line.rider_id == rider_id
      and line.kind is :reversal(reversed, _)
      and reversed == number
  }

  @cash_lines.count_by(it => it.reverses, (rider_id, number)) > 0
}

pub fn State.orders_that_are(self, status: Status) -> List<(Int, Order)> {
  @orders.all_with_key(it => it.status, status.name).to_list()
}

// The total of the parcels that a rider has on the way.
pub fn State.carried_by(self, rider_id: Text) -> Int {
  // The rules and the mutations both call this, so only this claim would notice a mistake in it.
  claim result == sum_of_totals(on_the_way_with(@orders.entries(), rider_id))

  rows = @orders.all_with_key(it => it.carrier, rider_id).to_list()
  proof index_has_what_is_carried(self, rider_id, rows)
  rows.sum(row => row.1.total)
}

pub fn State.orders_visited(self, since: Moment) -> List<(Int, Order)> {
  @orders.all_by(it => it.visited_at).from(since).to_list()
}

// How many orders a customer has placed on the same day as `at`, whatever has become of them.
pub fn State.orders_that_day(self, customer_id: Text, at: Moment) -> Int {
  // The rules and the checkout both call this, so only these claims would notice a mistake in it.
  claim result == min(@rows_that_day(customer_id, at).size(), 1 << 50)
  claim every number: Int {
    @rows_that_day(customer_id, at).has(number)
      == (@orders.row(number) is some(order)
        and order.customer_id == customer_id
        and start_of_day(order.placed_at) == start_of_day(at))
  }

  @orders.count_by(it => it.customer_and_day, (customer_id, start_of_day(at)))
}

spec fn State.rows_that_day(self, customer_id: Text, at: Moment) -> SpecMap<Int, Order> {
  @orders.rows_with(it => it.customer_and_day, (customer_id, start_of_day(at)))
}

// Whether a line's product is on sale, at that price and by that name.
pub fn State.sells(self, line: Line) -> Bool {
  // The rules and the checkout both call this, so only this claim would notice a mistake in it.
  claim result
    == (@products.row(line.product_id) is some(listed)
      and listed.is_on_sale
      and (listed.name, listed.picture, listed.price) == (line.name, line.picture, line.price))

  @products.get(line.product_id) is some(product)
    and product.is_on_sale
    and line == Line(line.product_id, product, line.quantity)
}

// `State.invariants` carries this on through every change.
pub proof fn a_new_shop_is_numbered() { claim all_are_numbered(State {}) }

pub const database = saved_state.Database<State>.new()

// For a query that needs to know who is disabled, which a query that takes `db` can't find out.
pub fn read_with_accounts<T: Copy + Owned, E: Copy>(
  request: Request,
  answer: pure fn(State, members.Members) -> T fails E | error.Error,
) -> T {
  accounts = database.members()
  database.read(request, db => answer(db, accounts))
}

// Users sign in with an email address that they've shown is theirs. Their session is in a cookie.
pub const store_options: saved_state.Options = saved_state.Options {
  members: members.Options {
    token_transport: :cookie,
    names: :confirmed_emails,
    top_role: Role.manager.rank(),  // so that a manager who leaves can be removed by another
  },
}

pub State is saved_state.Stored {
  keeps_members = true
  keeps_jobs = true
  staff_role = Role.manager.rank()  // The lowest rank for an export that takes `Staff`.

  // This runs after every change, whichever mutation made it. If a rule is broken, nothing is
  // saved. Each `proved require`, here or in a group of rules that this calls, has `stet prove`
  // show that no mutation can break that rule.
  fn rules(before: State, after: State, edit tx: saved_state.Tx) {
    // A new field won't compile until it's listed here, so that its rules aren't forgotten.
    State {
      names,
      inviters,
      products,
      ladder,
      ceiling,
      orders: _,
      addresses: _,
      unpaid: _,
      books: _,
      cash_lines: _,
    } = after

    is_manager = tx.role >= Role.manager.rank()

    // ## People
    only_own_name = names.all_changes(before.names, (member_id, _, _) => member_id == tx.user_id)
    kept_names =
      tx.keeps_rule("only the manager can set someone else's name", only_own_name or is_manager)
    proved require kept_names

    true_inviters = inviters.all_changes(before.inviters, (_, _, inviter_id) => {
      is_manager and (inviter_id is none or inviter_id == tx.user_id)
    })

    kept_inviters = tx.keeps_rule("a manager invites only in their own name", true_inviters)
    proved require kept_inviters

    // ## What the manager keeps
    same_products = products.all_changes(before.products, (_, _, _) => false)
    kept_products =
      tx.keeps_rule("only the manager changes the products", same_products or is_manager)
    proved require kept_products

    kept_ladder =
      tx.keeps_rule("only the manager changes the ladder", ladder == before.ladder or is_manager)
    proved require kept_ladder

    kept_ceiling =
      tx.keeps_rule("only the manager changes the ceiling", ceiling == before.ceiling or is_manager)
    proved require kept_ceiling

    // ## Orders
    order_rules.keep_limit_rules(before, after, edit tx)
    order_rules.keep_term_rules(before, after, edit tx)
    order_rules.keep_step_rules(before, after, edit tx)
    order_rules.keep_log_rules(before, after, edit tx)

    // ## Cash
    cash_rules.keep_line_rules(before, after, edit tx)
    cash_rules.keep_parcel_rules(before, after, edit tx)
    cash_rules.keep_settling_rules(before, after, edit tx)
    cash_rules.keep_ceiling_rule(before, after, edit tx)
  }

  // These are proved too, and a release tests them on the rows that it starts with.
  fn invariants(before: State, after: State, edit checks: saved_state.Checks) {
    // ## Orders
    adds_up = after.orders.totals_match(
      before.orders,
      key: order => order.customer_id,
      amount: order => order.unpaid(),
      totals: after.unpaid,
      totals_before: before.unpaid,
      total: total => total,
    )

    kept_totals = checks.keeps_rule("what's on order is the sum of the open orders", adds_up)
    proved require kept_totals

    // The checkout counts the orders to number the next, and would stick at a number that's taken.
    in_sequence = after.orders.all_changes(before.orders, (number, was, _) => {
      was is not none
        or (number >= first_order_number and number - first_order_number < after.orders.size())
    })

    kept_sequence = checks.keeps_rule("orders are numbered in one sequence", in_sequence)
    proved require kept_sequence

    // A parcel with no address would vanish from the round of the rider who picked it up. `rules`
    // stops an address from being removed later.
    have_addresses = after.orders.all_changes(before.orders, (number, was, now) => {
      was is not none or after.addresses.get(number)?.owner == now?.customer_id
    })

    kept_addresses = checks.keeps_rule("every order has an address", have_addresses)
    proved require kept_addresses

    // ## Cash
    balances_add_up = after.cash_lines.totals_match(
      before.cash_lines,
      key: line => line.rider_id,
      amount: line => line.amount,
      totals: after.books,
      totals_before: before.books,
      total: book => book.balance,
    )

    kept_balances = checks.keeps_rule("a balance is the sum of its book's lines", balances_add_up)
    proved require kept_balances

    lines_add_up = after.cash_lines.totals_match(
      before.cash_lines,
      key: line => line.rider_id,
      amount: _ => 1,
      totals: after.books,
      totals_before: before.books,
      total: book => book.lines,
    )

    kept_counts = checks.keeps_rule("a book counts its lines", lines_add_up)
    proved require kept_counts

    // ## Histories
    // The claim on `standing.history_of` rests on this. It replays every history, so it's only
    // tested at a start, when `before` is empty. After that it's proved of each change.
    are_numbered = before.orders.size() > 0 or standing.has_numbered_histories(after)
    checks.guard_rule("a history has no gap and no repeat", are_numbered)
    proved require if checks.have_passed() { are_numbered }  // a step for a start's proof
    proved require if all_are_numbered(before) and checks.have_passed() { all_are_numbered(after) }
  }
}
