// What the server saves, and the rules that it follows. Rows are held in memory, and each change is
// synced to a log on disk before the reply is sent.
import error
import server/backend { Request }
import server/members
import server/private_rows { Private }
import server/saved_state
import server/store
import ../share/cash { Amount }
import ../share/ladder { Ladder }
import ../share/parcel { Address, Line, Status }
import ../share/product { Product }
import ./book { Book, CashLine, CashLineIndexes }
import ./carrying_spec { index_has_what_is_carried, on_the_way_with, sum_of_totals }
import ./cash_rules
import ./history_spec { all_are_numbered }
import ./order { Order, OrderIndexes, first_order_number, max_orders_a_day }
import ./order_rules
import ./roles { Role }
import ./shop_day { start_of_day }
import ./standing

// A form shows the message that follows each `where`.
pub type UserName = Text
  where not it.is_blank() and it.char_count() <= 100, "Enter a name of up to 100 characters."

pub type State {
  names: store.Table<Text, UserName> = store.Table(),        // by user id
  pub products: store.Table<Text, Product> = store.Table(),  // by id
  pub ladder: Ladder = Ladder { limits: [15_000, 25_000, 50_000, 80_000, 120_000, 200_000] },
  pub ceiling: Amount? = none,

  // Both of these are by the order's number.
  pub orders: store.Table<Int, Order, store.InMemory, OrderIndexes> = store.Table(),
  pub addresses: store.Table<Int, Private<Address>> = store.Table(),

  pub unpaid: store.Table<Text, Int> = store.Table(),  // what's on order, by customer id

  // These are by rider id, and each book's lines are numbered from 1.
  pub books: store.Table<Text, Book> = store.Table(),
  pub cash_lines: store.Table<(Text, Int), CashLine, store.InMemory, CashLineIndexes> =
    store.Table(),

  // Who last invited each account, by its id. An invitation from before this was kept has no row.
  pub inviters: store.Table<Text, Text> = store.Table(),
}

pub State is store.Tables

// The only way to read a name. main.stet lists the queries that may come here.
pub fn State.name_of(self, user_id: Str) -> UserName? { @names.get(user_id) }

pub fn State.set_name(edit self, user_id: Str, name: UserName) { @names.put(user_id, name) }
pub fn State.remove_name(edit self, user_id: Str) { @names.remove(user_id) }

pub spec fn State.differs_only_in_people(self, before: State) -> Bool {
  identical(self, State { ..before, names: @names, inviters: @inviters })
}

// A book isn't saved until it has a line.
pub fn State.book_of(self, rider_id: Str) -> Book {
  // The rules and the mutations both call this, so only this claim would notice a mistake in it.
  claim result == (@books.row(rider_id) else Book { lines: 0, balance: 0 })

  @books.get(rider_id) else Book {}
}

pub fn State.is_reversed(self, rider_id: Text, number: Int) -> Bool {
  // The rules and the mutations both call this, so only this claim would notice a mistake in it.
  claim result == any key: (Text, Int) {
    @cash_lines.row(key) is some(line)
      and line.rider_id == rider_id
      and line.kind is :reversal(reversed, _)
      and reversed == number
  }

  @cash_lines.count_by(it => it.reverses, (rider_id, number)) > 0
}

pub fn State.orders_that_are(self, status: Status) -> List<(Int, Order)> {
  @orders.all_with_key(it => it.status, status.name).to_list()
}

// The total of the parcels that a rider has on the way.
pub fn State.carried_by(self, rider_id: Text) -> Int {
  // The rules and the mutations both call this, so only this claim would notice a mistake in it.
  claim result == sum_of_totals(on_the_way_with(@orders.entries(), rider_id))

  rows = @orders.all_with_key(it => it.carrier, rider_id).to_list()
  proof index_has_what_is_carried(self, rider_id, rows)
  rows.sum(row => row.1.total)
}

pub fn State.orders_visited(self, since: Moment) -> List<(Int, Order)> {
  @orders.all_by(it => it.visited_at).from(since).to_list()
}

// How many orders a customer has placed on the same day as `at`, whatever has become of them.
pub fn State.orders_that_day(self, customer_id: Text, at: Moment) -> Int {
  // The rules and the checkout both call this, so only these claims would notice a mistake in it.
  claim result == min(@rows_that_day(customer_id, at).size(), 1 << 50)
  claim every number: Int {
    @rows_that_day(customer_id, at).has(number)
      == (@orders.row(number) is some(order)
        and order.customer_id == customer_id
        and start_of_day(order.placed_at) == start_of_day(at))
  }

  @orders.count_by(it => it.customer_and_day, (customer_id, start_of_day(at)))
}

spec fn State.rows_that_day(self, customer_id: Text, at: Moment) -> SpecMap<Int, Order> {
  @orders.rows_with(it => it.customer_and_day, (customer_id, start_of_day(at)))
}

// Whether a line's product is on sale, at that price and by that name.
pub fn State.sells(self, line: Line) -> Bool {
  // The rules and the checkout both call this, so only this claim would notice a mistake in it.
  claim result
    == (@products.row(line.product_id) is some(listed)
      and listed.is_on_sale
      and (listed.name, listed.picture, listed.price) == (line.name, line.picture, line.price))

  @products.get(line.product_id) is some(product)
    and product.is_on_sale
    and line == Line(line.product_id, product, line.quantity)
}

// `State.invariants` carries this on through every change.
pub proof fn a_new_shop_is_numbered() { claim all_are_numbered(State {}) }

pub const database = saved_state.Database<State>.new()

// For a query that needs to know who is disabled, which a query that takes `db` can't find out.
pub fn read_with_accounts<T: Copy + Owned, E: Copy>(
  request: Request,
  answer: pure fn(State, members.Members) -> T fails E | error.Error,
) -> T {
  accounts = database.members()
  database.read(request, db => answer(db, accounts))
}

// Users sign in with an email address that they've shown is theirs. Their session is in a cookie.
pub const store_options: saved_state.Options = saved_state.Options {
  members: members.Options {
    token_transport: :cookie,
    names: :confirmed_emails,
    top_role: Role.manager.rank(),  // so that a manager who leaves can be removed by another
  },
}

pub State is saved_state.Stored {
  keeps_members = true
  keeps_jobs = true
  staff_role = Role.manager.rank()  // The lowest rank for an export that takes `Staff`.

  // This runs after every change, whichever mutation made it. If a rule is broken, nothing is
  // saved. Each `proved require` has `stet prove` show that no mutation can break that rule.
  fn rules(before: State, after: State, edit tx: saved_state.Tx) {
    State {
      names,
      products,
      ladder,
      ceiling,
      orders,
      addresses,
      unpaid,
      books: _,
      cash_lines: _,
      inviters,
    } = after

    is_manager = tx.role >= Role.manager.rank()

    only_own_name = names.all_changes(before.names, (member_id, _, _) => member_id == tx.user_id)
    kept_names =
      tx.keeps_rule("only the manager can set someone else's name", only_own_name or is_manager)
    proved require kept_names

    true_inviters = inviters.all_changes(before.inviters, (_, _, inviter_id) => {
      is_manager and (inviter_id is none or inviter_id == tx.user_id)
    })

    kept_inviters = tx.keeps_rule("a manager invites only in their own name", true_inviters)
    proved require kept_inviters

    same_products = products.all_changes(before.products, (_, _, _) => false)
    kept_products =
      tx.keeps_rule("only the manager changes the products", same_products or is_manager)
    proved require kept_products

    kept_ladder =
      tx.keeps_rule("only the manager changes the ladder", ladder == before.ladder or is_manager)
    proved require kept_ladder

    kept_ceiling =
      tx.keeps_rule("only the manager changes the ceiling", ceiling == before.ceiling or is_manager)
    proved require kept_ceiling

    // A limit can fall below what's already on order, so only a total that goes up is limited.
    within_limit = unpaid.all_changes(before.unpaid, (customer_id, old_total, new_total) => {
      total = new_total else 0
      total <= (old_total else 0) or total <= standing.limit_of(before, customer_id)
    })

    kept_limit = tx.keeps_rule("no order takes a customer past their limit", within_limit)
    proved require kept_limit

    // The rule above would let a customer who is over their limit swap one order for another.
    // It has already tested a total that goes up, so that history isn't replayed again.
    orders_fit = orders.all_changes(before.orders, (_, was, now) => {
      (none, some(order)) = (was, now) else return true
      (id, total) = (order.customer_id, unpaid.get(order.customer_id) else 0)
      total > (before.unpaid.get(id) else 0) or total <= standing.limit_of(before, id)
    })

    kept_fit = tx.keeps_rule("nobody orders while they're over their limit", orders_fit)
    proved require kept_fit

    few_orders = orders.all_changes(before.orders, (_, was, now) => {
      (none, some(order)) = (was, now) else return true
      after.orders_that_day(order.customer_id, order.placed_at) <= max_orders_a_day
    })

    kept_few = tx.keeps_rule("nobody places more than 100 orders in a day", few_orders)
    proved require kept_few

    own_orders = orders.all_changes(before.orders, (_, was, now) => {
      order_rules.is_placed_by_its_customer(was, now, tx)
    })

    kept_own_orders = tx.keeps_rule("only a customer orders, and in their own name", own_orders)
    proved require kept_own_orders

    fair_prices = orders.all_new_values(
      before.orders,
      order => order.lines,
      lines => lines.all(line => before.sells(line)),
    )

    kept_prices = tx.keeps_rule("an order is charged at the listed prices", fair_prices)
    proved require kept_prices

    own_address = addresses.all_changes(before.addresses, (number, _, address) => {
      address?.owner == tx.user_id and orders.get(number)?.customer_id == tx.user_id
    })

    kept_address = tx.keeps_rule("only its customer says where an order goes", own_address)
    proved require kept_address

    same_addresses = addresses.all_old_rows(before.addresses, _ => false)
    kept_addresses = tx.keeps_rule("an order's address never changes", same_addresses)
    proved require kept_addresses

    same_terms =
      orders.all_changes(before.orders, (_, was, now) => order_rules.keeps_its_terms(was, now))
    kept_terms = tx.keeps_rule("an order is never removed, and its terms never change", same_terms)
    proved require kept_terms

    moves_are_allowed =
      orders.all_changes(before.orders, (_, was, now) => order_rules.moves_as_allowed(was, now, tx))
    kept_moves = tx.keeps_rule("only the right person moves an order on", moves_are_allowed)
    proved require kept_moves

    are_trusted = orders.all_changes(
      before.orders,
      (_, was, now) => order_rules.leaves_only_if_trusted(was, now, before, tx),
    )
    kept_holds = tx.keeps_rule(
      "no parcel is picked up while its customer is over their limit or disabled",
      are_trusted,
    )
    proved require kept_holds

    no_late_cancel = orders.all_changes(
      before.orders,
      (_, was, now) => order_rules.stays_ordered_once_it_has_left(was, now, tx),
    )
    kept_trips =
      tx.keeps_rule("a customer never cancels a parcel that has left the shop", no_late_cancel)
    proved require kept_trips

    by_manager = orders.all_changes(
      before.orders,
      (_, was, now) => order_rules.is_corrected_by_manager(was, now, tx),
    )
    kept_outcomes = tx.keeps_rule("only the manager corrects a recorded outcome", by_manager)
    proved require kept_outcomes

    fair_disputes =
      orders.all_changes(before.orders, (_, was, now) => order_rules.is_disputed_once(was, now, tx))
    kept_disputes = tx.keeps_rule("only a refusal is disputed, and only once", fair_disputes)
    proved require kept_disputes

    history_grows = orders.all_changes(
      before.orders,
      (_, was, now) => order_rules.joins_end_of_history(was, now, before),
    )
    kept_history = tx.keeps_rule("a new outcome goes at the end of the history", history_grows)
    proved require kept_history

    are_logged =
      orders.all_changes(before.orders, (_, was, now) => order_rules.is_logged(was, now, tx))
    kept_log = tx.keeps_rule("every step is logged, and the log is never rewritten", are_logged)
    proved require kept_log

    true_steps =
      orders.all_changes(before.orders, (_, was, now) => order_rules.logs_the_step_taken(was, now))
    kept_steps = tx.keeps_rule("the log names the step that was taken", true_steps)
    proved require kept_steps

    has_reasons =
      orders.all_changes(before.orders, (_, _, now) => order_rules.gives_its_reason(now, tx))
    kept_reasons = tx.keeps_rule("a step that needs a reason has one", has_reasons)
    proved require kept_reasons

    true_times =
      orders.all_changes(before.orders, (_, was, now) => order_rules.is_dated_now(was, now, tx))
    kept_times = tx.keeps_rule("a step is dated when it's taken", true_times)
    proved require kept_times

    // ## Cash
    cash_rules.keep_line_rules(before, after, edit tx)
    cash_rules.keep_parcel_rules(before, after, edit tx)
    cash_rules.keep_settling_rules(before, after, edit tx)
    cash_rules.keep_ceiling_rule(before, after, edit tx)
  }

  // These are proved too, and a release tests them on the rows that it starts with.
  fn invariants(before: State, after: State, edit checks: saved_state.Checks) {
    adds_up = after.orders.totals_match(
      before.orders,
      key: order => order.customer_id,
      amount: order => order.unpaid(),
      totals: after.unpaid,
      totals_before: before.unpaid,
      total: total => total,
    )

    kept_totals = checks.keeps_rule("what's on order is the sum of the open orders", adds_up)
    proved require kept_totals

    // The checkout counts the orders to number the next, and would stick at a number that's taken.
    in_sequence = after.orders.all_changes(before.orders, (number, was, _) => {
      was is not none
        or (number >= first_order_number and number - first_order_number < after.orders.size())
    })

    kept_sequence = checks.keeps_rule("orders are numbered in one sequence", in_sequence)
    proved require kept_sequence

    // A parcel with no address would vanish from the round of the rider who picked it up. `rules`
    // stops an address from being removed later.
    have_addresses = after.orders.all_changes(before.orders, (number, was, now) => {
      was is not none or after.addresses.get(number)?.owner == now?.customer_id
    })

    kept_addresses = checks.keeps_rule("every order has an address", have_addresses)
    proved require kept_addresses

    balances_add_up = after.cash_lines.totals_match(
      before.cash_lines,
      key: line => line.rider_id,
      amount: line => line.amount,
      totals: after.books,
      totals_before: before.books,
      total: book => book.balance,
    )

    kept_balances = checks.keeps_rule("a balance is the sum of its book's lines", balances_add_up)
    proved require kept_balances

    lines_add_up = after.cash_lines.totals_match(
      before.cash_lines,
      key: line => line.rider_id,
      amount: _ => 1,
      totals: after.books,
      totals_before: before.books,
      total: book => book.lines,
    )

    kept_counts = checks.keeps_rule("a book counts its lines", lines_add_up)
    proved require kept_counts

    // The claim on `standing.history_of` rests on this. It replays every history, so it's only
    // tested at a start, when `before` is empty. After that it's proved of each change.
    are_numbered = before.orders.size() > 0 or standing.has_numbered_histories(after)
    checks.guard_rule("a history has no gap and no repeat", are_numbered)
    proved require if checks.have_passed() { are_numbered }  // a step for a start's proof
    proved require if all_are_numbered(before) and checks.have_passed() { all_are_numbered(after) }
  }
}
