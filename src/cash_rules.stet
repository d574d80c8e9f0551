// The part of `State.rules` that's about the cash books and the ceiling. It doesn't use
// access.stet, or the code that works out a line's amount, so a slip there can't change it.
import server/saved_state { Tx }
import ./book { Book, CashLine }
import ./order { Order }
import ./roles { Role }
import ./state { State }

// ## Every line

pub fn keep_line_rules(before: State, after: State, edit tx: Tx) {
  same_lines = after.cash_lines.all_old_rows(before.cash_lines, _ => false)
  kept_lines = tx.keeps_rule("no line is ever changed or removed", same_lines)
  proved require kept_lines

  come_last = after.cash_lines.all_changes(before.cash_lines, (key, _, now) => {
    now is some(line) and ends_its_book(key, line, before, after)
  })

  kept_order = tx.keeps_rule("a new line ends its book, with the balance after it", come_last)
  proved require kept_order

  are_signed = after.cash_lines.all_changes(before.cash_lines, (_, _, now) => {
    now is some(line) and is_signed(line, tx)
  })

  kept_signed = tx.keeps_rule("a line says truly who made it and when", are_signed)
  proved require kept_signed

  right_makers = after.cash_lines.all_changes(before.cash_lines, (_, _, now) => {
    now is some(line) and is_by_the_right_person(line, tx)
  })

  kept_makers =
    tx.keeps_rule("only a manager settles or corrects cash, and never their own", right_makers)
  proved require kept_makers
}

// A line is saved under its rider's id and its number.
type LineKey = (Text, Int)

// So one change adds at most one line to a book.
fn ends_its_book(key: LineKey, line: CashLine, before: State, after: State) -> Bool {
  was = before.book_of(line.rider_id)
  key.0 == line.rider_id
    and key.1 == was.lines + 1
    and line.balance == was.balance + line.amount
    and after.book_of(line.rider_id) == Book { lines: key.1, balance: line.balance }
}

fn is_signed(line: CashLine, tx: Tx) -> Bool { line.user_id == tx.user_id and line.at == tx.now }

// A rider's own line is only ever for a parcel that they've just delivered.
fn is_by_the_right_person(line: CashLine, tx: Tx) -> Bool {
  if line.kind is :accepted(_) {
    line.rider_id == tx.user_id and tx.role < Role.manager.rank()
  } else {
    line.rider_id != tx.user_id and tx.role >= Role.manager.rank()
  }
}

// ## A parcel's lines

pub fn keep_parcel_rules(before: State, after: State, edit tx: Tx) {
  have_lines =
    after.orders.all_changes(before.orders, (number, _, _) => has_its_line(number, before, after))
  kept_cash = tx.keeps_rule("a parcel that becomes or stops being accepted gets a line", have_lines)
  proved require kept_cash

  match_parcels = after.cash_lines.all_changes(before.cash_lines, (_, _, now) => {
    now is some(line) and matches_its_parcel(line, before, after)
  })

  kept_amounts = tx.keeps_rule("a parcel's line is for the change in what was paid", match_parcels)
  proved require kept_amounts
}

// What the customer has paid for this order, going by its outcome.
fn paid(order: Order?) -> Int {
  if order is some(it) and it.visit()?.outcome == :accepted { it.total } else { 0 }
}

// If this order has become or stopped being accepted, its rider's book has a new line for it.
fn has_its_line(number: Int, before: State, after: State) -> Bool {
  (was, now) = (before.orders.get(number), after.orders.get(number))
  if paid(was) == paid(now) { return true }
  visit = now?.visit() else return false
  key = (visit.rider_id, before.book_of(visit.rider_id).lines + 1)
  not before.cash_lines.has(key) and after.cash_lines.get(key)?.kind.order() == number
}

// If this new line is for an order, that has just become or stopped being accepted.
fn matches_its_parcel(line: CashLine, before: State, after: State) -> Bool {
  number = line.kind.order() else return true
  (was, now) = (before.orders.get(number), after.orders.get(number))
  line.amount != 0
    and line.amount == paid(now) - paid(was)
    and now?.visit()?.rider_id == line.rider_id
    and (line.kind is :accepted(_)) == (was?.visit() is none)
}

// ## Settling and reversing

pub fn keep_settling_rules(before: State, after: State, edit tx: Tx) {
  settle_fairly = after.cash_lines.all_changes(before.cash_lines, (_, _, now) => {
    now is some(line) and settles_only_what_is_owed(line, before)
  })

  kept_settling = tx.keeps_rule("no more is settled than is owed", settle_fairly)
  proved require kept_settling

  reverse_fairly = after.cash_lines.all_changes(before.cash_lines, (_, _, now) => {
    now is some(line) and reverses_a_settlement_once(line, before)
  })

  kept_reversals = tx.keeps_rule("a reversal undoes a settlement, and only once", reverse_fairly)
  proved require kept_reversals

  are_explained = after.cash_lines.all_changes(before.cash_lines, (_, _, now) => {
    now is some(line) and gives_its_reason(line)
  })

  kept_explained = tx.keeps_rule("a write-off or a reversal has a reason", are_explained)
  proved require kept_explained
}

fn settles_only_what_is_owed(line: CashLine, before: State) -> Bool {
  balance = before.book_of(line.rider_id).balance
  match line.kind {
    :hand_in | :write_off(_) => line.amount < 0 and balance + line.amount >= 0
    :pay_back => line.amount > 0 and balance + line.amount <= 0
    :accepted(_) | :correction(_) | :reversal(_, _) => true
  }
}

fn reverses_a_settlement_once(line: CashLine, before: State) -> Bool {
  :reversal(number, _) = line.kind else return true
  before.cash_lines.get((line.rider_id, number)) is some(reversed)
    and reversed.kind is :hand_in | :write_off(_) | :pay_back
    and line.amount + reversed.amount == 0
    and not before.is_reversed(line.rider_id, number)
}

fn gives_its_reason(line: CashLine) -> Bool {
  if line.kind is :write_off(reason) | :reversal(_, reason) { not reason.is_blank() } else { true }
}

// ## The ceiling

pub fn keep_ceiling_rule(before: State, after: State, edit tx: Tx) {
  stay_under = after.orders.all_changes(before.orders, (_, was, now) => {
    leaves_within_the_ceiling(was, now, before, after)
  })

  kept_under = tx.keeps_rule("no pick-up takes a rider past the ceiling", stay_under)
  proved require kept_under
}

// This goes by what the rider carries afterward, so it covers a change that picks up several.
fn leaves_within_the_ceiling(was: Order?, now: Order?, before: State, after: State) -> Bool {
  (some(earlier), some(later), some(ceiling)) = (was, now, before.ceiling) else return true
  (:waiting, :on_the_way(rider_id)) = (earlier.stage, later.stage) else return true
  (owed, carrying) = (max(0, before.book_of(rider_id).balance), after.carried_by(rider_id))
  owed + carrying <= ceiling or (owed == 0 and carrying == later.total)
}
