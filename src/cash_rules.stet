// How the cash books may change, and what the ceiling allows, for `State.rules`. These don't use
// access.stet, or the code that works out a line's amount, so a slip there can't change them.
import server/saved_state { Tx }
import ./book { Book, CashLine }
import ./order { Order }
import ./roles { Role }
import ./state { State }

// A line is saved under its rider's id and its number.
type LineKey = (Text, Int)

// So one change adds at most one line to a book.
pub fn ends_its_book(key: LineKey, line: CashLine, before: State, after: State) -> Bool {
  was = before.book_of(line.rider_id)
  key.0 == line.rider_id
    and key.1 == was.lines + 1
    and line.balance == was.balance + line.amount
    and after.book_of(line.rider_id) == Book { lines: key.1, balance: line.balance }
}

// A rider's own line is only ever for a parcel that they've just delivered.
pub fn is_by_the_right_person(line: CashLine, tx: Tx) -> Bool {
  if line.kind is :accepted(_) {
    line.rider_id == tx.user_id and tx.role < Role.manager.rank()
  } else {
    line.rider_id != tx.user_id and tx.role >= Role.manager.rank()
  }
}

// What the customer has paid for this order, going by its outcome.
fn paid(order: Order?) -> Int {
  if order is some(it) and it.visit()?.outcome == :accepted { it.total } else { 0 }
}

// If this order has become or stopped being accepted, its rider's book has a new line for it.
pub fn has_its_line(number: Int, before: State, after: State) -> Bool {
  (was, now) = (before.orders.get(number), after.orders.get(number))
  if paid(was) == paid(now) { return true }
  visit = now?.visit() else return false
  key = (visit.rider_id, before.book_of(visit.rider_id).lines + 1)
  not before.cash_lines.has(key) and after.cash_lines.get(key)?.kind.order() == number
}

// If this new line is for an order, that has just become or stopped being accepted.
pub fn matches_its_parcel(line: CashLine, before: State, after: State) -> Bool {
  number = line.kind.order() else return true
  (was, now) = (before.orders.get(number), after.orders.get(number))
  line.amount != 0
    and line.amount == paid(now) - paid(was)
    and now?.visit()?.rider_id == line.rider_id
    and (line.kind is :accepted(_)) == (was?.visit() is none)
}

pub fn settles_only_what_is_owed(line: CashLine, before: State) -> Bool {
  balance = before.book_of(line.rider_id).balance
  match line.kind {
    :hand_in | :write_off(_) => line.amount < 0 and balance + line.amount >= 0
    :pay_back => line.amount > 0 and balance + line.amount <= 0
    :accepted(_) | :correction(_) | :reversal(_, _) => true
  }
}

pub fn reverses_a_settlement_once(line: CashLine, before: State) -> Bool {
  :reversal(number, _) = line.kind else return true
  before.cash_lines.get((line.rider_id, number)) is some(reversed)
    and reversed.kind is :hand_in | :write_off(_) | :pay_back
    and line.amount + reversed.amount == 0
    and not before.is_reversed(line.rider_id, number)
}

pub fn gives_its_reason(line: CashLine) -> Bool {
  if line.kind is :write_off(reason) | :reversal(_, reason) { not reason.is_blank() } else { true }
}

// This goes by what the rider carries afterward, so it covers a change that picks up several.
pub fn leaves_within_the_ceiling(was: Order?, now: Order?, before: State, after: State) -> Bool {
  (some(earlier), some(later), some(ceiling)) = (was, now, before.ceiling) else return true
  (:waiting, :on_the_way(rider_id)) = (earlier.stage, later.stage) else return true
  (owed, carrying) = (max(0, before.book_of(rider_id).balance), after.carried_by(rider_id))
  owed + carrying <= ceiling or (owed == 0 and carrying == later.total)
}
