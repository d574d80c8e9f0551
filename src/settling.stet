// How the manager settles a rider's cash. Each step is given the book as they saw it, and is
// refused if that has gained a line since.
//
// `State.rules` would hold if every step were refused. So each of these claims exactly when it's
// taken, and that it's saved as it was asked for.
import calls { Seen }
import server/backend { Tx, User }
import ../share/cash { Amount, BookVersion, Kind }
import ../share/naira { naira }
import ../share/parcel { Note }
import ./access
import ./book { Book, add_line }
import ./roles { Role }
import ./state { State }

export mutation hand_in(
  user: User,
  edit db: State,
  edit tx: Tx,
  seen: Seen<BookVersion>,
  amount: Amount,
) {
  claim succeeds == (may_settle(old db, user, seen) and amount <= balance(old db, seen))
  claim if succeeds { is_saved(old db, db, seen, :hand_in, -amount) }

  check_rider_owes(book_as_seen(db, user, seen), amount)
  add_line(edit db, tx, seen.value.rider_id, :hand_in, -amount)
}

export mutation write_off(
  user: User,
  edit db: State,
  edit tx: Tx,
  seen: Seen<BookVersion>,
  amount: Amount,
  note: Note,
) {
  claim succeeds
    == (may_settle(old db, user, seen) and amount <= balance(old db, seen) and not note.is_blank())
  claim if succeeds { is_saved(old db, db, seen, :write_off(note), -amount) }

  check_rider_owes(book_as_seen(db, user, seen), amount)
  if note.is_blank() {
    fail calls.invalid("Say why it's being written off.", field: "note")
  }

  add_line(edit db, tx, seen.value.rider_id, :write_off(note), -amount)
}

export mutation pay_back(
  user: User,
  edit db: State,
  edit tx: Tx,
  seen: Seen<BookVersion>,
  amount: Amount,
) {
  claim succeeds == (may_settle(old db, user, seen) and amount <= -balance(old db, seen))
  claim if succeeds { is_saved(old db, db, seen, :pay_back, amount) }

  owed = max(0, -book_as_seen(db, user, seen).balance)
  if amount > owed {
    fail calls.invalid("That's more than the {naira(owed)} that the shop owes.", field: "amount")
  }

  add_line(edit db, tx, seen.value.rider_id, :pay_back, amount)
}

// The line stays as it is, and its opposite goes at the end of the book.
export mutation reverse_line(
  user: User,
  edit db: State,
  edit tx: Tx,
  seen: Seen<BookVersion>,
  number: Int,
  note: Note,
) {
  claim succeeds
    == (may_settle(old db, user, seen)
      and (old db).cash_lines.row((seen.value.rider_id, number)) is some(was)
      and was.kind is :hand_in | :write_off(_) | :pay_back
      and not (old db).is_reversed(seen.value.rider_id, number)
      and not note.is_blank())
  claim if succeeds and (old db).cash_lines.row((seen.value.rider_id, number)) is some(was) {
    is_saved(old db, db, seen, :reversal(number, note), -was.amount)
  }

  rider_id = seen.value.rider_id
  _ = book_as_seen(db, user, seen)
  line = db.cash_lines.get((rider_id, number)) else fail calls.not_found("There's no such line.")
  if not line.kind.is_settlement() {
    fail calls.invalid("Only a hand-in, a write-off or a pay-back can be reversed.")
  }

  if db.is_reversed(rider_id, number) { fail calls.invalid("That line is already reversed.") }
  if note.is_blank() {
    fail calls.invalid("Say why it's being reversed.", field: "note")
  }

  add_line(edit db, tx, rider_id, :reversal(number, note), -line.amount)
}

fn book_as_seen(db: State, user: User, seen: Seen<BookVersion>) -> Book {
  rider_id = seen.value.rider_id
  access.check_may_write_in(user, rider_id)
  book = db.book_of(rider_id)
  seen.check_unchanged(book.version(rider_id), "This book has just changed. Please look again.")
  book
}

fn check_rider_owes(book: Book, amount: Amount) {
  owed = max(0, book.balance)
  if amount > owed {
    fail calls.invalid("That's more than the {naira(owed)} that they owe.", field: "amount")
  }
}

// ## What the claims mean
// These don't use access.stet, so a slip there can't change them.

// Whether it's a manager, and the book is someone else's and hasn't changed since it was seen.
spec fn may_settle(db: State, user: User, seen: Seen<BookVersion>) -> Bool {
  user.role >= Role.manager.rank()
    and user.id != seen.value.rider_id
    and db.book_of(seen.value.rider_id).lines == seen.value.lines
}

spec fn balance(db: State, seen: Seen<BookVersion>) -> Int {
  db.book_of(seen.value.rider_id).balance
}

// Whether this book, and no other, has one more line, of this kind and amount. `State.rules` proves
// the rest of what the line says.
spec fn is_saved(
  before: State,
  after: State,
  seen: Seen<BookVersion>,
  kind: Kind,
  amount: Int,
) -> Bool {
  every number: Int {
    if number == seen.value.lines + 1 {
      after.cash_lines.differs_only_at(before.cash_lines, (seen.value.rider_id, number))
        and after.cash_lines.row((seen.value.rider_id, number)) is some(line)
        and line.kind == kind
        and line.amount == amount
    }
  }
}
