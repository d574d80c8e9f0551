// A rider's cash book, as it's saved.
import server/backend { Tx }
import server/store
import ../share/cash { BookVersion, Kind }
import ./state { State }

// `balance` is what the rider owes. It's negative if the shop owes them.
pub data Book { lines: Int = 0, balance: Int = 0 }

// `amount` is negative for a line that takes something off, and `balance` is the book's after it.
pub data CashLine {
  rider_id: Text,
  user_id: Text,  // who made it
  at: Moment,
  kind: Kind,
  amount: Int,
  balance: Int,
}

pub data CashLineIndexes {
  reverses: store.Index<(Text, Int)>,  // by the key of the line that it reverses
}

pub CashLineIndexes is store.Indexes<(Text, Int), CashLine> {
  fn add_keys(edit self, _key: (Text, Int), line: CashLine) {
    if line.kind is :reversal(number, _) { @reverses.add((line.rider_id, number)) }
  }
}

pub fn Book.version(self, rider_id: Str) -> BookVersion { BookVersion { rider_id, lines: @lines } }

// Puts a line at the end of a rider's book, and keeps the balance right.
pub fn add_line(edit db: State, tx: Tx, rider_id: Text, kind: Kind, amount: Int) {
  was = db.book_of(rider_id)
  (lines, balance) = (was.lines + 1, was.balance + amount)
  line = CashLine { rider_id, user_id: tx.user_id, at: tx.now, kind, amount, balance }
  db.cash_lines.insert((rider_id, lines), line)
  db.books.put(rider_id, Book { lines, balance })
}
