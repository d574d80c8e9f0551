// Writing off the small change that's left in many books, in one go.
import calls { Seen }
import extra/text_order
import server/backend { Staff, Tx, User }
import ../share/cash { Amount, Reason }
import ./access
import ./account
import ./book { Book, add_line }
import ./state { State }

pub data SmallBalance { key rider_id: Text, name: Text, lines: Int, balance: Int }

// `books` has the most owed first. No manager makes a line in their own book, so it's never there.
pub data Preview { books: List<SmallBalance>, total: Int, leaves_out_own: Bool }

export query preview(staff: Staff, db: State, up_to: Amount) -> Preview {
  user = User.of_staff(staff)
  books = db.books.all()
    .to_list()
    .filter(((rider_id, book)) => is_small(book, up_to) and access.may_write_in(user, rider_id))
    .map(((rider_id, book)) => SmallBalance {
      rider_id,
      name: account.name_of(db, rider_id),
      lines: book.lines,
      balance: book.balance,
    })
    .sorted_by(book => (-book.balance, text_order.sort_key(book.name)))

  Preview {
    books,
    total: books.sum(book => book.balance),
    leaves_out_own: is_small(db.book_of(user.id), up_to),
  }
}

pub data ShownBook { lines: Int, balance: Int }

// `skipped` has the ids of the riders whose books got no line.
pub data Report { books: Int = 0, total: Int = 0, skipped: List<Text> = [] }

// `seen` is the preview's books, by rider id, so none is there twice. It comes from the browser, so
// each is tested again. One that has changed is skipped, and doesn't stop the rest.
export mutation write_off(
  user: User,
  edit db: State,
  edit tx: Tx,
  up_to: Amount,
  seen: Seen<Map<Text, ShownBook>>,
  reason: Reason,
) -> Report {
  access.check_role(user, :manager)
  var report = Report {}
  for rider_id, shown in seen.value {
    book = db.book_of(rider_id)
    is_as_shown = book.lines == shown.lines and book.balance == shown.balance
    if is_as_shown and is_small(book, up_to) and access.may_write_in(user, rider_id) {
      add_line(edit db, tx, rider_id, :write_off(reason), -book.balance)
      report.books += 1
      report.total += book.balance
    } else {
      report.skipped.push(rider_id)
    }
  }

  report
}

fn is_small(book: Book, up_to: Amount) -> Bool { 1 <= book.balance <= up_to }
