// Writing off the small change that's left in many books, in one go.
import calls { Seen }
import extra/text_order
import server/backend { Staff, Tx, User }
import ../share/cash { Amount, SmallBalancesReason }
import ./access
import ./account
import ./book { Book, add_line }
import ./roles { Role }
import ./state { State }

pub data SmallBalance { key rider_id: Text, name: Text, lines: Int, balance: Int }

// `books` has the most owed first. No manager makes a line in their own book, so it's never there.
pub data Preview { books: List<SmallBalance>, total: Int, leaves_out_own: Bool }

export query preview(staff: Staff, db: State, up_to: Amount) -> Preview {
  // It has each book that's covered, as it stands, and no other.
  claim succeeds and every shown in result.books {
    is_covered(db, User.of_staff(staff).id, shown.rider_id, up_to)
      and db.book_of(shown.rider_id) == Book { lines: shown.lines, balance: shown.balance }
  }

  claim every rider_id: Text {
    if succeeds
        and User.of_staff(staff).role >= Role.manager.rank()
        and is_covered(db, User.of_staff(staff).id, rider_id, up_to) {
      any shown in result.books { shown.rider_id == rider_id }
    }
  }

  claim if succeeds {
    result.total == result.books.sum(shown => shown.balance)
      and every i in 1..result.books.size { result.books[i - 1].balance >= result.books[i].balance }
  }

  user = User.of_staff(staff)
  covered = db.books.all()
    .to_list()
    .filter(((rider_id, book)) => is_small(book, up_to) and access.may_write_in(user, rider_id))
  prove every rider_id: Text {
    if user.role >= Role.manager.rank() and is_covered(db, user.id, rider_id, up_to) {
      any row in covered { row.0 == rider_id }
    }
  }

  books = covered
    .map(((rider_id, book)) => SmallBalance {
      rider_id,
      name: account.name_of(db, rider_id),
      lines: book.lines,
      balance: book.balance,
    })
    .sorted_by(book => (-book.balance, text_order.sort_key(book.name)))

  Preview {
    books,
    total: books.sum(book => book.balance),
    leaves_out_own: is_small(db.book_of(user.id), up_to),
  }
}

pub data ShownBook { lines: Int, balance: Int }

// `skipped` has the ids of the riders whose books got no line.
pub data Report { books: Int = 0, total: Int = 0, skipped: List<Text> = [] }

// `seen` is the preview's books, by rider id, so none is there twice. It comes from the browser, so
// each is tested again. One that has changed is skipped, and doesn't stop the rest.
export mutation write_off(
  user: User,
  edit db: State,
  edit tx: Tx,
  up_to: Amount,
  seen: Seen<Map<Text, ShownBook>>,
  reason: SmallBalancesReason,
) -> Report {
  claim succeeds == (user.role >= Role.manager.rank())

  // Each book that's covered, and still as it was shown, gets a write-off of the amount shown.
  claim every rider_id, shown in seen.value {
    if succeeds and is_due(old db, user.id, rider_id, shown, up_to) {
      db.book_of(rider_id) == Book { lines: shown.lines + 1, balance: 0 }
        and db.cash_lines.row((rider_id, shown.lines + 1)) is some(line)
        and line.kind == :write_off(reason)
        and line.amount == -shown.balance
    }
  }

  // There's no other line.
  claim every key: (Text, Int) {
    identical(db.cash_lines.row(key), (old db).cash_lines.row(key))
      or (seen.value.get(key.0) is some(shown)
        and is_due(old db, user.id, key.0, shown, up_to)
        and key.1 == shown.lines + 1)
  }

  // Whatever the browser sends, no larger debt is forgiven, and nobody loses what the shop owes
  // them.
  claim every rider_id: Text {
    if (old db).book_of(rider_id).balance > up_to or (old db).book_of(rider_id).balance <= 0 {
      db.book_of(rider_id) == (old db).book_of(rider_id)
    }
  }

  // The report is true.
  claim if succeeds {
    db.books.sum_change((old db).books, book => book.lines) == result.books
      and result.books + result.skipped.size == seen.value.size
      and db.books.sum_change((old db).books, book => book.balance) == -result.total
      and every rider_id: Text {
        result.skipped.has(rider_id)
          == (seen.value.get(rider_id) is some(shown)
            and not is_due(old db, user.id, rider_id, shown, up_to))
      }
  }

  access.check_role(user, :manager)
  var report = Report {}
  for rider_id, shown in seen.value {
    // No book is written in before its turn, so none gets two lines.
    invariant every id: Text {
      if _rest.has(id) { identical(db.books.row(id), (old db).books.row(id)) }
    }

    book = db.book_of(rider_id)
    is_as_shown = book.lines == shown.lines and book.balance == shown.balance
    if is_as_shown and is_small(book, up_to) and access.may_write_in(user, rider_id) {
      add_line(edit db, tx, rider_id, :write_off(reason), -book.balance)
      report.books += 1
      report.total += book.balance
    } else {
      report.skipped.push(rider_id)
    }
  }

  report
}

fn is_small(book: Book, up_to: Amount) -> Bool { 1 <= book.balance <= up_to }

// ## What the claims mean
// These don't use access.stet or `is_small`, so a slip there can't change them.

spec fn is_covered(db: State, manager_id: Str, rider_id: Text, up_to: Int) -> Bool {
  rider_id != manager_id and db.books.row(rider_id) is some(book) and 0 < book.balance <= up_to
}

spec fn is_due(db: State, manager_id: Str, rider_id: Text, shown: ShownBook, up_to: Int) -> Bool {
  is_covered(db, manager_id, rider_id, up_to)
    and db.books.row(rider_id) == Book { lines: shown.lines, balance: shown.balance }
}
