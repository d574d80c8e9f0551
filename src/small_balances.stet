// Writing off the small change that's left in many books, in one go.
import extra/text_order
import server/backend { Staff, User }
import ../share/cash { Amount }
import ./access
import ./account
import ./book { Book }
import ./state { State }

pub data SmallBalance { key rider_id: Text, name: Text, lines: Int, balance: Int }

// `books` has the most owed first. No manager makes a line in their own book, so it's never there.
pub data Preview { books: List<SmallBalance>, total: Int, leaves_out_own: Bool }

export query preview(staff: Staff, db: State, up_to: Amount) -> Preview {
  user = User.of_staff(staff)
  books = db.books.all()
    .to_list()
    .filter(((rider_id, book)) => is_small(book, up_to) and access.may_write_in(user, rider_id))
    .map(((rider_id, book)) => SmallBalance {
      rider_id,
      name: account.name_of(db, rider_id),
      lines: book.lines,
      balance: book.balance,
    })
    .sorted_by(book => (-book.balance, text_order.sort_key(book.name)))

  Preview {
    books,
    total: books.sum(book => book.balance),
    leaves_out_own: is_small(db.book_of(user.id), up_to),
  }
}

fn is_small(book: Book, up_to: Amount) -> Bool { 1 <= book.balance <= up_to }
