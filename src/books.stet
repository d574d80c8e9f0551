// Cash books, as their rider and the manager see them.
import calls
import fields
import extra/data_table { Query, ServerPage }
import server/backend { Request, Staff, User }
import ../share/cash { BookVersion, Kind }
import ./access
import ./account
import ./roles
import ./roles { Role }
import ./state { State, read_with_accounts }

pub data BookLine {
  key number: Int,
  at: Moment,
  kind: Kind,
  amount: Int,
  made_by: Text,
  balance: Int,
  is_reversed: Bool,
}

pub BookLine is fields.Fields

// `lines` is one page of them, with the newest first.
pub data BookPage {
  name: Text,
  version: BookVersion,
  balance: Int,
  may_settle: Bool,
  lines: ServerPage<BookLine>,
}

export query mine(user: User, db: State, query: Query) -> BookPage {
  access.check_role(user, :rider, wording: :no_permission)
  page_of(user, db, user.id, query)
}

export query one(staff: Staff, db: State, id: Text, query: Query) -> BookPage {
  page_of(User.of_staff(staff), db, id, query)
}

pub fn page_of(user: User, db: State, rider_id: Text, query: Query) -> BookPage {
  // Only a manager or the book's own rider gets a page, and each line on it is from that book.
  claim if succeeds {
    (user.role >= Role.manager.rank() or (user.role >= Role.rider.rank() and rider_id == user.id))
      and result.balance == db.book_of(rider_id).balance
      and every row in result.lines.rows {
        db.cash_lines.row((rider_id, row.number)) is some(saved)
          and (row.at, row.kind, row.amount, row.balance)
            == (saved.at, saved.kind, saved.amount, saved.balance)
      }
  }

  book = access.book_to_read(db, user, rider_id)
  name = db.name_of(rider_id) else fail calls.not_found("We can't find that rider.")
  numbers = query.page_of(List.filled_by(book.lines, i => book.lines - i))
  rows = numbers.rows.map(number => {
    line = db.cash_lines.get((rider_id, number)) else panic("a book's lines have no gap")
    BookLine {
      number,
      at: line.at,
      kind: line.kind,
      amount: line.amount,
      made_by: account.name_of(db, line.user_id),
      balance: line.balance,
      is_reversed: db.is_reversed(rider_id, number),
    }
  })

  BookPage {
    name,
    version: book.version(rider_id),
    balance: book.balance,
    may_settle: access.may_write_in(user, rider_id),
    lines: ServerPage { rows, total: numbers.total, query: numbers.query },
  }
}

pub data BookRow { key id: Text, name: Text, role: Role, is_disabled: Bool, balance: Int }

pub BookRow is fields.Fields

// Every rider, and anyone else who has a book.
export query list(_: Staff, request: Request) -> List<BookRow> {
  read_with_accounts(request, (db, accounts) => {
    accounts.list().items
      .filter(member => roles.with_rank(member.role) is :rider or db.books.has(member.id))
      .map(member => BookRow {
        id: member.id,
        name: account.name_of(db, member.id),
        role: roles.with_rank(member.role),
        is_disabled: member.disabled,
        balance: db.book_of(member.id).balance,
      })
  })
}
