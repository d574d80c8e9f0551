import extra/data_table { Query }
import server/scenarios { TestClient, kill, start, wait }
import ./account { joined, signed_in }
import ./helpers { deliver, open_shop, order, seen }
import ./parcels
import ./people
import ./people { invited }
import ./rounds

with scenarios

pub const rice = 1001  // ₦12,500
pub const lamp = 1002  // ₦9,000
pub const soap = 1003  // ₦2,500

// Rex has recorded the rice and the lamp as accepted, and the soap as refused, so he owes ₦21,500.
// This returns him and his id.
pub fn rex_after_a_round() -> (TestClient, Text) {
  (rex, rex_id) = invited("rex", :rider)
  deliver(rex, order(joined("ada"), "Ofada rice"), :accepted)
  deliver(rex, order(joined("bo"), "Rechargeable lamp"), :accepted)
  deliver(rex, order(joined("cy"), "Black soap"), :refused)
  (rex, rex_id)
}

pub fn book_seen_by(manager: TestClient, rider_id: Str) -> BookPage {
  manager.send(Server.books.one(rider_id, Query {}))
}

// Each line's kind, amount, maker and balance.
pub fn figures(book: BookPage) -> List<(Kind, Int, Text, Int)> {
  book.lines.rows.map(line => (copy line.kind, line.amount, copy line.made_by, line.balance))
}

test "each accepted parcel adds a line, and the balance outlasts the day and a restart" {
  open_shop(() => {
    (rex, rex_id) = rex_after_a_round()
    wait(24h)
    kill()
    start([])
    book = rex.send(Server.books.mine(Query {}))
    expect rex.send(Server.rounds.today()).cash == 0 and book.balance == 21_500
    expect figures(book)
      == [(:accepted(lamp), 9_000, "rex", 21_500), (:accepted(rice), 12_500, "rex", 12_500)]
    expect book_seen_by(signed_in("manager"), rex_id).lines == book.lines
  })
}

test "a correction to or from accepted adds a line that's dated then, and any other adds none" {
  open_shop(() => {
    ((_, rex_id), manager) = (rex_after_a_round(), signed_in("manager"))
    before = book_seen_by(manager, rex_id).lines.rows
    wait(48h)
    manager.send(Server.parcels.correct(seen(lamp, 3), :shop_fault, "It was broken"))
    manager.send(Server.parcels.correct(seen(lamp, 4), :refused, "It wasn't"))
    manager.send(Server.parcels.correct(seen(soap, 3), :accepted, "Cy paid"))

    book = book_seen_by(manager, rex_id)
    expect figures(book)[..2] == [
      (:correction(soap), 2_500, "Manager", 15_000),
      (:correction(lamp), -9_000, "Manager", 12_500),
    ]
    expect book.lines.rows[2..] == before and book.lines.rows[1].at >= before[0].at + 48h
  })
}

test "a book is read a page at a time, with the newest line first" {
  open_shop(() => {
    (rex, _) = rex_after_a_round()
    (page, number) = each((1, 2), (2, 1), (3, 1))
    book = rex.send(Server.books.mine(Query { page, page_size: 1 }))
    expect book.lines.rows.map(line => line.number) == [number]
    expect (book.lines.total, book.balance) == (2, 21_500)
  })
}

test "another rider or a customer can't see a book, and nor can its rider once he's a customer" {
  open_shop(() => {
    ((rex, rex_id), (tim, _)) = (rex_after_a_round(), invited("tim", :rider))
    expect tim.send(Server.books.mine(Query {})).lines.total == 0
    signed_in("manager").send(Server.people.set_role(rex_id, :customer))
    expect rex.send(Server.books.mine(Query {})) fails e and e.kind is :forbidden
    for other in [tim, signed_in("ada"), rex] {
      expect book_seen_by(other, rex_id) fails e and e.kind is :forbidden
    }
  })
}
