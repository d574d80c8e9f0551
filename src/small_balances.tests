import calls { ExportCall }
import tasks
import extra/data_table { Query }
import server/scenarios { TestClient, kill, start }
import ./account { joined, signed_in }
import ./books
import ./books { book_seen_by, figures }
import ./helpers { deliver, open_shop, order, seen }
import ./overview
import ./parcels
import ./people
import ./people { invited }
import ./settling
import ./settling { at_line }

with scenarios

data Rider { client: TestClient, id: Text }
data Shop { manager: TestClient, rex: Rider, tim: Rider, uche: Rider, vic: Rider, wale: Rider }

// A new rider delivers a black soap, at ₦2,500, and hands in all but `short` of it.
fn rider_short_by(name: Str, short: Int) -> Rider {
  (client, id) = invited(name, :rider)
  deliver(client, order(signed_in("ada"), "Black soap"), :accepted)
  signed_in("manager").send(Server.settling.hand_in(at_line(id, 1), Amount(2_500 - short)))
  Rider { client, id }
}

// Rex owes ₦50, Tim ₦200, Uche ₦201 and Vic nothing, and the shop owes Wale ₦100.
fn with_small_change(scene: fn(Shop)) {
  open_shop(() => {
    _ = joined("ada")
    shop = Shop {
      manager: signed_in("manager"),
      wale: rider_short_by("wale", 0),
      rex: rider_short_by("rex", 50),
      tim: rider_short_by("tim", 200),
      uche: rider_short_by("uche", 201),
      vic: rider_short_by("vic", 0),
    }

    shop.manager.send(Server.parcels.correct(seen(1001, 3), :shop_fault, "The wrong soap"))
    shop.manager.send(Server.settling.pay_back(at_line(shop.wale.id, 3), 2_400))
    scene(shop)
  })
}

fn shown_to(manager: TestClient, up_to: Amount) -> Preview {
  manager.send(Server.small_balances.preview(up_to))
}

fn Preview.words(self) -> Text { @books.map(it => "{it.name} {it.balance}").join(", ") }

test "an amount covers each book that owes from ₦1 up to exactly that, with the most owed first" {
  with_small_change(shop => {
    cases: List<(Amount, Text, Int)> = [
      (49, "", 0),
      (50, "rex 50", 50),
      (199, "rex 50", 50),
      (200, "tim 200, rex 50", 250),
      (Int.max_value(), "uche 201, tim 200, rex 50", 451),
    ]

    for (up_to, words, total) in cases {
      shown = shown_to(shop.manager, up_to)
      expect (shown.words(), shown.total, shown.leaves_out_own) == (words, total, false)
    }
  })
}

test "books that owe the same are shown by name, and ₦1 is covered" {
  with_small_change(shop => {
    for (name, short) in [("sam", 50), ("abe", 1), ("ben", 50)] { _ = rider_short_by(name, short) }
    expect shown_to(shop.manager, 50).words() == "ben 50, rex 50, sam 50, abe 1"
    expect shown_to(shop.manager, 1).words() == "abe 1"
  })
}

test "a manager's own book is left out for them, and not for another manager" {
  with_small_change(shop => {
    shop.manager.send(Server.people.set_role(shop.tim.id, :manager))
    shown = shown_to(shop.tim.client, 200)
    expect (shown.words(), shown.total, shown.leaves_out_own) == ("rex 50", 50, true)
    expect not shown_to(shop.tim.client, 199).leaves_out_own
    expect shown_to(shop.manager, 200).words() == "tim 200, rex 50"
  })
}

// ## Writing them off

const reason = "No small change"

pub fn confirming(up_to: Amount, books: [SmallBalance]) -> ExportCall<Report> {
  by_rider =
    Map.of(books, it => (copy it.rider_id, ShownBook { lines: it.lines, balance: it.balance }))
  Server.small_balances.write_off(up_to, Seen.of(by_rider), reason)
}

// The count of lines and the balance of Rex's book, Tim's, Uche's, Vic's and Wale's.
fn Shop.books(self) -> List<(Int, Int)> {
  [copy @rex.id, copy @tim.id, copy @uche.id, copy @vic.id, copy @wale.id]
    .map(id => book_seen_by(@manager, id))
    .map(book => (book.version.lines, book.balance))
}

const at_first: List<(Int, Int)> = [(2, 50), (2, 200), (2, 201), (2, 0), (4, -100)]
const written_off: List<(Int, Int)> = [(3, 0), (3, 0), (2, 201), (2, 0), (4, -100)]

fn Shop.riders_owe(self) -> Int { @manager.send(Server.overview.today()).riders_owe }

test "each book that was shown gets one ordinary write-off of its whole balance" {
  with_small_change(shop => {
    call = confirming(200, shown_to(shop.manager, 200).books)
    expect shop.books() == at_first and shop.riders_owe() == 451
    expect shop.manager.send(call) == Report { books: 2, total: 250 }
    kill()
    start([])
    expect shop.books() == written_off and shop.riders_owe() == 201
    expect figures(book_seen_by(shop.manager, shop.rex.id))[0]
      == (:write_off(reason), -50, "Manager", 0)
    expect figures(book_seen_by(shop.manager, shop.tim.id))[0]
      == (:write_off(reason), -200, "Manager", 0)
  })
}

test "the server takes only a whole number of naira, from ₦1, and a reason that isn't blank" {
  with_small_change(shop => {
    rex = "\{\"{shop.rex.id}\":\{\"lines\":2,\"balance\":50}}"
    cases: List<(Text, Text, Int)> = [
      ("0", "Why", 400), ("2.50", "Why", 400), ("50", "", 400), ("50", " ", 400),
      ("50", "Why", 200),
    ]
    for (up_to, why, status) in cases {
      expect shop.books() == at_first
      body = "\{\"up_to\":{up_to},\"seen\":{rex},\"reason\":\"{why}\"}"
      expect shop.manager.post("/_calls/small_balances/write_off", body).status() == status
    }
  })
}

test "a disabled rider's book is written off, and so is a customer's, who can't open it" {
  with_small_change(shop => {
    shop.manager.send(Server.people.set_disabled(shop.rex.id, true))
    shop.manager.send(Server.people.set_role(shop.tim.id, :customer))
    shown = shown_to(shop.manager, 200)
    expect shown.words() == "tim 200, rex 50"
    expect shop.manager.send(confirming(200, shown.books)) == Report { books: 2, total: 250 }
    expect shop.books() == written_off
    expect shop.tim.client.send(Server.books.mine(Query {})) fails e and e.kind is :forbidden
  })
}

test "a book that has changed is skipped, even if it's still small or owes the same again" {
  with_small_change(shop => {
    call = confirming(200, shown_to(shop.manager, 200).books)
    shop.manager.send(Server.settling.hand_in(at_line(shop.tim.id, 2), 1))
    is_reversed = each(false, true)
    if is_reversed {
      shop.manager.send(Server.settling.reverse_line(at_line(shop.tim.id, 3), 3, "A mistake"))
    }

    expect shop.manager.send(call) == Report { books: 1, total: 50, skipped: [shop.tim.id] }
    expect shop.books()[..2] == [(3, 0), if is_reversed { (4, 200) } else { (3, 199) }]
  })
}

test "of two managers who confirm at once, just one writes off each book, which is reversed alone" {
  with_small_change(shop => {
    managers = [copy shop.manager, invited("mo", :manager).0]
    asked = managers.map(it => (copy it, confirming(200, shown_to(it, 200).books)))
    simulate(only: [], () => {
      reports = tasks.map(asked, ((manager, call)) => manager.send(call))
      expect (reports.sum(it => it.books), reports.sum(it => it.total)) == (2, 250)
      expect reports.flat_map(it => copy it.skipped) == [shop.tim.id, shop.rex.id]
      expect shop.books() == written_off
      managers[1].send(Server.settling.reverse_line(at_line(shop.rex.id, 3), 3, "He found it"))
      expect shop.books()[..2] == [(4, 50), (3, 0)]
    })
  })
}

test "a list that's made up gets no line in a book that isn't covered, or for another amount" {
  with_small_change(shop => {
    shop.manager.send(Server.people.set_role(shop.tim.id, :manager))
    books = [
      (copy shop.rex.id, 2, 49),
      (copy shop.tim.id, 2, 200),
      (copy shop.uche.id, 2, 201),
      (copy shop.vic.id, 2, 0),
      (copy shop.wale.id, 4, -100),
      (Text("nobody"), 0, 0),
    ].map(((rider_id, lines, balance)) => SmallBalance { rider_id, name: "", lines, balance })
    expect shop.tim.client.send(confirming(200, books))
      == Report { skipped: books.map(it => copy it.rider_id) }
    expect shop.books() == at_first
  })
}

test "neither a rider nor a customer can see which books would be covered, or write them off" {
  with_small_change(shop => {
    books = shown_to(shop.manager, 200).books
    for other in [copy shop.rex.client, signed_in("ada")] {
      expect shown_to(other, 200) fails e and e.kind is :forbidden
      expect other.send(confirming(200, books)) fails e and e.kind is :forbidden
    }

    expect shop.books() == at_first
  })
}
