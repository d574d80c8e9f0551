import test_tabs { css }
import extra/data_table { Query }
import server/scenarios { TestClient, becomes_true, kill, start, wait }
import ../share/ladder { Outcome }
import ./helpers {
  at_line, book_seen_by, deliver, figures, invited, joined, open_shop, order, paid_lamp, paid_rice,
  pick_up, refused_soap, rex_after_a_round, seen, signed_in,
}
import ./parcels
import ./people
import ./rounds
import ./settling

with scenarios, test_tabs

test "each accepted parcel adds a line, and the balance outlasts the day and a restart" {
  open_shop(() => {
    (rex, rex_id) = rex_after_a_round()
    wait(24h)
    kill()
    start([])
    book = rex.send(Server.books.mine(Query {}))
    expect rex.send(Server.rounds.today()).cash == 0 and book.balance == 21_500
    expect figures(book) == [
      (:accepted(paid_lamp), 9_000, "rex", 21_500),
      (:accepted(paid_rice), 12_500, "rex", 12_500),
    ]
    expect book_seen_by(signed_in("manager"), rex_id).lines == book.lines
  })
}

test "a correction to or from accepted adds a line that's dated then, and any other adds none" {
  open_shop(() => {
    ((_, rex_id), manager) = (rex_after_a_round(), signed_in("manager"))
    before = book_seen_by(manager, rex_id).lines.rows
    wait(48h)
    manager.send(Server.parcels.correct(seen(paid_lamp, 3), :shop_fault, "It was broken"))
    manager.send(Server.parcels.correct(seen(paid_lamp, 4), :refused, "It wasn't"))
    manager.send(Server.parcels.correct(seen(refused_soap, 3), :accepted, "Cy paid"))

    book = book_seen_by(manager, rex_id)
    expect figures(book)[..2] == [
      (:correction(refused_soap), 2_500, "Manager", 15_000),
      (:correction(paid_lamp), -9_000, "Manager", 12_500),
    ]
    expect book.lines.rows[2..] == before and book.lines.rows[1].at >= before[0].at + 48h
  })
}

test "the manager is told the rider and the amount before saving a correction that makes a line" {
  open_shop(() => {
    _ = rex_after_a_round()
    (number, outcome, warning): (Int, Str, Str?) = each(
      (paid_lamp, "Shop's fault", "₦9,000 comes off rex's cash book."),
      (paid_rice, "Refused", "₦12,500 comes off rex's cash book."),
      (refused_soap, "Accepted", "₦2,500 goes on rex's cash book."),
      (refused_soap, "Shop's fault", none),
    )

    office = signed_in("manager").open_tab("/orders/{number}")
    office.click("Correct the outcome")
    office.click(outcome)
    expect office.texts(css("dialog .alert")).first() == warning
  })
}

test "a rider who is made a manager can't correct a parcel in or out of his own book" {
  open_shop(() => {
    (rex, rex_id) = rex_after_a_round()
    signed_in("manager").send(Server.people.set_role(rex_id, :manager))
    for (number, outcome) in [(paid_rice, Outcome.refused), (refused_soap, Outcome.accepted)] {
      expect rex.send(Server.parcels.correct(seen(number, 3), outcome, "A mistake")) fails e
        and e.message == "Only another manager can change your own cash book."
    }

    tab = rex.open_tab("/orders/{paid_rice}")
    expect tab.texts(css("main button")) == []
    tab.visit("/orders/{refused_soap}")
    tab.click("Correct the outcome")
    expect tab.texts(css("fieldset label")) == ["Shop's fault"]
    tab.click("Shop's fault")
    tab.type("Reason, which the customer will see", "It was wet")
    tab.click("Save the correction")
    expect tab.texts(css("h1")) == ["Order {refused_soap} Shop's fault"]
    expect book_seen_by(rex, rex_id).version.lines == 2
  })
}

test "a correction goes by the rider who recorded the parcel, and not one who had it before" {
  open_shop(() => {
    ((rex, _), (tim, tim_id), manager) =
      (invited("rex", :rider), invited("tim", :rider), signed_in("manager"))
    number = order(joined("ada"), "Ofada rice")
    pick_up(rex, number)
    rex.send(Server.parcels.bring_back(seen(number, 2), "Nobody at home"))
    pick_up(tim, number, steps: 3)
    tim.send(Server.parcels.record(seen(number, 4), :refused, "No cash"))
    manager.send(Server.people.set_role(tim_id, :manager))

    (office, tims) = (manager.open_tab("/orders/{number}"), tim.open_tab("/orders/{number}"))
    for tab in [copy office, copy tims] { tab.click("Correct the outcome") }
    expect office.texts(css("fieldset label")) == ["Accepted", "Shop's fault"]
    office.click("Accepted")
    expect office.texts(css("dialog .alert")) == ["₦12,500 goes on tim's cash book."]
    expect tims.texts(css("fieldset label")) == ["Shop's fault"]
    why = "You recorded this parcel, so only another manager can make it accepted."
    expect tims.is_visible(why) and not office.is_visible(why)

    // His open dialog stops saying so once another manager has made it accepted.
    manager.send(Server.parcels.correct(seen(number, 5), :accepted, "Ada paid"))
    expect becomes_true(10s, () => tims.count(css("fieldset label")) == 0)
    expect tims.count(css("dialog")) == 1 and not tims.is_visible(why)
  })
}

test "a book is read a page at a time, with the newest line first" {
  open_shop(() => {
    (rex, _) = rex_after_a_round()
    (page, number) = each((1, 2), (2, 1), (3, 1))
    book = rex.send(Server.books.mine(Query { page, page_size: 1 }))
    expect book.lines.rows.map(line => line.number) == [number]
    expect (book.lines.total, book.balance) == (2, 21_500)
  })
}

test "another rider or a customer can't see a book, and nor can its rider once he's a customer" {
  open_shop(() => {
    ((rex, rex_id), (tim, _)) = (rex_after_a_round(), invited("tim", :rider))
    expect tim.send(Server.books.mine(Query {})).lines.total == 0
    signed_in("manager").send(Server.people.set_role(rex_id, :customer))
    expect rex.send(Server.books.mine(Query {})) fails e and e.kind is :forbidden
    for other in [tim, signed_in("ada"), rex] {
      expect book_seen_by(other, rex_id) fails e and e.kind is :forbidden
    }
  })
}

// ## On the page

// Rex's book then has a line of each kind, and the shop owes him ₦8,000.
fn fill_the_book(id: Str) {
  manager = signed_in("manager")
  manager.send(Server.settling.hand_in(at_line(id, 2), 20_000))
  manager.send(Server.settling.write_off(at_line(id, 3), 1_500, "A torn note"))
  signed_in("cy").send(Server.parcels.dispute(seen(refused_soap, 3), "Rex was rude"))
  manager.send(Server.parcels.correct(seen(paid_lamp, 3), :shop_fault, "It was broken"))
  manager.send(Server.settling.pay_back(at_line(id, 5), 1_000))
  manager.send(Server.settling.reverse_line(at_line(id, 6), 6, "Never paid"))
  manager.send(Server.settling.pay_back(at_line(id, 7), 1_000))
}

test "a rider's round leads to his book, which has no correction's reason, dispute or customer" {
  open_shop(() => {
    (rex, id) = rex_after_a_round()
    fill_the_book(id)
    tab = rex.open_tab("/round")
    expect tab.texts(css(".stats :is(dt, dd)"))[4..6] == ["The shop owes you", "₦8,000"]
    tab.click("See your cash book")
    expect tab.texts(css(".stats :is(dt, dd)")) == ["The shop owes you", "₦8,000"]
    expect tab.texts(css("tbody td:nth-child(-n+3)")).chunks(3).map(cells => cells.join(" | ")) == [
      "8. Pay-back | +₦1,000 | Shop owes ₦8,000",
      "7. Reversal of line 6 Never paid | −₦1,000 | Shop owes ₦9,000",
      "6. Pay-back Reversed | +₦1,000 | Shop owes ₦8,000",
      "5. Order 1002 corrected from accepted | −₦9,000 | Shop owes ₦9,000",
      "4. Write-off A torn note | −₦1,500 | ₦0",
      "3. Hand-in | −₦20,000 | ₦1,500",
      "2. Order 1002 accepted | +₦9,000 | ₦21,500",
      "1. Order 1001 accepted | +₦12,500 | ₦12,500",
    ]
    expect tab.texts(css("tbody td:nth-child(4)")).all(it => it.starts_with("Mar 1, 2027"))
    expect tab.texts(css("tbody bdi"))[5..] == ["Manager", "rex", "rex"]
    expect tab.count(css("tbody :is(a, button)")) == 0
    for secret in ["It was broken", "Rex was rude", "dispute", `"ada"`, `"bo"`, `"cy"`] {
      expect not tab.received_text().contains(secret)
    }
  })
}

test "the manager pages through a whole book, whose parcels lead to their orders" {
  open_shop(() => {
    (_, id) = rex_after_a_round()
    office = signed_in("manager").open_tab("/cash/{id}?page_size=1")
    expect office.texts(css("h1, .stats :is(dt, dd), tbody a"))
      == ["rex's cash book", "They owe", "₦21,500", "Order 1002 accepted"]
    office.click("Next page")
    office.click("Order 1001 accepted")
    expect office.texts(css("h1")) == ["Order 1001 Accepted"]
  })
}

test "a new rider's book is empty, and only a manager opens one by its address" {
  open_shop(() => {
    ((_, id), (tim, _)) = (rex_after_a_round(), invited("tim", :rider))
    expect tim.open_tab("/book").is_visible("This book has no lines yet.")
    for other in [tim, signed_in("ada")] {
      expect other.open_tab("/cash/{id}").is_visible("You don't have permission to do that.")
    }
  })
}

test "the first screen has what riders owe, and leads to a list with the most owed first" {
  open_shop(() => {
    ((_, id), (tim, _), manager) =
      (rex_after_a_round(), invited("tim", :rider), signed_in("manager"))
    _ = invited("uche", :rider)
    manager.send(Server.settling.hand_in(at_line(id, 2), 21_500))
    deliver(tim, order(signed_in("ada"), "Shea butter"), :accepted)
    manager.send(Server.parcels.correct(seen(paid_lamp, 3), :shop_fault, "It was broken"))

    office = manager.open_tab("/")
    expect office.texts(css(".stats div:last-child > *"))[..2] == ["Riders owe", "₦3,800"]
    office.click("See the cash books")
    expect office.texts(css("tbody td"))
      == ["tim", "₦3,800", "uche", "₦0", "rex", "Shop owes ₦9,000"]
    office.click("rex")
    expect office.texts(css("h1, .stats :is(dt, dd)"))
      == ["rex's cash book", "The shop owes them", "₦9,000"]
  })
}

test "someone with a book stays in the list when they change role or are disabled" {
  open_shop(() => {
    ((_, id), manager, role) =
      (rex_after_a_round(), signed_in("manager"), each(Role.manager, :customer))
    manager.send(Server.people.set_role(id, role))
    manager.send(Server.people.set_disabled(id, true))
    expect manager.open_tab("/cash").texts(css("tbody td"))
      == ["rex Now a {role.name} Disabled", "₦21,500"]
  })
}

test "the list has no digit in its headings, and goes by name among those who owe the same" {
  open_shop(() => {
    for i, name in ["Vic", "ben", "Ẹniọla", "Ade"] {
      signed_in("manager").send(Server.people.invite(name, "rider{i}@example.com", :rider))
    }

    _ = rex_after_a_round()
    office = signed_in("manager").open_tab("/cash")
    expect office.texts(css("tbody a")) == ["rex", "Ade", "ben", "Ẹniọla", "Vic"]
    expect office.texts(css("thead th")) == ["Rider", "Owes"]
  })
}
