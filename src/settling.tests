import tasks
import test_tabs { BrowserTab, css }
import server/scenarios { becomes_true, kill, start, wait }
import ./helpers {
  at_line, book_seen_by, each_way_to_settle, figures, invited, open_shop, paid_lamp,
  rex_after_a_round, seen, signed_in,
}
import ./parcels
import ./people

with scenarios, test_tabs

test "a hand-in or a write-off is for up to what's owed, and a write-off needs a reason" {
  open_shop(() => {
    (_, id) = rex_after_a_round()
    wait(24h)
    kill()
    start([])
    manager = signed_in("manager")
    manager.send(Server.settling.hand_in(at_line(id, 2), 20_000))

    book = at_line(id, 3)
    for call in [
      Server.settling.hand_in(book, 1_501),
      Server.settling.write_off(book, 1_501, "Lost"),
    ] {
      expect manager.send(call) fails e
        and e.message == "That's more than the ₦1,500 that they owe."
    }

    expect manager.send(Server.settling.pay_back(book, 1)) fails e and e.field == "amount"
    expect manager.send(Server.settling.write_off(book, 1_500, each("", " "))) fails e
      and e.field == "note"
    manager.send(Server.settling.write_off(book, 1_500, "A torn note"))
    expect book_seen_by(manager, id).lines.rows.map(line => line.balance)
      == [0, 1_500, 21_500, 12_500]
  })
}

test "the server takes only a whole number of naira, from ₦1" {
  open_shop(() => {
    (_, id) = rex_after_a_round()
    (amount, status) = each(("0", 400), ("-1", 400), ("2.50", 400), ("1", 200))
    body = "\{\"seen\":\{\"rider_id\":\"{id}\",\"lines\":2},\"amount\":{amount}}"
    expect signed_in("manager").post("/_calls/settling/hand_in", body).status() == status
  })
}

test "a pay-back is for up to what the shop owes, and later corrections go on from there" {
  open_shop(() => {
    ((_, id), manager) = (rex_after_a_round(), signed_in("manager"))
    manager.send(Server.settling.hand_in(at_line(id, 2), 21_500))
    before = book_seen_by(manager, id).lines.rows
    manager.send(Server.parcels.correct(seen(paid_lamp, 3), :shop_fault, "It was broken"))
    expect book_seen_by(manager, id).lines.rows[1..] == before
    expect book_seen_by(manager, id).balance == -9_000

    expect manager.send(Server.settling.hand_in(at_line(id, 4), 1)) fails e and e.field == "amount"
    expect manager.send(Server.settling.pay_back(at_line(id, 4), 9_001)) fails e
      and e.message == "That's more than the ₦9,000 that the shop owes."
    manager.send(Server.settling.pay_back(at_line(id, 4), 9_000))
    manager.send(Server.parcels.correct(seen(paid_lamp, 4), :refused, "It wasn't"))
    manager.send(Server.parcels.correct(seen(paid_lamp, 5), :accepted, "Bo paid"))
    expect figures(book_seen_by(manager, id))[..3] == [
      (:correction(paid_lamp), 9_000, "Manager", 9_000),
      (:pay_back, 9_000, "Manager", 0),
      (:correction(paid_lamp), -9_000, "Manager", -9_000),
    ]
  })
}

const changed = "This book has just changed. Please look again."

test "of two managers who record a hand-in at once, one is told that the book has changed" {
  open_shop(() => {
    ((_, id), managers) = (rex_after_a_round(), [signed_in("manager"), invited("mo", :manager).0])
    simulate(only: [], () => {
      replies =
        tasks.map(managers, it => it.post_call(Server.settling.hand_in(at_line(id, 2), 10_000)))
      expect replies.count(reply => reply.status() == 200) == 1
      expect replies.count(reply => reply.contains(changed)) == 1
      expect book_seen_by(managers[0], id).balance == 11_500
    })
  })
}

test "a hand-in is reversed once, with a reason, and no reversal or parcel's line ever is" {
  open_shop(() => {
    ((_, id), manager) = (rex_after_a_round(), signed_in("manager"))
    manager.send(Server.settling.hand_in(at_line(id, 2), 10_000))
    expect manager.send(Server.settling.reverse_line(at_line(id, 3), 3, " ")) fails e
      and e.field == "note"
    manager.send(Server.settling.reverse_line(at_line(id, 3), 3, "It was ₦1,000"))
    manager.send(Server.settling.hand_in(at_line(id, 4), 1_000))
    book = book_seen_by(manager, id)
    expect (book.version.lines, book.balance) == (5, 20_500)

    (number, refusal) = each(
      (3, "That line is already reversed."),
      (4, "Only a hand-in, a write-off or a pay-back can be reversed."),
      (1, "Only a hand-in, a write-off or a pay-back can be reversed."),
      (6, "There's no such line."),
    )
    expect manager.send(Server.settling.reverse_line(at_line(id, 5), number, "Again")) fails e
      and e.message == refusal
  })
}

test "a line is reversed whatever the balance, but nothing is saved in a book that has changed" {
  open_shop(() => {
    ((_, id), manager) = (rex_after_a_round(), signed_in("manager"))
    manager.send(Server.settling.write_off(at_line(id, 2), 21_500, "Robbed"))
    manager.send(Server.parcels.correct(seen(paid_lamp, 3), :refused, "A mistake"))
    manager.send(Server.settling.pay_back(at_line(id, 4), 8_000))
    for call in each_way_to_settle(at_line(id, 4)) {
      expect manager.send(call) fails e and e.message == changed
    }

    manager.send(Server.settling.reverse_line(at_line(id, 5), 5, "Never paid"))
    manager.send(Server.settling.reverse_line(at_line(id, 6), 3, "Found"))
    expect figures(book_seen_by(manager, id))[..2] == [
      (:reversal(3, "Found"), 21_500, "Manager", 12_500),
      (:reversal(5, "Never paid"), -8_000, "Manager", -9_000),
    ]
  })
}

test "only a manager settles cash, never their own, and even for someone who is disabled" {
  open_shop(() => {
    ((rex, id), (tim, _), manager) =
      (rex_after_a_round(), invited("tim", :rider), signed_in("manager"))
    for other in [copy rex, tim, signed_in("ada")] {
      for call in each_way_to_settle(at_line(id, 2)) {
        expect other.send(call) fails e and e.kind is :forbidden
      }
    }

    manager.send(Server.people.set_role(id, :manager))
    for call in each_way_to_settle(at_line(id, 2)) {
      expect rex.send(call) fails e
        and e.message == "Only another manager can change your own cash book."
    }

    manager.send(Server.people.set_disabled(id, true))
    manager.send(Server.settling.hand_in(at_line(id, 2), 21_500))
    expect book_seen_by(manager, id).balance == 0
  })
}

// ## On the page

const reason_field = "Reason, which the rider will see"

fn balances(tab: BrowserTab) -> List<Text> { tab.texts(css("tbody td:nth-child(3)")) }

fn record_hand_in(tab: BrowserTab, amount: Str) {
  tab.click("Record a hand-in")
  tab.type("Amount, in naira", amount)
  tab.click("Save the hand-in")
}

test "the manager records a hand-in and a write-off, and is told what's wrong with an amount" {
  open_shop(() => {
    (_, id) = rex_after_a_round()
    office = signed_in("manager").open_tab("/cash/{id}")
    expect office.texts(css("main header button")) == ["Record a hand-in", "Write some off"]
    record_hand_in(office, "20,000")

    (amount, problem) = each(
      ("1501", "That's more than the ₦1,500 that they owe."),
      ("0", "Enter a whole number of naira, from ₦1."),
      ("2.50", "Enter a whole number."),
    )
    record_hand_in(office, amount)
    expect office.has_text(css("dialog"), problem)
      and office.texts(css(".owed")) == ["rex owes ₦1,500."]
    office.click("Go back")

    office.click("Write some off")
    office.type("Amount, in naira", "1500")
    office.click("Save the write-off")
    expect office.is_visible("Say why it's being written off.")
    office.type(reason_field, "A torn note")
    office.click("Save the write-off")
    expect balances(office) == ["₦0", "₦1,500", "₦21,500", "₦12,500"]
    expect office.texts(css("main header button")) == []
  })
}

test "a pay-back whose reply is lost is saved once, and can be reversed once" {
  open_shop(() => {
    ((_, id), manager) = (rex_after_a_round(), signed_in("manager"))
    manager.send(Server.settling.hand_in(at_line(id, 2), 21_500))
    manager.send(Server.parcels.correct(seen(paid_lamp, 3), :shop_fault, "It was broken"))
    office = manager.open_tab("/cash/{id}")
    expect office.texts(css("main header button")) == ["Record a pay-back"]
    office.click("Record a pay-back")
    expect office.texts(css(".owed")) == ["The shop owes rex ₦9,000."]
    office.type("Amount, in naira", "4000")
    office.set_network(:lost_reply(1))
    office.click("Save the pay-back")
    wait(45s)

    office.click("Reverse line 5")
    expect office.is_visible("That line stays in the book, and a new one of −₦4,000 undoes it.")
    office.type(reason_field, "Never paid")
    office.click("Reverse it")
    expect balances(office)[..4]
      == ["Shop owes ₦9,000", "Shop owes ₦5,000", "Shop owes ₦9,000", "₦0"]
    expect office.count(css("tbody button")) == 1 and office.is_visible("Reverse line 3")
  })
}

test "a manager whose open book has just changed is stopped, though their screen has followed it" {
  open_shop(() => {
    (_, id) = rex_after_a_round()
    (first, second) = (
      signed_in("manager").open_tab("/cash/{id}"),
      invited("mo", :manager).0.open_tab("/cash/{id}"),
    )
    second.click("Record a hand-in")
    second.type("Amount, in naira", "10000")
    record_hand_in(first, "10000")
    expect becomes_true(10s, () => second.texts(css(".owed")) == ["rex owes ₦11,500."])
    second.click("Save the hand-in")
    expect second.has_text(css("dialog"), "changed")
    expect balances(second) == ["₦11,500", "₦21,500", "₦12,500"]
  })
}

test "a manager's own book has no buttons" {
  open_shop(() => {
    ((rex, id), manager) = (rex_after_a_round(), signed_in("manager"))
    manager.send(Server.settling.hand_in(at_line(id, 2), 500))
    manager.send(Server.people.set_role(id, :manager))
    tab = rex.open_tab("/cash/{id}")
    expect tab.is_visible("This is your own book, so only another manager can settle it.")
    expect tab.count(css("main header button, tbody button")) == 0
  })
}
