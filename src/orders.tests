import test_tabs { css }
import server/scenarios { becomes_true, wait }
import ./customers
import ./helpers {
  deliver, invited, joined, line_of, live_through, open_shop, order, pick_up, placing, seen,
  signed_in,
}
import ./parcels
import ./people

with scenarios, test_tabs

test "a customer's open orders are listed apart from the finished ones, newest first" {
  open_shop(() => {
    (ada, (rex, _)) = (joined("ada"), invited("rex", :rider))
    tab = ada.open_tab("/orders")
    expect tab.has_text(css("main"), "You have nothing on order.")
    live_through(ada, rex, [:accepted, :shop_fault])
    _ = order(joined("bo"), "Ofada rice")
    _ = order(ada, "Shea butter", 2)
    tab.reload()
    expect tab.texts(css(`[aria-label="Open orders"] :is(a, small, .number, .badge)`))
      == ["Shea butter × 2", "Order 1004 · Mar 1, 2027", "₦7,600", "Waiting for a rider"]
    expect tab.texts(css(`[aria-label="Earlier orders"] .badge`)) == ["Shop's fault", "Accepted"]
  })
}

test "an order shows its lines and address, and its customer can cancel it" {
  open_shop(() => {
    ada = joined("ada")
    _ = ada.send(placing([line_of(ada, "Black soap", 3), line_of(ada, "Suya spice")]))
    tab = ada.open_tab("/orders/1001")
    expect tab.texts(css(".receipt small")) == ["3 × ₦2,500", "1 × ₦4,200"]
    expect tab.texts(css(".receipt .number, .total .number")) == ["₦7,500", "₦4,200", "₦11,700"]
    expect tab.texts(css("address p")) == ["ada", "12 Herbert Macaulay Way, Yaba", "0803 123 4567"]
    expect tab.texts(css(".timeline small")) == ["Mar 1, 2027, 10:00 AM"]

    tab.click("Cancel order")
    tab.click("Cancel it")
    expect tab.texts(css("h1")) == ["Order 1001 Canceled"] and tab.count(css("main button")) == 0
  })
}

test "a customer who cancels after the rider has set off is told why they can't" {
  open_shop(() => {
    (ada, (rex, _)) = (joined("ada"), invited("rex", :rider))
    tab = ada.open_tab("/orders/{order(ada, "Black soap")}")
    tab.click("Cancel order")
    tab.set_network(:late_request(2s))
    tab.click("Cancel it")
    pick_up(rex, 1001)
    expect becomes_true(10s, () => tab.is_visible("A rider has already set off with this order."))
  })
}

test "once a parcel has left the shop its customer can't cancel it, however it came back" {
  open_shop(() => {
    (bo, (rex, _), (tim, _)) = (joined("bo"), invited("rex", :rider), invited("tim", :rider))
    pick_up(rex, order(bo, "Rechargeable lamp"))
    bringer = if each(true, false) { copy rex } else { signed_in("manager") }
    bringer.send(Server.parcels.bring_back(seen(1001, 2), "Nobody at home"))
    expect bo.send(Server.parcels.cancel(seen(1001, 3), "")) fails e
      and e.message
        == "This order has already been out with a rider, so only the manager can cancel it."
    allowance = bo.send(Server.customers.my_allowance())
    expect (allowance.rung, allowance.left()) == (1, 6_000)

    tab = bo.open_tab("/orders/1001")
    expect tab.count(css("main button")) == 0
    expect tab.texts(css("hgroup p")) == [
      "₦9,000 to pay at the door. It has already been out with a rider, so only the manager can cancel it.",
    ]

    pick_up(tim, 1001, steps: 3)
    tab.reload()
    expect tab.count(css("main button")) == 0
    expect tab.texts(css("hgroup p"))
      == ["₦9,000 to pay at the door. A rider has the parcel, so only the manager can cancel it."]
  })
}

test "a customer disputes a refusal, and reads the manager's correction in the log" {
  open_shop(() => {
    (ada, (rex, _)) = (joined("ada"), invited("rex", :rider))
    live_through(ada, rex, [:refused])
    tab = ada.open_tab("/orders/1001")
    tab.click("Dispute this refusal")
    tab.click("Send to the manager")
    expect tab.is_visible("Tell the manager what happened.")
    tab.type("What happened?", "The box was open")
    tab.click("Send to the manager")
    expect tab.texts(css("h1")) == ["Order 1001 Refused, disputed"]

    office = signed_in("manager").open_tab("/orders/1001")
    office.click("Correct the outcome")
    office.type("Reason, which the customer will see", "Sorry about that")
    office.click("Save the correction")
    expect office.is_visible("Choose what really happened.")
    office.click("Shop's fault")
    office.click("Save the correction")

    expect becomes_true(10s, () => tab.texts(css("h1")) == ["Order 1001 Shop's fault"])
    expect tab.texts(css(".timeline :is(p, blockquote)")) == [
      "ada placed the order",
      "rex set off with the parcel",
      "rex recorded it as “Refused”",
      "As it happened",
      "ada disputed the refusal",
      "The box was open",
      "Manager corrected it to “Shop's fault”",
      "Sorry about that",
    ]
  })
}

test "a customer who is made a manager can't answer or correct their own disputed refusal" {
  open_shop(() => {
    ((ada, ada_id), (rex, _), manager) =
      (invited("ada"), invited("rex", :rider), signed_in("manager"))
    live_through(ada, rex, [:refused])
    ada.send(Server.parcels.dispute(seen(1001, 3), "Nobody came"))
    manager.send(Server.people.set_role(ada_id, :manager))

    tab = ada.open_tab("/orders/1001")
    expect tab.texts(css("h1, main button")) == ["Order 1001 Refused, disputed"]
    expect manager.open_tab("/orders/1001").texts(css("main button"))
      == ["Correct the outcome", "Let the refusal stand"]
    expect ada.send(Server.parcels.uphold(seen(1001, 4), "It stands")) fails e
      and e.message == "You can't answer your own dispute."
    expect ada.send(Server.parcels.correct(seen(1001, 4), :accepted, "I paid")) fails e
      and e.message == "You can't correct your own order."
  })
}

test "a dispute that's half written isn't lost to a stray Escape" {
  open_shop(() => {
    (ada, (rex, _)) = (joined("ada"), invited("rex", :rider))
    live_through(ada, rex, [:refused])
    tab = ada.open_tab("/orders/1001")
    tab.click("Dispute this refusal")
    tab.type("What happened?", "The box was open")
    tab.press("escape")
    tab.click("Keep writing")
    tab.click("Send to the manager")
    expect tab.texts(css("blockquote")) == ["As it happened", "The box was open"]
  })
}

test "the manager takes a parcel back from a rider, and later lets its refusal stand" {
  open_shop(() => {
    (ada, (rex, _)) = (joined("ada"), invited("rex", :rider))
    pick_up(rex, order(ada, "Black soap"))
    office = signed_in("manager").open_tab("/orders/1001")
    office.click("Take back from the rider")
    office.type("Reason", "A flat tire")
    office.click("Take it back")
    expect office.texts(css("h1")) == ["Order 1001 Waiting for a rider"]

    pick_up(rex, 1001, steps: 3)
    rex.send(Server.parcels.record(seen(1001, 4), :refused, "No cash"))
    ada.send(Server.parcels.dispute(seen(1001, 5), "I had cash"))
    office.reload()
    office.click("Let the refusal stand")
    office.type("Your answer to the customer", "It wasn't enough")
    office.click("Send the answer")
    expect office.texts(css("h1")) == ["Order 1001 Refused"]
    expect office.texts(css("main button")) == ["Correct the outcome"]
  })
}

test "the manager is asked before canceling, and is warned of a payment just if a rider has the parcel" {
  open_shop(() => {
    (bo, (rex, _), (tim, _)) = (joined("bo"), invited("rex", :rider), invited("tim", :rider))
    number = order(bo, "Rechargeable lamp")
    (steps, carrier): (Int, Str?) = each((1, none), (2, "rex"), (3, none), (4, "tim"))
    if steps > 1 { pick_up(rex, number) }
    if steps > 2 {
      rex.send(Server.parcels.bring_back(seen(number, 2), "Nobody at home"))
    }

    if steps > 3 { pick_up(tim, number, steps: 3) }

    office = signed_in("manager").open_tab("/orders/{number}")
    office.click("Cancel order")
    expect office.texts(css("dialog .alert")).first() == carrier.map(name => warning_about(name))
    office.type("Reason", "The lamp is recalled")
    office.click("Cancel it")
    expect office.texts(css("h1")) == ["Order {number} Canceled"]
  })
}

fn warning_about(rider: Str) -> Text {
  "{rider} is carrying this parcel. If you cancel it, any payment that they've taken can't be recorded afterward."
}

test "a parcel that's picked up while the question is open isn't canceled without the warning" {
  open_shop(() => {
    (bo, (rex, _)) = (joined("bo"), invited("rex", :rider))
    number = order(bo, "Rechargeable lamp")
    (tab, office) =
      (bo.open_tab("/orders/{number}"), signed_in("manager").open_tab("/orders/{number}"))
    tab.click("Cancel order")
    office.click("Cancel order")
    office.type("Reason", "The lamp is recalled")
    pick_up(rex, number)
    wait(5s)
    office.click("Cancel it")
    expect bo.send(Server.orders.details(number)).summary.status is :on_the_way
    expect office.has_text(css("dialog"), warning_about("rex"))
    expect not tab.has_text(css("dialog"), "payment")
  })
}

test "nobody else can open an order, even the rider who delivered it" {
  open_shop(() => {
    (ada, (rex, _)) = (joined("ada"), invited("rex", :rider))
    deliver(rex, order(ada, "Black soap"), :accepted)
    for other in [joined("bo"), rex] {
      expect other.send(Server.orders.details(each(1001, 1002))) fails e
        and e.message == "We can't find that order."
    }
  })
}
