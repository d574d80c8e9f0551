import calls { Seen }
import test_server
import test_tabs { BrowserTab, css }
import server/scenarios { TestClient, becomes_true, wait }
import ./checkout
import ./helpers {
  deliver, id_of, invited, joined, line_of, open_shop, order, pick_up, pick_up_on, seen,
  set_ceiling, signed_in, toasts_on,
}
import ./orders
import ./parcels
import ./people

with scenarios, test_tabs

test "a rider learns whom a parcel is for only while they carry it" {
  open_shop(() => {
    _ = order(joined("adaeze"), "Ofada rice")
    (tab, other) = (invited("rex", :rider).0.open_tab("/"), invited("tim", :rider).0.open_tab("/"))
    expect tab.texts(css(".waiting strong")) == ["₦12,500 · Yaba"]
    expect not tab.received_text().contains("adaeze")

    pick_up_on(tab, 1001)
    expect tab.texts(css("address p"))
      == ["adaeze", "12 Herbert Macaulay Way, Yaba", "0803 123 4567"]
    expect tab.texts(css(".stats dd")) == ["₦12,500", "₦0", "₦0", "See your cash book"]
    expect becomes_true(10s, () => other.is_visible("No parcels are waiting."))
    expect not other.received_text().contains("Macaulay")

    tab.click("Accepted and paid")
    expect tab.is_visible("Have you collected ₦12,500 from adaeze?")
    tab.click("Yes, it's paid")
    expect tab.texts(css(".stats dd")) == ["₦0", "₦12,500", "₦12,500", "See your cash book"]
    expect tab.count(css("address")) == 0
  })
}

test "a rider records a refusal or a fault with one of the usual reasons" {
  open_shop(() => {
    (ada, (rex, _)) = (joined("ada"), invited("rex", :rider))
    (button, reason, accept, status) = each(
      ("Refused", "Changed their mind", "Record the refusal", Status.refused),
      ("Shop's fault", "Wrong item", "Record the fault", Status.shop_fault),
      ("Bring it back for another try", "Nobody at home", "Put it back", Status.waiting),
    )
    pick_up(rex, order(ada, "Black soap"))
    tab = rex.open_tab("/round")
    tab.click(button)
    tab.click(reason)
    tab.set_network(:lost_reply(1))
    tab.click(accept)
    wait(45s)

    details = ada.send(Server.orders.details(1001))
    expect details.summary.status == status
      and details.log.map(it => copy it.note) == ["", "", reason]
    expect tab.count(css(".stop")) == 0
      and tab.is_visible("Brought back 1 time") == (status is :waiting)
  })
}

test "a usual reason replaces another, but not a rider's own words" {
  open_shop(() => {
    (rex, _) = invited("rex", :rider)
    pick_up(rex, order(joined("ada"), "Black soap"))
    tab = rex.open_tab("/round")
    for button in ["Refused", "Didn't have the money", "Changed their mind"] { tab.click(button) }
    expect tab.value("What happened?") == "Changed their mind"
    tab.type("What happened?", "I waited an hour.")
    tab.click("Changed their mind")
    expect tab.value("What happened?") == "I waited an hour.\nChanged their mind"
    tab.press("escape")
    expect tab.is_visible("Discard what you've typed?")
  })
}

test "a day's cash is the rider's own accepted parcels, since midnight in Lagos" {
  open_shop(() => {
    (ada, (rex, _), (tim, _)) = (joined("ada"), invited("rex", :rider), invited("tim", :rider))
    wait(13h + 50m)  // It's now 23:50 in Lagos.
    deliver(rex, order(ada, "Ofada rice"), :accepted)
    wait(20m)
    deliver(rex, order(ada, "Black soap"), :accepted)
    deliver(tim, order(ada, "Suya spice"), :accepted)
    deliver(rex, order(ada, "Shea butter"), :refused)
    deliver(rex, order(ada, "Rechargeable lamp"), :accepted)

    tab = rex.open_tab("/round")
    expect tab.texts(css(".stats dd")) == ["₦0", "₦11,500", "₦24,000", "See your cash book"]
    expect tab.texts(css(".recorded :is(.number, .badge)"))
      == ["₦9,000", "Accepted", "₦3,800", "Refused", "₦2,500", "Accepted"]
  })
}

test "a rider's round is the same after a customer disputes a refusal of theirs" {
  open_shop(() => {
    (ada, (rex, _)) = (joined("ada"), invited("rex", :rider))
    deliver(rex, order(ada, "Black soap"), :refused)
    before = rex.send(Server.rounds.today())
    ada.send(Server.parcels.dispute(seen(1001, 3), "Rex never came"))
    expect rex.send(Server.rounds.today()) == before
  })
}

test "nothing that a customer types can turn round the amount that a rider reads" {
  open_shop(() => {
    // A browser draws whatever follows this character from right to left.
    flip = "\u{202e}"
    (ada, _) = invited("ada", shown_as: "Ada{flip}")
    address = Address { street: "4 Allen Avenue{flip}", area: "Ikeja{flip}", phone: "08031234567" }
    _ = ada.send(Server.checkout.place(Seen.of([line_of(ada, "Ofada rice")]), address))

    tab = invited("rex", :rider).0.open_tab("/round")
    for button in [
      "Pick up 1001", "Yes, pick it up", "Accepted and paid", "Yes, it's paid", "Your round",
    ] {
      for line in tab.texts(css("h2, p, small, strong")) {
        expect not (line.cut_text(flip).1 else "").contains("₦")
      }

      tab.click(button)
    }
  })
}

test "a phone number's link has just what a phone dials, however it was typed" {
  open_shop(() => {
    (ada, (rex, _)) = (joined("ada"), invited("rex", :rider))
    (phone, link) = each(
      ("+234 (803) 123-4567", "tel:+2348031234567"),
      (" (+234) 803 123 4567", "tel:+2348031234567"),
      ("(0803) 123-4567", "tel:08031234567"),
      ("0803 123 4567+", "tel:08031234567"),
      ("0803 123 4567", "tel:08031234567"),
    )

    address = Address { street: "4 Allen Avenue", area: "Ikeja", phone }
    number = ada.send(Server.checkout.place(Seen.of([line_of(ada, "Black soap")]), address))
    pick_up(rex, number)
    expect rex.open_tab("/round").attribute(css("address a"), "href") == link
  })
}

test "a rider who is beaten to a parcel is told so" {
  open_shop(() => {
    number = order(joined("ada"), "Black soap")
    (tab, (tim, _)) = (invited("rex", :rider).0.open_tab("/round"), invited("tim", :rider))
    tab.type("Area", "Ikeja")
    expect tab.count(css(".waiting li")) == 0
    tab.type("Area", "yaba")
    tab.set_network(:late_request(2s))
    pick_up_on(tab, 1001)
    pick_up(tim, number)
    told = "You didn't get order 1001. That parcel is no longer waiting."
    expect becomes_true(10s, () => tab.is_visible(told))
  })
}

// ## Picking up

// Ada's orders 1001 to 1006 are waiting, each a black soap for Yaba. The tab is Rex's round.
fn with_six_waiting(scene: fn(BrowserTab, TestClient, TestClient)) {
  open_shop(() => {
    (ada, (rex, _), (tim, _)) = (joined("ada"), invited("rex", :rider), invited("tim", :rider))
    for _ in 0..6 { _ = order(ada, "Black soap") }
    scene(rex.open_tab("/round"), ada, tim)
  })
}

fn question(tab: BrowserTab) -> List<Text> { tab.texts(css("dialog :is(h2, p)")) }
fn carried(tab: BrowserTab) -> List<Text> { tab.texts(css(".stop h2")) }

fn is_untouched(customer: TestClient, number: Int) -> Bool {
  details = customer.send(Server.orders.details(number))
  details.log.map(it => it.step) == [:placed] and details.actions == [:cancel]
}

test "a pick-up asks first, and the question stays about its parcel as the list moves" {
  with_six_waiting((tab, ada, tim) => {
    tab.click("Pick up 1002")
    expect question(tab) == ["Pick up order 1002?", "₦2,500 · Yaba"]
    tab.click("No")
    expect is_untouched(ada, 1002) and toasts_on(tab) == []

    tab.click("Pick up 1002")
    pick_up(tim, 1001)
    expect becomes_true(10s, () => tab.count(css(".waiting li")) == 5)
    expect question(tab) == ["Pick up order 1002?", "₦2,500 · Yaba"]
    tab.click("Yes, pick it up")
    expect toasts_on(tab) == ["You've picked up order 1002."] and carried(tab) == ["Order 1002"]
  })
}

test "a rider whose parcel is taken while they're being asked gets no other" {
  with_six_waiting((tab, ada, tim) => {
    tab.click("Pick up 1001")
    expect is_untouched(ada, 1001)
    pick_up(tim, 1001)
    expect becomes_true(10s, () => tab.count(css(".waiting li")) == 5)
    tab.click("Yes, pick it up")
    expect tab.is_visible("You didn't get order 1001. That parcel is no longer waiting.")
    expect carried(tab) == [] and question(tab) == []
    for number in 1002..=1006 { expect is_untouched(ada, number) }
  })
}

// Any row can move under a finger. This finds the buttons by itself, so it covers later ones too.
test "no tap on a parcel saves anything until a question has named that parcel" {
  with_six_waiting((tab, ada, _) => {
    pick_up(signed_in("rex"), 1001)
    tab.reload()
    before = ada.send(Server.orders.mine())
    for (row, number) in [(".stop", 1001), (".waiting li:last-child", 1006)] {
      labels = tab.texts(css("{row} button"))
      expect not labels.is_empty()
      for label in labels {
        tab.click(css("{row} button", text: label))
        expect ada.send(Server.orders.mine()) == before
        expect tab.has_text(css("dialog"), "rder {number}")
        tab.press("escape")
      }
    }
  })
}

// What can happen between the question about order 1002 and its answer.
table Meanwhile    | refusal: Str? {
  others_taken     | none
  taken            | "That parcel is no longer waiting."
  all_taken        | "That parcel is no longer waiting."
  brought_back     | "This order has just changed. Please look again."
  canceled         | "That parcel is no longer waiting."
  held             | "That parcel is on hold."
  past_the_ceiling | "That parcel would take you ₦1 over the cash ceiling."
}

type Connection = good | loses_the_reply | slow_so_they_leave

test "a rider gets the parcel that they said yes to or none, and is told truly which" {
  with_six_waiting((tab, ada, tim) => {
    (meanwhile, manager) = (Meanwhile.all[each(0..Meanwhile.all.size)], signed_in("manager"))
    rex = signed_in("rex")
    pick_up(rex, 1006)
    for link in ["Cash book", "Your round"] { tab.click(link) }
    tab.click("Pick up 1002")
    expect is_untouched(ada, 1002)

    match meanwhile {
      :others_taken => for n in [1001, 1003, 1004, 1005] { pick_up(tim, n) }
      :taken => pick_up(tim, 1002)
      :all_taken => for n in 1001..=1005 { pick_up(tim, n) }
      :brought_back => {
        pick_up(tim, 1002)
        tim.send(Server.parcels.bring_back(seen(1002, 2), "Nobody at home"))
      }
      :canceled => ada.send(Server.parcels.cancel(seen(1002, 1), ""))
      :held => manager.send(Server.people.set_disabled(id_of(manager, "ada"), true))
      :past_the_ceiling => set_ceiling(manager, 4_999)
    }

    wait(10s)
    expect question(tab) == ["Pick up order 1002?", "₦2,500 · Yaba"]
    connection = each(Connection.good, :loses_the_reply, :slow_so_they_leave)
    if connection is :loses_the_reply { tab.set_network(:lost_reply(1)) }
    if connection is :slow_so_they_leave { tab.set_network(:late_request(5s)) }
    tab.click("Yes, pick it up")
    if connection is :slow_so_they_leave { tab.back() }

    (told, numbers): (Text, List<Int>) = match meanwhile.refusal {
      some(reason) => ("You didn't get order 1002. {reason}", [1006])
      none => ("You've picked up order 1002.", [1002, 1006])
    }

    expect becomes_true(45s, () => tab.is_visible(told))
    expect tab.screen().contains("You've picked up") != tab.screen().contains("didn't get")
    wait(10s)
    expect rex.send(Server.rounds.today()).stops.map(it => it.number) == numbers
  })
}

test "a rider who already has the parcel, or may have, isn't told that they didn't get it" {
  with_six_waiting((tab, _, _) => {
    tab.click("Pick up 1001")
    is_lost = each(false, true)
    if is_lost {
      tab.set_network(:lost_reply(test_server.every_time))
    } else {
      pick_up(signed_in("rex"), 1001)
    }

    tab.click("Yes, pick it up")
    if is_lost { wait(2m) }
    expect tab.is_visible(
      if is_lost {
        "This may or may not have been saved. Please check."
      } else {
        "You've picked up order 1001."
      }
    )
    expect not tab.screen().contains("didn't get") and carried(tab) == ["Order 1001"]
  })
}

test "a rider who says yes to several on a slow connection is told about each" {
  with_six_waiting((tab, _, tim) => {
    tab.set_network(:late_request(1s))
    for number in 1001..=1003 { pick_up_on(tab, number) }
    for number in 1001..=1002 { pick_up(tim, number) }
    expect becomes_true(10s, () => toasts_on(tab) == ["You've picked up order 1003."])
    for number in 1001..=1002 {
      expect tab.screen().contains("You didn't get order {number}.")
    }
  })
}

test "only a rider has a round" {
  open_shop(() => {
    for other in [joined("ada"), signed_in("manager")] {
      expect other.send(Server.rounds.today()) fails e and e.message == "Only a rider can do that."
    }
  })
}
