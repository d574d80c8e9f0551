import calls { Edit }
import tasks
import test_tabs { css }
import server/scenarios { TestClient, becomes_true, kill, start }
import ../share/ladder { Limit }
import ../share/product { Product }
import ./customers
import ./helpers {
  deliver, id_of, invited, joined, live_through, open_shop, order, pick_up, pick_up_on, seen,
  signed_in,
}
import ./limits
import ./orders
import ./parcels
import ./people
import ./rounds
import ./products

with scenarios, test_tabs

const adas_soap = 1003   // ₦2,500
const adas_dress = 1004  // ₦28,000
const adas_rice = 1005   // ₦12,500

// Ada has a limit of ₦50,000, and these three orders. Refusing one cuts it to ₦15,000.
fn ada_and_rex() -> (TestClient, TestClient) {
  (ada, (rex, _)) = (joined("ada"), invited("rex", :rider))
  live_through(ada, rex, [:accepted, :accepted])
  for name in ["Black soap", "Ankara dress", "Ofada rice"] { _ = order(ada, name) }
  (ada, rex)
}

fn offered_to(rider: TestClient) -> List<Int> {
  rider.send(Server.rounds.today()).waiting.map(parcel => parcel.number)
}

const on_hold = "That parcel is on hold."

test "a refusal that leaves a customer over their limit holds their parcels, until they cancel enough" {
  open_shop(() => {
    (ada, rex) = ada_and_rex()
    deliver(rex, adas_soap, :refused)
    expect offered_to(rex) == []
    expect pick_up(rex, each(adas_dress, adas_rice)) fails e and e.message == on_hold

    ada.send(Server.parcels.cancel(seen(adas_dress, 1), ""))
    expect offered_to(rex) == [adas_rice]
  })
}

test "a rider whose list is out of date is told that a parcel is on hold, and not why" {
  open_shop(() => {
    ((ada, ada_id), (rex, _), manager) =
      (invited("ada"), invited("rex", :rider), signed_in("manager"))
    live_through(ada, rex, [:accepted])
    _ = (order(ada, "Black soap"), order(ada, "Power bank"))
    tab = invited("tim", :rider).0.open_tab("/round")
    tab.set_network(:late_request(2s))
    pick_up_on(tab, 1003)
    if each(true, false) {
      deliver(rex, 1002, :refused)
    } else {
      manager.send(Server.people.set_disabled(ada_id, true))
    }

    expect becomes_true(10s, () => tab.is_visible("You didn't get order 1003. {on_hold}"))
    expect becomes_true(10s, () => tab.is_visible("No parcels are waiting."))
    expect tab.count(css(".stop")) == 0
  })
}

test "a pick-up at the moment of a refusal either comes first or is refused" {
  open_shop(() => {
    ((ada, rex), (tim, _)) = (ada_and_rex(), invited("tim", :rider))
    pick_up(rex, adas_soap)
    riders = [rex, tim]
    attempts = [
      Server.parcels.record(seen(adas_soap, 2), :refused, "No cash"),
      Server.parcels.pick_up(seen(adas_dress, 1)),
    ]
    simulate(only: [], () => {
      statuses = tasks.map_index(2, i => riders[i].post_call(attempts[i]).status())
      refused_at = ada.send(Server.orders.details(adas_soap)).log[2].at
      match ada.send(Server.orders.details(adas_dress)).log.get(1) {
        some(picked_up) => expect statuses == [200, 200] and picked_up.at <= refused_at
        none => expect statuses == [200, 403]
      }
    })
  })
}

// ## What the customer and the manager see

// An order's heading, and then the reason for its hold if it has one.
fn shown_to(reader: TestClient, number: Int) -> List<Text> {
  reader.open_tab("/orders/{number}").texts(css("h1, .hold"))
}

fn held_because(number: Int, reason: Str) -> List<Text> {
  [
    "Order {number} On hold",
    "This parcel is on hold because {reason}. It stays in the shop until that changes.",
  ]
}

test "a held order says so wherever it's shown, and its own screen says why" {
  open_shop(() => {
    ((ada, rex), manager) = (ada_and_rex(), signed_in("manager"))
    deliver(rex, adas_soap, :refused)
    for number in [adas_dress, adas_rice] {
      expect shown_to(ada, number) == held_because(number, "you're ₦25,500 over your limit")
      expect shown_to(manager, number)
        == held_because(number, "the customer is ₦25,500 over their limit")
    }

    (tab, office) = (ada.open_tab("/orders"), manager.open_tab("/orders/{adas_rice}"))
    office.click("See ada's history")
    for screen in [copy tab, office] {
      expect screen.texts(css(`[aria-label="Open orders"] .badge`)) == ["On hold", "On hold"]
    }

    tab.click("Ankara dress")
    for button in ["Cancel order", "Cancel it"] { tab.click(button) }
    expect shown_to(ada, adas_rice) == ["Order {adas_rice} Waiting for a rider"]
  })
}

test "a basket that repeats a held order is warned of it" {
  open_shop(() => {
    (ada, rex) = ada_and_rex()
    ada.send(Server.parcels.cancel(seen(adas_rice, 1), ""))
    tab = ada.open_tab("/shop")
    for button in ["Add Ofada rice", "Check out"] { tab.click(button) }
    _ = order(ada, "Ofada rice")
    deliver(rex, adas_soap, :refused)
    expect becomes_true(10s, () => tab.texts(css(".repeat .badge")) == ["On hold"])
  })
}

test "correcting the refusal ends a hold, which leaves nothing in the log" {
  open_shop(() => {
    (ada, rex) = ada_and_rex()
    before = [adas_dress, adas_rice].map(number => ada.send(Server.orders.details(number)))
    deliver(rex, adas_soap, :refused)
    signed_in("manager").send(Server.parcels.correct(seen(adas_soap, 3), :shop_fault, "Wrong soap"))
    expect ada.send(Server.customers.my_allowance()).limit() == 50_000
    expect offered_to(rex) == [adas_dress, adas_rice]
    expect [adas_dress, adas_rice].map(number => ada.send(Server.orders.details(number))) == before
    expect before.all(it => it.log.map(entry => entry.step) == [:placed])
  })
}

test "a parcel that's on the way isn't held, and accepting it can end the hold on another" {
  open_shop(() => {
    (ada, rex) = ada_and_rex()
    pick_up(rex, adas_dress)
    deliver(rex, adas_soap, :refused)
    expect ada.send(Server.orders.mine())[..2].map(it => it.status) == [:on_hold, :on_the_way]
    expect shown_to(ada, adas_dress) == ["Order {adas_dress} On the way"]

    rex.send(Server.parcels.record(seen(adas_dress, 2), :accepted, ""))
    allowance = ada.send(Server.customers.my_allowance())
    expect (allowance.limit(), allowance.unpaid) == (25_000, 12_500)
      and offered_to(rex) == [adas_rice]
  })
}

test "a parcel that's brought back is held too, and then only the manager can cancel it" {
  open_shop(() => {
    (ada, rex) = ada_and_rex()
    pick_up(rex, adas_dress)
    deliver(rex, adas_soap, :refused)
    rex.send(Server.parcels.bring_back(seen(adas_dress, 2), "Nobody at home"))
    expect ada.send(Server.orders.mine())[..2].map(it => it.status) == [:on_hold, :on_hold]
    expect ada.send(Server.parcels.cancel(seen(adas_dress, 3), "")) fails e and e.kind is :forbidden
    expect ada.open_tab("/orders/{adas_dress}")
      .has_text(css("hgroup"), "only the manager can cancel")

    ada.send(Server.parcels.cancel(seen(adas_rice, 1), ""))
    expect shown_to(ada, adas_dress) == held_because(adas_dress, "you're ₦13,000 over your limit")
    signed_in("manager").send(Server.parcels.cancel(seen(adas_dress, 3), "It's over your limit"))
    allowance = ada.send(Server.customers.my_allowance())
    expect (allowance.unpaid, allowance.rung) == (0, 1)
  })
}

fn set_bottom_rung(manager: TestClient, limit: Limit) {
  saved = manager.send(Server.limits.current())
  var changed = copy saved
  changed.limits[0] = limit
  _ = manager.send(Server.limits.update(Edit.of(saved, changed)))
}

test "a hold follows the ladder and the customer's account, and outlasts a restart" {
  open_shop(() => {
    ((cy, cy_id), (rex, _), manager) = (invited("cy"), invited("rex", :rider), signed_in("manager"))
    number = order(cy, "Black soap", 6)
    expect offered_to(rex) == [number]
    set_bottom_rung(manager, 14_999)
    expect shown_to(cy, number) == held_because(number, "you're ₦1 over your limit")
    expect offered_to(rex) == []
    set_bottom_rung(manager, 15_000)
    expect offered_to(rex) == [number]

    manager.send(Server.people.set_disabled(cy_id, true))
    kill()
    start([])
    expect shown_to(manager, number) == held_because(number, "the customer is disabled")
    expect offered_to(rex) == []
    set_bottom_rung(manager, 14_999)
    expect shown_to(manager, number)
      == held_because(number, "the customer is disabled, and ₦1 over their limit")
    set_bottom_rung(manager, 15_000)

    manager.send(Server.people.set_disabled(cy_id, false))
    pick_up(rex, number)
  })
}

test "open screens follow a hold that only a change to an account brings" {
  open_shop(() => {
    ((cy, cy_id), (rex, _), manager) = (invited("cy"), invited("rex", :rider), signed_in("manager"))
    number = order(cy, "Black soap")
    (round, office) = (rex.open_tab("/round"), manager.open_tab("/orders/{number}"))
    for is_disabled in [true, false] {
      manager.send(Server.people.set_disabled(cy_id, is_disabled))
      expect becomes_true(10s, () => round.is_visible("No parcels are waiting.") == is_disabled)
      expect becomes_true(10s, () => office.is_visible("On hold") == is_disabled)
    }
  })
}

test "the manager's first screen counts held parcels apart, and leads to a list of them" {
  open_shop(() => {
    (_, rex) = ada_and_rex()
    deliver(rex, adas_soap, :refused)
    office = signed_in("manager").open_tab("/")
    expect office.texts(css(".stats :is(dt, dd)"))[2..7]
      == ["Waiting for a rider", "0", "0 more on the way", "On hold", "2"]

    others = order(joined("bo"), "Black soap")
    office.reload()
    expect office.texts(css(".stats dd"))[1..4] == ["1", "0 more on the way", "2"]
    office.click("See held parcels")
    expect office.texts(css("tbody :is(.row-link, .badge)"))
      == ["{adas_rice}", "On hold", "{adas_dress}", "On hold"]
    office.visit("/parcels?filter=status:waiting")
    expect office.texts(css(".row-link")) == ["{others}"]
  })
}

// ## Advice

const notice = "Your waiting parcels are on hold, because you're ₦25,500 over your limit. Cancel an order or ask the manager. See your orders"

test "during a hold, the shop, the basket and the limit's screen advise canceling in place of paying" {
  open_shop(() => {
    (ada, rex) = ada_and_rex()
    tab = ada.open_tab("/shop")
    tab.click("Add Shea butter")
    deliver(rex, adas_soap, :refused)
    (path, usual_advice) = each(
      ("/shop", "Pay for your open orders first"),
      ("/basket", "pay for your open orders first"),
      ("/limit", "Accept your next parcel"),
    )

    tab.visit(path)
    expect tab.texts(css(".hold")) == [notice]
    for advice in ["pay for your", "accept your next", "accept this", "more parcel"] {
      expect not tab.screen().lower_ascii().contains(advice)
    }

    for button in ["See your orders", "Ankara dress", "Cancel order", "Cancel it"] {
      tab.click(button)
    }

    tab.visit(path)
    expect tab.count(css(".hold")) == 0 and tab.screen().contains(usual_advice)
  })
}

test "each product that's out of reach, and an empty basket, have the advice for a hold too" {
  open_shop(() => {
    (ada, rex) = ada_and_rex()
    deliver(rex, adas_soap, :refused)
    expect ada.open_tab("/shop").texts(css(".obstacle"))
      == List.filled(12, Text("Cancel an order or ask the manager"))
    expect ada.open_tab("/basket").texts(css(".hold")) == [notice]
  })
}

test "a hold changes no advice about what no rung covers, or on the manager's screen" {
  open_shop(() => {
    ((ada, rex), manager) = (ada_and_rex(), signed_in("manager"))
    manager.send(Server.products.add(Product { name: "Generator", price: 200_001 }))
    tab = ada.open_tab("/shop")
    tab.click("Add Shea butter")
    deliver(rex, adas_soap, :refused)
    tab.reload()
    expect tab.texts(css(".banner p, .product:last-child .obstacle"))
      == ["See your ladder", "Above our highest limit"]

    tab.click("Check out")
    expect tab.texts(css(".alert.danger, .stakes"))
      == ["That's ₦29,300 over your limit. Cancel an order or ask the manager."]
    for _ in 1..53 { tab.click("One more Shea butter") }
    expect tab.texts(css(".alert.danger")) == [
      "That's ₦226,900 over your limit. Even our highest limit doesn't cover it, so take something out.",
    ]

    tab.visit("/limit")
    expect tab.texts(css("h1")) == ["You're over your limit."]
    expect tab.texts(css(".remark")).join("") == "You're here"
    office = manager.open_tab("/customers/{id_of(manager, "ada")}")
    expect office.texts(css(".remark"))[4..] == ["Accept 1 more parcel", "Now"]
  })
}

test "a customer who is over their limit with every parcel on the way gets the usual advice" {
  open_shop(() => {
    (ada, rex) = ada_and_rex()
    for number in [adas_dress, adas_rice] { pick_up(rex, number) }
    deliver(rex, adas_soap, :refused)
    tab = ada.open_tab("/shop")
    expect tab.count(css(".hold")) == 0 and tab.screen().contains("Pay for your open orders first")
  })
}
