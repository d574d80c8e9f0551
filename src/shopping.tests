// A customer's way through the shop, on the page.
import calls { Edit, Seen }
import test_tabs { BrowserTab, css, open_tab }
import server/scenarios { TestClient, becomes_true, kill, start, wait }
import ../share/parcel { Address, Line, Status }
import ../share/product { Product }
import ./helpers {
  deliver, invited, joined, line_of, live_through, open_shop, order, pick_up, placing, seen,
  sign_in_by_form, signed_in,
}
import ./orders
import ./parcels
import ./products
import ./checkout

with scenarios, test_tabs

test "each product that's out of reach says what would bring it in" {
  open_shop(() => {
    (ada, (rex, _)) = (joined("ada"), invited("rex", :rider))
    live_through(ada, rex, [:accepted])
    _ = order(ada, "Rechargeable lamp")
    tab = ada.open_tab("/shop")
    expect tab.texts(css("h1")) == ["You can order ₦16,000 now, and pay at the door."]
    expect tab.is_enabled("Add Adire shirt")
    expect tab.texts(css(".locked :is(.number, .obstacle)")) == [
      "₦22,000",
      "Pay for your open orders first",
      "₦28,000",
      "Accept 1 more parcel first",
      "₦45,000",
      "Accept 1 more parcel, and leave nothing unpaid",
      "₦64,000",
      "Accept 2 more parcels first",
      "₦145,000",
      "Accept 4 more parcels first",
    ]
  })
}

test "a product's advice allows for the open orders that would still be in its way" {
  open_shop(() => {
    (ada, (rex, _)) = (joined("ada"), invited("rex", :rider))
    (soap, rice) = (order(ada, "Black soap"), order(ada, "Ofada rice"))
    (tab, advice) = (ada.open_tab("/shop?search=power"), css(".obstacle"))
    expect tab.texts(advice) == ["Accept 1 more parcel, and leave nothing unpaid"]

    // Her limit is then ₦25,000, which the power bank's ₦22,000 and the rice would pass.
    deliver(rex, soap, :accepted)
    tab.reload()
    expect tab.texts(advice) == ["Pay for your open orders first"]
    deliver(rex, rice, :accepted)
    tab.reload()
    expect tab.is_enabled("Add Power bank")
  })
}

test "the shop can be searched, and narrowed to a category" {
  open_shop(() => {
    tab = joined("ada").open_tab("/shop")
    tab.click("Fashion")
    expect tab.texts(css(".product h2")) == ["Adire shirt", "Ankara dress"]
    tab.type("Search", "rice")
    expect tab.is_visible("We have nothing like that. Try another word or category.")
    tab.click("All")
    expect tab.texts(css(".product h2")) == ["Ofada rice"]
  })
}

test "the basket is measured against what's left of the limit, and lasts through a reload" {
  open_shop(() => {
    ada = joined("ada")
    _ = order(ada, "Black soap", 3)
    tab = ada.open_tab("/shop")
    tab.click("Add Shea butter")
    expect tab.texts(css(".basket-bar p > *")) == ["₦3,800 in your basket", "₦3,700 to spare"]
    expect tab.attribute(css(".on-order"), "style") == "width: 50%;"
    expect tab.attribute(css(".in-basket"), "style") == "width: 25%;"

    tab.click("One more Shea butter")
    tab.reload()
    expect tab.texts(css(".basket-bar p > *")) == ["₦7,600 in your basket", "₦100 over your limit"]
    for _ in 0..2 { tab.click("One fewer Shea butter") }
    expect tab.count(css(".basket-bar")) == 0
  })
}

// Returns a tab at the basket, which has these products, with the address filled in.
fn checking_out(customer: TestClient, names: [Str]) -> BrowserTab {
  tab = customer.open_tab("/shop")
  for name in names { tab.click("Add {name}") }
  tab.click("Check out")
  tab.type("Street address", "4 Allen Avenue")
  tab.type("Area and city", "Ikeja")
  tab.type("Phone", "0803 123 4567")
  tab
}

fn totals_of(customer: TestClient) -> List<Int> {
  customer.send(Server.orders.mine()).map(it => it.total)
}

test "a customer orders, and their address is remembered for next time" {
  open_shop(() => {
    ada = joined("ada")
    tab = checking_out(ada, ["Black soap", "Suya spice"])
    tab.click("One more Black soap")
    expect tab.texts(css(".total .number")) == ["₦9,200"]
    expect tab.texts(css(".stakes")) == [
      "Accept this parcel, and your limit rises to ₦25,000. Refuse it, and it stays at ₦15,000.",
    ]
    tab.type("Phone", "0803")
    tab.click("Place order")
    expect tab.is_visible("Enter a phone number, such as 0803 123 4567.")
    tab.type("Phone", "0803 123 4567")
    tab.click("Place order")
    expect tab.address() == "/orders/1001" and totals_of(ada) == [9_200]

    tab.click("Shop")
    tab.click("Add Shea butter")
    tab.click("Check out")
    expect tab.value("Street address") == "4 Allen Avenue"
    expect tab.texts(css(".legend span"))
      == ["On order ₦9,200", "This basket ₦3,800", "Limit ₦15,000"]
    tab.click("Place order")
    expect tab.address() == "/orders/1002" and tab.has_text(css("address"), "4 Allen Avenue, Ikeja")
  })
}

test "a typed address is still there after going back for something else" {
  open_shop(() => {
    ada = joined("ada")

    // The form then begins with that address.
    if each(false, true) { _ = order(ada, "Shea butter") }
    tab = checking_out(ada, ["Black soap"])
    for step in each(["Shop", "Add Suya spice"], ["One fewer Black soap", "Go to the shop"]) {
      tab.click(step)
    }

    tab.click("Add Rechargeable lamp")
    tab.click("Check out")
    expect (tab.value("Street address"), tab.value("Area and city")) == ("4 Allen Avenue", "Ikeja")
  })
}

const ikeja = Address { street: "4 Allen Avenue", area: "Ikeja", phone: "0803 123 4567" }
const ibadan = Address { street: "9 Mum Road", area: "Ibadan", phone: "0805 765 4321" }

fn order_soap_to(customer: TestClient, address: Address) -> Int {
  customer.send(Server.checkout.place(Seen.of([line_of(customer, "Black soap")]), address))
}

fn parts_of(address: Address) -> List<Text> { [address.street, address.area, address.phone] }

const address_labels: List<Text> = ["Street address", "Area and city", "Phone"]

fn address_shown(tab: BrowserTab) -> List<Text> { address_labels.map(label => tab.value(label)) }

test "an open basket keeps its address when another device orders to a different one" {
  open_shop(() => {
    ada = joined("ada")
    deliver(invited("rex", :rider).0, order_soap_to(ada, ikeja), :accepted)
    phone = ada.open_tab("/shop")
    for button in ["Add Shea butter", "Check out"] { phone.click(button) }
    _ = order_soap_to(ada, ibadan)
    wait(5s)
    expect address_shown(phone) == parts_of(ikeja)
    phone.click("Place order")
    expect ada.send(Server.orders.details(1003)).address == ikeja

    laptop = open_tab("/shop", browser: "laptop")
    sign_in_by_form(laptop, "ada", "a-password")
    for button in ["Add Suya spice", "Check out"] { laptop.click(button) }
    expect address_shown(laptop) == parts_of(ikeja)
  })
}

test "a basket that's opened again starts with the latest address, and never shows an older one" {
  open_shop(() => {
    ada = joined("ada")
    _ = order_soap_to(ada, ikeja)
    tab = ada.open_tab("/shop")
    for button in ["Add Shea butter", "Check out", "Shop"] { tab.click(button) }
    _ = order_soap_to(ada, ibadan)
    if each(true, false) { tab.set_network(:late_reply(1s), only: "last_address") }
    if each(true, false) { tab.back() } else { tab.click("Check out") }
    expect becomes_true(10s, () => tab.is_visible("Street address"))
    expect address_shown(tab) == parts_of(ibadan)
  })
}

test "Back finds a typed address, and offers it if another device has ordered since" {
  open_shop(() => {
    ada = joined("ada")
    _ = order_soap_to(ada, ibadan)
    tab = checking_out(ada, ["Shea butter"])
    tab.click("Shop")
    has_ordered = each(true, false)
    if has_ordered { order_and_cancel(ada, 1) }
    tab.back()
    wait(10s)
    if has_ordered { tab.click("Continue here") }
    expect address_shown(tab) == parts_of(ikeja)
  })
}

test "a basket that's gone back to in an outage can be ordered once that's over" {
  open_shop(() => {
    ada = joined("ada")
    _ = order_soap_to(ada, ikeja)
    tab = ada.open_tab("/shop")
    for button in ["Add Shea butter", "Check out", "Shop"] { tab.click(button) }
    tab.set_network(:offline)
    tab.back()
    wait(each(5s, 2m))
    tab.set_network(:ok)
    wait(30s)
    tab.click("Place order")
    expect ada.send(Server.orders.details(1002)).address == ikeja
  })
}

// What can happen while a basket is open. Only the first two are done to its address.
type Meanwhile =
  | retypes(part: u8)
  | types_and_undoes(part: u8)
  | orders_elsewhere
  | orders_elsewhere_while_offline
  | orders_elsewhere_while_hidden
  | empties_and_refills_in_another_tab
  | price_changes
  | server_restarts

test "an order goes where its basket began, or where the customer typed, whatever else happens" (
  events: [Meanwhile; 6],
) {
  set_time_limit(2m)
  open_shop(() => {
    ada = joined("ada")
    var chosen: List<Text> = ["", "", ""]
    if each(true, false) {
      _ = order_soap_to(ada, ikeja)
      chosen = parts_of(ikeja)
    }

    tab = ada.open_tab("/shop")
    for button in ["Add Shea butter", "Check out"] { tab.click(button) }
    for i, event in [Meanwhile.orders_elsewhere][..] + events {
      match event {
        :retypes(part) => {
          chosen[part % 3] = "0701 000 000{i}"
          tab.type(address_labels[part % 3], chosen[part % 3])
        }
        :types_and_undoes(part) => {
          tab.type(address_labels[part % 3], "Oops")
          tab.type(address_labels[part % 3], chosen[part % 3])
        }
        :orders_elsewhere => order_and_cancel(ada, i)
        :orders_elsewhere_while_offline => {
          tab.set_network(:offline)
          order_and_cancel(ada, i)
          wait(1m)
          tab.set_network(:ok)
        }
        :orders_elsewhere_while_hidden => {
          tab.hide()
          order_and_cancel(ada, i)
          tab.show()
        }
        :empties_and_refills_in_another_tab => {
          other = ada.open_tab("/shop")
          for button in ["One fewer Shea butter", "Add Shea butter"] { other.click(button) }
          other.close()
        }
        :price_changes => change_soap(soap => soap.price = 2_000)
        :server_restarts => {
          kill()
          start([])
        }
      }

      wait(10s)
      expect address_shown(tab) == chosen
    }

    for part in 0..3 {
      if chosen[part] != "" { continue }
      chosen[part] = copy parts_of(ikeja)[part]
      tab.type(address_labels[part], chosen[part])
    }

    // Refilling the basket stops the first press.
    for _ in 0..2 {
      if tab.address() == "/basket" { tab.click("Place order") }
    }

    latest = copy ada.send(Server.orders.mine())[0]
    expect latest.total == 3_800
    expect ada.send(Server.orders.details(latest.number)).address.map(it => parts_of(it)) == chosen
  })
}

// Each `n` gives another street, area and phone number.
fn order_and_cancel(customer: TestClient, n: Int) {
  address = Address { street: "{n} Mum Road", area: "Ibadan {n}", phone: "0805 765 432{n}" }
  customer.send(Server.parcels.cancel(seen(order_soap_to(customer, address), 1), ""))
}

test "the top rung's limit is within reach, and ₦1 more isn't" {
  open_shop(() => {
    manager = signed_in("manager")
    manager.send(Server.products.add(Product { name: "Freezer", price: 200_000 }))
    manager.send(Server.products.add(Product { name: "Generator", price: 200_001 }))
    tab = joined("ada").open_tab("/shop")
    expect tab.texts(css(".product:nth-last-child(-n+2) :is(h2, .obstacle)"))
      == ["Freezer", "Accept 5 more parcels first", "Generator", "Above our highest limit"]

    for button in ["Add Ofada rice", "Check out"] { tab.click(button) }
    for _ in 1..16 { tab.click("One more Ofada rice") }
    expect tab.texts(css(".alert"))
      == ["That's ₦185,000 over your limit. Take something out, or accept 5 more parcels first."]
    tab.click("One more Ofada rice")
    expect tab.texts(css(".alert")) == [
      "That's ₦197,500 over your limit. Even our highest limit doesn't cover it, so take something out.",
    ]
    expect tab.is_disabled("Place order")
  })
}

test "a basket that's over the limit says by how much, and what to do" {
  open_shop(() => {
    (ada, (rex, _)) = (joined("ada"), invited("rex", :rider))
    live_through(ada, rex, [:accepted, :accepted, :accepted])
    tab = checking_out(ada, ["Cooking pots", "Wireless headphones"])
    expect tab.is_visible(
      "That's ₦29,000 over your limit. Take something out, or accept 1 more parcel first."
    )
    expect tab.is_disabled("Place order") and tab.has_text(css(".stakes"), "it falls to ₦25,000.")
    tab.click("One fewer Cooking pots")
    tab.click("Place order")
    expect totals_of(ada)[0] == 64_000
  })
}

test "an order that's overtaken by one from another device is refused, and its basket is kept" {
  open_shop(() => {
    ada = joined("ada")
    tab = checking_out(ada, ["Ofada rice"])
    tab.set_network(:late_request(2s))
    tab.click("Place order")
    _ = order(ada, "Rechargeable lamp")
    wait(10s)
    expect tab.has_text(css("form"), "since you already have ₦9,000 on order")
    expect totals_of(ada) == [9_000] and tab.texts(css(".total .number")) == ["₦12,500"]
  })
}

test "an order is placed once, whatever the network does" {
  open_shop(() => {
    ada = joined("ada")
    tab = checking_out(ada, ["Black soap"])
    tab.set_network(
      each(:lost_request(1), :lost_reply(1), :repeat(5s)),
      only: "/_calls/checkout/place",
    )
    tab.click("Place order")
    wait(45s)
    expect totals_of(ada) == [2_500] and tab.address() == "/orders/1001"
  })
}

test "what's added to the basket while an order is being sent is still there afterward" {
  open_shop(() => {
    ada = joined("ada")
    (tab, other) = (checking_out(ada, ["Black soap", "Shea butter"]), ada.open_tab("/shop"))
    tab.set_network(:late_request(5s))
    tab.click("Place order")
    other.click("Add Suya spice")
    (soap, spice) = (each(-1, 0, 1, 2), each(0, 1))  // how many more of each
    if soap < 0 { other.click("One fewer Black soap") }
    for _ in 0..soap { other.click("One more Black soap") }
    for _ in 0..spice { other.click("One more Suya spice") }
    wait(20s)

    left = max(soap, 0) * 2_500 + (1 + spice) * 4_200
    expect totals_of(ada) == [6_300]
    expect other.texts(css(".basket-bar strong")) == ["₦{left.with_commas()} in your basket"]
  })
}

test "a basket is a repeat just when an open order has the same products and quantities" {
  open_shop(() => {
    (ada, (rex, _)) = (joined("ada"), invited("rex", :rider))
    (soap, spice) = (line_of(ada, "Black soap"), line_of(ada, "Suya spice"))
    (lines, is_same): (List<Line>, Bool) = each(
      ([soap, spice], true),
      ([spice, soap], true),
      ([soap], false),
      ([Line { ..soap, quantity: 2 }, spice], false),
    )

    number = ada.send(placing(copy lines))
    status = each(Status.waiting, :on_the_way, :accepted, :canceled)
    if status is :on_the_way { pick_up(rex, number) }
    if status is :accepted { deliver(rex, number, :accepted) }
    if status is :canceled { ada.send(Server.parcels.cancel(seen(number, 1), "")) }

    tab = ada.open_tab("/shop")
    for button in ["Add Black soap", "Add Suya spice", "Check out"] { tab.click(button) }
    expect (tab.count(css(".repeat")) == 1) == (is_same and status is :waiting | :on_the_way)
  })
}

test "a customer who never heard that their order was placed is told before they repeat it" {
  open_shop(() => {
    ada = joined("ada")
    tab = checking_out(ada, ["Suya spice", "Black soap"])
    tab.set_network(:lost_reply(3), only: "/_calls/checkout/place")
    tab.click("Place order")
    tab.set_network(:ok)
    tab.reload()
    wait(20s)
    expect totals_of(ada) == [6_700]
    expect tab.has_text(css(".repeat"), "You've already ordered exactly this, in order 1001.")
    tab.click("One more Black soap")
    expect tab.count(css(".repeat")) == 0
  })
}

fn change_soap(change: fn(edit Product)) {
  manager = signed_in("manager")
  soap = copy manager.send(Server.products.all())[0]
  var changed = copy soap.product
  change(edit changed)
  _ = manager.send(Server.products.update(soap.id, Edit.of(soap.product, changed)))
}

test "a price that changes on the screen stops the next press, so nobody pays it unawares" {
  open_shop(() => {
    ada = joined("ada")
    tab = checking_out(ada, ["Black soap"])
    change_soap(soap => soap.price = 3_000)
    expect becomes_true(10s, () => tab.texts(css(".total .number")) == ["₦3,000"])
    tab.click("Place order")
    expect totals_of(ada).is_empty() and tab.has_text(css("form"), "changed")
    tab.click("Place order")
    expect totals_of(ada) == [3_000]
  })
}

test "a product that goes off sale leaves the basket, which says so" {
  open_shop(() => {
    tab = checking_out(joined("ada"), ["Black soap", "Suya spice"])
    change_soap(soap => soap.is_on_sale = false)
    expect becomes_true(10s, () => tab.texts(css(".total .number")) == ["₦4,200"])
    expect tab.has_text(css(".alert"), "no longer on sale")
    tab.click("Got it")
    expect tab.count(css(".alert")) == 0 and tab.texts(css(".total .number")) == ["₦4,200"]
  })
}

test "on a shared phone, the next customer gets neither the basket nor the address" {
  open_shop(() => {
    (tab, _) = (checking_out(joined("ada"), ["Black soap"]), joined("bo"))
    tab.click("Sign out")
    sign_in_by_form(tab, "bo", "a-password")
    expect tab.address() == "/shop" and tab.count(css(".basket-bar")) == 0
    tab.click("Add Suya spice")
    tab.click("Check out")
    expect tab.value("Street address") == ""
  })
}

test "an address that was never sent doesn't outlast a sign-out" {
  open_shop(() => {
    tab = checking_out(joined("ada"), ["Black soap"])
    tab.click("Sign out")
    sign_in_by_form(tab, "ada", "a-password")
    tab.click("Add Suya spice")
    tab.click("Check out")
    expect tab.value("Street address") == "" and not tab.screen().contains("Allen")
  })
}
