// Steps that many scenes share.
import calls { ExportCall, Seen }
import test_tabs { BrowserTab, css }
import server/scenarios { TestClient }
import ../share/ladder { Outcome }
import ../share/parcel { Address, Line, Quantity, Street, Version }
import ./account { signed_in }
import ./main { play }
import ./products
import ./checkout
import ./parcels

// Runs a scene in a shop that has the sample products, and the ladder that every shop starts with:
// ₦15,000, ₦25,000, ₦50,000, ₦80,000, ₦120,000 and ₦200,000.
pub fn open_shop(scene: fn()) {
  play(() => {
    signed_in("manager").send(Server.products.add_samples())
    scene()
  })
}

pub fn line_of(customer: TestClient, name: Str, quantity: Quantity = 1) -> Line {
  on_sale = customer.send(Server.products.on_sale())
  listed = on_sale.first_where(it => it.product.name == name) else panic("not on sale")
  Line(listed.id, listed.product, quantity)
}

pub fn placing(lines: List<Line>, street: Street = "12 Herbert Macaulay Way") -> ExportCall<Int> {
  Server.checkout.place(Seen.of(lines), Address { street, area: "Yaba", phone: "0803 123 4567" })
}

// Returns the new order's number.
pub fn order(
  customer: TestClient,
  name: Str,
  quantity: Quantity = 1,
  street: Street = "12 Herbert Macaulay Way",
) -> Int {
  customer.send(placing([line_of(customer, name, quantity)], street: street))
}

// An order as it's seen once its log has this many steps. Placing it is the first.
pub fn seen(number: Int, steps: Int) -> Seen<Version> { Seen.of(Version { number, steps }) }

// Has a rider take a new order to the door.
pub fn deliver(rider: TestClient, number: Int, outcome: Outcome) {
  rider.send(Server.parcels.pick_up(seen(number, 1)))
  rider.send(Server.parcels.record(seen(number, 2), outcome, "As it happened"))
}

// Has a customer order black soap, at ₦2,500, once for each outcome.
pub fn live_through(customer: TestClient, rider: TestClient, history: [Outcome]) {
  for outcome in history { deliver(rider, order(customer, "Black soap"), outcome) }
}

pub fn toasts_on(tab: BrowserTab) -> List<Text> { tab.texts(css(".toast > :not(button)")) }

// Has a rider pick up a parcel on their round's screen.
pub fn pick_up_on(tab: BrowserTab, number: Int) {
  tab.click("Pick up {number}")
  tab.click("Yes, pick it up")
}
