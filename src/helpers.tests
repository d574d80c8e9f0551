// Every step that scenes in more than one file share.
//
// `Server.FILE.NAME(…)` makes the call that the page would. A client's `send` sends it and returns
// the result, or fails as it would on the page. `post_call` returns the whole reply.
import calls { Edit, ExportCall, Seen }
import test_tabs { BrowserTab, css }
import extra/data_table { Query }
import server/scenarios {
  Checkpoint, Reply, TestClient, anonymous, as_user, becomes_true, checkpoint, last_as_reply,
}
import ../share/cash { Amount, BookVersion, Kind }
import ../share/ladder { Outcome }
import ../share/parcel { Address, Line, Quantity, Street, Version }
import ./account
import ./books { BookPage }
import ./ceiling
import ./checkout
import ./main { play }
import ./parcels
import ./people
import ./products
import ./reset
import ./roles { Role }
import ./settling
import ./small_balances { Report, ShownBook, SmallBalance }

// Runs a scene in a shop that has the sample products, and the ladder that every shop starts with:
// ₦15,000, ₦25,000, ₦50,000, ₦80,000, ₦120,000 and ₦200,000.
pub fn open_shop(scene: fn()) {
  play(() => {
    signed_in("manager").send(Server.products.add_samples())
    scene()
  })
}

// ## Joining and signing in

pub fn joined(name: Str) -> TestClient {
  since = checkpoint()
  _ = post_join(name, none)
  as_user(name).with_login(post_join(name, mailed_code(name, since)))
}

pub fn post_join(name: Str, code: Text?) -> Reply {
  anonymous().post_call(Server.account.join(name, "{name}@example.com", "a-password", code))
}

// Returns the code in the newest mail to them, which starts with that or with a link that ends in
// it.
pub fn mailed_code(name: Str, since: Checkpoint) -> Text {
  to_them: Text = "MAIL {name.lower_ascii()}@example.com"
  expect becomes_true(20s, () => not since.outgoing_calls(to_them).is_empty())
  line = copy last_as_reply(since.outgoing_calls(to_them)).body.lines()[0]
  Text(line.cut('#').1 else line)
}

// The settings in `play` add a manager, who is `signed_in("manager")`.
pub fn signed_in(name: Str) -> TestClient {
  signing_in = Server.account.sign_in("{name}@example.com", "a-password")
  as_user(name).with_login(anonymous().post_call(signing_in))
}

pub fn join_by_form(tab: BrowserTab, name: Str) {
  tab.click("Create an account")
  tab.type("Email", "{name}@example.com")
  tab.type("Name", name)
  tab.type("Password", "a-password")
  since = checkpoint()
  tab.click("Join")
  tab.type("Code", mailed_code(name, since))
  tab.click("Join")
}

pub fn sign_in_by_form(tab: BrowserTab, name: Str, password: Str) {
  tab.type("Email", "{name}@example.com")
  tab.type("Password", password)
  tab.click("Sign in")
}

// ## Invitations

// Returns someone who has accepted the manager's invitation, and their account's id.
pub fn invited(name: Str, role: Role = :customer, shown_as: Str? = none) -> (TestClient, Text) {
  manager = signed_in("manager")
  expect accept(invite(manager, name, role, shown_as: shown_as))
  (signed_in(name), id_of(manager, name))
}

// Returns the code in the link that's mailed. `shown_as` is for a name that no address could have.
pub fn invite(sender: TestClient, name: Str, role: Role, shown_as: Str? = none) -> Text {
  since = checkpoint()
  sender.send(Server.people.invite(shown_as else name, "{name}@example.com", role))
  mailed_code(name, since)
}

// Uses a link, and returns whether it worked.
pub fn accept(code: Str) -> Bool {
  anonymous().send(Server.reset.set_password(code, "a-password")) catch refusal {
    expect refusal.code == "bad-link"
    return false
  }

  true
}

pub fn id_of(staff: TestClient, name: Str) -> Text {
  everyone = staff.send(Server.people.list())
  copy (everyone.first_where(it => it.email == "{name}@example.com") else panic("not listed")).id
}

// ## Orders and parcels

pub fn line_of(customer: TestClient, name: Str, quantity: Quantity = 1) -> Line {
  on_sale = customer.send(Server.products.on_sale())
  listed = on_sale.first_where(it => it.product.name == name) else panic("not on sale")
  Line(listed.id, listed.product, quantity)
}

pub fn placing(lines: List<Line>, street: Street = "12 Herbert Macaulay Way") -> ExportCall<Int> {
  Server.checkout.place(Seen.of(lines), Address { street, area: "Yaba", phone: "0803 123 4567" })
}

// Returns the new order's number.
pub fn order(
  customer: TestClient,
  name: Str,
  quantity: Quantity = 1,
  street: Street = "12 Herbert Macaulay Way",
) -> Int {
  customer.send(placing([line_of(customer, name, quantity)], street: street))
}

// An order as it's seen once its log has this many steps. Placing it is the first.
pub fn seen(number: Int, steps: Int) -> Seen<Version> { Seen.of(Version { number, steps }) }

// `steps` is for a parcel that has been out before.
pub fn pick_up(rider: TestClient, number: Int, steps: Int = 1) {
  rider.send(Server.parcels.pick_up(seen(number, steps)))
}

// Has a rider take a new order to the door.
pub fn deliver(rider: TestClient, number: Int, outcome: Outcome) {
  pick_up(rider, number)
  rider.send(Server.parcels.record(seen(number, 2), outcome, "As it happened"))
}

// Has a customer order black soap, at ₦2,500, once for each outcome.
pub fn live_through(customer: TestClient, rider: TestClient, history: [Outcome]) {
  for outcome in history { deliver(rider, order(customer, "Black soap"), outcome) }
}

pub fn toasts_on(tab: BrowserTab) -> List<Text> { tab.texts(css(".toast > :not(button)")) }

// Has a rider pick up a parcel on their round's screen.
pub fn pick_up_on(tab: BrowserTab, number: Int) {
  tab.click("Pick up {number}")
  tab.click("Yes, pick it up")
}

// ## Cash

pub const paid_rice = 1001     // ₦12,500
pub const paid_lamp = 1002     // ₦9,000
pub const refused_soap = 1003  // ₦2,500

// Rex has recorded the rice and the lamp as accepted, and the soap as refused, so he owes ₦21,500.
// This returns him and his id.
pub fn rex_after_a_round() -> (TestClient, Text) {
  (rex, rex_id) = invited("rex", :rider)
  deliver(rex, order(joined("ada"), "Ofada rice"), :accepted)
  deliver(rex, order(joined("bo"), "Rechargeable lamp"), :accepted)
  deliver(rex, order(joined("cy"), "Black soap"), :refused)
  (rex, rex_id)
}

pub fn book_seen_by(manager: TestClient, rider_id: Str) -> BookPage {
  manager.send(Server.books.one(rider_id, Query {}))
}

// Each line's kind, amount, maker and balance.
pub fn figures(book: BookPage) -> List<(Kind, Int, Text, Int)> {
  book.lines.rows.map(line => (copy line.kind, line.amount, copy line.made_by, line.balance))
}

// A book as it's seen once it has this many lines.
pub fn at_line(rider_id: Str, lines: Int) -> Seen<BookVersion> {
  Seen.of(BookVersion { rider_id, lines })
}

pub fn each_way_to_settle(book: Seen<BookVersion>) -> List<ExportCall<()>> {
  [
    Server.settling.hand_in(book, 1),
    Server.settling.write_off(book, 1, "Why"),
    Server.settling.pay_back(book, 1),
    Server.settling.reverse_line(book, 3, "Why"),
  ]
}

pub fn set_ceiling(manager: TestClient, ceiling: Amount?) {
  _ = manager.send(Server.ceiling.update(Edit.of(manager.send(Server.ceiling.current()), ceiling)))
}

pub const small_change_reason = "No small change"

pub fn confirming(up_to: Amount, books: [SmallBalance]) -> ExportCall<Report> {
  by_rider =
    Map.of(books, it => (copy it.rider_id, ShownBook { lines: it.lines, balance: it.balance }))
  Server.small_balances.write_off(up_to, Seen.of(by_rider), small_change_reason)
}
