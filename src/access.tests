import server/access_test { Customer }
import server/scenarios { TestClient, anonymous, checkpoint }
import server/two_worlds
import ./helpers {
  accept, at_line, deliver, each_way_to_settle, invited, joined, line_of, mailed_code, open_shop,
  order, pick_up, placing, seen, signed_in,
}
import ./parcels
import ./rounds
import ./settling
import ./people

with scenarios

// This fails if a user can see or change what's another's, or use what isn't for their role. It
// finds each export by itself.
test "each route keeps users apart" {
  set_time_limit(10m)
  access_test.run(open_shop, set_up_users, [
    :shared("/_calls/account/join"),
    :shared("/_calls/reset/*"),
    :shared("/_calls/limits/current"),
    :shared("/_calls/products/on_sale"),
    :shared_input("/_calls/checkout/place", "product_id"),
  ])
}

// Each of the next tests plays a scene twice, changing only a secret, and fails if any route then
// sends an outsider something different.
test "only the manager can tell what a member's email address is" {
  set_time_limit(5m)
  two_worlds.run(open_shop, worlds => {
    (manager, (bo, bo_id)) = (signed_in("manager"), invited("bo"))
    _ = worlds.secretly_either(
      owner: manager,
      outsiders: [bo, anonymous()],
      () => manager.post_call(Server.people.invite("Ann", "ann@example.com", :customer)),
      () => manager.post_call(Server.people.invite("Ann", "amy@example.com", :customer)),
    )

    try_to_settle([bo, anonymous()], bo_id)
    _ = order(bo, "Black soap")
  })
}

test "another customer, or a rider who isn't carrying it, can't tell where a parcel is going" {
  set_time_limit(5m)
  two_worlds.run(open_shop, worlds => {
    (ada, bo, (rex, _), (tim, _)) =
      (joined("ada"), joined("bo"), invited("rex", :rider), invited("tim", :rider))
    soap = line_of(ada, "Black soap")
    _ = worlds.secretly_either(
      owner: ada,
      outsiders: [bo, tim, anonymous()],
      () => ada.post_call(placing([soap], street: "4 Allen Avenue")),
      () => ada.post_call(placing([soap], street: "9 Awolowo Road")),
    )

    _ = tim.send(Server.rounds.today())
    pick_up(rex, 1001)
    _ = order(bo, "Black soap")
  })
}

test "only a rider who is carrying their parcel can tell what a customer's name is" {
  set_time_limit(5m)
  two_worlds.run(open_shop, worlds => {
    (manager, bo, (rex, rex_id), (tim, _), since) = (
      signed_in("manager"),
      joined("bo"),
      invited("rex", :rider),
      invited("tim", :rider),
      checkpoint(),
    )
    _ = worlds.secretly_either(
      owner: manager,
      outsiders: [bo, rex, anonymous()],
      () => manager.post_call(Server.people.invite("Adaeze", "ada@example.com", :customer)),
      () => manager.post_call(Server.people.invite("Adaoma", "ada@example.com", :customer)),
    )

    expect accept(mailed_code("ada", since))
    ada = signed_in("ada")

    // Rex has delivered one of her parcels, brought one back that Tim now has, and has one of Bo's.
    deliver(rex, order(ada, "Black soap"), :refused)
    pick_up(rex, order(ada, "Black soap"))
    rex.send(Server.parcels.bring_back(seen(1002, 2), "Nobody at home"))
    _ = rex.send(Server.rounds.today())
    pick_up(tim, 1002, steps: 3)
    pick_up(rex, order(bo, "Black soap"))
    try_to_settle([bo, rex, anonymous()], rex_id)
  })
}

test "another customer or rider can't tell that someone refused a parcel" {
  set_time_limit(5m)
  two_worlds.run(open_shop, worlds => {
    (ada, bo, (rex, _), (tim, _)) =
      (joined("ada"), joined("bo"), invited("rex", :rider), invited("tim", :rider))
    pick_up(rex, order(ada, "Black soap"))
    _ = worlds.secretly_either(
      owner: ada,
      outsiders: [bo, tim, anonymous()],
      () => rex.post_call(Server.parcels.record(seen(1001, 2), :refused, "At the gate")),
      () => rex.post_call(Server.parcels.record(seen(1001, 2), :accepted, "At the gate")),
    )

    _ = (order(ada, "Black soap"), order(bo, "Black soap"))
  })
}

test "not even the rider who recorded a refusal can tell that it's disputed" {
  set_time_limit(5m)
  two_worlds.run(open_shop, worlds => {
    (ada, bo, (rex, _)) = (joined("ada"), joined("bo"), invited("rex", :rider))
    deliver(rex, order(ada, "Black soap"), :refused)
    _ = worlds.secretly(
      owner: ada,
      outsiders: [bo, rex, anonymous()],
      () => ada.post_call(Server.parcels.dispute(seen(1001, 3), "Rex never came")),
    )

    // A version that's out of date mustn't give it away either.
    _ = rex.post_call(Server.parcels.record(seen(1001, 3), :accepted, ""))
    _ = order(bo, "Black soap")
  })
}

test "a rider can't tell why a parcel in their book was corrected" {
  set_time_limit(5m)
  two_worlds.run(open_shop, worlds => {
    (manager, ada, (rex, rex_id)) = (signed_in("manager"), joined("ada"), invited("rex", :rider))
    deliver(rex, order(ada, "Black soap"), :accepted)
    _ = worlds.secretly_either(
      owner: manager,
      outsiders: [rex, anonymous()],
      () => manager.post_call(Server.parcels.correct(seen(1001, 3), :shop_fault, "Wrong soap")),
      () => manager.post_call(Server.parcels.correct(seen(1001, 3), :shop_fault, "Stale soap")),
    )

    try_to_settle([rex, anonymous()], rex_id)
  })
}

test "another rider or a customer can't tell what's in a rider's book" {
  set_time_limit(5m)
  two_worlds.run(open_shop, worlds => {
    (manager, ada, (rex, rex_id), (tim, _)) =
      (signed_in("manager"), joined("ada"), invited("rex", :rider), invited("tim", :rider))
    deliver(rex, order(ada, "Black soap"), :accepted)
    _ = worlds.secretly_either(
      owner: manager,
      outsiders: [ada, tim, anonymous()],
      () => manager.post_call(Server.settling.hand_in(at_line(rex_id, 1), 2_500)),
      () => manager.post_call(Server.settling.write_off(at_line(rex_id, 1), 100, "Lost")),
    )

    deliver(tim, order(ada, "Black soap"), :accepted)
    try_to_settle([ada, tim, anonymous()], rex_id)
  })
}

// two_worlds can't make up these calls' arguments by itself.
fn try_to_settle(outsiders: [TestClient], rider_id: Str) {
  for outsider in outsiders {
    for call in each_way_to_settle(at_line(rider_id, 2)) { _ = outsider.post_call(call) }
  }
}

// What a rider may use follows `except`, so that a route that's added later is refused too.
const not_for_riders = """
  /_calls/* except /_calls/account/* /_calls/reset/* /_calls/session /_calls/sign_out
  /_calls/products/on_sale /_calls/limits/current /_calls/rounds/today /_calls/parcels/pick_up
  /_calls/parcels/bring_back /_calls/parcels/record /_calls/orders/mine
  /_calls/customers/my_moves /_calls/checkout/last_address /_calls/books/mine
  """

const not_for_customers: List<Text> = [
  "/_calls/people/*",
  "/_calls/rounds/*",
  "/_calls/books/*",
  "/_calls/ceiling/*",
  "/_calls/settling/*",
  "/_calls/small_balances/*",
  "/_calls/overview/*",
  "/_calls/registers/*",
  "/_calls/customers/one",
  "/_calls/parcels/* except /_calls/parcels/cancel /_calls/parcels/dispute",
  "/_calls/limits/* except /_calls/limits/current",
  "/_calls/products/* except /_calls/products/on_sale",
]

// This is called for each of two customers, on one server.
fn set_up_users(name: Str) -> Customer {
  (customer, signed_out, manager) = (joined(name), joined("old-{name}"), signed_in("manager"))
  expect signed_out.post("/_calls/sign_out", "").status() == 204
  ((rider, _), (leaver, leaver_id)) =
    (invited("rider-{name}", :rider), invited("left-{name}", :manager))
  take_every_step(name, customer, rider, manager)
  Customer {
    people: [customer],
    staff: [copy manager, copy rider],
    staff_only: not_for_customers,
    refused: [(signed_out, "/_calls/account/me"), (rider, not_for_riders)],
    leavers: [(leaver, manager.new_call(Server.people.set_disabled(leaver_id, true)))],
  }
}

fn take_every_step(name: Str, customer: TestClient, rider: TestClient, manager: TestClient) {
  deliver(rider, order(customer, "Black soap"), :accepted)
  number = order(customer, "Black soap", street: "1 {name} Street")
  pick_up(rider, number)
  rider.send(Server.parcels.bring_back(seen(number, 2), "{name} was out"))
  pick_up(rider, number, steps: 3)
  rider.send(Server.parcels.record(seen(number, 4), :refused, "{name} had no cash"))
  customer.send(Server.parcels.dispute(seen(number, 5), "{name} had cash"))
  manager.send(Server.parcels.uphold(seen(number, 6), "{name} had too little"))
  manager.send(Server.parcels.correct(seen(number, 7), :shop_fault, "{name} was right"))

  customer.send(Server.parcels.cancel(seen(order(customer, "Shea butter"), 1), "{name} has some"))
  _ = order(customer, "Suya spice", street: "1 {name} Street")
}
