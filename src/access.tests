import server/access_test { Customer }
import server/scenarios { anonymous }
import server/two_worlds
import ./account { joined, signed_in }
import ./helpers { open_shop, order }
import ./main { play }
import ./people { invited }

// This fails if a user can see or change what's another's, or use what isn't for their role. It
// finds each export by itself.
test "each route keeps users apart" with scenarios {
  set_time_limit(5m)
  access_test.run(open_shop, set_up_users, [
    :shared("/_calls/account/join"),
    :shared("/_calls/reset/*"),
    :shared("/_calls/limits/current"),
    :shared_input("/_calls/checkout/place", "product_id"),
    :shared("/_calls/products/on_sale"),
  ])
}

// The test above lets a `:shared` route send anything. This one plays a scene twice, changing only
// a secret, and fails if any route then sends an outsider something different.
test "only the manager can tell what a member's email address is" with scenarios {
  set_time_limit(5m)
  two_worlds.run(play, worlds => {
    (manager, (bo, _)) = (signed_in("manager"), invited("bo"))
    _ = worlds.secretly_either(
      owner: manager,
      outsiders: [bo, anonymous()],
      () => manager.post_call(Server.people.invite("Ann", "ann@example.com", :customer)),
      () => manager.post_call(Server.people.invite("Ann", "amy@example.com", :customer)),
    )
  })
}

// What a role may use follows `except`, so that a route that's added later is refused too.
const not_for_riders = """
  /_calls/* except /_calls/account/* /_calls/reset/* /_calls/session /_calls/sign_out
  /_calls/products/on_sale /_calls/limits/current /_calls/parcels/*
  /_calls/orders/mine /_calls/customers/my_allowance /_calls/customers/my_moves
  /_calls/checkout/last_address /_calls/rounds/today
  """

// This is called for each of two users, on one server. If the test can't make an export work, it
// prints a line to add here, and a release waits for that.
fn set_up_users(name: Str) -> Customer {
  (user, signed_out, manager) = (joined(name), joined("old-{name}"), signed_in("manager"))
  expect signed_out.post("/_calls/sign_out", "").status() == 204
  ((rider, _), (leaver, leaver_id)) =
    (invited("rider-{name}", :rider), invited("left-{name}", :manager))
  _ = order(user, "Black soap", street: "1 {name} Street")
  Customer {
    people: [user],
    staff: [copy manager, copy rider],  // They may see every user's data.
    staff_only: [
      "/_calls/people/*",
      "/_calls/rounds/*",
      "/_calls/overview/*",
      "/_calls/registers/*",
      "/_calls/customers/one",
      "/_calls/limits/* except /_calls/limits/current",
      "/_calls/products/* except /_calls/products/on_sale",
    ],
    refused: [(signed_out, "/_calls/account/me"), (rider, not_for_riders)],
    leavers: [(leaver, manager.new_call(Server.people.set_disabled(leaver_id, true)))],
  }
}
