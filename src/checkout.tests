import calls { Edit }
import tasks
import server/scenarios { anonymous, kill, start, wait }
import ../share/ladder { Outcome }
import ../share/product { Product }
import ./helpers {
  invited, joined, line_of, live_through, open_shop, order, placing, seen, signed_in,
}
import ./parcels
import ./products

with scenarios

test "orders can add up to the limit exactly, and no further" {
  open_shop(() => {
    ada = joined("ada")
    expect order(ada, "Adire shirt") fails e
      and e.message == "This order is ₦1,000 over your limit of ₦15,000."
    expect order(ada, "Ofada rice") == 1001
    expect order(ada, "Black soap", 2) fails e
      and e.message
        == "This order is ₦2,500 over your limit of ₦15,000, since you already have ₦12,500 on order."
    expect order(ada, "Black soap") == 1002
    expect order(joined("bo"), "Ofada rice") == 1003
  })
}

test "of five orders placed at once, only those that fit together are taken" {
  open_shop(() => {
    ada = joined("ada")
    devices = List.filled_by(5, _ => signed_in("ada"))
    call = placing([line_of(ada, "Suya spice")])  // Three are ₦12,600, and four are ₦16,800.
    simulate(only: [], () => {
      replies = tasks.map_index(devices.size, i => devices[i].post_call(call))
      expect replies.map(reply => reply.status()).sorted() == [200, 200, 200, 400, 400]
    })
  })
}

test "an order is placed once, even if the server crashes or its disk fails" {
  open_shop(() => {
    ada = joined("ada")
    (same_call, lamp) =
      (ada.with_header("idempotency-key", "k1"), line_of(ada, "Rechargeable lamp"))
    _ = simulate(() => same_call.post_call(placing([lamp])))
    expect same_call.send(placing([lamp])) == 1001
    kill()
    start([])
    expect ada.send(placing([lamp])) fails e and e.message.contains("already have ₦9,000 on order")
  })
}

test "a basket is refused if its price isn't the shop's, or its product is off sale" {
  open_shop(() => {
    (ada, manager) = (joined("ada"), signed_in("manager"))
    soap = line_of(ada, "Black soap")
    refusal = "Black soap has just changed or gone off sale. Please check your basket."
    expect ada.send(placing([Line { ..soap, price: 1 }])) fails e and e.message == refusal

    was = copy ada.send(Server.products.on_sale())[0].product
    now = each(Product { ..was, price: 2_600 }, Product { ..was, is_on_sale: false })
    _ = manager.send(Server.products.update(soap.product_id, Edit.of(was, now)))
    expect ada.send(placing([soap])) fails e and e.message == refusal
  })
}

test "a basket can't be empty, or list a product twice" {
  open_shop(() => {
    ada = joined("ada")
    soap = line_of(ada, "Black soap")
    expect ada.send(placing([])) fails e and e.message == "Your basket is empty."
    expect ada.send(placing([soap, soap])) fails e and e.message.contains("twice")
    expect ada.send(placing(List.filled(51, soap))) fails e and e.message.contains("up to 50")
  })
}

test "ordering and canceling over and over stops at 100 orders, until midnight in Lagos" {
  open_shop(() => {
    ada = joined("ada")
    call = placing([line_of(ada, "Black soap")])
    for _ in 0..100 { ada.send(Server.parcels.cancel(seen(ada.send(call), 1), "")) }
    _ = order(joined("bo"), "Black soap")

    wait(13h + 50m)  // It's now 23:50 in Lagos.
    expect ada.send(call) fails e
      and e.message
        == "You've placed 100 orders today, which is the most. Please come back tomorrow."
    wait(20m)
    expect ada.send(call) == 1102
  })
}

test "in one day a customer can climb to the top, and spend it all on the cheapest thing" {
  open_shop(() => {
    ada = joined("ada")
    live_through(ada, invited("rex", :rider).0, List.filled(5, Outcome.accepted))
    call = placing([line_of(ada, "Black soap")])
    for _ in 0..80 { _ = ada.send(call) }
    expect ada.send(call) fails e and e.message.contains("over your limit of ₦200,000")
  })
}

test "only a customer can order" {
  open_shop(() => {
    call = placing([line_of(joined("ada"), "Black soap")])
    expect anonymous().send(call) fails e and e.kind is :signed_out
    for staff in [invited("rex", :rider).0, signed_in("manager")] {
      expect staff.send(call) fails e and e.message == "Only a customer can do that."
    }
  })
}
