import tasks
import server/scenarios { TestClient }
import ./helpers {
  deliver, invited, joined, live_through, open_shop, order, pick_up, seen, signed_in,
}
import ./people

with scenarios

// Reads a customer's limit from the refusal of an order that no rung allows.
fn has_limit(customer: TestClient, limit: Str) -> Bool {
  order(customer, "Smartphone", 2) fails e and e.message.contains("your limit of {limit}")
}

test "a limit follows what riders record" {
  open_shop(() => {
    (ada, (rex, _)) = (joined("ada"), invited("rex", :rider))
    live_through(ada, rex, [:accepted, :accepted, :accepted])
    expect has_limit(ada, "₦80,000")
    live_through(ada, rex, [:shop_fault])
    expect has_limit(ada, "₦80,000")
    live_through(ada, rex, [:refused])
    expect has_limit(ada, "₦25,000") and has_limit(joined("bo"), "₦15,000")
  })
}

test "a history is in the order of the visits, and not of the orders" {
  open_shop(() => {
    (ada, (rex, _)) = (joined("ada"), invited("rex", :rider))
    (first, second) = (order(ada, "Black soap"), order(ada, "Shea butter"))
    deliver(rex, second, :refused)
    deliver(rex, first, :accepted)
    expect has_limit(ada, "₦25,000")
  })
}

test "a parcel takes up its part of the limit until it's finished, however it ends" {
  open_shop(() => {
    (ada, (rex, _)) = (joined("ada"), invited("rex", :rider))
    number = order(ada, "Ofada rice")
    pick_up(rex, number)
    expect order(ada, "Ofada rice") fails e and e.message.contains("₦12,500 on order")
    rex.send(Server.parcels.record(seen(number, 2), each(:refused, :shop_fault), "A torn bag"))
    ada.send(Server.parcels.cancel(seen(order(ada, "Ofada rice"), 1), ""))
    _ = order(ada, "Ofada rice")
  })
}

test "a parcel that was on the way when the limit fell is still delivered, but nothing more can be ordered" {
  open_shop(() => {
    (ada, (rex, _)) = (joined("ada"), invited("rex", :rider))
    live_through(ada, rex, [:accepted, :accepted])
    dress = order(ada, "Ankara dress")
    pick_up(rex, dress)
    live_through(ada, rex, [:refused])
    expect order(ada, "Black soap") fails e and e.message.contains("₦15,500 over")
    rex.send(Server.parcels.record(seen(dress, 2), :accepted, ""))
    expect has_limit(ada, "₦25,000")
  })
}

test "when a customer cancels just as two riders pick up, exactly one of them succeeds" {
  open_shop(() => {
    people = [joined("ada"), invited("rex", :rider).0, invited("tim", :rider).0]
    version = seen(order(people[0], "Black soap"), 1)
    attempts = [Server.parcels.cancel(version, ""), Server.parcels.pick_up(version)]
    simulate(only: [], () => {
      replies = tasks.map_index(3, i => people[i].post_call(attempts[min(i, 1)]))
      expect replies.map(reply => reply.status()).sorted() == [200, 403, 403]
    })
  })
}

test "once a parcel is on the way, only its rider records it and only the manager cancels it" {
  open_shop(() => {
    (ada, (rex, _), (tim, _)) = (joined("ada"), invited("rex", :rider), invited("tim", :rider))
    (manager, number) = (signed_in("manager"), order(ada, "Black soap"))
    pick_up(rex, number)

    recording = Server.parcels.record(seen(number, 2), :accepted, "")
    for other in [copy ada, tim, copy manager] {
      expect other.send(recording) fails e and e.message == "You aren't carrying that parcel."
    }

    expect joined("bo").send(recording) fails e and e.kind is :not_found
    expect ada.send(Server.parcels.cancel(seen(number, 2), "")) fails e
      and e.message == "A rider has already set off with this order."
    expect manager.send(Server.parcels.cancel(seen(number, 2), " ")) fails e and e.field == "note"
    manager.send(Server.parcels.cancel(seen(number, 2), "Wrong parcel"))
    expect rex.send(recording) fails e and e.message == "You aren't carrying that parcel."
  })
}

test "a rider has to explain a failed visit, and can't record it twice" {
  open_shop(() => {
    (ada, (rex, _)) = (joined("ada"), invited("rex", :rider))
    number = order(ada, "Black soap")
    pick_up(rex, number)
    expect rex.send(Server.parcels.record(seen(number, 2), each(:refused, :shop_fault), "")) fails e
      and e.message == "Say what happened."
    rex.send(Server.parcels.record(seen(number, 2), :refused, "No cash"))
    expect rex.send(Server.parcels.record(seen(number, 3), :accepted, "")) fails e
      and e.message == "That's already recorded. Only the manager can correct it."
  })
}

test "a parcel that's brought back waits again, and a late pick-up from before is refused" {
  open_shop(() => {
    (ada, (rex, _)) = (joined("ada"), invited("rex", :rider))
    number = order(ada, "Black soap")
    pick_up(rex, number)
    bringer = if each(true, false) { copy rex } else { signed_in("manager") }
    bringer.send(Server.parcels.bring_back(seen(number, 2), "Nobody at home"))
    expect pick_up(rex, number) fails e and e.code == "changed_elsewhere"
    pick_up(rex, number, steps: 3)
  })
}

test "a customer who becomes a rider can't deliver their own order" {
  open_shop(() => {
    (ada, ada_id) = invited("ada")
    number = order(ada, "Black soap")
    signed_in("manager").send(Server.people.set_role(ada_id, :rider))
    expect pick_up(ada, number) fails e and e.message == "You can't deliver your own order."
  })
}

// ## Corrections and disputes

test "a correction replays the history, as if the outcome had been right from the start" {
  open_shop(() => {
    (ada, (rex, _), manager) = (joined("ada"), invited("rex", :rider), signed_in("manager"))
    live_through(ada, rex, [:accepted, :refused, :accepted])
    expect has_limit(ada, "₦25,000")

    // The refusal only cost one rung, so giving two back would be one too many.
    manager.send(Server.parcels.correct(seen(1002, 3), :shop_fault, "We sent the wrong soap"))
    expect has_limit(ada, "₦50,000")

    // If this went to the end of the history, Ada would fall to the bottom.
    manager.send(Server.parcels.correct(seen(1001, 3), :refused, "Rex pressed the wrong button"))
    expect has_limit(ada, "₦25,000")
  })
}

test "nobody but the manager corrects an outcome, and not even a manager corrects their own" {
  open_shop(() => {
    ((ada, ada_id), (rex, _), manager) =
      (invited("ada"), invited("rex", :rider), signed_in("manager"))
    live_through(ada, rex, [:refused])
    correcting = Server.parcels.correct(seen(1001, 3), :accepted, "A mistake")
    expect rex.send(correcting) fails e and e.message == "Only the manager can correct an outcome."
    expect joined("bo").send(correcting) fails e and e.kind is :not_found
    manager.send(Server.people.set_role(ada_id, each(:customer, :manager)))
    expect ada.send(correcting) fails e and e.message == "You can't correct your own order."
  })
}

test "a correction needs an outcome to change, a reason, and a screen that's up to date" {
  open_shop(() => {
    (ada, (rex, _), manager) = (joined("ada"), invited("rex", :rider), signed_in("manager"))
    live_through(ada, rex, [:refused])
    waiting = seen(order(ada, "Black soap"), 1)
    expect manager.send(Server.parcels.correct(waiting, :accepted, "Why")) fails e
      and e.message == "This order has no outcome to correct."
    expect manager.send(Server.parcels.correct(seen(1001, 3), :refused, "Why")) fails e
      and e.field == "outcome"
    expect manager.send(Server.parcels.correct(seen(1001, 3), :accepted, "")) fails e
      and e.field == "note"

    manager.send(Server.parcels.correct(seen(1001, 3), :accepted, "She paid"))
    expect manager.send(Server.parcels.correct(seen(1001, 3), :shop_fault, "Late")) fails e
      and e.code == "changed_elsewhere"
  })
}

test "a customer disputes a refusal once, and it counts until the manager corrects it" {
  open_shop(() => {
    (ada, (rex, _), manager) = (joined("ada"), invited("rex", :rider), signed_in("manager"))
    live_through(ada, rex, [:accepted, :refused])
    expect ada.send(Server.parcels.dispute(seen(1001, 3), "Why")) fails e
      and e.message == "Only a refusal can be disputed."
    expect manager.send(Server.parcels.uphold(seen(1002, 3), "Why")) fails e
      and e.kind is :forbidden
    expect rex.send(Server.parcels.dispute(seen(1002, 3), "Why")) fails e and e.kind is :forbidden
    ada.send(Server.parcels.dispute(seen(1002, 3), "Nobody came"))
    expect has_limit(ada, "₦15,000")

    upholding = Server.parcels.uphold(seen(1002, 4), "Rex has a record of the call")
    for other in [copy ada, rex] {
      expect other.send(upholding) fails e and e.kind is :forbidden
    }

    manager.send(upholding)
    expect has_limit(ada, "₦15,000")
    expect ada.send(Server.parcels.dispute(seen(1002, 5), "Please")) fails e
      and e.message == "You've already asked the manager about this order."
  })
}
