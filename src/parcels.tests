import tasks
import server/scenarios { TestClient }
import ./account { joined, signed_in }
import ./helpers { deliver, live_through, open_shop, order, seen }
import ./people { invited }

with scenarios

// Reads a customer's limit from the refusal of an order that no rung allows.
fn has_limit(customer: TestClient, limit: Str) -> Bool {
  order(customer, "Smartphone", 2) fails e and e.message.contains("your limit of {limit}")
}

test "a limit follows what riders record" {
  open_shop(() => {
    (ada, (rex, _)) = (joined("ada"), invited("rex", :rider))
    live_through(ada, rex, [:accepted, :accepted, :accepted])
    expect has_limit(ada, "₦80,000")
    live_through(ada, rex, [:shop_fault])
    expect has_limit(ada, "₦80,000")
    live_through(ada, rex, [:refused])
    expect has_limit(ada, "₦25,000") and has_limit(joined("bo"), "₦15,000")
  })
}

test "a history is in the order of the visits, and not of the orders" {
  open_shop(() => {
    (ada, (rex, _)) = (joined("ada"), invited("rex", :rider))
    (first, second) = (order(ada, "Black soap"), order(ada, "Shea butter"))
    deliver(rex, second, :refused)
    deliver(rex, first, :accepted)
    expect has_limit(ada, "₦25,000")
  })
}

test "a parcel takes up its part of the limit until it's finished, however it ends" {
  open_shop(() => {
    (ada, (rex, _)) = (joined("ada"), invited("rex", :rider))
    number = order(ada, "Ofada rice")
    rex.send(Server.parcels.pick_up(seen(number, 1)))
    expect order(ada, "Ofada rice") fails e and e.message.contains("₦12,500 on order")
    rex.send(Server.parcels.record(seen(number, 2), each(:refused, :shop_fault), "A torn bag"))
    ada.send(Server.parcels.cancel(seen(order(ada, "Ofada rice"), 1), ""))
    _ = order(ada, "Ofada rice")
  })
}

test "an order that's over a fallen limit is still delivered, but nothing more can be ordered" {
  open_shop(() => {
    (ada, (rex, _)) = (joined("ada"), invited("rex", :rider))
    live_through(ada, rex, [:accepted, :accepted])
    dress = order(ada, "Ankara dress")
    live_through(ada, rex, [:refused])
    expect order(ada, "Black soap") fails e and e.message.contains("₦15,500 over")
    deliver(rex, dress, :accepted)
    expect has_limit(ada, "₦25,000")
  })
}

test "when a customer cancels just as two riders pick up, exactly one of them succeeds" {
  open_shop(() => {
    simulate(only: [], () => {
      people = [joined("ada"), invited("rex", :rider).0, invited("tim", :rider).0]
      version = seen(order(people[0], "Black soap"), 1)
      attempts = [Server.parcels.cancel(version, ""), Server.parcels.pick_up(version)]
      replies = tasks.map_index(3, i => people[i].post_call(attempts[min(i, 1)]))
      expect replies.map(reply => reply.status()).sorted() == [200, 403, 403]
    })
  })
}

test "once a parcel is on the way, only its rider records it and only the manager cancels it" {
  open_shop(() => {
    (ada, (rex, _), (tim, _)) = (joined("ada"), invited("rex", :rider), invited("tim", :rider))
    (manager, number) = (signed_in("manager"), order(ada, "Black soap"))
    rex.send(Server.parcels.pick_up(seen(number, 1)))

    recording = Server.parcels.record(seen(number, 2), :accepted, "")
    for other in [copy ada, tim, copy manager] {
      expect other.send(recording) fails e and e.message == "You aren't carrying that parcel."
    }

    expect joined("bo").send(recording) fails e and e.kind is :not_found
    expect ada.send(Server.parcels.cancel(seen(number, 2), "")) fails e
      and e.message == "A rider has already set off with this order."
    expect manager.send(Server.parcels.cancel(seen(number, 2), " ")) fails e and e.field == "note"
    manager.send(Server.parcels.cancel(seen(number, 2), "Wrong parcel"))
    expect rex.send(recording) fails e and e.message == "You aren't carrying that parcel."
  })
}

test "a rider has to explain a failed visit, and can't record it twice" {
  open_shop(() => {
    (ada, (rex, _)) = (joined("ada"), invited("rex", :rider))
    number = order(ada, "Black soap")
    rex.send(Server.parcels.pick_up(seen(number, 1)))
    expect rex.send(Server.parcels.record(seen(number, 2), each(:refused, :shop_fault), "")) fails e
      and e.message == "Say what happened."
    rex.send(Server.parcels.record(seen(number, 2), :refused, "No cash"))
    expect rex.send(Server.parcels.record(seen(number, 3), :accepted, "")) fails e
      and e.message == "That's already recorded. Only the manager can correct it."
  })
}

test "a parcel that's brought back waits again, and a late pick-up from before is refused" {
  open_shop(() => {
    (ada, (rex, _)) = (joined("ada"), invited("rex", :rider))
    number = order(ada, "Black soap")
    rex.send(Server.parcels.pick_up(seen(number, 1)))
    bringer = if each(true, false) { copy rex } else { signed_in("manager") }
    bringer.send(Server.parcels.bring_back(seen(number, 2), "Nobody at home"))
    expect rex.send(Server.parcels.pick_up(seen(number, 1))) fails e
      and e.code == "changed_elsewhere"
    rex.send(Server.parcels.pick_up(seen(number, 3)))
  })
}

test "a customer who becomes a rider can't deliver their own order" {
  open_shop(() => {
    (ada, ada_id) = invited("ada")
    number = order(ada, "Black soap")
    signed_in("manager").send(Server.people.set_role(ada_id, :rider))
    expect ada.send(Server.parcels.pick_up(seen(number, 1))) fails e
      and e.message == "You can't deliver your own order."
  })
}
