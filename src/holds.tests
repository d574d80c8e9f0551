import tasks
import test_tabs { css }
import server/scenarios { TestClient, becomes_true }
import ./account { joined, signed_in }
import ./helpers { deliver, live_through, open_shop, order, seen }
import ./orders
import ./parcels
import ./people
import ./people { invited }
import ./rounds

with scenarios, test_tabs

const soap = 1003   // ₦2,500
const dress = 1004  // ₦28,000
const rice = 1005   // ₦12,500

// Ada has a limit of ₦50,000, and these three orders. Refusing one cuts it to ₦15,000.
fn ada_and_rex() -> (TestClient, TestClient) {
  (ada, (rex, _)) = (joined("ada"), invited("rex", :rider))
  live_through(ada, rex, [:accepted, :accepted])
  for name in ["Black soap", "Ankara dress", "Ofada rice"] { _ = order(ada, name) }
  (ada, rex)
}

fn offered_to(rider: TestClient) -> List<Int> {
  rider.send(Server.rounds.today()).waiting.map(parcel => parcel.number)
}

const on_hold = "That parcel is on hold."

test "a refusal that leaves a customer over their limit holds their parcels, until they cancel enough" {
  open_shop(() => {
    (ada, rex) = ada_and_rex()
    deliver(rex, soap, :refused)
    expect offered_to(rex) == []
    expect rex.send(Server.parcels.pick_up(seen(each(dress, rice), 1))) fails e
      and e.message == on_hold

    ada.send(Server.parcels.cancel(seen(dress, 1), ""))
    expect offered_to(rex) == [rice]
  })
}

test "a rider whose list is out of date is told that a parcel is on hold, and not why" {
  open_shop(() => {
    ((ada, ada_id), (rex, _), manager) =
      (invited("ada"), invited("rex", :rider), signed_in("manager"))
    live_through(ada, rex, [:accepted])
    _ = (order(ada, "Black soap"), order(ada, "Power bank"))
    tab = invited("tim", :rider).0.open_tab("/round")
    tab.set_network(:late_request(2s))
    tab.click("Pick up 1003")
    if each(true, false) {
      deliver(rex, 1002, :refused)
    } else {
      manager.send(Server.people.set_disabled(ada_id, true))
    }

    expect becomes_true(10s, () => tab.is_visible(on_hold))
    expect becomes_true(10s, () => tab.is_visible("No parcels are waiting."))
    expect tab.count(css(".stop")) == 0
  })
}

test "a pick-up at the moment of a refusal either comes first or is refused" {
  open_shop(() => {
    ((ada, rex), (tim, _)) = (ada_and_rex(), invited("tim", :rider))
    rex.send(Server.parcels.pick_up(seen(soap, 1)))
    riders = [rex, tim]
    attempts = [
      Server.parcels.record(seen(soap, 2), :refused, "No cash"),
      Server.parcels.pick_up(seen(dress, 1)),
    ]
    simulate(only: [], () => {
      statuses = tasks.map_index(2, i => riders[i].post_call(attempts[i]).status())
      refused_at = ada.send(Server.orders.details(soap)).log[2].at
      match ada.send(Server.orders.details(dress)).log.get(1) {
        some(pick_up) => expect statuses == [200, 200] and pick_up.at <= refused_at
        none => expect statuses == [200, 403]
      }
    })
  })
}
