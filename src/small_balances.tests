import server/scenarios { TestClient }
import ./account { joined, signed_in }
import ./helpers { deliver, open_shop, order, seen }
import ./parcels
import ./people
import ./people { invited }
import ./settling
import ./settling { at_line }

with scenarios

data Rider { client: TestClient, id: Text }
data Shop { manager: TestClient, rex: Rider, tim: Rider, uche: Rider, vic: Rider, wale: Rider }

// A new rider delivers a black soap, at ₦2,500, and hands in all but `short` of it.
fn rider_short_by(name: Str, short: Int) -> Rider {
  (client, id) = invited(name, :rider)
  deliver(client, order(signed_in("ada"), "Black soap"), :accepted)
  signed_in("manager").send(Server.settling.hand_in(at_line(id, 1), Amount(2_500 - short)))
  Rider { client, id }
}

// Rex owes ₦50, Tim ₦200, Uche ₦201 and Vic nothing, and the shop owes Wale ₦100.
fn with_small_change(scene: fn(Shop)) {
  open_shop(() => {
    _ = joined("ada")
    shop = Shop {
      manager: signed_in("manager"),
      wale: rider_short_by("wale", 0),
      rex: rider_short_by("rex", 50),
      tim: rider_short_by("tim", 200),
      uche: rider_short_by("uche", 201),
      vic: rider_short_by("vic", 0),
    }

    shop.manager.send(Server.parcels.correct(seen(1001, 3), :shop_fault, "The wrong soap"))
    shop.manager.send(Server.settling.pay_back(at_line(shop.wale.id, 3), 2_400))
    scene(shop)
  })
}

fn shown_to(manager: TestClient, up_to: Amount) -> Preview {
  manager.send(Server.small_balances.preview(up_to))
}

fn Preview.words(self) -> Text { @books.map(it => "{it.name} {it.balance}").join(", ") }

test "an amount covers each book that owes from ₦1 up to exactly that, with the most owed first" {
  with_small_change(shop => {
    cases: List<(Amount, Text, Int)> = [
      (49, "", 0),
      (50, "rex 50", 50),
      (199, "rex 50", 50),
      (200, "tim 200, rex 50", 250),
      (Int.max_value(), "uche 201, tim 200, rex 50", 451),
    ]

    for (up_to, words, total) in cases {
      shown = shown_to(shop.manager, up_to)
      expect (shown.words(), shown.total, shown.leaves_out_own) == (words, total, false)
    }
  })
}

test "books that owe the same are shown by name, and ₦1 is covered" {
  with_small_change(shop => {
    for (name, short) in [("sam", 50), ("abe", 1), ("ben", 50)] { _ = rider_short_by(name, short) }
    expect shown_to(shop.manager, 50).words() == "ben 50, rex 50, sam 50, abe 1"
    expect shown_to(shop.manager, 1).words() == "abe 1"
  })
}

test "a manager's own book is left out for them, and not for another manager" {
  with_small_change(shop => {
    shop.manager.send(Server.people.set_role(shop.tim.id, :manager))
    shown = shown_to(shop.tim.client, 200)
    expect (shown.words(), shown.total, shown.leaves_out_own) == ("rex 50", 50, true)
    expect not shown_to(shop.tim.client, 199).leaves_out_own
    expect shown_to(shop.manager, 200).words() == "tim 200, rex 50"
  })
}

test "neither a rider nor a customer can see which books would be covered" {
  with_small_change(shop => {
    for other in [copy shop.rex.client, signed_in("ada")] {
      expect shown_to(other, 200) fails e and e.kind is :forbidden
    }
  })
}
