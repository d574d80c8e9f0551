import test_tabs { css }
import server/scenarios { wait }
import ./helpers {
  deliver, invited, joined, live_through, open_shop, order, pick_up, seen, signed_in,
}
import ./parcels

with scenarios, test_tabs

test "a new shop's overview is all zeros" {
  open_shop(() => {
    office = signed_in("manager").open_tab("/")
    expect office.texts(css(".stats dd")) == [
      "₦0",
      "0",
      "0 more on the way",
      "0",
      "See held parcels",
      "₦0",
      "0 of 0",
      "In the last 14 days",
      "₦0",
      "See the cash books",
    ]
    expect office.is_visible("No refusal is in dispute, and nobody is over their limit.")
  })
}

test "the overview adds up today's cash, what's open, and each day's outcomes" {
  open_shop(() => {
    (ada, bo, (rex, _), (tim, _)) =
      (joined("ada"), joined("bo"), invited("rex", :rider), invited("tim", :rider))
    live_through(ada, rex, [:refused, :accepted, :accepted, :shop_fault])
    wait(14h + 10m)  // It's now just after midnight in Lagos, though not yet in UTC.
    deliver(rex, order(ada, "Ofada rice"), :accepted)
    deliver(tim, order(bo, "Suya spice"), :refused)
    pick_up(tim, order(bo, "Rechargeable lamp"))
    _ = (order(ada, "Adire shirt"), order(bo, "Black soap"))
    ada.send(Server.parcels.cancel(seen(order(ada, "Power bank"), 1), ""))

    office = signed_in("manager").open_tab("/today")
    expect office.texts(css(".stats dd"))[..7]
      == ["₦27,500", "2", "1 more on the way", "0", "See held parcels", "₦12,500", "2 of 6"]
    expect office.texts(css(".riders :is(small, .number)")) == [
      "Carrying 0 · 1 accepted, 0 refused, 0 our fault",
      "₦12,500",
      "Carrying 1 · 0 accepted, 1 refused, 0 our fault",
      "₦0",
    ]
    expect office.texts(css(".days b")) == ["4", "2"]
    expect office.attribute(css(".days li:nth-child(13) .column"), "data-tip")
      == "Mar 1: 2 accepted, 1 refused, 1 our fault"
    expect office.attribute(css(".days li:nth-child(13) .accepted"), "style") == "height: 50%;"
    expect office.attribute(css(".days li:nth-child(14) .refused"), "style") == "height: 25%;"
  })
}

test "Today doesn't say that no rider has been out when the only trip was brought back" {
  open_shop(() => {
    ((rex, _), number) = (invited("rex", :rider), order(joined("ada"), "Black soap"))
    (office, figures) =
      (signed_in("manager").open_tab("/today"), css(".riders :is(small, .number)"))
    pick_up(rex, number)
    wait(5s)
    expect office.texts(figures) == ["Carrying 1 · 0 accepted, 0 refused, 0 our fault", "₦0"]

    rex.send(Server.parcels.bring_back(seen(number, 2), "Nobody at home"))
    wait(5s)
    expect office.texts(css("section:has(.riders) > p"))
      == ["Nothing has been collected today, and no parcel is on the way."]

    pick_up(rex, number, steps: 3)
    rex.send(Server.parcels.record(seen(number, 4), :refused, "Changed their mind"))
    wait(5s)
    expect office.texts(figures) == ["Carrying 0 · 0 accepted, 1 refused, 0 our fault", "₦0"]
    expect office.count(css("section:has(.riders) > p")) == 0
  })
}

test "the keyboard can read each day's figures on the chart" {
  open_shop(() => {
    live_through(joined("ada"), invited("rex", :rider).0, [:refused, :accepted, :accepted])
    office = signed_in("manager").open_tab("/today")
    office.focus("Sign out")
    for _ in 0..16 { office.press("tab") }
    wait(1s)
    expect office.texts(css("[role=tooltip]")) == ["Mar 1: 2 accepted, 1 refused, 0 our fault"]

    // Only a mouse can bring up a title.
    expect office.count(css("main [title]")) == 0
  })
}

test "a dispute and a customer who is over their limit are listed until they're dealt with" {
  open_shop(() => {
    (ada, bo, (rex, _), manager) =
      (joined("ada"), joined("bo"), invited("rex", :rider), signed_in("manager"))
    live_through(ada, rex, [:accepted])
    _ = order(ada, "Power bank")
    live_through(ada, rex, [:refused])
    ada.send(Server.parcels.dispute(seen(1003, 3), "It was cracked"))
    live_through(bo, rex, [:refused, :refused])
    bo.send(Server.parcels.dispute(seen(1004, 3), "Nobody came"))
    manager.send(Server.parcels.uphold(seen(1004, 4), "Rex waited an hour"))
    _ = order(bo, "Black soap", 6)  // This is exactly Bo's limit.

    office = manager.open_tab("/today")
    expect office.texts(css(".to-decide :is(a, small)")) == [
      "ada disputes a refusal",
      "Order 1003, ₦2,500, recorded by rex",
      "ada is over their limit",
      "₦22,000 on order, and a limit that has fallen to ₦15,000",
    ]
    manager.send(Server.parcels.correct(seen(1003, 4), :shop_fault, "Sorry"))
    office.reload()
    expect office.count(css(".to-decide li")) == 0
  })
}
