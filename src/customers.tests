import test_tabs { css }
import server/scenarios
import ./helpers { deliver, invited, joined, live_through, open_shop, order, seen, signed_in }
import ./parcels

with scenarios, test_tabs

test "a new customer sees the bottom rung, and what would raise it" {
  open_shop(() => {
    tab = joined("ada").open_tab("/limit")
    expect tab.is_visible("Accept your next parcel, and your limit rises to ₦25,000.")
    expect tab.texts(css(".stats dd")) == ["₦15,000", "Rung 1 of 6", "₦0", "₦15,000"]
    expect tab.is_visible("No parcel has been accepted or refused yet.")
  })
}

test "a customer sees their place on the ladder, and each move that took them there" {
  open_shop(() => {
    (ada, (rex, _)) = (joined("ada"), invited("rex", :rider))
    delivered_last = order(ada, "Suya spice")
    live_through(ada, rex, [:accepted, :refused, :accepted, :accepted, :refused])
    deliver(rex, delivered_last, :accepted)
    signed_in("manager").send(Server.parcels.correct(seen(1006, 3), :shop_fault, "Our mistake"))
    _ = order(ada, "Ankara dress")

    tab = ada.open_tab("/limit")
    expect tab.is_visible("Accept your next parcel, and your limit rises to ₦120,000.")
    expect tab.texts(css(".stats dd")) == ["₦80,000", "Rung 4 of 6", "₦28,000", "₦52,000"]
    expect tab.texts(css(".ladder .number"))
      == ["₦200,000", "₦120,000", "₦80,000", "₦50,000", "₦25,000", "₦15,000"]
    expect tab.texts(css(".ladder .remark"))
      == ["Accept 2 more parcels", "Accept 1 more parcel", "You're here", "", "After a refusal", ""]
    expect tab.attribute(css("[aria-current=step] .bar"), "style") == "width: 40%;"
    expect tab.texts(css(".history a")) == [
      "Up from rung 3 to 4",
      "Stayed on rung 3",
      "Up from rung 2 to 3",
      "Up from rung 1 to 2",
      "Down from rung 2 to 1",
      "Up from rung 1 to 2",
    ]
    expect tab.texts(css(".history small"))[..2]
      == ["Order 1001 · Mar 1, 2027", "Order 1006 · Mar 1, 2027 · corrected"]
  })
}

test "a customer at the top is thanked, and one whose limit has fallen sees how far over they are" {
  open_shop(() => {
    (ada, (rex, _)) = (joined("ada"), invited("rex", :rider))
    live_through(ada, rex, [:accepted, :accepted, :accepted, :accepted, :accepted])
    tab = ada.open_tab("/limit")
    expect tab.is_visible("You're on the top rung. Thank you!")

    _ = order(ada, "Smartphone")
    live_through(ada, rex, [:refused])
    tab.reload()
    expect tab.texts(css(".stats dd"))
      == ["₦80,000", "Rung 4 of 6", "₦145,000", "₦0", "₦65,000 over the limit"]
  })
}
