import test_tabs { css }
import server/scenarios { wait }
import ./helpers { invited, joined, live_through, open_shop, order, seen, signed_in }
import ./parcels

with scenarios, test_tabs

// Zainab has orders 1001 to 1004, and Bola has 1005 and 1006.
fn trade() {
  (zainab, bola, (rex, _)) = (joined("zainab"), joined("bola"), invited("rex", :rider))
  live_through(zainab, rex, [:accepted, :shop_fault, :accepted])
  _ = order(zainab, "Ankara dress")
  live_through(bola, rex, [:refused])
  _ = order(bola, "Suya spice")
}

test "the table of parcels can be sorted, searched and filtered" {
  open_shop(() => {
    office = signed_in("manager").open_tab("/parcels")
    expect office.is_visible("Nobody has ordered yet.")
    trade()
    office.reload()
    expect office.texts(css(".row-link")) == ["1006", "1005", "1004", "1003", "1002", "1001"]
    expect office.texts(css("tbody td"))[7..14]
      == ["1005", "Refused", "bola", "Yaba", "rex", "Mar 1, 2027", "₦2,500"]

    office.visit("/parcels?sort=-total")
    expect office.texts(css(".row-link"))[..2] == ["1004", "1006"]
    office.visit("/parcels?filter=status:waiting,status:refused")
    expect office.texts(css(".row-link")) == ["1006", "1005", "1004"]
    office.type(css("input[type=search]"), "ZAIN")
    wait(2s)
    expect office.texts(css(".row-link")) == ["1004"]
  })
}

test "the table of parcels has 25 to a page, and Back returns to the same page" {
  open_shop(() => {
    ada = joined("ada")
    for _ in 0..30 {
      ada.send(Server.parcels.cancel(seen(order(ada, "Black soap"), 1), ""))
    }

    office = signed_in("manager").open_tab("/parcels")
    expect office.texts(css(".row-link")) == List.filled_by(25, i => "{1030 - i}")
    office.click("Next page")
    last_five: List<Text> = ["1005", "1004", "1003", "1002", "1001"]
    expect office.texts(css(".row-link")) == last_five
    office.click("1003")
    expect office.texts(css("h1")) == ["Order 1003 Canceled"]
    office.back()
    expect office.texts(css(".row-link")) == last_five
  })
}

test "the manager finds a customer from the table or from an order, and sees where they stand" {
  open_shop(() => {
    trade()
    office = signed_in("manager").open_tab("/customers")
    expect office.texts(css("tbody td")) == [
      "bola", "1", "₦15,000", "₦4,200", "0", "1",
      "zainab", "3", "₦50,000", "₦28,000", "2", "0",
    ]
    office.visit("/customers?sort=-{each("rung", "unpaid", "accepted")}")
    expect office.texts(css(".row-link")) == ["zainab", "bola"]

    office.click("zainab")
    expect office.texts(css(".stats dd")) == ["₦50,000", "Rung 3 of 6", "₦28,000", "₦22,000"]
    expect office.texts(css(`[aria-label="Open orders"] a`)) == ["Ankara dress"]
    expect office.texts(css(".history .badge")) == ["Accepted", "Shop's fault", "Accepted"]

    office.visit("/orders/1005")
    office.click("See bola's history")
    expect office.texts(css("h1")) == ["bola"]
  })
}
