// A customer's way through the shop, on the page.
import test_tabs { css }
import server/scenarios
import ./account { joined }
import ./helpers { live_through, open_shop, order }
import ./people { invited }

with scenarios, test_tabs

test "each product that's out of reach says what would bring it in" {
  open_shop(() => {
    (ada, (rex, _)) = (joined("ada"), invited("rex", :rider))
    live_through(ada, rex, [:accepted])
    _ = order(ada, "Rechargeable lamp")
    tab = ada.open_tab("/shop")
    expect tab.texts(css("h1")) == ["You can order ₦16,000 now, and pay at the door."]
    expect tab.is_enabled("Add Adire shirt")
    expect tab.texts(css(".locked :is(.number, .obstacle)")) == [
      "₦22,000", "Pay for your open orders first",
      "₦28,000", "Accept 1 more parcel first",
      "₦45,000", "Accept 1 more parcel first",
      "₦64,000", "Accept 2 more parcels first",
      "₦145,000", "Accept 4 more parcels first",
    ]
  })
}

test "the shop can be searched, and narrowed to a category" {
  open_shop(() => {
    tab = joined("ada").open_tab("/shop")
    tab.click("Fashion")
    expect tab.texts(css(".product h2")) == ["Adire shirt", "Ankara dress"]
    tab.type("Search", "rice")
    expect tab.is_visible("We have nothing like that. Try another word or category.")
    tab.click("All")
    expect tab.texts(css(".product h2")) == ["Ofada rice"]
  })
}

test "the basket is measured against what's left of the limit, and lasts through a reload" {
  open_shop(() => {
    ada = joined("ada")
    _ = order(ada, "Black soap", 3)
    tab = ada.open_tab("/shop")
    tab.click("Add Shea butter")
    expect tab.texts(css(".basket-bar p > *")) == ["₦3,800 in your basket", "₦3,700 to spare"]
    expect tab.attribute(css(".on-order"), "style") == "width: 50%;"
    expect tab.attribute(css(".in-basket"), "style") == "width: 25%;"

    tab.click("One more Shea butter")
    tab.reload()
    expect tab.texts(css(".basket-bar p > *")) == ["₦7,600 in your basket", "₦100 over your limit"]
    for _ in 0..2 { tab.click("One fewer Shea butter") }
    expect tab.count(css(".basket-bar")) == 0
  })
}
