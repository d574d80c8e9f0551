import test_tabs { css }
import server/scenarios
import ./helpers { joined, signed_in }
import ./main { play }

test "a customer lands in the shop, which says when it's empty" with scenarios, test_tabs {
  play(() => {
    tab = joined("ada").open_tab("/")
    expect tab.address() == "/shop"
    expect tab.is_visible("Nothing is on sale yet. Please come back soon.")
  })
}

test "the manager adds a product, changes its price and takes it off sale"
    with scenarios, test_tabs {
  play(() => {
    (office, ada) = (signed_in("manager").open_tab("/products"), joined("ada"))
    office.click("New product")
    office.type("Name", "Garri")
    office.type("Price in naira", "0")
    office.click("Save")
    expect office.is_visible("Enter a price from ₦1 to ₦100,000,000.")
    office.type("Price in naira", "3500")
    office.click("Save")
    expect office.texts(css("tbody td")) == ["📦Garri", "Foodstuff", "On sale", "₦3,500", "Edit"]

    office.click("Edit Garri")
    office.type("Price in naira", "4,000")
    office.click("Save")
    expect ada.send(Server.products.on_sale()).map(listed => listed.product.price) == [4_000]

    office.click("Edit Garri")
    office.click("On sale")
    office.click("Save")
    expect office.has_text(css("tbody"), "Off sale")
    expect ada.send(Server.products.on_sale()).is_empty()
  })
}

test "an edit from a screen that's behind doesn't undo a newer one" with scenarios {
  play(() => {
    manager = signed_in("manager")
    garri = Product { name: "Garri", price: 3_500 }
    manager.send(Server.products.add(garri))
    id = copy manager.send(Server.products.all())[0].id
    _ = manager.send(Server.products.update(id, Edit.of(garri, Product { ..garri, price: 4_000 })))
    renaming = Server.products.update(id, Edit.of(garri, Product { ..garri, name: "Ijebu garri" }))
    expect manager.send(renaming) fails e and e.code == "changed_elsewhere"
  })
}

test "samples can be added once, to an empty shop" with scenarios, test_tabs {
  play(() => {
    manager = signed_in("manager")
    office = manager.open_tab("/products")
    office.click("Add sample products")
    expect office.count(css("tbody tr")) == 12
    expect manager.send(Server.products.add_samples()) fails e
      and e.message == "Samples can only be added to an empty shop."
  })
}
