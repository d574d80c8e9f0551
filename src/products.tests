import test_tabs
import server/scenarios
import ./account { joined }
import ./main { play }

test "a customer lands in the shop, which says when it's empty" with scenarios, test_tabs {
  play(() => {
    tab = joined("ada").open_tab("/")
    expect tab.address() == "/shop"
    expect tab.is_visible("Nothing is on sale yet. Please come back soon.")
  })
}
