import test_tabs { css, open_tab }
import server/scenarios { anonymous }
import ./helpers { invited, join_by_form, joined, live_through, open_shop, order, signed_in }
import ./main { play }
import ./customers

fn saved_limits() -> List<Int> {
  anonymous().send(Server.limits.current()).limits.map(it => Int(it))
}

test "the manager changes a limit, adds a rung and removes two" with scenarios, test_tabs {
  play(() => {
    office = signed_in("manager").open_tab("/ladder")
    office.type("Rung 1", "12000")
    office.click("Add a rung")
    office.type("Rung 7", "500000")
    office.click("Save the ladder")
    expect saved_limits() == [12_000, 25_000, 50_000, 80_000, 120_000, 200_000, 500_000]

    for _ in 0..2 { office.click("Remove the highest") }
    office.click("Save the ladder")
    expect saved_limits() == [12_000, 25_000, 50_000, 80_000, 120_000]
  })
}

test "a rung that allows no more than the one below is explained" with scenarios, test_tabs {
  play(() => {
    office = signed_in("manager").open_tab("/ladder")
    office.type("Rung 2", each("15000", "9000"))
    office.click("Save the ladder")
    expect office.has_text(css("form"), "Each rung has to allow more than the one below it.")
    expect saved_limits()[1] == 25_000
    office.click("Undo my changes")
    expect office.value("Rung 2") == "25000"
  })
}

test "the server refuses a bad ladder that's sent without the page" with scenarios {
  play(() => {
    expect status_of_saving(each("", "5", "0,5", "9,5")) == 400
    expect status_of_saving("5,9") == 200
  })
}

// A Ladder that breaks its rules can't be built, so this writes the request's JSON by hand.
fn status_of_saving(limits: Str) -> Int {
  body =
    `{"change":{"was":{"limits":[15000,25000,50000,80000,120000,200000]},"now":{"limits":[NEW]}}}`
  signed_in("manager").post("/_calls/limits/update", body.replace("NEW", limits)).status()
}

test "the manager sees what a new ladder would do before saving it, and customers follow once it's saved"
    with scenarios, test_tabs {
  open_shop(() => {
    (ada, bo, cy, (rex, _)) = (joined("ada"), joined("bo"), joined("cy"), invited("rex", :rider))
    live_through(ada, rex, [:accepted, :accepted, :accepted, :accepted, :refused])
    live_through(bo, rex, [:accepted])
    _ = (order(ada, "Cooking pots"), order(cy, "Black soap"))
    office = signed_in("manager").open_tab("/ladder")
    expect office.texts(css(".remark")) == ["", "", "", "1 customer", "1 customer", "1 customer"]

    // On four rungs, Ada's fourth parcel earns nothing, so her refusal takes her to rung 2.
    for _ in 0..2 { office.click("Remove the highest") }
    office.type("Rung 2", "30000")
    expect office.texts(css(".remark")) == ["", "", "2 customers", "1 customer"]
    expect office.has_text(css(".effect"), "raise 1 limit and lower 1, and leave 1 customer over")
    expect ada.send(Server.customers.my_allowance()).limit() == 50_000

    office.click("Save the ladder")
    expect ada.send(Server.customers.my_allowance()).limit() == 30_000
    expect office.count(css(".effect")) == 0
  })
}

test "the manager is warned of a bottom rung that buys nothing" with scenarios, test_tabs {
  open_shop(() => {
    office = signed_in("manager").open_tab("/ladder")
    limit = each(2_499, 2_500)
    office.type("Rung 1", "{limit}")
    expect office.has_text(css("main"), "a new customer couldn't order") == (limit == 2_499)
  })
}

test "a visitor reads the shop's offer, and joins from the same screen" with scenarios, test_tabs {
  play(() => {
    tab = open_tab("/")
    expect tab.is_visible("Start with up to ₦15,000 on order, and climb to ₦200,000.")
    expect tab.texts(css(".remark"))[3..] == ["After 2 parcels", "After 1 parcel", "You start here"]
    join_by_form(tab, "ada")
    expect tab.address() == "/shop"
  })
}
