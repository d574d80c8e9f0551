// Every dialog that has a field to type in.
import test_tabs { BrowserTab, css }
import server/scenarios
import ./helpers { at_line, deliver, invited, joined, open_shop, order, pick_up, seen, signed_in }
import ./parcels
import ./settling

with scenarios, test_tabs

// Order 1001 is waiting, 1002 is on the way, 1003 was refused, and 1004 is in dispute.
table Opening  | who: Str  | address: Str   | button: Str                     | field: Str {
  cancel       | "ada"     | "/orders/1001" | "Cancel order"                  | "Reason"
  dispute      | "ada"     | "/orders/1003" | "Dispute this refusal"          | "What happened?"
  refuse       | "rex"     | "/round"       | "Refused"                       | "What happened?"
  own_up       | "rex"     | "/round"       | "Shop's fault"                  | "What went wrong?"
  bring_back   | "rex"     | "/round"       | "Bring it back for another try" | "Why is it coming back?"
  take_back    | "manager" | "/orders/1002" | "Take back from the rider"      | "Reason"
  correct      | "manager" | "/orders/1003" | "Correct the outcome"           | "Reason, which the customer will see"
  uphold       | "manager" | "/orders/1004" | "Let the refusal stand"         | "Your answer to the customer"
  add_product  | "manager" | "/products"    | "New product"                   | "Description"
  edit_product | "manager" | "/products"    | "Edit Black soap"               | "Description"
  invite       | "manager" | "/people"      | "Invite someone"                | "Their name"
  hand_in      | "manager" | "/cash"        | "Record a hand-in"              | "Amount, in naira"
  write_off    | "manager" | "/cash"        | "Write some off"                | "Reason, which the rider will see"
  reverse_line | "manager" | "/cash"        | "Reverse line 2"                | "Reason, which the rider will see"
  small_change | "manager" | "/cash"        | "Write off small balances"      | "Reason, which the riders will see"
}

fn set_up_orders() {
  (ada, (rex, rex_id)) = (joined("ada"), invited("rex", :rider))
  for _ in 0..4 { _ = order(ada, "Black soap") }
  pick_up(rex, 1002)
  for number in [1003, 1004] { deliver(rex, number, :refused) }
  ada.send(Server.parcels.dispute(seen(1004, 3), "Nobody came"))
  deliver(rex, order(joined("bo"), "Black soap"), :accepted)
  signed_in("manager").send(Server.settling.hand_in(at_line(rex_id, 1), 500))
}

test "Escape closes a dialog at once if nothing is typed, and otherwise asks first" {
  open_shop(() => {
    set_up_orders()
    opening = Opening.all[each(0..Opening.all.size)]
    tab = signed_in(opening.who).open_tab(opening.address)
    if opening is :hand_in | :write_off | :reverse_line { tab.click("rex") }
    tab.click(opening.button)
    tab.press("escape")
    expect tab.count(css("dialog")) == 0

    tab.click(opening.button)
    tab.type(opening.field, "A long story")
    tab.press("escape")
    tab.click("Keep writing")
    expect tab.value(opening.field) == "A long story"
    tab.press("escape")
    tab.click("Discard")
    expect tab.count(css("dialog")) == 0
  })
}
