// Plays "Trying it" from README.md, in one browser.
import test_tabs { css, open_tab }
import server/scenarios { checkpoint }
import ./helpers { join_by_form, mailed_code, pick_up_on, sign_in_by_form }
import ./main { play }

test "a new shop's first accepted parcel earns its customer ₦25,000" with scenarios, test_tabs {
  play(() => {
    (tab, since) = (open_tab("/"), checkpoint())
    sign_in_by_form(tab, "manager", "a-password")
    for button in ["Products", "Add sample products", "People", "Invite someone"] {
      tab.click(button)
    }

    tab.type("Their name", "Rex")
    tab.type("Their email", "rex@example.com")
    for button in ["Invite", "Sign out"] { tab.click(button) }
    rexs_code = mailed_code("rex", since)

    join_by_form(tab, "ada")
    expect tab.is_visible("You can order ₦15,000 now, and pay at the door.")
    for button in ["Add Ofada rice", "Check out"] { tab.click(button) }
    tab.type("Street address", "4 Allen Avenue")
    tab.type("Area and city", "Ikeja")
    tab.type("Phone", "0803 123 4567")
    for button in ["Place order", "Sign out"] { tab.click(button) }

    tab.visit("/reset#{rexs_code}")
    tab.type("Password", "a-password")
    for button in ["Set password", "Sign in with it"] { tab.click(button) }
    sign_in_by_form(tab, "rex", "a-password")
    pick_up_on(tab, 1001)
    for button in ["Accepted and paid", "Yes, it's paid"] { tab.click(button) }
    expect tab.texts(css(".stats :is(dt, dd)"))[4..6] == ["You owe", "₦12,500"]
    tab.click("Sign out")

    sign_in_by_form(tab, "ada", "a-password")
    expect tab.is_visible("You can order ₦25,000 now, and pay at the door.")
  })
}
