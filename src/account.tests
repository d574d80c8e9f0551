import test_tabs { open_tab }
import server/scenarios { anonymous, checkpoint, wait }
import ./helpers { joined, mailed_code, post_join, sign_in_by_form }
import ./main { play }

test "signing in takes the right password, which its owner can change" with scenarios, test_tabs {
  play(() => {
    (_, tab) = (joined("ann"), open_tab("/"))
    sign_in_by_form(tab, "ann", "a-wrong-one")
    expect tab.is_visible("Those details don't match an account.")
    sign_in_by_form(tab, "ann", "a-password")
    tab.visit("/account")
    tab.type("Current password", "a-password")
    tab.type("New password", "another-password")
    tab.click("Change password")
    expect tab.is_visible("Your password has been changed.")
  })
}

test "nobody joins without the code that was mailed to their address" with scenarios {
  play(() => {
    since = checkpoint()
    _ = post_join("ann", none)
    expect post_join("bo", mailed_code("ann", since)).contains("That code is wrong")
    expect anonymous().send(Server.account.sign_in("bo@example.com", "a-password")) fails _
  })
}

test "a sign-in lasts 30 days, even if it's used on the 29th" with scenarios, test_tabs {
  play(() => {
    ada = joined("ada")
    wait(24h * 29)
    tab = ada.open_tab("/shop")
    expect tab.is_visible("Sign out")
    tab.close()

    wait(24h * 2)
    expect ada.send(Server.account.me()) fails e and e.kind is :signed_out
    expect ada.open_tab("/shop").is_visible("Sign in")
  })
}
