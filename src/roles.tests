import test_tabs { css }
import server/scenarios { TestClient }
import ./helpers { at_line, invited, joined, open_shop, order, signed_in }
import ./people
import ./settling

with scenarios, test_tabs

fn someone_who_is(role: Role) -> TestClient {
  match role {
    :customer => joined("ada")
    :rider => invited("rex", :rider).0
    :manager => signed_in("manager")
  }
}

test "the ladder's editor, the shop, the basket and a limit give the wrong role the no-permission page" {
  open_shop(() => {
    (role, path): (Role, Str) = each(
      (:customer, "/ladder"),
      (:rider, "/ladder"),
      (:rider, "/shop"),
      (:rider, "/basket"),
      (:rider, "/limit"),
      (:manager, "/shop"),
      (:manager, "/basket"),
      (:manager, "/limit"),
    )

    no_permission = joined("bo").open_tab("/products").texts(css("main"))
    expect no_permission[0].starts_with("You don't have permission to do that.")
    expect someone_who_is(role).open_tab(path).texts(css("main")) == no_permission
  })
}

test "the round, the cash screens, the shop and a hand-in each refuse the wrong role in set words" {
  open_shop(() => {
    (ada, (rex, rex_id), manager) = (joined("ada"), invited("rex", :rider), signed_in("manager"))
    for other in [copy ada, manager] {
      expect other.open_tab("/round").texts(css("h1")) == ["Only a rider can do that."]
    }

    for tab in [ada.open_tab("/book"), ada.open_tab("/cash"), rex.open_tab("/shop")] {
      expect tab.texts(css("h1")) == ["You don't have permission to do that."]
    }

    for other in [rex, ada] {
      expect other.send(Server.settling.hand_in(at_line(rex_id, 0), 1)) fails e
        and e.message == "Only a manager can do that."
    }
  })
}

// This reads the menus, so it covers a screen that's added to one later.
test "a screen in one role's menu opens for that role alone, apart from one's own account and orders" {
  set_time_limit(120s)
  open_shop(() => {
    tabs = Role.all.map(role => someone_who_is(role).open_tab("/account"))
    var wrong = List<Text>()
    for owner in Role.all {
      menu = tabs[Int(owner)]
      paths = menu.texts(css("nav a"))
        .filter_map(label => menu.attribute(css("nav a", text: label), "href"))
      expect paths.size >= 2
      for path in paths {
        for role in Role.all {
          tabs[Int(role)].visit(path)
          is_open = not tabs[Int(role)].is_visible("Go to the first screen")
          if is_open != (role == owner or path is "/account" | "/orders") {
            wrong.push("{role.name} at {path}")
          }
        }
      }
    }

    expect wrong.join(", ") == ""
  })
}

test "a customer who joins the staff keeps their earlier orders, and isn't sent to the shop" {
  open_shop(() => {
    (ada, ada_id) = invited("ada")
    _ = order(ada, "Black soap")
    signed_in("manager").send(Server.people.set_role(ada_id, each(:rider, :manager)))
    tab = ada.open_tab("/orders")
    for button in ["Black soap", "Cancel order", "Cancel it"] { tab.click(button) }
    tab.visit("/orders")
    expect tab.texts(css(`[aria-label="Earlier orders"] a`)) == ["Black soap"]
    expect not tab.is_visible("Go to the shop")
    expect joined("bo").open_tab("/orders").is_visible("Go to the shop")
  })
}
