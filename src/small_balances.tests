import tasks
import test_tabs { BrowserTab, css }
import extra/data_table { Query }
import server/scenarios { TestClient, becomes_true, kill, start, wait }
import ./books
import ./helpers {
  at_line, book_seen_by, confirming, deliver, figures, invited, joined, open_shop, order,
  pick_up_on, seen, set_ceiling, sign_in_by_form, signed_in, small_change_reason, toasts_on,
}
import ./overview
import ./parcels
import ./people
import ./settling

with scenarios, test_tabs

data Rider { client: TestClient, id: Text }
data Shop { manager: TestClient, rex: Rider, tim: Rider, uche: Rider, vic: Rider, wale: Rider }

// A new rider delivers a black soap, at ₦2,500, and hands in all but `short` of it.
fn rider_short_by(name: Str, short: Int) -> Rider {
  (client, id) = invited(name, :rider)
  deliver(client, order(signed_in("ada"), "Black soap"), :accepted)
  signed_in("manager").send(Server.settling.hand_in(at_line(id, 1), Amount(2_500 - short)))
  Rider { client, id }
}

// Rex owes ₦50, Tim ₦200, Uche ₦201 and Vic nothing, and the shop owes Wale ₦100.
fn with_small_change(scene: fn(Shop)) {
  open_shop(() => {
    _ = joined("ada")
    shop = Shop {
      manager: signed_in("manager"),
      wale: rider_short_by("wale", 0),
      rex: rider_short_by("rex", 50),
      tim: rider_short_by("tim", 200),
      uche: rider_short_by("uche", 201),
      vic: rider_short_by("vic", 0),
    }

    shop.manager.send(Server.parcels.correct(seen(1001, 3), :shop_fault, "The wrong soap"))
    shop.manager.send(Server.settling.pay_back(at_line(shop.wale.id, 3), 2_400))
    scene(shop)
  })
}

fn shown_to(manager: TestClient, up_to: Amount) -> Preview {
  manager.send(Server.small_balances.preview(up_to))
}

fn Preview.words(self) -> Text { @books.map(it => "{it.name} {it.balance}").join(", ") }

test "an amount covers each book that owes from ₦1 up to exactly that, with the most owed first" {
  with_small_change(shop => {
    cases: List<(Amount, Text, Int)> = [
      (49, "", 0),
      (50, "rex 50", 50),
      (199, "rex 50", 50),
      (200, "tim 200, rex 50", 250),
      (Int.max_value(), "uche 201, tim 200, rex 50", 451),
    ]

    for (up_to, words, total) in cases {
      shown = shown_to(shop.manager, up_to)
      expect (shown.words(), shown.total, shown.leaves_out_own) == (words, total, false)
    }
  })
}

test "books that owe the same are shown by name, and ₦1 is covered" {
  with_small_change(shop => {
    for (name, short) in [("sam", 50), ("abe", 1), ("ben", 50)] { _ = rider_short_by(name, short) }
    expect shown_to(shop.manager, 50).words() == "ben 50, rex 50, sam 50, abe 1"
    expect shown_to(shop.manager, 1).words() == "abe 1"
  })
}

test "a manager's own book is left out for them, and not for another manager" {
  with_small_change(shop => {
    shop.manager.send(Server.people.set_role(shop.tim.id, :manager))
    shown = shown_to(shop.tim.client, 200)
    expect (shown.words(), shown.total, shown.leaves_out_own) == ("rex 50", 50, true)
    expect not shown_to(shop.tim.client, 199).leaves_out_own
    expect shown_to(shop.manager, 200).words() == "tim 200, rex 50"
  })
}

// ## Writing them off

// The count of lines and the balance of Rex's book, Tim's, Uche's, Vic's and Wale's.
fn Shop.books(self) -> List<(Int, Int)> {
  [copy @rex.id, copy @tim.id, copy @uche.id, copy @vic.id, copy @wale.id]
    .map(id => book_seen_by(@manager, id))
    .map(book => (book.version.lines, book.balance))
}

const at_first: List<(Int, Int)> = [(2, 50), (2, 200), (2, 201), (2, 0), (4, -100)]
const written_off: List<(Int, Int)> = [(3, 0), (3, 0), (2, 201), (2, 0), (4, -100)]

fn Shop.riders_owe(self) -> Int { @manager.send(Server.overview.today()).riders_owe }

test "each book that was shown gets one ordinary write-off of its whole balance" {
  with_small_change(shop => {
    call = confirming(200, shown_to(shop.manager, 200).books)
    expect shop.books() == at_first and shop.riders_owe() == 451
    expect shop.manager.send(call) == Report { books: 2, total: 250 }
    kill()
    start([])
    expect shop.books() == written_off and shop.riders_owe() == 201
    expect figures(book_seen_by(shop.manager, shop.rex.id))[0]
      == (:write_off(small_change_reason), -50, "Manager", 0)
    expect figures(book_seen_by(shop.manager, shop.tim.id))[0]
      == (:write_off(small_change_reason), -200, "Manager", 0)
  })
}

test "the server takes only a whole number of naira, from ₦1, and a reason that isn't blank" {
  with_small_change(shop => {
    rex = "\{\"{shop.rex.id}\":\{\"lines\":2,\"balance\":50}}"
    cases: List<(Text, Text, Int)> = [
      ("0", "Why", 400), ("2.50", "Why", 400), ("50", "", 400), ("50", " ", 400),
      ("50", "Why", 200),
    ]
    for (up_to, why, status) in cases {
      expect shop.books() == at_first
      body = "\{\"up_to\":{up_to},\"seen\":{rex},\"reason\":\"{why}\"}"
      expect shop.manager.post("/_calls/small_balances/write_off", body).status() == status
    }
  })
}

test "a disabled rider's book is written off, and so is a customer's, who can't open it" {
  with_small_change(shop => {
    shop.manager.send(Server.people.set_disabled(shop.rex.id, true))
    shop.manager.send(Server.people.set_role(shop.tim.id, :customer))
    shown = shown_to(shop.manager, 200)
    expect shown.words() == "tim 200, rex 50"
    expect shop.manager.send(confirming(200, shown.books)) == Report { books: 2, total: 250 }
    expect shop.books() == written_off
    expect shop.tim.client.send(Server.books.mine(Query {})) fails e and e.kind is :forbidden
  })
}

test "a book that has changed is skipped, even if it's still small or owes the same again" {
  with_small_change(shop => {
    call = confirming(200, shown_to(shop.manager, 200).books)
    shop.manager.send(Server.settling.hand_in(at_line(shop.tim.id, 2), 1))
    is_reversed = each(false, true)
    if is_reversed {
      shop.manager.send(Server.settling.reverse_line(at_line(shop.tim.id, 3), 3, "A mistake"))
    }

    expect shop.manager.send(call) == Report { books: 1, total: 50, skipped: [shop.tim.id] }
    expect shop.books()[..2] == [(3, 0), if is_reversed { (4, 200) } else { (3, 199) }]
  })
}

test "of two managers who confirm at once, just one writes off each book, which is reversed alone" {
  with_small_change(shop => {
    managers = [copy shop.manager, invited("mo", :manager).0]
    asked = managers.map(it => (copy it, confirming(200, shown_to(it, 200).books)))
    simulate(only: [], () => {
      reports = tasks.map(asked, ((manager, call)) => manager.send(call))
      expect (reports.sum(it => it.books), reports.sum(it => it.total)) == (2, 250)
      expect reports.flat_map(it => copy it.skipped) == [shop.tim.id, shop.rex.id]
      expect shop.books() == written_off
      managers[1].send(Server.settling.reverse_line(at_line(shop.rex.id, 3), 3, "He found it"))
      expect shop.books()[..2] == [(4, 50), (3, 0)]
    })
  })
}

test "a list that's made up gets no line in a book that isn't covered, or for another amount" {
  with_small_change(shop => {
    shop.manager.send(Server.people.set_role(shop.tim.id, :manager))
    books = [
      (copy shop.rex.id, 2, 49),
      (copy shop.tim.id, 2, 200),
      (copy shop.uche.id, 2, 201),
      (copy shop.vic.id, 2, 0),
      (copy shop.wale.id, 4, -100),
      (Text("nobody"), 0, 0),
    ].map(((rider_id, lines, balance)) => SmallBalance { rider_id, name: "", lines, balance })
    expect shop.tim.client.send(confirming(200, books))
      == Report { skipped: books.map(it => copy it.rider_id) }
    expect shop.books() == at_first
  })
}

test "neither a rider nor a customer can see which books would be covered, or write them off" {
  with_small_change(shop => {
    books = shown_to(shop.manager, 200).books
    for other in [copy shop.rex.client, signed_in("ada")] {
      expect shown_to(other, 200) fails e and e.kind is :forbidden
      expect other.send(confirming(200, books)) fails e and e.kind is :forbidden
    }

    expect shop.books() == at_first
  })
}

// ## On the page

const amount_field = "Up to, in naira"
const reason_field = "Reason, which the riders will see"

fn ask(office: BrowserTab, amount: Str, why: Str = small_change_reason) {
  office.click("Write off small balances")
  office.type(amount_field, amount)
  office.type(reason_field, why)
  office.click("Show the books")
}

fn listed(office: BrowserTab) -> Text { office.texts(css("dialog :is(li, .total) > *")).join(" ") }

// The report's sentences.
fn told(office: BrowserTab) -> List<Text> {
  toasts_on(office).flat_map(it => it.replace(". ", ".\n").lines().map(line => Text(line)))
}

fn rows(office: BrowserTab) -> Text { office.texts(css("tbody td")).join(" ") }

test "the manager sees the books and their total, goes back, asks again and confirms" {
  with_small_change(shop => {
    office = shop.manager.open_tab("/cash")
    expect rows(office) == "uche ₦201 tim ₦200 rex ₦50 vic ₦0 wale Shop owes ₦100"
    expect office.texts(css("thead th")) == ["Rider", "Owes"]
    ask(office, "200")
    expect listed(office) == "tim ₦200 rex ₦50 Total ₦250"
    expect office.is_focused(css("h2", text: "Write off 2 books?"))
    office.click("Go back")
    expect shop.books() == at_first
    expect (office.value(amount_field), office.value(reason_field)) == ("200", small_change_reason)
    expect office.is_focused(amount_field)

    office.click("Show the books")
    office.click("Write off ₦250")
    expect told(office) == ["Wrote off 2 books, for ₦250 in all."]
    expect office.count(css("dialog")) == 0
    expect rows(office) == "uche ₦201 rex ₦0 tim ₦0 vic ₦0 wale Shop owes ₦100"
    office.click("tim")
    expect office.texts(css("tbody tr:first-child td"))[..3]
      == ["3. Write-off No small change", "−₦200", "₦0"]
    office.click("Today")
    expect office.texts(css(".stats div:last-child > *"))[..2] == ["Riders owe", "₦201"]
  })
}

test "a smaller amount shows fewer books, and with none there's nothing to confirm" {
  with_small_change(shop => {
    office = shop.manager.open_tab("/cash")
    ask(office, "199")
    expect listed(office) == "rex ₦50 Total ₦50"
    office.click("Go back")
    office.type(amount_field, "49")
    office.click("Show the books")
    expect office.is_visible("No book is covered") and listed(office) == ""
    expect office.texts(css("dialog button")) == ["Go back"]
  })
}

const too_long: Text = "ọ".repeat(301)

test "a bad amount or a bad reason is refused before any book is shown" {
  with_small_change(shop => {
    (amount, why, problem): (Str, Str, Str) = each(
      ("0", "Why", "Enter a whole number of naira, from ₦1."),
      ("2.50", "Why", "Enter a whole number."),
      ("200", "", "Say why they're being written off."),
      ("200", " \n", "Say why they're being written off."),
      ("200", too_long, "Keep this to 300 characters."),
    )
    office = shop.manager.open_tab("/cash")
    ask(office, amount, why: why)
    expect office.has_text(css("dialog"), problem) and listed(office) == ""
  })
}

test "what's shown doesn't follow later changes, and the manager is told whose book was skipped" {
  with_small_change(shop => {
    office = shop.manager.open_tab("/cash")
    ask(office, "200")
    deliver(shop.tim.client, order(signed_in("ada"), "Shea butter"), :accepted)
    invited("mo", :manager).0.send(Server.settling.hand_in(at_line(shop.uche.id, 2), 1))
    expect becomes_true(10s, () => rows(office).starts_with("tim ₦4,000 uche ₦200"))
    expect listed(office) == "tim ₦200 rex ₦50 Total ₦250"

    office.click("Write off ₦250")
    expect told(office) == one_skipped
    expect shop.books() == [(3, 0), (3, 4_000), (3, 200), (2, 0), (4, -100)]
  })
}

test "a write-off whose reply is lost is saved once, and isn't reported as skipped" {
  with_small_change(shop => {
    office = shop.manager.open_tab("/cash")
    ask(office, "200")
    office.set_network(:lost_reply(1))
    office.click("Write off ₦250")
    wait(45s)
    expect told(office) == ["Wrote off 2 books, for ₦250 in all."] and shop.books() == written_off
  })
}

test "once the manager has confirmed, they can't go back or close the dialog before they're told" {
  with_small_change(shop => {
    office = shop.manager.open_tab("/cash")
    ask(office, "200")
    office.set_network(:late_request(5s))
    office.click("Write off ₦250")
    office.click("Go back")
    office.press("escape")
    expect office.texts(css("dialog h2")) == ["Write off 2 books?"] and told(office) == []
    wait(45s)
    expect told(office) == ["Wrote off 2 books, for ₦250 in all."] and shop.books() == written_off
  })
}

const one_skipped: List<Text> = [
  "Wrote off 1 book, for ₦50 in all.",
  "tim's book was skipped, because it had changed.",
]

test "a manager who presses Back while it's being saved is still told whose book was skipped" {
  with_small_change(shop => {
    office = shop.manager.open_tab("/today")
    office.click("Cash")
    ask(office, "200")
    deliver(shop.tim.client, order(signed_in("ada"), "Shea butter"), :accepted)
    office.set_network(:late_request(5s))
    office.click("Write off ₦250")
    office.back()
    for pause in [6s, 1m] {
      wait(pause)
      expect office.texts(css("h1")) == ["Today"] and told(office) == one_skipped
    }

    expect shop.books()[..2] == [(3, 0), (3, 4_000)]
  })
}

// Where the manager is when the answer comes. Some of these screens have no menu.
type Whereabouts = still_there | back_at(Text) | back_and_forward

test "wherever the manager has gone, they're told just what was saved until they dismiss it" {
  set_time_limit(2m)
  with_small_change(shop => {
    whereabouts =
      each(Whereabouts.still_there, :back_and_forward, :back_at("/people"), :back_at("/nowhere"))
    office = shop.manager.open_tab(if whereabouts is :back_at(path) { path } else { "/today" })
    if whereabouts == :back_at("/nowhere") { office.click("Go to the first screen") }
    office.click("Cash")
    ask(office, "200")

    var lines = List<Text>(), saved = List<Int>()
    for (name, id, balance) in [("tim", copy shop.tim.id, 200), ("rex", copy shop.rex.id, 50)] {
      if each(true, false) {
        shop.manager.send(Server.settling.hand_in(at_line(id, 2), 1))
        lines.push("{name}'s book was skipped, because it had changed.")
      } else {
        saved.push(balance)
      }
    }

    lines.insert(0, "Wrote off {saved.size.with_noun("book", "books")}, for ₦{saved.sum()} in all.")
    office.set_network(each(:late_request(5s), :lost_reply(1)))
    office.click("Write off ₦250")
    if whereabouts is not :still_there { office.back() }
    if whereabouts is :back_and_forward { office.forward() }
    if whereabouts == :back_at("/nowhere") { office.back() }
    wait(2m)
    if whereabouts is :back_at(path) { expect office.address() == path }
    expect told(office) == lines
    office.click("Dismiss")
    expect told(office) == []
  })
}

test "a skipped rider's name can't turn the report round, and is hidden while they're signed out" {
  with_small_change(shop => {
    (sam, _) = invited("sam", :rider, shown_as: "Sam\u{202e}")
    deliver(sam, order(signed_in("ada"), "Black soap"), :accepted)
    (mo, mo_id) = invited("mo", :manager)
    office = mo.open_tab("/cash")
    ask(office, "2500")
    deliver(sam, order(signed_in("ada"), "Black soap"), :accepted)
    office.click("Write off ₦2,951")
    expect told(office)[1]
      == "\u{2068}Sam\u{202e}\u{2069}'s book was skipped, because it had changed."

    shop.manager.send(Server.people.set_disabled(mo_id, true))
    expect becomes_true(1m, () => office.is_visible("Your session has ended."))
    expect told(office) == []
    shop.manager.send(Server.people.set_disabled(mo_id, false))
    sign_in_by_form(office, "mo", "a-password")
    expect told(office).size == 2
  })
}

test "a manager is told that their own small balance is left out" {
  with_small_change(shop => {
    shop.manager.send(Server.people.set_role(shop.tim.id, :manager))
    office = shop.tim.client.open_tab("/cash")
    ask(office, "200")
    expect office.is_visible("Your own book is left out, since only another manager can settle it.")
    office.click("Write off ₦50")
    expect shop.books()[..2] == [(3, 0), (2, 200)]
  })
}

test "a rider whose small balance is written off can take a parcel that's dearer than the ceiling" {
  with_small_change(shop => {
    set_ceiling(shop.manager, 10_000)
    number = order(joined("bo"), "Ofada rice")
    (round, office) = (shop.rex.client.open_tab("/round"), shop.manager.open_tab("/cash"))
    expect round.texts(css(".waiting .danger"))
      == ["This would take you ₦2,550 over the cash ceiling."]
    ask(office, "200")
    office.click("Write off ₦250")
    expect becomes_true(10s, () => round.is_enabled("Pick up {number}"))
    pick_up_on(round, number)
    expect round.count(css(".stop")) == 1
  })
}
