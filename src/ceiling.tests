import tasks
import test_tabs { css }
import server/scenarios { TestClient, becomes_true }
import ./helpers {
  at_line, book_seen_by, invited, joined, open_shop, order, paid_lamp, pick_up, pick_up_on,
  rex_after_a_round, seen, set_ceiling, signed_in,
}
import ./parcels
import ./people
import ./rounds
import ./settling

with scenarios, test_tabs

fn over_by(amount: Str) -> Text { "That parcel would take you {amount} over the cash ceiling." }

test "the ceiling counts what a rider owes and carries, and stops nothing but a pick-up" {
  open_shop(() => {
    ((rex, id), (tim, _), manager) =
      (rex_after_a_round(), invited("tim", :rider), signed_in("manager"))
    set_ceiling(manager, 30_000)
    parcels = ["Shea butter", "Suya spice", "Black soap"].map(name => order(signed_in("ada"), name))
    for number in parcels[..2] { pick_up(rex, number) }
    expect pick_up(rex, parcels[2]) fails e and e.message == over_by("₦2,000")
    for rider in [copy rex, tim] {
      expect rider.send(Server.rounds.today()).waiting.map(it => it.number) == [parcels[2]]
    }

    manager.send(Server.settling.hand_in(at_line(id, 2), 1_999))
    expect pick_up(rex, parcels[2]) fails e and e.message == over_by("₦1")
    manager.send(Server.settling.hand_in(at_line(id, 3), 1))
    pick_up(rex, parcels[2])

    set_ceiling(manager, 10_000)
    for number in parcels {
      rex.send(Server.parcels.record(seen(number, 2), :accepted, ""))
    }

    expect book_seen_by(manager, id).balance == 30_000
  })
}

test "a rider with nothing who asks for two parcels at once gets one, however dear it is" {
  open_shop(() => {
    ((tim, _), manager) = (invited("tim", :rider), signed_in("manager"))
    set_ceiling(manager, 10_000)
    parcels = [order(joined("ada"), "Ofada rice"), order(joined("bo"), "Rechargeable lamp")]
    simulate(only: [], () => {
      statuses =
        tasks.map(parcels, it => tim.post_call(Server.parcels.pick_up(seen(it, 1))).status())
      expect statuses.sorted() == [200, 403]
      set_ceiling(manager, none)
      pick_up(tim, if statuses[0] == 200 { parcels[1] } else { parcels[0] })
      expect tim.send(Server.rounds.today()).stops.size == 2
    })
  })
}

test "what the shop owes a rider gives him no more room, and counts as owing nothing" {
  open_shop(() => {
    ((rex, id), manager) = (rex_after_a_round(), signed_in("manager"))
    manager.send(Server.settling.hand_in(at_line(id, 2), 21_500))
    manager.send(Server.parcels.correct(seen(paid_lamp, 3), :shop_fault, "It was broken"))
    set_ceiling(manager, 10_000)
    pick_up(rex, order(signed_in("ada"), "Ofada rice"))
    expect pick_up(rex, order(signed_in("ada"), "Black soap")) fails e
      and e.message == over_by("₦5,000")
  })
}

test "a rider with nothing still can't take a parcel that's on hold" {
  open_shop(() => {
    ((ada, ada_id), (tim, _), manager) =
      (invited("ada"), invited("tim", :rider), signed_in("manager"))
    set_ceiling(manager, 10_000)
    number = order(ada, "Ofada rice")
    manager.send(Server.people.set_disabled(ada_id, true))
    expect pick_up(tim, number) fails e and e.message == "That parcel is on hold."
  })
}

test "only a manager sets the ceiling, and not over a change that they haven't seen" {
  open_shop(() => {
    (manager, setting) =
      (signed_in("manager"), Server.ceiling.update(Edit<Amount?>.of(none, 5_000)))
    for other in [joined("ada"), invited("rex", :rider).0] {
      expect other.send(setting) fails e and e.kind is :forbidden
    }

    expect manager.send(Server.ceiling.current()) is none
    set_ceiling(manager, Int.max_value())
    expect manager.send(setting) fails e and e.code == "changed_elsewhere"
  })
}

// ## On the page

test "a parcel that's over the ceiling stays on the list, and says by how much until cash is handed in" {
  open_shop(() => {
    ((rex, id), (tim, _), manager) =
      (rex_after_a_round(), invited("tim", :rider), signed_in("manager"))
    set_ceiling(manager, 30_000)
    for name in ["Shea butter", "Suya spice", "Black soap"] { _ = order(signed_in("ada"), name) }
    tab = rex.open_tab("/round")
    expect tab.texts(css(".stats :is(dt, dd)"))[4..9]
      == ["You owe", "₦21,500", "See your cash book", "Cash ceiling", "₦30,000"]
    for number in [1004, 1005] { pick_up_on(tab, number) }
    expect tab.texts(css(".waiting .danger"))
      == ["This would take you ₦2,000 over the cash ceiling."]
    expect tab.is_disabled("Pick up 1006") and tim.open_tab("/round").is_enabled("Pick up 1006")

    manager.send(Server.settling.hand_in(at_line(id, 2), 2_000))
    expect becomes_true(10s, () => tab.count(css(".waiting .danger")) == 0)
    pick_up_on(tab, 1006)
    expect tab.count(css(".stop")) == 3
  })
}

test "the manager sets the ceiling, changes it and removes it" {
  open_shop(() => {
    manager = signed_in("manager")
    (office, round) = (manager.open_tab("/cash"), invited("rex", :rider).0.open_tab("/round"))
    typed: List<(Text, Int?)> = [
      ("0", none),
      ("30,000", 30_000),
      ("2.50", 30_000),
      ("1", 1),
      ("9007199254740991", 9_007_199_254_740_991),
      ("", none),
    ]

    for (text, saved) in typed {
      office.type("Ceiling, in naira", text)
      office.click("Save the ceiling")
      expect manager.send(Server.ceiling.current()) == saved
      expect becomes_true(10s, () => round.is_visible("Cash ceiling") == (saved is not none))
    }
  })
}

test "the largest ceiling that the server takes breaks no screen" {
  open_shop(() => {
    ((rex, _), manager) = (rex_after_a_round(), signed_in("manager"))
    set_ceiling(manager, Int.max_value())
    _ = order(signed_in("ada"), "Black soap")
    pick_up_on(rex.open_tab("/round"), 1004)
    office = manager.open_tab("/cash")
    office.type("Ceiling, in naira", "")
    office.click("Save the ceiling")
    expect manager.send(Server.ceiling.current()) is none
  })
}
