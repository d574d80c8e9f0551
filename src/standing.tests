// Plays generated days against the real server and a plain model of the brief, which shares none of
// the server's code.
import calls { Edit, Seen }
import server/scenarios { TestClient, kill, start }
import ../share/ladder { Ladder, Limit }
import ../share/parcel { Version }
import ./account { joined, signed_in }
import ./customers
import ./helpers { deliver, line_of, open_shop, placing }
import ./limits
import ./orders
import ./parcels
import ./people { invited }

type Who = Int where 0 <= it <= 1
type Bars = Int where 1 <= it <= 8  // of black soap, at ₦2,500
type Rungs = Int where 2 <= it <= 5

// A u8 chooses among the orders that the event could apply to.
type Event =
  | place(who: Who, bars: Bars)
  | place_and_visit(who: Who, outcome: Outcome)
  | visit(choice: u8, outcome: Outcome)
  | cancel(choice: u8)
  | correct(choice: u8, outcome: Outcome)
  | change_ladder(rungs: Rungs)
  | restart

data Parcel { number: Int, who: Who, total: Int, outcome: Outcome = :accepted }

data Model {
  limits: List<Limit> = [15_000, 25_000, 50_000, 80_000, 120_000, 200_000],
  open: List<Parcel> = [],
  visited: List<Parcel> = [],
}

fn Model.limit(self, who: Who) -> Int {
  var at = 0
  for parcel in @visited.filter(it => it.who == who) {
    if parcel.outcome is :accepted and at + 1 < @limits.size { at += 1 }
    if parcel.outcome is :refused {
      at = if at >= 2 { at - 2 } else { 0 }
    }
  }

  @limits[at]
}

fn Model.unpaid(self, who: Who) -> Int { @open.filter(it => it.who == who).sum(it => it.total) }

data Cast { customers: List<TestClient>, rider: TestClient, manager: TestClient }

fn Cast.version(self, number: Int) -> Seen<Version> {
  Seen.of(@manager.send(Server.orders.details(number)).version)
}

// Returns whether the order was taken.
fn place(cast: Cast, edit model: Model, who: Who, bars: Bars) -> Bool {
  (customer, total) = (cast.customers[who], bars * 2_500)
  call = placing([line_of(customer, "Black soap", bars)])
  if model.unpaid(who) + total > model.limit(who) {
    expect customer.send(call) fails e and e.message.contains("over your limit")
    return false
  }

  model.open.push(Parcel { number: customer.send(call), who, total })
  true
}

fn visit(cast: Cast, edit model: Model, at: Int, outcome: Outcome) {
  parcel = model.open.remove(at)
  deliver(cast.rider, parcel.number, outcome)
  model.visited.push(Parcel { ..parcel, outcome })
}

fn apply(cast: Cast, edit model: Model, event: Event) {
  match event {
    :place(who, bars) => _ = place(cast, edit model, who, bars)
    :place_and_visit(who, outcome) => {
      if place(cast, edit model, who, 1) { visit(cast, edit model, model.open.size - 1, outcome) }
    }
    :visit(choice, outcome) if not model.open.is_empty() =>
      visit(cast, edit model, Int(choice) % model.open.size, outcome)
    :cancel(choice) if not model.open.is_empty() => {
      parcel = model.open.remove(Int(choice) % model.open.size)
      cast.customers[parcel.who].send(Server.parcels.cancel(cast.version(parcel.number), ""))
    }
    :correct(choice, outcome) if not model.visited.is_empty() => {
      edit parcel = model.visited[Int(choice) % model.visited.size]
      if parcel.outcome == outcome { return }
      cast.manager.send(Server.parcels.correct(cast.version(parcel.number), outcome, "A slip"))
      parcel.outcome = outcome
    }
    :change_ladder(rungs) => {
      model.limits = List.filled_by(rungs, i => Limit((i + 1) * 5_000))
      change = Edit.of(cast.manager.send(Server.limits.current()), Ladder { limits: model.limits })
      _ = cast.manager.send(Server.limits.update(change))
    }
    :restart => {
      kill()
      start([])
    }
    else => {}
  }
}

test "every limit and total matches a plain model, after any run of events" (events: [Event; 24])
    with scenarios {
  set_time_limit(5m)
  open_shop(() => {
    cast = Cast {
      customers: [joined("ada"), joined("bo")],
      rider: invited("rex", :rider).0,
      manager: signed_in("manager"),
    }

    var model = Model {}
    for event in events {
      apply(cast, edit model, event)
      for who, customer in cast.customers {
        allowance = customer.send(Server.customers.my_allowance())
        expect (allowance.limit(), allowance.unpaid) == (model.limit(who), model.unpaid(who))
        expect (customer.send(Server.customers.my_moves()).first()?.to_rung else 1)
          == allowance.rung
      }
    }
  })
}
