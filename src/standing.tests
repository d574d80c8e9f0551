// Plays generated days against the real server and a plain model of the brief and NOTES.md, which
// shares none of the server's code.
import calls { Edit, ExportCall }
import server/scenarios { TestClient, kill, start, wait }
import ../share/ladder { Ladder, Limit }
import ../share/parcel { Dispute, Status }
import ./account { signed_in }
import ./customers
import ./helpers { line_of, open_shop, placing, seen }
import ./limits
import ./orders
import ./overview
import ./overview { Tally }
import ./parcels
import ./people
import ./people { invited }
import ./roles { Role }
import ./rounds

type Who = ada | bo | rex | tim | manager
type Bars = Int where 1 <= it <= 8  // of black soap, at ₦2,500
type Hours = Int where 1 <= it <= 30
type Rungs = Int where 2 <= it <= 5

type Act = cancel | pick_up | bring_back | record(Outcome) | correct(Outcome) | dispute | uphold

// A u8 chooses among the people or the parcels that the event could apply to.
type Event =
  | place(choice: u8, bars: Bars)
  | place_and_pick_up(choice: u8)
  | place_and_visit(choice: u8, outcome: Outcome)
  | place_and_dispute(choice: u8)
  | allowed(choice: u8, act: Act)
  | attempt(who: Who, choice: u8, act: Act)
  | change_role(who: Who, role: Role)
  | set_disabled(who: Who, is_disabled: Bool)
  | change_ladder(rungs: Rungs)
  | pass(hours: Hours)
  | restart

// ## The model

data Parcel {
  number: Int,
  owner: Who,
  total: Int,
  steps: Int = 1,
  status: Status = :waiting,
  rider: Who? = none,
  has_left: Bool = false,
  dispute: Dispute = :not_raised,
  day: Int? = none,  // of its visit
}

data Model {
  limits: List<Limit> = [15_000, 25_000, 50_000, 80_000, 120_000, 200_000],
  roles: List<Role> = [:customer, :customer, :rider, :rider, :manager],  // by Who
  disabled: List<Who> = [],
  parcels: List<Parcel> = [],
  visits: List<Int> = [],  // places in `parcels`, in the order that they were recorded
  hour: Int = 10,  // since the first midnight in Lagos. A scene starts just after 10:00 there.
}

const first_midnight = Moment.from_seconds(1_803_855_600)  // 2027-02-28T23:00:00Z

fn Model.today(self) -> Int { @hour / 24 }

fn Model.role(self, who: Who) -> Role { @roles[Int(who)] }

fn Model.limit(self, who: Who) -> Int {
  var at = 0
  for parcel in @visits.map(i => copy @parcels[i]).filter(it => it.owner == who) {
    if parcel.status is :accepted and at + 1 < @limits.size { at += 1 }
    if parcel.status is :refused {
      at = if at >= 2 { at - 2 } else { 0 }
    }
  }

  @limits[at]
}

fn Model.unpaid(self, who: Who) -> Int {
  @parcels.filter(it => it.owner == who and it.status is :waiting | :on_the_way).sum(it => it.total)
}

// Those who can sign in.
fn Model.enabled(self) -> List<Who> { Who.all.filter(who => not @disabled.has(who)) }

fn Model.holds(self, parcel: Parcel) -> Bool {
  parcel.status is :waiting
    and (@unpaid(parcel.owner) > @limit(parcel.owner) or @disabled.has(parcel.owner))
}

fn Model.status_shown(self, parcel: Parcel) -> Status {
  if @holds(parcel) { :on_hold } else { parcel.status }
}

fn Model.allows(self, who: Who, at: Int, act: Act) -> Bool {
  if @disabled.has(who) { return false }
  Parcel { owner, status, rider, has_left, dispute, .. } = @parcels[at]
  manages = who != owner and @role(who) is :manager
  rides = who != owner and @role(who) is :rider
  carries = rides and status is :on_the_way and rider == who
  match act {
    :cancel => (who == owner and status is :waiting and not has_left)
      or (manages and status is :waiting | :on_the_way)
    :pick_up => rides and status is :waiting and not @holds(@parcels[at])
    :bring_back => carries or (manages and status is :on_the_way)
    :record(_) => carries
    :correct(outcome) => manages
      and @visits.has(at)
      and status.name != outcome.name
      and not (rider == who and (status is :accepted or outcome is :accepted))
    :dispute => who == owner and status is :refused and dispute is :not_raised
    :uphold => manages and dispute is :open
  }
}

fn Model.follow(edit self, who: Who, at: Int, act: Act) {
  if act is :record(_) {
    @visits.push(at)
    @parcels[at].day = @today()
  }

  edit parcel = @parcels[at]
  parcel.steps += 1
  match act {
    :cancel => (parcel.status, parcel.rider) = (:canceled, none)
    :pick_up => (parcel.status, parcel.rider, parcel.has_left) = (:on_the_way, who, true)
    :bring_back => (parcel.status, parcel.rider) = (:waiting, none)
    :record(outcome) | :correct(outcome) => {
      parcel.status = Status.from_name(outcome.name) else panic("each outcome is a status")
      if parcel.dispute is :open { parcel.dispute = :answered }
    }
    :dispute => parcel.dispute = :open
    :uphold => parcel.dispute = :answered
  }
}

// ## Playing an event on both

data Shop { clients: List<TestClient>, ids: List<Text>, model: Model = Model {} }

fn Shop.new() -> Shop {
  cast = [invited("ada"), invited("bo"), invited("rex", :rider), invited("tim", :rider)]
  Shop {
    clients: cast.map(it => copy it.0) + [signed_in("manager")],
    ids: cast.map(it => copy it.1),
  }
}

fn Shop.client(self, who: Who) -> TestClient { @clients[Int(who)] }

fn Shop.sign_in(edit self, who: Who) { @clients[Int(who)] = signed_in(who.name) }

fn chosen<T: Copy>(options: [T], choice: u8) -> T? {
  if options.is_empty() { none } else { copy options[Int(choice) % options.size] }
}

// Returns the new parcel's place in the model, if the order was taken.
fn Shop.place(edit self, choice: u8, bars: Bars) -> Int? {
  owner = try chosen(@model.enabled().filter(who => @model.role(who) is :customer), choice)
  (customer, total) = (@client(owner), bars * 2_500)
  call = placing([line_of(customer, "Black soap", bars)])
  if @model.unpaid(owner) + total > @model.limit(owner) {
    expect customer.send(call) fails e and e.message.contains("over your limit")
    return none
  }

  @model.parcels.push(Parcel { number: customer.send(call), owner, total })
  @model.parcels.size - 1
}

fn call_for(parcel: Parcel, act: Act) -> ExportCall<()> {
  version = seen(parcel.number, parcel.steps)
  match act {
    :cancel => Server.parcels.cancel(version, "A reason")
    :pick_up => Server.parcels.pick_up(version)
    :bring_back => Server.parcels.bring_back(version, "A reason")
    :record(outcome) => Server.parcels.record(version, outcome, "A reason")
    :correct(outcome) => Server.parcels.correct(version, outcome, "A reason")
    :dispute => Server.parcels.dispute(version, "A reason")
    :uphold => Server.parcels.uphold(version, "A reason")
  }
}

fn Shop.attempt(edit self, who: Who, at: Int, act: Act) {
  call = call_for(@model.parcels[at], act)
  if @model.allows(who, at, act) {
    @client(who).send(call)
    @model.follow(who, at, act)
  } else if @model.disabled.has(who) {
    expect @client(who).send(call) fails e and e.kind is :signed_out
  } else if @model.role(who) is :customer and @model.parcels[at].owner != who {
    expect @client(who).send(call) fails e and e.kind is :not_found
  } else {
    expect @client(who).send(call) fails e and (e.kind is :forbidden or e.field == "outcome")
  }
}

// Has someone who is allowed to do `act` do it, to one of these parcels.
fn Shop.do_allowed(edit self, places: [Int], choice: u8, act: Act) {
  options =
    places.flat_map(at => Who.all.filter(who => @model.allows(who, at, act)).map(who => (who, at)))
  if chosen(options, choice) is some((who, at)) { @attempt(who, at, act) }
}

fn Shop.place_and(edit self, choice: u8, acts: [Act]) {
  at = @place(choice, 1) else return
  for act in acts { @do_allowed([at], choice / 2, act) }
}

fn Shop.play(edit self, event: Event) {
  (manager, places) = (@client(:manager), List.filled_by(@model.parcels.size, i => i))
  match event {
    :place(choice, bars) => _ = @place(choice, bars)
    :place_and_pick_up(choice) => @place_and(choice, [:pick_up])
    :place_and_visit(choice, outcome) => @place_and(choice, [:pick_up, :record(outcome)])
    :place_and_dispute(choice) => @place_and(choice, [:pick_up, :record(:refused), :dispute])
    :allowed(choice, act) => @do_allowed(places, choice, act)
    :attempt(who, choice, act) => if chosen(places, choice) is some(at) { @attempt(who, at, act) }
    :change_role(:manager, _) | :set_disabled(:manager, _) => {}  // It's their own account.
    :change_role(who, role) => {
      manager.send(Server.people.set_role(@ids[Int(who)], role))
      @model.roles[Int(who)] = role
    }
    :set_disabled(who, is_disabled) => {
      manager.send(Server.people.set_disabled(@ids[Int(who)], is_disabled))
      @model.disabled.retain(other => other != who)
      if is_disabled { @model.disabled.push(who) } else { @sign_in(who) }
    }
    :change_ladder(rungs) => {
      @model.limits = List.filled_by(rungs, i => Limit((i + 1) * 5_000))
      change = Edit.of(manager.send(Server.limits.current()), Ladder { limits: @model.limits })
      _ = manager.send(Server.limits.update(change))
    }
    :pass(hours) => {
      week = @model.today() / 7
      wait(1h * hours)
      @model.hour += hours

      // A session lasts 30 days, and a run may be longer.
      if @model.today() / 7 > week {
        for who in @model.enabled() { @sign_in(who) }
      }
    }
    :restart => {
      kill()
      start([])
    }
  }
}

// ## Comparing them

fn Shop.compare_customer(self, who: Who) {
  allowance = if @model.role(who) is :customer {
    @client(who).send(Server.customers.my_allowance())
  } else {
    @client(:manager).send(Server.customers.one(@ids[Int(who)])).allowance
  }

  expect (allowance.limit(), allowance.unpaid) == (@model.limit(who), @model.unpaid(who))
  expect (@client(who).send(Server.customers.my_moves()).first()?.to_rung else 1) == allowance.rung
  expect @client(who)
      .send(Server.orders.mine())
      .reversed()
      .map(it => (it.number, it.status, it.dispute))
    == @model.parcels
      .filter(it => it.owner == who)
      .map(it => (it.number, @model.status_shown(it), it.dispute))
}

fn numbers(parcels: [Parcel]) -> List<Int> { parcels.map(it => it.number) }

fn cash(parcels: [Parcel]) -> Int {
  parcels.filter(it => it.status is :accepted).sum(it => it.total)
}

fn tally(parcels: [Parcel]) -> Tally {
  Tally {
    accepted: parcels.count(it => it.status is :accepted),
    refused: parcels.count(it => it.status is :refused),
    shop_faults: parcels.count(it => it.status is :shop_fault),
  }
}

fn Model.carried_by(self, who: Who) -> List<Parcel> {
  @parcels.filter(it => it.rider == who and it.status is :on_the_way)
}

fn Model.done_today_by(self, who: Who) -> List<Parcel> {
  @parcels.filter(it => it.rider == who and it.day == @today())
}

fn Shop.compare_round(self, who: Who) {
  round = @client(who).send(Server.rounds.today())
  expect round.waiting.map(it => it.number) == numbers(
    @model.parcels.filter(it => it.status is :waiting and it.owner != who and not @model.holds(it))
  )
  expect round.stops.map(it => (it.number, copy it.name))
    == @model.carried_by(who).map(it => (it.number, Text(it.owner.name)))
  expect round.done.map(it => it.number).sorted() == numbers(@model.done_today_by(who))
  expect round.cash == cash(@model.done_today_by(who))
}

fn Shop.compare_overview(self) {
  (shown, parcels) = (@client(:manager).send(Server.overview.today()), @model.parcels)
  expect shown.unpaid == Who.all.sum(who => @model.unpaid(who))
  expect shown.waiting == parcels.count(it => @model.status_shown(it) is :waiting)
  expect shown.on_hold == parcels.count(it => @model.holds(it))
  expect shown.on_the_way == parcels.count(it => it.status is :on_the_way)
  expect shown.disputes.map(it => it.number) == numbers(parcels.filter(it => it.dispute is :open))
  expect shown.over_limit.map(it => (copy it.name, it.unpaid, it.limit)).sorted()
    == Who.all
      .filter(who => @model.unpaid(who) > @model.limit(who))
      .map(who => (Text(who.name), @model.unpaid(who), @model.limit(who)))

  days = List.filled_by(14, i => @model.today() - 13 + i)
  expect shown.days.map(it => (it.start, it.tally))
    == days.map(day => (first_midnight + 24h * day, tally(parcels.filter(it => it.day == day))))

  at_work = Who.all.filter(who => @model.carried_by(who).size + @model.done_today_by(who).size > 0)
  expect shown.riders.map(it => (copy it.name, it.carrying, it.tally, it.cash))
    == at_work.map(who => {
      done = @model.done_today_by(who)
      (Text(who.name), @model.carried_by(who).size, tally(done), cash(done))
    })
}

fn play_and_compare(events: [Event]) {
  open_shop(() => {
    var shop = Shop()
    for event in events {
      shop.play(event)
      for who in shop.model.enabled() {
        has_ordered = shop.model.parcels.any(it => it.owner == who)
        if has_ordered or shop.model.role(who) is :customer { shop.compare_customer(who) }
        if shop.model.role(who) is :rider { shop.compare_round(who) }
      }

      shop.compare_overview()
    }
  })
}

test "every limit and total matches a plain model, after any run of events" (events: [Event; 40])
    with scenarios {
  set_time_limit(5m)
  play_and_compare(events)
}

// A generated run seldom climbs high, or changes someone's role at just the wrong time.
test "they match while people change roles with parcels in their hands" with scenarios {
  play_and_compare(
    List.filled(7, Event.place_and_visit(0, :accepted)) + [
      Event.place_and_dispute(0),
      :place_and_pick_up(0),
      :place(0, 8),
      :change_role(:rex, :customer),
      :attempt(:rex, 8, :record(:accepted)),
      :attempt(:manager, 8, :bring_back),
      :change_role(:ada, :rider),
      :attempt(:ada, 8, :pick_up),
      :attempt(:tim, 8, :pick_up),
      :change_role(:ada, :manager),
      :attempt(:ada, 8, :cancel),
      :attempt(:ada, 7, :uphold),
      :attempt(:ada, 7, :correct(:accepted)),
      :attempt(:manager, 7, :uphold),
      :attempt(:ada, 7, :dispute),
      :change_role(:tim, :manager),
      :attempt(:tim, 8, :record(:accepted)),
      :attempt(:tim, 8, :bring_back),
      :attempt(:ada, 8, :cancel),
      :attempt(:tim, 7, :correct(:shop_fault)),
      :attempt(:ada, 9, :cancel),
    ]
  )
}

test "they match across midnight, and as a day drops out of the last fourteen" with scenarios {
  play_and_compare(
    [Event.place_and_visit(0, :accepted), :place_and_dispute(1), :place_and_pick_up(0), :pass(13)]
      + [Event.place_and_visit(2, :accepted), :pass(1), :allowed(0, :record(:accepted))]
      + [Event.allowed(1, :correct(:shop_fault)), :allowed(1, :correct(:accepted))]
      + List.filled(14, Event.pass(24))
  )
}

test "they match as each cause of a hold comes and goes" with scenarios {
  play_and_compare([
    Event.place_and_visit(0, :accepted),
    :place(0, 8),
    :place(1, 2),
    :place_and_pick_up(0),
    :attempt(:manager, 0, :correct(:shop_fault)),
    :attempt(:tim, 1, :pick_up),
    :attempt(:manager, 3, :bring_back),
    :attempt(:manager, 0, :correct(:accepted)),
    :change_ladder(2),  // Bo is now exactly at his limit, and Ada is over hers.
    :set_disabled(:ada, true),
    :set_disabled(:bo, true),
    :restart,
    :attempt(:tim, 2, :pick_up),
    :set_disabled(:ada, false),
    :set_disabled(:bo, false),
    :attempt(:tim, 2, :pick_up),
    :attempt(:tim, 3, :pick_up),
    :attempt(:ada, 1, :cancel),
    :attempt(:tim, 3, :pick_up),
  ])
}
