// The model of the whole shop. This plays generated days against the real server and a plain model
// of the brief and NOTES.md, which shares none of the server's code.
import calls { Edit, ExportCall }
import extra/data_table { Query }
import server/scenarios { TestClient, kill, start, wait }
import ../share/cash { Amount, Kind }
import ../share/ladder { Ladder, Limit, Outcome }
import ../share/parcel { Dispute, Status }
import ./books
import ./customers
import ./helpers {
  at_line, confirming, invited, line_of, open_shop, placing, seen, set_ceiling, signed_in,
}
import ./limits
import ./orders
import ./overview
import ./overview { Tally }
import ./parcels
import ./people
import ./roles { Role }
import ./rounds
import ./settling
import ./small_balances
import ./small_balances { Report }

type Who = ada | bo | rex | tim | manager
type Bars = Int where 1 <= it <= 8  // of black soap, at ₦2,500
type Hours = Int where 1 <= it <= 30
type Rungs = Int where 2 <= it <= 5

type Act = cancel | pick_up | bring_back | record(Outcome) | correct(Outcome) | dispute | uphold

type Settlement = hand_in | write_off | pay_back
type Part = one_naira | half | all | one_too_many  // of what's owed, whichever way

// A u8 chooses among the people, the parcels or the lines that the event could apply to.
type Event =
  | place(choice: u8, bars: Bars)
  | place_and_pick_up(choice: u8)
  | place_and_visit(choice: u8, outcome: Outcome)
  | place_and_dispute(choice: u8)
  | allowed(choice: u8, act: Act)
  | attempt(who: Who, choice: u8, act: Act)
  | change_role(who: Who, role: Role)
  | set_disabled(who: Who, is_disabled: Bool)
  | change_ladder(rungs: Rungs)
  | settle(choice: u8, settlement: Settlement, part: Part)
  | attempt_to_settle(who: Who, choice: u8)
  | reverse_line(choice: u8)
  | look_at_small_balances(choice: u8, part: Part)
  | confirm_small_balances
  | change_ceiling(bars: Bars?)
  | pass(hours: Hours)
  | restart

// ## The model

data Parcel {
  number: Int,
  owner: Who,
  total: Int,
  steps: Int = 1,
  status: Status = :waiting,
  rider: Who? = none,
  has_left: Bool = false,
  dispute: Dispute = :not_raised,
  day: Int? = none,  // of its visit
}

data Entry { rider: Who, maker: Who, day: Int, kind: Kind, amount: Int }

data Model {
  limits: List<Limit> = [15_000, 25_000, 50_000, 80_000, 120_000, 200_000],
  roles: List<Role> = [:customer, :customer, :rider, :rider, :manager],  // by Who
  disabled: List<Who> = [],
  parcels: List<Parcel> = [],
  visits: List<Int> = [],     // places in `parcels`, in the order that they were recorded
  entries: List<Entry> = [],  // in everyone's cash books
  ceiling: Int? = none,
  hour: Int = 10,  // since the first midnight in Lagos. A scene starts just after 10:00 there.
}

const first_midnight = Moment.from_seconds(1_803_855_600)  // 2027-02-28T23:00:00Z

fn Model.today(self) -> Int { @hour / 24 }

fn Model.role(self, who: Who) -> Role { @roles[Int(who)] }

fn Model.limit(self, who: Who) -> Int {
  var at = 0
  for parcel in @visits.map(i => copy @parcels[i]).filter(it => it.owner == who) {
    if parcel.status is :accepted and at + 1 < @limits.size { at += 1 }
    if parcel.status is :refused {
      at = if at >= 2 { at - 2 } else { 0 }
    }
  }

  @limits[at]
}

fn Model.unpaid(self, who: Who) -> Int {
  @parcels.filter(it => it.owner == who and it.status is :waiting | :on_the_way).sum(it => it.total)
}

// Those who can sign in.
fn Model.enabled(self) -> List<Who> { Who.all.filter(who => not @disabled.has(who)) }

fn Model.holds(self, parcel: Parcel) -> Bool {
  parcel.status is :waiting
    and (@unpaid(parcel.owner) > @limit(parcel.owner) or @disabled.has(parcel.owner))
}

fn Model.status_shown(self, parcel: Parcel) -> Status {
  if @holds(parcel) { :on_hold } else { parcel.status }
}

fn Model.book(self, who: Who) -> List<Entry> { @entries.filter(it => it.rider == who) }

fn Model.balance(self, who: Who) -> Int { @book(who).sum(it => it.amount) }

fn Model.write(edit self, rider: Who, maker: Who, kind: Kind, amount: Int) {
  @entries.push(Entry { rider, maker, day: @today(), kind, amount })
}

// How far over the ceiling a parcel would take a rider, if it's refused for that.
fn Model.over_ceiling(self, who: Who, total: Int) -> Int? {
  most = try @ceiling
  owed = if @balance(who) < 0 { 0 } else { @balance(who) }
  if owed == 0 and @carried_by(who).is_empty() { return none }
  over = owed + @carried_by(who).sum(it => it.total) + total - most
  if over > 0 { over } else { none }
}

fn Model.may_settle(self, who: Who, rider: Who) -> Bool {
  not @disabled.has(who) and @role(who) is :manager and who != rider
}

fn Model.allows(self, who: Who, at: Int, act: Act) -> Bool {
  if @disabled.has(who) { return false }
  Parcel { owner, status, rider, has_left, dispute, .. } = @parcels[at]
  manages = who != owner and @role(who) is :manager
  rides = who != owner and @role(who) is :rider
  carries = rides and status is :on_the_way and rider == who
  match act {
    :cancel => (who == owner and status is :waiting and not has_left)
      or (manages and status is :waiting | :on_the_way)
    :pick_up => rides
      and status is :waiting
      and not @holds(@parcels[at])
      and @over_ceiling(who, @parcels[at].total) is none
    :bring_back => carries or (manages and status is :on_the_way)
    :record(_) => carries
    :correct(outcome) => manages
      and @visits.has(at)
      and status.name != outcome.name
      and not (rider == who and (status is :accepted or outcome is :accepted))
    :dispute => who == owner and status is :refused and dispute is :not_raised
    :uphold => manages and dispute is :open
  }
}

fn Model.follow(edit self, who: Who, at: Int, act: Act) {
  if act is :record(_) {
    @visits.push(at)
    @parcels[at].day = @today()
  }

  Parcel { number, total, status, rider, .. } = copy @parcels[at]
  match (act, rider) {
    (:record(:accepted), _) => @write(who, who, :accepted(number), total)
    (:correct(:accepted), some(recorder)) => @write(recorder, who, :correction(number), total)
    (:correct(_), some(recorder)) if status is :accepted =>
      @write(recorder, who, :correction(number), -total)
    else => {}
  }

  edit parcel = @parcels[at]
  parcel.steps += 1
  match act {
    :cancel => (parcel.status, parcel.rider) = (:canceled, none)
    :pick_up => (parcel.status, parcel.rider, parcel.has_left) = (:on_the_way, who, true)
    :bring_back => (parcel.status, parcel.rider) = (:waiting, none)
    :record(outcome) | :correct(outcome) => {
      parcel.status = Status.from_name(outcome.name) else panic("each outcome is a status")
      if parcel.dispute is :open { parcel.dispute = :answered }
    }
    :dispute => parcel.dispute = :open
    :uphold => parcel.dispute = :answered
  }
}

// ## Playing an event on both

// The small balances that a manager has been shown, each with its book as it then was.
data Offer { maker: Who, books: List<(Who, List<Entry>)>, call: ExportCall<Report> }

data Shop {
  clients: List<TestClient>,
  ids: List<Text>,
  model: Model = Model {},
  offer: Offer? = none,
}

fn Shop.new() -> Shop {
  cast = [invited("ada"), invited("bo"), invited("rex", :rider), invited("tim", :rider)]
  Shop {
    clients: cast.map(it => copy it.0) + [signed_in("manager")],
    ids: cast.map(it => copy it.1),
  }
}

fn Shop.client(self, who: Who) -> TestClient { @clients[Int(who)] }

fn Shop.sign_in(edit self, who: Who) { @clients[Int(who)] = signed_in(who.name) }

fn chosen<T: Copy>(options: [T], choice: u8) -> T? {
  if options.is_empty() { none } else { copy options[Int(choice) % options.size] }
}

// Returns the new parcel's place in the model, if the order was taken.
fn Shop.place(edit self, choice: u8, bars: Bars) -> Int? {
  owner = try chosen(@model.enabled().filter(who => @model.role(who) is :customer), choice)
  (customer, total) = (@client(owner), bars * 2_500)
  call = placing([line_of(customer, "Black soap", bars)])
  if @model.unpaid(owner) + total > @model.limit(owner) {
    expect customer.send(call) fails e and e.message.contains("over your limit")
    return none
  }

  @model.parcels.push(Parcel { number: customer.send(call), owner, total })
  @model.parcels.size - 1
}

fn call_for(parcel: Parcel, act: Act) -> ExportCall<()> {
  version = seen(parcel.number, parcel.steps)
  match act {
    :cancel => Server.parcels.cancel(version, "A reason")
    :pick_up => Server.parcels.pick_up(version)
    :bring_back => Server.parcels.bring_back(version, "A reason")
    :record(outcome) => Server.parcels.record(version, outcome, "A reason")
    :correct(outcome) => Server.parcels.correct(version, outcome, "A reason")
    :dispute => Server.parcels.dispute(version, "A reason")
    :uphold => Server.parcels.uphold(version, "A reason")
  }
}

fn Shop.attempt(edit self, who: Who, at: Int, act: Act) {
  call = call_for(@model.parcels[at], act)
  if @model.allows(who, at, act) {
    @client(who).send(call)
    @model.follow(who, at, act)
  } else if @model.disabled.has(who) {
    expect @client(who).send(call) fails e and e.kind is :signed_out
  } else if @model.role(who) is :customer and @model.parcels[at].owner != who {
    expect @client(who).send(call) fails e and e.kind is :not_found
  } else {
    expect @client(who).send(call) fails e and (e.kind is :forbidden or e.field == "outcome")
  }
}

// Has someone who is allowed to do `act` do it, to one of these parcels.
fn Shop.do_allowed(edit self, places: [Int], choice: u8, act: Act) {
  options =
    places.flat_map(at => Who.all.filter(who => @model.allows(who, at, act)).map(who => (who, at)))
  if chosen(options, choice) is some((who, at)) { @attempt(who, at, act) }
}

fn Shop.place_and(edit self, choice: u8, acts: [Act]) {
  at = @place(choice, 1) else return
  for act in acts { @do_allowed([at], choice / 2, act) }
}

// Sends a call that adds a line, if the model allows it.
fn Shop.try_line(edit self, is_allowed: Bool, entry: Entry, call: ExportCall<()>) {
  if is_allowed and @model.may_settle(entry.maker, entry.rider) {
    @client(entry.maker).send(call)
    @model.entries.push(entry)
  } else {
    expect @client(entry.maker).send(call) fails e and e.kind is :invalid | :forbidden | :signed_out
  }
}

fn Part.of(self, balance: Int) -> Amount? {
  Amount.of(match self {
    :one_naira => 1
    :half => balance.abs() / 2
    :all => balance.abs()
    :one_too_many => balance.abs() + 1
  })
}

fn Shop.settle(edit self, maker: Who, choice: u8, settlement: Settlement, part: Part) {
  rider = chosen(@model.entries, choice)?.rider else return
  (balance, book) = (@model.balance(rider), at_line(@ids[Int(rider)], @model.book(rider).size))
  amount = part.of(balance) else return
  (kind, change, most, call): (Kind, Int, Int, ExportCall<()>) = match settlement {
    :hand_in => (:hand_in, -amount, balance, Server.settling.hand_in(book, amount))
    :write_off =>
      (:write_off("Why"), -amount, balance, Server.settling.write_off(book, amount, "Why"))
    :pay_back => (:pay_back, amount, -balance, Server.settling.pay_back(book, amount))
  }

  @try_line(amount <= most, Entry { rider, maker, day: @model.today(), kind, amount: change }, call)
}

fn Shop.reverse_line(edit self, choice: u8) {
  rider = chosen(@model.entries, choice)?.rider else return
  book = @model.book(rider)
  number = book.size - Int(choice) % book.size
  (line, kind) = (book[number - 1], Kind.reversal(number, "Why"))
  @try_line(
    line.kind is :hand_in | :write_off(_) | :pay_back and not book.any(it => it.kind == kind),
    Entry { rider, maker: :manager, day: @model.today(), kind, amount: -line.amount },
    Server.settling.reverse_line(at_line(@ids[Int(rider)], book.size), number, "Why"),
  )
}

fn Shop.look_at_small_balances(edit self, choice: u8, part: Part) {
  maker = chosen(@model.enabled().filter(who => @model.role(who) is :manager), choice) else return
  up_to = part.of(@model.balance(chosen(@model.entries, choice)?.rider else maker)) else return
  covered = Who.all
    .filter(who => who != maker and @model.balance(who) > 0 and @model.balance(who) <= up_to)
    .sorted_by(who => (-@model.balance(who), Text(who.name)))

  shown = @client(maker).send(Server.small_balances.preview(up_to))
  expect shown.books.map(it => (copy it.name, it.balance))
    == covered.map(who => (Text(who.name), @model.balance(who)))
  expect shown.total == covered.sum(who => @model.balance(who))
  books = covered.map(who => (who, @model.book(who)))
  @offer = Offer { maker, books, call: confirming(up_to, shown.books) }
}

// The offer stays, so it may be confirmed again.
fn Shop.confirm_small_balances(edit self) {
  Offer { maker, books, call } = copy @offer else return
  if @model.disabled.has(maker) or @model.role(maker) is not :manager {
    expect @client(maker).send(call) fails e and e.kind is :forbidden | :signed_out
    return
  }

  var expected = Report {}
  for (rider, book) in books {
    if @model.book(rider) == book {
      expected.books += 1
      expected.total += @model.balance(rider)
      @model.write(rider, maker, :write_off("No small change"), -@model.balance(rider))
    } else {
      expected.skipped.push(@ids[Int(rider)])
    }
  }

  expect @client(maker).send(call) == expected
}

fn Shop.play(edit self, event: Event) {
  (manager, places) = (@client(:manager), List.filled_by(@model.parcels.size, i => i))
  match event {
    :place(choice, bars) => _ = @place(choice, bars)
    :place_and_pick_up(choice) => @place_and(choice, [:pick_up])
    :place_and_visit(choice, outcome) => @place_and(choice, [:pick_up, :record(outcome)])
    :place_and_dispute(choice) => @place_and(choice, [:pick_up, :record(:refused), :dispute])
    :allowed(choice, act) => @do_allowed(places, choice, act)
    :attempt(who, choice, act) => if chosen(places, choice) is some(at) { @attempt(who, at, act) }
    :change_role(:manager, _) | :set_disabled(:manager, _) => {}  // It's their own account.
    :change_role(who, role) => {
      manager.send(Server.people.set_role(@ids[Int(who)], role))
      @model.roles[Int(who)] = role
    }
    :set_disabled(who, is_disabled) => {
      manager.send(Server.people.set_disabled(@ids[Int(who)], is_disabled))
      @model.disabled.retain(other => other != who)
      if is_disabled { @model.disabled.push(who) } else { @sign_in(who) }
    }
    :change_ladder(rungs) => {
      @model.limits = List.filled_by(rungs, i => Limit((i + 1) * 5_000))
      change = Edit.of(manager.send(Server.limits.current()), Ladder { limits: @model.limits })
      _ = manager.send(Server.limits.update(change))
    }
    :settle(choice, settlement, part) => @settle(:manager, choice, settlement, part)
    :attempt_to_settle(who, choice) => @settle(who, choice, :hand_in, :one_naira)
    :reverse_line(choice) => @reverse_line(choice)
    :look_at_small_balances(choice, part) => @look_at_small_balances(choice, part)
    :confirm_small_balances => @confirm_small_balances()
    :change_ceiling(bars) => {
      set_ceiling(manager, bars.map(count => Amount(count * 2_500)))
      @model.ceiling = bars.map(count => count * 2_500)
    }
    :pass(hours) => {
      week = @model.today() / 7
      wait(1h * hours)
      @model.hour += hours

      // A session lasts 30 days, and a run may be longer.
      if @model.today() / 7 > week {
        for who in @model.enabled() { @sign_in(who) }
      }
    }
    :restart => {
      kill()
      start([])
    }
  }
}

// ## Comparing them

fn Shop.compare_customer(self, who: Who) {
  allowance = if @model.role(who) is :customer {
    @client(who).send(Server.customers.my_allowance())
  } else {
    @client(:manager).send(Server.customers.one(@ids[Int(who)])).allowance
  }

  expect (allowance.limit(), allowance.unpaid) == (@model.limit(who), @model.unpaid(who))
  if @model.role(who) is :customer {
    has_hold = @model.parcels.any(it => it.owner == who and @model.holds(it))
    expect @client(who).send(Server.customers.my_hold())?.excess
      == if has_hold { some(@model.unpaid(who) - @model.limit(who)) } else { none }
  }

  expect (@client(who).send(Server.customers.my_moves()).first()?.to_rung else 1) == allowance.rung
  expect @client(who)
      .send(Server.orders.mine())
      .reversed()
      .map(it => (it.number, it.status, it.dispute))
    == @model.parcels
      .filter(it => it.owner == who)
      .map(it => (it.number, @model.status_shown(it), it.dispute))
}

fn numbers(parcels: [Parcel]) -> List<Int> { parcels.map(it => it.number) }

fn cash(parcels: [Parcel]) -> Int {
  parcels.filter(it => it.status is :accepted).sum(it => it.total)
}

fn tally(parcels: [Parcel]) -> Tally {
  Tally {
    accepted: parcels.count(it => it.status is :accepted),
    refused: parcels.count(it => it.status is :refused),
    shop_faults: parcels.count(it => it.status is :shop_fault),
  }
}

fn Model.carried_by(self, who: Who) -> List<Parcel> {
  @parcels.filter(it => it.rider == who and it.status is :on_the_way)
}

fn Model.done_today_by(self, who: Who) -> List<Parcel> {
  @parcels.filter(it => it.rider == who and it.day == @today())
}

fn Shop.compare_round(self, who: Who) {
  round = @client(who).send(Server.rounds.today())
  expect round.waiting.map(it => it.number) == numbers(
    @model.parcels.filter(it => it.status is :waiting and it.owner != who and not @model.holds(it))
  )
  expect round.stops.map(it => (it.number, copy it.name))
    == @model.carried_by(who).map(it => (it.number, Text(it.owner.name)))
  expect round.done.map(it => it.number).sorted() == numbers(@model.done_today_by(who))
  expect round.cash == cash(@model.done_today_by(who))
  expect (round.purse.balance, round.purse.ceiling) == (@model.balance(who), @model.ceiling)
  for parcel in round.waiting {
    expect round.purse.excess_with(parcel.total) == @model.over_ceiling(who, parcel.total)
  }
}

fn Shop.compare_books(self) {
  listed = Who.all.filter(who => @model.role(who) is :rider or not @model.book(who).is_empty())
  expect @client(:manager).send(Server.books.list()).map(it => (copy it.name, it.balance)).sorted()
    == listed.map(who => (Text(who.name), @model.balance(who)))

  for who in listed {
    (book, query) = (@model.book(who), Query { page_size: 100 })
    lines = @client(:manager).send(Server.books.one(@ids[Int(who)], query)).lines.rows.reversed()
    expect lines.size == book.size
    for i, line in lines {
      expect (line.kind, line.amount) == (book[i].kind, book[i].amount)
      expect line.made_by.lower_ascii() == book[i].maker.name
      expect line.balance == book[..i + 1].sum(it => it.amount)
      expect 24h * book[i].day <= line.at - first_midnight < 24h * (book[i].day + 1)
    }
  }
}

fn Shop.compare_overview(self) {
  (shown, parcels) = (@client(:manager).send(Server.overview.today()), @model.parcels)
  expect shown.unpaid == Who.all.sum(who => @model.unpaid(who))
  expect shown.waiting == parcels.count(it => @model.status_shown(it) is :waiting)
  expect shown.on_hold == parcels.count(it => @model.holds(it))
  expect shown.on_the_way == parcels.count(it => it.status is :on_the_way)
  expect shown.riders_owe == Who.all.map(who => @model.balance(who)).filter(it => it > 0).sum()
  expect shown.disputes.map(it => it.number) == numbers(parcels.filter(it => it.dispute is :open))
  expect shown.over_limit.map(it => (copy it.name, it.unpaid, it.limit)).sorted()
    == Who.all
      .filter(who => @model.unpaid(who) > @model.limit(who))
      .map(who => (Text(who.name), @model.unpaid(who), @model.limit(who)))

  days = List.filled_by(14, i => @model.today() - 13 + i)
  expect shown.days.map(it => (it.start, it.tally))
    == days.map(day => (first_midnight + 24h * day, tally(parcels.filter(it => it.day == day))))

  at_work = Who.all.filter(who => @model.carried_by(who).size + @model.done_today_by(who).size > 0)
  expect shown.riders.map(it => (copy it.name, it.carrying, it.tally, it.cash))
    == at_work.map(who => {
      done = @model.done_today_by(who)
      (Text(who.name), @model.carried_by(who).size, tally(done), cash(done))
    })
}

fn play_and_compare(events: [Event]) {
  open_shop(() => {
    var shop = Shop()
    for event in events {
      shop.play(event)
      for who in shop.model.enabled() {
        has_ordered = shop.model.parcels.any(it => it.owner == who)
        if has_ordered or shop.model.role(who) is :customer { shop.compare_customer(who) }
        if shop.model.role(who) is :rider { shop.compare_round(who) }
      }

      shop.compare_overview()
      shop.compare_books()
    }
  })
}

test "every limit and total matches a plain model, after any run of events" (events: [Event; 55])
    with scenarios {
  set_time_limit(5m)
  play_and_compare(events)
}

// A generated run seldom climbs high, or changes someone's role at just the wrong time.
test "they match while people change roles with parcels in their hands" with scenarios {
  play_and_compare(
    List.filled(7, Event.place_and_visit(0, :accepted)) + [
      Event.place_and_dispute(0),
      :place_and_pick_up(0),
      :place(0, 8),
      :change_role(:rex, :customer),
      :attempt(:rex, 8, :record(:accepted)),
      :attempt(:manager, 8, :bring_back),
      :change_role(:ada, :rider),
      :attempt(:ada, 8, :pick_up),
      :attempt(:tim, 8, :pick_up),
      :change_role(:ada, :manager),
      :attempt(:ada, 8, :cancel),
      :attempt(:ada, 7, :uphold),
      :attempt(:ada, 7, :correct(:accepted)),
      :attempt(:manager, 7, :uphold),
      :attempt(:ada, 7, :dispute),
      :change_role(:tim, :manager),
      :attempt(:tim, 8, :record(:accepted)),
      :attempt(:tim, 8, :bring_back),
      :attempt(:ada, 8, :cancel),
      :attempt(:tim, 7, :correct(:shop_fault)),
      :attempt(:ada, 9, :cancel),
    ]
  )
}

test "they match across midnight, and as a day drops out of the last fourteen" with scenarios {
  play_and_compare(
    [Event.place_and_visit(0, :accepted), :place_and_dispute(1), :place_and_pick_up(0), :pass(13)]
      + [Event.place_and_visit(2, :accepted), :pass(1), :allowed(0, :record(:accepted))]
      + [Event.allowed(1, :correct(:shop_fault)), :allowed(1, :correct(:accepted))]
      + List.filled(14, Event.pass(24))
  )
}

test "they match as each cause of a hold comes and goes" with scenarios {
  play_and_compare([
    Event.place_and_visit(0, :accepted),
    :place(0, 8),
    :place(1, 2),
    :place_and_pick_up(0),
    :attempt(:manager, 0, :correct(:shop_fault)),
    :attempt(:tim, 1, :pick_up),
    :attempt(:manager, 3, :bring_back),
    :attempt(:manager, 0, :correct(:accepted)),
    :change_ladder(2),  // Bo is now exactly at his limit, and Ada is over hers.
    :set_disabled(:ada, true),
    :set_disabled(:bo, true),
    :restart,
    :attempt(:tim, 2, :pick_up),
    :set_disabled(:ada, false),
    :set_disabled(:bo, false),
    :attempt(:tim, 2, :pick_up),
    :attempt(:tim, 3, :pick_up),
    :attempt(:ada, 1, :cancel),
    :attempt(:tim, 3, :pick_up),
  ])
}

test "they match as cash is settled, reversed and corrected under a ceiling" with scenarios {
  play_and_compare([
    Event.place_and_visit(0, :accepted),
    :place_and_visit(1, :accepted),
    :change_ceiling(2),
    :place(0, 1),
    :attempt(:rex, 2, :pick_up),
    :settle(0, :hand_in, :half),
    :attempt(:rex, 2, :pick_up),  // This takes him exactly to the ceiling.
    :settle(0, :write_off, :one_too_many),
    :settle(0, :write_off, :all),
    :attempt(:manager, 0, :correct(:refused)),
    :pass(24),
    :settle(0, :pay_back, :half),
    :reverse_line(0),
    :reverse_line(1),
    :reverse_line(4),
    :change_role(:rex, :manager),
    :attempt(:rex, 0, :correct(:accepted)),
    :attempt(:rex, 0, :correct(:shop_fault)),
    :attempt(:manager, 0, :correct(:accepted)),
    :attempt_to_settle(:rex, 0),
    :restart,
    :change_role(:tim, :manager),
    :attempt_to_settle(:tim, 0),
  ])
}

test "they match as books and roles change between seeing small balances and confirming"
    with scenarios {
  play_and_compare([
    Event.place_and_visit(0, :accepted),
    :place_and_visit(2, :accepted),  // Rex and Tim each owe ₦2,500.
    :look_at_small_balances(0, :all),
    :settle(1, :hand_in, :half),
    :restart,
    :confirm_small_balances,  // Tim's is skipped.
    :confirm_small_balances,
    :reverse_line(0),
    :change_role(:rex, :manager),
    :look_at_small_balances(0, :all),  // Rex looks, and isn't shown his own.
    :change_role(:rex, :customer),
    :confirm_small_balances,
    :change_role(:rex, :manager),
    :set_disabled(:tim, true),
    :confirm_small_balances,
  ])
}
