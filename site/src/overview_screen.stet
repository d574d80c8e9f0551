// The manager's first screen.
import icons { Icon }
import locale
import widgets/tooltips
import ../../share/naira { naira }
import ../../src/overview { Day, Overview, RiderDay, Tally }
import ./layout { Shell }
import ./order_parts { shop_zone }

view OverviewScreen() at "/today" in Shell {
  live today = await Server.overview.today()
  live visits = @today.days.sum(day => visits_in(day.tally))
  live refusals = @today.days.sum(day => day.tally.refused)

  <title>"Today"</title>
  <h1>"Today"</h1>
  <dl class="stats">
    <div><dt>"On order, unpaid"</dt><dd>{naira(@today.unpaid)}</dd></div>
    <div>
      <dt>"Waiting for a rider"</dt>
      <dd>"{@today.waiting}"</dd>
      <dd>"{@today.on_the_way} more on the way"</dd>
    </div>
    <div>
      <dt>"On hold"</dt>
      <dd>"{@today.on_hold}"</dd>
      <dd><a href="/parcels?filter=status:on_hold">"See held parcels"</a></dd>
    </div>
    <div><dt>"Collected today"</dt><dd>{naira(@today.riders.sum(rider => rider.cash))}</dd></div>
    <div>
      <dt>"Trips lost to refusals"</dt>
      <dd>"{@refusals} of {@visits}"</dd>
      <dd>"In the last {@today.days.size} days"</dd>
    </div>
    <div>
      <dt>"Riders owe"</dt>
      <dd>{naira(@today.riders_owe)}</dd>
      <dd><a href="/cash">"See the cash books"</a></dd>
    </div>
  </dl>
  <div class="columns">
    <ToDecide today={@today}/>
    <Riders riders={@today.riders}/>
  </div>
  <DoorChart days={@today.days}/>
}

fn visits_in(tally: Tally) -> Int { tally.accepted + tally.refused + tally.shop_faults }

fn wording_of(tally: Tally) -> Text {
  "{tally.accepted} accepted, {tally.refused} refused, {tally.shop_faults} our fault"
}

view ToDecide(today: Overview) {
  <section class="card stack">
    <h2>"For you to look at"</h2>
    if today.disputes.is_empty() and today.over_limit.is_empty() {
      <p class="muted">"No refusal is in dispute, and nobody is over their limit."</p>
    }
    <ul class="list orders to-decide">
      for order in today.disputes {
        <li>
          <span class="thumbnail down"><Icon name={icons.scale}/></span>
          <div class="grow">
            <a href="/orders/{order.number}">"{order.customer} disputes a refusal"</a>
            <small>"Order {order.number}, {naira(order.total)}, recorded by {order.rider}"</small>
          </div>
        </li>
      }
      for customer in today.over_limit {
        <li>
          <span class="thumbnail down"><Icon name={icons.trending_down}/></span>
          <div class="grow">
            <a href="/customers/{customer.id}">"{customer.name} is over their limit"</a>
            <small>
              "{naira(customer.unpaid)} on order, and a limit that has fallen to {naira(customer.limit)}"
            </small>
          </div>
        </li>
      }
    </ul>
  </section>
}

view Riders(riders: List<RiderDay>) {
  <section class="card stack">
    <h2>"What each rider has collected"</h2>
    if riders.is_empty() {
      <p class="muted">"Nothing has been collected today, and no parcel is on the way."</p>
    }
    <ul class="list orders riders">
      for rider in riders {
        <li>
          <div class="grow">
            {rider.name}<small>"Carrying {rider.carrying} · {wording_of(rider.tally)}"</small>
          </div>
          <strong class="number">{naira(rider.cash)}</strong>
        </li>
      }
    </ul>
  </section>
}

view DoorChart(days: List<Day>) {
  live busiest = max(1, days.map(day => visits_in(day.tally)).max() else 1)

  <section class="card stack">
    <h2>"At the door, day by day"</h2>
    <ol class="days">
      for day in days { <DayColumn day={day} busiest={@busiest}/> }
    </ol>
    <tooltips.Tooltips/>
    <p class="legend">
      <span><i class="accepted"></i>"Accepted"</span>
      <span><i class="refused"></i>"Refused"</span>
      <span><i class="shop-fault"></i>"Shop's fault"</span>
    </p>
  </section>
}

view DayColumn(day: Day, busiest: Int) {
  live tally = day.tally
  live summary =
    "{locale.moment_date(day.start, :month_and_day, zone: shop_zone)}: {wording_of(@tally)}"

  <li>
    <div class="column" role="img" aria-label={@summary} data-tip={@summary} tabindex="0">
      <span class="accepted" style.height="{@tally.accepted * 100 / busiest}%"></span>
      <span class="shop-fault" style.height="{@tally.shop_faults * 100 / busiest}%"></span>
      <span class="refused" style.height="{@tally.refused * 100 / busiest}%"></span>
      if visits_in(@tally) > 0 { <b>"{visits_in(@tally)}"</b> }
    </div>
    <small aria-hidden="true">"{locale.local_date(day.start, zone: shop_zone)?.day else 0}"</small>
  </li>
}
