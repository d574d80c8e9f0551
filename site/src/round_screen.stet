// A rider's round: what they're carrying, what's waiting, and what they've done today.
import calls
import text_search
import ../../share/cash { Purse }
import ../../share/naira { naira }
import ../../src/parcels
import ../../src/rounds { DoneParcel, Parcel }
import ./cash_parts { BalanceFigure }
import ./layout { Shell }
import ./order_parts { StatusBadge, Thumbnail, contents_of, time_of }
import ./stop_card { StopCard }

view RoundScreen() at "/round" in Shell {
  live round = await Server.rounds.today()

  <title>"Your round"</title>
  <h1>"Your round"</h1>
  <dl class="stats">
    <div><dt>"To collect"</dt><dd>{naira(@round.stops.sum(stop => stop.parcel.total))}</dd></div>
    <div><dt>"Collected today"</dt><dd>{naira(@round.cash)}</dd></div>
    <BalanceFigure balance={@round.purse.balance} is_own={true}>
      <dd><a href="/book">"See your cash book"</a></dd>
    </BalanceFigure>
    if @round.purse.ceiling is some(ceiling) {
      <div>
        <dt>"Cash ceiling"</dt><dd>{naira(ceiling)}</dd><dd>"For what you owe and carry"</dd>
      </div>
    }
  </dl>
  if @round.stops.is_empty() {
    <p class="empty">"You aren't carrying anything. Pick up a parcel to see where it goes."</p>
  } else {
    <ul class="stops" aria-label="Parcels that you're carrying">
      for stop in @round.stops { <StopCard stop={stop}/> }
    </ul>
  }
  <div class="columns">
    <WaitingParcels parcels={@round.waiting} purse={@round.purse}/>
    <RecordedParcels parcels={@round.done}/>
  </div>
}

view WaitingParcels(parcels: List<Parcel>, purse: Purse) {
  var area = ""
  live shown = parcels.filter(parcel => text_search.contains(parcel.area, @area.trim()))

  <section class="card stack">
    <h2>"Waiting at the shop"</h2>
    if not parcels.is_empty() {
      <input type="search" aria-label="Area" placeholder="Find an area" value={edit @area}/>
    }
    if @shown.is_empty() { <p class="muted">"No parcels are waiting."</p> }
    <ul class="list orders waiting">
      for parcel in @shown {
        <WaitingRow parcel={parcel} excess={purse.excess_with(parcel.total)}/>
      }
    </ul>
  </section>
}

view WaitingRow(parcel: Parcel, excess: Int?) {
  live decision = calls.deciding_on(parcel.version)

  <li>
    <div class="grow">
      // The amount comes first, since a customer's text can reverse whatever follows it.
      <strong>"{naira(parcel.total)} · {parcel.area}"</strong>
      <small>{contents_of(parcel.lines)}</small>
      <small>"Order {parcel.number} · {time_of(parcel.placed_at)}"</small>
      if parcel.tries > 0 {
        <small class="warning">"Brought back {parcel.tries.with_noun("time", "times")}"</small>
      }
      if excess is some(over) {
        <small class="danger">"This would take you {naira(over)} over the cash ceiling."</small>
      }
    </div>
    <button
      aria-label="Pick up {parcel.number}"
      disabled={excess is not none}
      on.click={await Server.parcels.pick_up(@decision.seen)}
    >
      "Pick up"
    </button>
  </li>
}

view RecordedParcels(parcels: List<DoneParcel>) {
  <section class="card stack">
    <h2>"Recorded today"</h2>
    <p class="muted">
      if parcels.is_empty() {
        "Nothing yet."
      } else {
        "If one is wrong, give its number to the manager, who can correct it."
      }
    </p>
    <ul class="list orders recorded">
      for parcel in parcels {
        <li>
          <Thumbnail lines={parcel.lines}/>
          <div class="grow">"Order {parcel.number}"<small>{parcel.area}</small></div>
          <div class="figures">
            <strong class="number">{naira(parcel.total)}</strong>
            <StatusBadge status={parcel.status}/>
          </div>
        </li>
      }
    </ul>
  </section>
}
