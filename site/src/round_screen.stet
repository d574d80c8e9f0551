// A rider's round: what they're carrying, what's waiting, and what they've done today.
import calls { CallError, Seen }
import text_search
import widgets/dialog
import widgets/toasts
import ../../share/cash { Purse }
import ../../share/naira { naira }
import ../../src/parcels
import ../../src/rounds { DoneParcel, Parcel }
import ./cash_parts { BalanceFigure }
import ./layout { Shell }
import ./order_parts { StatusBadge, Thumbnail, contents_of, time_of }
import ./stop_card { StopCard }

view RoundScreen() at "/round" in Shell {
  live round = await Server.rounds.today()

  // The parcel as it was tapped. `dialog.confirm` would drop its question if that row went.
  var asking: Parcel? = none

  action pick_up(parcel: Parcel) {
    overlap if running

    number = parcel.number
    @asking = none

    // allow(unchecked-edit): No refresh changes `asking`, so this is the version that they saw.
    await Server.parcels.pick_up(Seen.of(parcel.version)) catch error {
      if error.kind is :uncertain { fail error }

      // They may already have it, as from another tab.
      if not @round.stops.any(stop => stop.number == number) {
        fail CallError { ..error, message: "You didn't get order {number}. {error.message}" }
      }
    }

    toasts.show("You've picked up order {number}.", kind: :success)
  }

  <title>"Your round"</title>
  <h1>"Your round"</h1>
  <dl class="stats">
    <div><dt>"To collect"</dt><dd>{naira(@round.stops.sum(stop => stop.parcel.total))}</dd></div>
    <div><dt>"Collected today"</dt><dd>{naira(@round.cash)}</dd></div>
    <BalanceFigure balance={@round.purse.balance} is_own={true}>
      <dd><a href="/book">"See your cash book"</a></dd>
    </BalanceFigure>
    if @round.purse.ceiling is some(ceiling) {
      <div>
        <dt>"Cash ceiling"</dt><dd>{naira(ceiling)}</dd><dd>"For what you owe and carry"</dd>
      </div>
    }
  </dl>
  if @round.stops.is_empty() {
    <p class="empty">"You aren't carrying anything. Pick up a parcel to see where it goes."</p>
  } else {
    <ul class="stops" aria-label="Parcels that you're carrying">
      for stop in @round.stops { <StopCard stop={stop}/> }
    </ul>
  }
  <div class="columns">
    <WaitingParcels parcels={@round.waiting} purse={@round.purse} on.pick_up={@asking = value}/>
    <RecordedParcels parcels={@round.done}/>
  </div>
  if @asking is some(parcel) {
    <PickUpDialog parcel={parcel} on.confirm={pick_up(parcel)} on.close={@asking = none}/>
  }
}

view PickUpDialog(parcel: Parcel, on.confirm, on.close) {
  <dialog.Dialog aria-label="Pick up order {parcel.number}?" on.close={on.close()}>
    <form on.submit={on.confirm()}>
      <h2>"Pick up order {parcel.number}?"</h2>
      <p>{heading_of(parcel)}</p>
      <footer>
        <button type="button" on.click={on.close()}>"No"</button>
        <button class="primary">"Yes, pick it up"</button>
      </footer>
    </form>
  </dialog.Dialog>
}

// The amount comes first, since a customer's text can reverse whatever follows it.
fn heading_of(parcel: Parcel) -> Text { "{naira(parcel.total)} · {parcel.area}" }

view WaitingParcels(parcels: List<Parcel>, purse: Purse, on.pick_up: Parcel) {
  var area = ""
  live shown = parcels.filter(parcel => text_search.contains(parcel.area, @area.trim()))

  <section class="card stack">
    <h2>"Waiting at the shop"</h2>
    if parcels.is_empty() {
      <p class="muted">"No parcels are waiting."</p>
    } else {
      <input type="search" aria-label="Area" placeholder="Find an area" value={edit @area}/>
      if @shown.is_empty() {
        <p class="muted">"No waiting parcel matches that search."</p>
      }
    }
    <ul class="list orders waiting">
      for parcel in @shown {
        <WaitingRow
          parcel={parcel}
          excess={purse.excess_with(parcel.total)}
          on.pick_up={on.pick_up(parcel)}
        />
      }
    </ul>
  </section>
}

view WaitingRow(parcel: Parcel, excess: Int?, on.pick_up) {
  <li>
    <div class="grow">
      <strong>{heading_of(parcel)}</strong>
      <small>{contents_of(parcel.lines)}</small>
      <small>"Order {parcel.number} · {time_of(parcel.placed_at)}"</small>
      if parcel.tries > 0 {
        <small class="warning">"Brought back {parcel.tries.with_noun("time", "times")}"</small>
      }
      if excess is some(over) {
        <small class="danger">"This would take you {naira(over)} over the cash ceiling."</small>
      }
    </div>
    <button
      aria-label="Pick up {parcel.number}"
      disabled={excess is not none}
      on.click={on.pick_up()}
    >
      "Pick up"
    </button>
  </li>
}

view RecordedParcels(parcels: List<DoneParcel>) {
  <section class="card stack">
    <h2>"Recorded today"</h2>
    <p class="muted">
      if parcels.is_empty() {
        "Nothing yet."
      } else {
        "If one is wrong, give its number to the manager, who can correct it."
      }
    </p>
    <ul class="list orders recorded">
      for parcel in parcels {
        <li>
          <Thumbnail lines={parcel.lines}/>
          <div class="grow">"Order {parcel.number}"<small>{parcel.area}</small></div>
          <div class="figures">
            <strong class="number">{naira(parcel.total)}</strong>
            <StatusBadge status={parcel.status}/>
          </div>
        </li>
      }
    </ul>
  </section>
}
