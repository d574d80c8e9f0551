// One order, for its customer or the manager.
import ../../share/naira { naira }
import ../../share/parcel { Hold, Step }
import ../../src/orders { LogEntry, OrderDetails }
import ./layout { Shell }
import ./order_actions { OrderActions }
import ./order_parts { Doorstep, Receipt, StatusBadge, time_of }

view OrderScreen(number: Int) at "/orders/{number}" in Shell {
  live order = await Server.orders.details(number)
  live summary = @order.summary

  <title>"Order {number}"</title>
  <header>
    <hgroup>
      <h1>"Order {number} " <StatusBadge status={@summary.status} dispute={@summary.dispute}/></h1>
      <p>{meaning_of(@order)}</p>
    </hgroup>
    <OrderActions order={@order}/>
  </header>
  if @order.hold is some(hold) {
    <p class="alert warning hold" role="status">{reasons_for(hold, @order.is_own)}</p>
  }
  <div class="columns">
    <section class="card stack">
      <h2>"In the parcel"</h2>
      <Receipt lines={@summary.lines}/>
      if @order.address is some(address) {
        <Doorstep name={@order.customer_name} address={address}/>
      }
      if not @order.is_own {
        <a href="/customers/{@order.customer_id}">"See {@order.customer_name}'s history"</a>
      }
    </section>
    <section class="card stack">
      <h2>"What has happened"</h2>
      <ol class="timeline">
        for i, entry in @order.log key i { <TimelineEntry entry={entry}/> }
      </ol>
    </section>
  </div>
}

fn meaning_of(order: OrderDetails) -> Text {
  total = naira(order.summary.total)
  match order.summary.status {
    :waiting | :on_hold if order.has_left_the_shop => "{total} to pay at the door. It has already been out with a rider, so only the manager can cancel it."
    :waiting | :on_hold => "{total} to pay at the door. It can be canceled until a rider sets off."
    :on_the_way =>
      "{total} to pay at the door. A rider has the parcel, so only the manager can cancel it."
    :accepted => "{total} was paid. An accepted parcel counts as one rung up."
    :refused => "A refusal counts as two rungs down."
    :shop_fault => "The shop got this wrong, so it doesn't count on the ladder."
    :canceled => "A canceled order doesn't count on the ladder."
  }
}

fn reasons_for(hold: Hold, is_own: Bool) -> Text {
  (they_are, their) = if is_own { ("you're", "your") } else { ("the customer is", "their") }
  over = "{naira(hold.excess)} over {their} limit"
  reasons = match (hold.is_disabled, hold.excess > 0) {
    (true, true) => "disabled, and {over}"
    (true, false) => Text("disabled")
    (false, _) => over
  }

  "This parcel is on hold because {they_are} {reasons}. It stays in the shop until that changes."
}

view TimelineEntry(entry: LogEntry) {
  <li>
    <p><strong>{entry.name}</strong>" {wording_of(entry.step)}"</p>
    if not entry.note.is_blank() { <blockquote>{entry.note}</blockquote> }
    <small class="muted">{time_of(entry.at)}</small>
  </li>
}

fn wording_of(step: Step) -> Text {
  match step {
    :placed => "placed the order"
    :canceled => "canceled the order"
    :picked_up => "set off with the parcel"
    :brought_back => "put the parcel back for another try"
    :recorded(outcome) => "recorded it as “{outcome.label}”"
    :corrected(outcome) => "corrected it to “{outcome.label}”"
    :disputed => "disputed the refusal"
    :upheld => "decided that the refusal stands"
  }
}
