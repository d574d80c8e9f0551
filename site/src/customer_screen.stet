// One customer, for the manager.
import ../../src/customers
import ./advice { Advice }
import ./layout { Shell }
import ./limit_parts { CustomersLadder, History, LimitFigures }
import ./order_parts { OrderList }

view CustomerScreen(id: Text) at "/customers/{id}" in Shell {
  live customer = await Server.customers.one(id)

  // The manager sees the way up the ladder even while this customer has a hold.
  live advice = Advice { allowance: @customer.allowance, hold: none }

  <title>{@customer.name}</title>
  <hgroup>
    <h1>{@customer.name}</h1>
    <p>
      "Their rung comes from their history. If it's wrong, open a parcel and correct its outcome."
    </p>
  </hgroup>
  <LimitFigures allowance={@customer.allowance}/>
  if not @customer.open_orders.is_empty() {
    <section class="card stack">
      <h2>"On order"</h2>
      <OrderList orders={@customer.open_orders} label="Open orders"/>
    </section>
  }
  <div class="columns">
    <section class="card stack">
      <h2>"History"</h2>
      <History moves={@customer.moves}/>
    </section>
    <section class="card stack">
      <h2>"Place on the ladder"</h2>
      <CustomersLadder advice={@advice} here="Now"/>
    </section>
  </div>
}
