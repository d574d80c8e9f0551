// A customer's own orders.
import ../../src/account
import ../../src/orders
import ./layout { Shell }
import ./order_parts { OrderList }

view OrdersScreen() at "/orders" in Shell {
  live me = await Server.account.me()
  live everything = await Server.orders.mine()
  live coming = @everything.filter(order => order.status.is_open())
  live finished = @everything.filter(order => not order.status.is_open())

  <title>"Your orders"</title>
  <h1>"Your orders"</h1>
  <section class="card stack">
    <h2>"Coming to your door"</h2>
    if @coming.is_empty() {
      <p class="muted">
        "You have nothing on order. "
        if @me.role is :customer { <a href="/shop">"Go to the shop"</a> }
      </p>
    } else {
      <OrderList orders={@coming} label="Open orders"/>
    }
  </section>
  if not @finished.is_empty() {
    <section class="card stack">
      <h2>"Earlier orders"</h2>
      <OrderList orders={@finished} label="Earlier orders"/>
    </section>
  }
}
