// The basket, and where to bring it.
import calls
import drafts
import editing { Draft }
import router
import widgets/toasts
import ../../share/naira { naira }
import ../../share/parcel { Address, Line, total_of }
import ../../src/checkout
import ../../src/customers
import ../../src/orders
import ../../src/products
import ./advice { Advice, HoldNotice }
import ./basket
import ./basket_parts { Stepper }
import ./layout { Field, Shell }
import ./limit_parts { LimitMeter }
import ./order_parts { StatusBadge }

view CheckoutScreen() at "/basket" in Shell {
  live on_sale = await Server.products.on_sale()
  live allowance = await Server.customers.my_allowance()
  live hold = await Server.customers.my_hold()
  live last_address = await Server.checkout.last_address()
  live my_orders = await Server.orders.mine()
  live advice = Advice { allowance: @allowance, hold: @hold }
  live lines = basket.lines_among(@on_sale)
  live total = total_of(@lines)
  live repeated = @my_orders.first_where(
    order => order.status.is_open() and contents(order.lines) == contents(@lines)
  )
  live decision = calls.deciding_on(@lines)

  // A preset follows what it reads, and an order from another device changes `last_address`.
  var first_address = @last_address
  var draft =
    Draft<Address>.blank().preset((edit new) => if @first_address is some(first) { new.set(first) })

  // Back opens a screen with its old results. So the form then waits for the latest address, and
  // makes do with the old one if the server can't be reached.
  var is_catching_up = router.arrival is :back_forward

  task catch_up {
    run while @is_catching_up

    @first_address = await Server.checkout.last_address() catch _ { @last_address }
    @is_catching_up = false
  }

  fn finish(number: Int, ordered: List<Line>) {
    basket.take_out(ordered)
    basket.forget_lost_products(@on_sale)
    toasts.show("Order {number} is placed. You pay when it reaches you.", kind: :success)
    router.push("/orders/{number}")
  }

  <title>"Your basket"</title>
  <h1>"Your basket"</h1>
  <HoldNotice advice={@advice}/>
  if basket.has_lost_products(@on_sale) {
    <div class="alert warning row">
      <span>"Something that you chose is no longer on sale, and has been left out."</span>
      <button class="small end" on.click={basket.forget_lost_products(@on_sale)}>"Got it"</button>
    </div>
  }

  // If the reply to an order is lost with its page, the basket is still full.
  if @repeated is some(order) {
    <p class="alert warning repeat" role="status">
      <span>
        "You've already ordered exactly this, in "
        <a href="/orders/{order.number}">"order {order.number}"</a>
        if order.status is :on_hold { " " <StatusBadge status={order.status}/> }
        ". Go on only if you want a second parcel."
      </span>
    </p>
  }
  if @lines.is_empty() {
    <div class="empty"><p>"Your basket is empty."</p><a href="/shop">"Go to the shop"</a></div>
  } else {
    <div class="columns">
      <section class="card stack">
        <ul class="list receipt">
          for line in @lines { <BasketLine line={line}/> }
        </ul>
        <p class="total">
          <span>"To pay at the door"</span><strong class="number">{naira(@total)}</strong>
        </p>
        <LimitCheck advice={@advice} total={@total}/>
      </section>
      if not @is_catching_up {
        <form
          class="card"
          edits={edit @draft}
          key="address"
          on.submit={
            seen = @decision.seen
            finish(await Server.checkout.place(seen, form), seen.value)
          }
        >
          <h2>"Where should we bring it?"</h2>
          <AddressFields address={edit @draft}/>
          <drafts.Autosave name="address"/>
          if @advice.stakes() is some(stakes) { <p class="muted stakes">{stakes}</p> }
          <button class="primary" disabled={@allowance.reach(@total) is not :now}>
            "Place order"
          </button>
        </form>
      }
    </div>
  }
}

fn contents(lines: [Line]) -> List<(Text, Int)> {
  lines.map(line => (copy line.product_id, Int(line.quantity))).sorted()
}

view BasketLine(line: Line) {
  <li>
    <span class="thumbnail" aria-hidden="true">{line.picture.emoji}</span>
    <div class="grow">{line.name}<small>"{naira(line.price)} each"</small></div>
    <Stepper product_id={line.product_id} name={line.name}/>
  </li>
}

view LimitCheck(advice: Advice, total: Int) {
  allowance = advice.allowance

  <LimitMeter allowance={allowance} basket={total}/>
  <p class="legend">
    <span><i class="on-order"></i>"On order {naira(allowance.unpaid)}"</span>
    <span><i class="in-basket"></i>"This basket {naira(total)}"</span>
    <span class="end">"Limit {naira(allowance.limit())}"</span>
  </p>
  if advice.obstacle_to(total) is some(obstacle) {
    <p class="alert danger" role="status">
      "That's {naira(-allowance.spare_after(total))} over your limit. {obstacle.for_a_basket}"
    </p>
  }
}

view AddressFields(edit address: Draft<Address>) {
  <Field
    label="Street address"
    value={edit @address.street}
    required
    autocomplete="street-address"
    placeholder="12 Herbert Macaulay Way, opposite the bank"
  />
  <Field
    label="Area and city"
    value={edit @address.area}
    required
    autocomplete="address-level2"
    placeholder="Yaba, Lagos"
  />
  <Field
    label="Phone"
    type="tel"
    value={edit @address.phone}
    required
    autocomplete="tel"
    placeholder="0803 123 4567"
  />
}
