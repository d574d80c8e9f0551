// What the shop and the basket's screen both draw of a basket.
import icons { Icon }
import ../../share/parcel { max_quantity }
import ./basket

pub view Stepper(product_id: Text, name: Text) {
  live quantity = basket.quantity_of(product_id)

  <div class="stepper">
    <button
      type="button"
      class="ghost icon"
      aria-label="One fewer {name}"
      on.click={basket.set_quantity(product_id, @quantity - 1)}
    >
      <Icon name={icons.minus}/>
    </button>
    <output aria-label="How many {name}">"{@quantity}"</output>
    <button
      type="button"
      class="ghost icon"
      aria-label="One more {name}"
      disabled={@quantity >= max_quantity}
      on.click={basket.set_quantity(product_id, @quantity + 1)}
    >
      <Icon name={icons.plus}/>
    </button>
  </div>
}
