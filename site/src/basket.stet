// The basket, which stays in this browser until it's ordered. It keeps no prices, so it always
// shows the shop's.
import json { Json }
import storage
import ../../share/parcel { Line, Quantity }
import ../../src/products { ListedProduct }

data Basket { quantities: Map<Text, Quantity> = Map() }  // by product id
Basket is Json

live saved = storage.slot("basket", Basket {})

pub fn quantity_of(product_id: Str) -> Int { @saved.value.quantities.get(product_id) else 0 }

// A quantity of 0 takes the product out.
pub fn set_quantity(product_id: Str, wanted: Int) {
  @saved.change(basket => {
    if Quantity.of(wanted) is some(quantity) {
      basket.quantities[product_id] = quantity
    } else if wanted <= 0 {
      basket.quantities.retain((id, _) => id != product_id)
    }
  })
}

// The customer may have added more while the order was being sent, and that stays.
pub fn take_out(ordered: [Line]) {
  for line in ordered {
    set_quantity(line.product_id, quantity_of(line.product_id) - line.quantity)
  }
}

// This leaves out whatever has gone off sale.
pub fn lines_among(on_sale: [ListedProduct]) -> List<Line> {
  on_sale.filter_map(listed => {
    quantity = try @saved.value.quantities.get(listed.id)
    some(Line(listed.id, listed.product, quantity))
  })
}

pub fn has_lost_products(on_sale: [ListedProduct]) -> Bool {
  lines_among(on_sale).size < @saved.value.quantities.size
}

pub fn forget_lost_products(on_sale: [ListedProduct]) {
  ids = Set.of(on_sale.map(listed => copy listed.id))
  @saved.change(basket => basket.quantities.retain((id, _) => ids.has(id)))
}
