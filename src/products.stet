// The product list.
import calls { Edit }
import server/backend { Staff, Tx, User }
import ../share/product { Product }
import ./access
import ./sample_products
import ./state { State }

pub data ListedProduct { key id: Text, product: Product }

// The cheapest come first, since those are what a new customer can order.
export query on_sale(_user: User, db: State) -> List<ListedProduct> {
  access.products_on_sale(db)
    .map(((id, product)) => ListedProduct { id, product })
    .sorted_by(listed => listed.product.price)
}

export query all(_: Staff, db: State) -> List<ListedProduct> {
  db.products.all().map(row => ListedProduct { id: row.key(), product: row.value() })
}

// allow(mass-assignment): The manager may set every field of a product.
export mutation add(_: Staff, edit db: State, edit tx: Tx, product: Product) {
  db.products.insert(tx.new_id(), product)
}

// A product is taken off sale and never deleted, so that the manager can bring it back.
// allow(mass-assignment): The manager may set every field of a product.
export mutation update(_: Staff, edit db: State, id: Text, change: Edit<Product>) -> Product {
  saved = db.products.get(id) else fail calls.not_found("There's no such product.")
  product = change.over(saved)
  db.products.put(id, product)
  product
}

export mutation add_samples(_: Staff, edit db: State, edit tx: Tx) {
  if db.products.size() > 0 {
    fail calls.invalid("Samples can only be added to an empty shop.")
  }

  for product in sample_products.all() { db.products.insert(tx.new_id(), product) }
}
