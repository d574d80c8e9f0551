// The product list.
import server/backend { User }
import ../share/product { Product }
import ./access
import ./state { State }

pub data ListedProduct { key id: Text, product: Product }

// The cheapest come first, since those are what a new customer can order.
export query on_sale(_user: User, db: State) -> List<ListedProduct> {
  access.products_on_sale(db)
    .map(((id, product)) => ListedProduct { id, product })
    .sorted_by(listed => listed.product.price)
}
