// Who may see and do what. Queries and mutations get their rows from these functions, and don't
// test the user themselves. Those that only a manager may call take `Staff`, which refuses anyone
// else.
import ../share/product { Product }
import ./state { State }

// Everyone who is signed in may see what's on sale. These are by id.
pub fn products_on_sale(db: State) -> List<(Text, Product)> {
  db.products.all().to_list().filter(((_, product)) => product.is_on_sale)
}
