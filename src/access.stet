// Who may see and do what. Queries and mutations get their rows from these functions, and don't
// test the user themselves. Those that only a manager may call take `Staff`, which refuses anyone
// else.
import calls
import server/backend { User }
import ../share/product { Product }
import ./roles
import ./roles { Role }
import ./state { State }

pub fn check_role(user: User, role: Role) {
  if roles.with_rank(user.role) != role { fail calls.forbidden("Only a {role.name} can do that.") }
}

// Everyone who is signed in may see what's on sale. These are by id.
pub fn products_on_sale(db: State) -> List<(Text, Product)> {
  db.products.all().to_list().filter(((_, product)) => product.is_on_sale)
}
