// What's on sale.
import ../../share/naira { naira }
import ../../src/products
import ./layout { Shell }

view ShopScreen() at "/shop" in Shell {
  live on_sale = await Server.products.on_sale()

  <title>"Shop"</title>
  <h1>"Shop"</h1>
  if @on_sale.is_empty() {
    <p class="empty">"Nothing is on sale yet. Please come back soon."</p>
  }
  <ul class="list">
    for listed in @on_sale {
      <li><div>{listed.product.name}</div>{naira(listed.product.price)}</li>
    }
  </ul>
}
