// What's on sale, and what it would take to order each thing.
import icons { Icon }
import text_search
import ../../share/allowance { Allowance }
import ../../share/naira { naira }
import ../../share/parcel { total_of }
import ../../share/product { Category, Product }
import ../../src/customers
import ../../src/products { ListedProduct }
import ./advice { Advice, HoldNotice }
import ./basket
import ./basket_parts { Stepper }
import ./layout { Shell }
import ./limit_parts { LimitMeter }

view ShopScreen(edit search: Text = "", edit category: Category? = none) at "/shop" in Shell {
  live on_sale = await Server.products.on_sale()
  live allowance = await Server.customers.my_allowance()
  live hold = await Server.customers.my_hold()
  live advice = Advice { allowance: @allowance, hold: @hold }
  live lines = basket.lines_among(@on_sale)
  live categories = Category.all.filter(it => @on_sale.any(listed => listed.product.category == it))
  live shown = @on_sale.filter(listed => is_match(listed.product, @search, @category))

  <title>"Shop"</title>
  <div class="banner">
    <h1>"You can order {naira(@allowance.left())} now, and pay at the door."</h1>
    <p>
      if @advice.what_would_raise() is some(next_step) { "{next_step} " }
      <a href="/limit">"See your ladder"</a>
    </p>
  </div>
  <HoldNotice advice={@advice}/>
  <div class="finder">
    <input type="search" aria-label="Search" placeholder="Search the shop" value={edit @search}/>
    <div class="chips" role="group" aria-label="Categories">
      <button aria-pressed={@category is none} on.click={@category = none}>"All"</button>
      for choice in @categories {
        <button aria-pressed={@category == choice} on.click={@category = choice}>
          {choice.label}
        </button>
      }
    </div>
  </div>
  if @on_sale.is_empty() {
    <p class="empty">"Nothing is on sale yet. Please come back soon."</p>
  } else if @shown.is_empty() {
    <p class="empty">"We have nothing like that. Try another word or category."</p>
  }
  <ul class="products">
    for listed in @shown {
      <ProductCard listed={listed} advice={@advice}/>
    }
  </ul>
  if not @lines.is_empty() {
    <BasketBar total={total_of(@lines)} allowance={@allowance}/>
  }
}

fn is_match(product: Product, search: Str, category: Category?) -> Bool {
  (category is none or category == product.category)
    and text_search.contains("{product.name} {product.description}", search.trim())
}

view ProductCard(listed: ListedProduct, advice: Advice) {
  live product = listed.product
  live obstacle = advice.obstacle_to(@product.price)?.for_a_product

  <li class="card product" class.locked={@obstacle is not none}>
    <div class="picture {@product.category.name}" aria-hidden="true">{@product.picture.emoji}</div>
    <div class="grow">
      <h2>{@product.name}</h2>
      <p class="muted">{@product.description}</p>
    </div>
    <strong class="number">{naira(@product.price)}</strong>
    if basket.quantity_of(listed.id) > 0 {
      <Stepper product_id={listed.id} name={@product.name}/>
    } else if @obstacle is some(reason) {
      <p class="obstacle"><Icon name={icons.lock}/>{reason}</p>
    } else {
      <button aria-label="Add {@product.name}" on.click={basket.set_quantity(listed.id, 1)}>
        "Add to basket"
      </button>
    }
  </li>
}

view BasketBar(total: Int, allowance: Allowance) {
  live spare = allowance.spare_after(total)

  <aside class="card basket-bar" aria-label="Your basket">
    <div class="grow">
      <p role="status">
        <strong>"{naira(total)} in your basket"</strong>
        if @spare >= 0 {
          <span class="muted">"{naira(@spare)} to spare"</span>
        } else {
          <span class="danger">"{naira(-@spare)} over your limit"</span>
        }
      </p>
      <LimitMeter allowance={allowance} basket={total}/>
    </div>
    <a class="button primary" href="/basket">"Check out"</a>
  </aside>
}
