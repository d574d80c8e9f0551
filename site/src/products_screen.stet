// The manager's product list, and the form that adds or edits a product.
import editing { Draft }
import fields
import icons { Icon }
import extra/data_table { DataTable }
import ../../share/naira { naira }
import ../../share/product { Category, Picture, Product }
import ../../src/products { ListedProduct }
import ./form_dialog { FormDialog, dialog_form }
import ./layout { Field, Shell }

data ProductRow { id: Text, name: Text, picture: Picture, category: Text, price: Int, status: Text }
ProductRow is fields.Fields

fn ProductRow.new(listed: ListedProduct) -> ProductRow {
  product = listed.product
  ProductRow {
    id: listed.id,
    name: product.name,
    picture: product.picture,
    category: product.category.label,
    price: product.price,
    status: if product.is_on_sale { "On sale" } else { "Off sale" },
  }
}

view ProductsScreen() at "/products" in Shell {
  live everything = await Server.products.all()
  live rows = @everything.map(listed => ProductRow(listed))
  live columns = [
    data_table.column("name", "Product"),
    data_table.column("category", "Category", filter: true),
    data_table.column("status", "Status", filter: true),
    data_table.column("price", "Price"),
    data_table.actions_column("Actions", width: 80),
  ]
  live table = data_table.table(@rows, row => row.id, @columns, default_sort: "name")
  var is_adding = false
  var edited_id: Text? = none

  <title>"Products"</title>
  <header>
    <hgroup>
      <h1>"Products"</h1>
      <p>"A new price applies to new orders only."</p>
    </hgroup>
    <button class="primary" on.click={@is_adding = true}>
      <Icon name={icons.plus}/>
      "New product"
    </button>
  </header>
  if @everything.is_empty() {
    <div class="empty">
      <p>"The shelves are empty. Add your first product, or try the shop with some samples."</p>
      <button on.click={await Server.products.add_samples()}>"Add sample products"</button>
    </div>
  } else {
    <DataTable table={@table} label="Products">
      view cell(row, field) {
        <ProductCell row={row} field={field} on.edit={@edited_id = row.id}/>
      }
    </DataTable>
  }
  if @is_adding { <NewProductDialog on.close={@is_adding = false}/> }
  if @everything.first_where(listed => listed.id == @edited_id) is some(listed) {
    <EditProductDialog key={listed.id} listed={listed} on.close={@edited_id = none}/>
  }
}

view ProductCell(row: ProductRow, field: Str, on.edit) {
  match field {
    "name" => {
      <span class="emoji" aria-hidden="true">{row.picture.emoji}</span>
      {row.name}
    }
    "category" => "{row.category}"
    "status" => <span class="status" class.success={row.status == "On sale"}>{row.status}</span>
    "price" => "{naira(row.price)}"
    else => <button class="ghost small" aria-label="Edit {row.name}" on.click={on.edit()}>
      "Edit"
    </button>
  }
}

view NewProductDialog(on.close) {
  var draft = Draft<Product>.blank()

  <FormDialog title="Add a product" on.close={on.close()}>
    <form
      id={dialog_form}
      edits={edit @draft}
      key="new"
      on.submit={
        await Server.products.add(form)
        await on.close()
      }
    >
      <h2>"Add a product"</h2>
      <ProductFields product={edit @draft} on.cancel={on.close()}/>
    </form>
  </FormDialog>
}

view EditProductDialog(listed: ListedProduct, on.close) {
  var draft = Draft.of(listed.product)

  <FormDialog title="Edit a product" on.close={on.close()}>
    <form
      id={dialog_form}
      edits={edit @draft}
      key={listed.id}
      on.submit={
        await Server.products.update(listed.id, form)
        await on.close()
      }
    >
      <h2>"Edit a product"</h2>
      <ProductFields product={edit @draft} on.cancel={on.close()}/>
    </form>
  </FormDialog>
}

view ProductFields(edit product: Draft<Product>, on.cancel) {
  <Field label="Name" value={edit @product.name} required/>
  <Field label="Description" value={edit @product.description}/>
  <Field label="Price in naira" inputmode="numeric" value={edit @product.price} required/>
  <div class="pair">
    <label>
      "Category"
      <select value={edit @product.category}>
        for category in Category.all { <option value={category.name}>{category.label}</option> }
      </select>
    </label>
    <label>
      "Picture"
      <select value={edit @product.picture}>
        for picture in Picture.all {
          <option value={picture.name}>"{picture.emoji} {picture.label}"</option>
        }
      </select>
    </label>
  </div>
  <label><input type="checkbox" role="switch" checked={edit @product.is_on_sale}/>"On sale"</label>
  <footer>
    <button type="button" on.click={on.cancel()}>"Cancel"</button>
    <button class="primary">"Save"</button>
  </footer>
}
