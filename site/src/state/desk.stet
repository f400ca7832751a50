// What she's working on, and all that follows from it. Every change is saved, and can be undone.
import storage
import extra/undo
import ../drawing/axis { Axis }
import ../rules/forecast { Forecast }
import ../rules/shop { Product, Shop }

// After another tab's change, Undo would erase that tab's work.
live saved = storage.slot("shop", Shop.example(), on.outside_change: @history.clear())
live chosen_id = storage.slot("open product", 0, area: :tab)

var history = undo.History<Shop>.new()

pub live products = @saved.value.products
pub live product: Product = @products.first_where(it => it.id == @chosen_id.value) else @products[0]
pub live sketch = @product.sketch
pub live forecast = Forecast(@sketch, @product.costs)
pub live axis = Axis.around(@product.sketch)
pub live can_undo = @history.can_undo()
pub live can_redo = @history.can_redo()

pub fn open(id: Int) { @chosen_id.set(id) }

// A tab that was asleep may not have heard what another one saved.
fn newest() -> Shop {
  @saved.read_again()
  @saved.value
}

// The product that has changed is opened, so that an Undo is never out of sight.
fn show(shop: Shop) {
  changed = shop.changed_since(@saved.value)
  @saved.set(shop)
  if changed is some(id) { open(id) }
}

fn change_shop(make_change: fn(edit Shop)) {
  var shop = newest()
  make_change(edit shop)
  if shop == @saved.value { return }
  @history.record(@saved.value)
  show(shop)
}

// Changes the open product.
pub fn change(make_change: fn(edit Product)) {
  id = @product.id
  change_shop(shop => {
    for edit it in shop.products {
      if it.id == id { make_change(edit it) }
    }
  })
}

pub fn go_back() {
  var shop = newest()
  if @history.undo(edit shop) { show(shop) }
}

pub fn go_forward() {
  var shop = newest()
  if @history.redo(edit shop) { show(shop) }
}

pub fn add_product() { change_shop(shop => shop.add_product()) }

pub fn remove_product() {
  id = @product.id
  change_shop(shop => shop.remove_product(id))
}

pub fn set_quantity(index: Size, quantity: Int) {
  point = @sketch.points[index]
  change(it => it.sketch.slide(index, point.at_most + quantity - point.quantity()))
}
