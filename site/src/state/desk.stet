// Her products, the one that's open, and the ways to change them. Each change is saved, and can be
// undone.
import storage
import ./dragging
import ./saving
import ../rules/plan { Budget }
import ../rules/shop { Product, Shop }

live chosen_id = storage.slot("open product", 0, area: :tab)

pub live products = saving.shop.products
pub live budget = saving.shop.budget
pub live product: Product = @products.first_where(it => it.id == @chosen_id.value) else @products[0]

pub fn open(id: Int) {
  dragging.cancel()
  @chosen_id.set(id)
}

// The product that has changed is opened, so that an Undo is never out of sight.
fn open_changed(changed: Int?) {
  if changed is some(id) { open(id) }
}

fn change_shop(make_change: fn(edit Shop)) {
  var shop = saving.newest()
  make_change(edit shop)
  open_changed(saving.save(shop))
}

// Changes the open product, and returns the closure's answer. That's none if another tab has just
// removed the product. If the closure fails, nothing is saved.
pub fn change<R: Owned + Copy, E>(make_change: fn(edit Product) -> R fails E) -> ignorable R?
    fails E {
  id = @product.id
  var shop = saving.newest()
  answer = shop.change_product(id, make_change)
  open_changed(saving.save(shop))
  answer
}

pub fn go_back() { open_changed(saving.go_back()) }

pub fn go_forward() { open_changed(saving.go_forward()) }

pub fn set_budget(budget: Budget?) { change_shop(shop => shop.budget = budget) }

pub fn add_product() { change_shop(shop => shop.add_product(Clock.now())) }

pub fn remove_product() {
  id = @product.id
  change_shop(shop => shop.remove_product(id))
}
