import icons { Icon }
import widgets/tabs
import widgets/toasts
import ./presses
import ../state/desk
import ../state/saving

pub view ProductBar() {
  fn add_product() {
    desk.add_product()
    Window.focus("product-name")
  }

  <div class="bar">
    <tabs.Tabs
      id="products"
      class="products"
      aria-label="Products"
      items={desk.products.map(it => it.id)}
      selected={desk.product.id}
      on.select={desk.open(value)}
    >
      view label(id) {
        {desk.products.first_where(it => it.id == id)?.title() else ""}
      }
    </tabs.Tabs>
    <button class="ghost" on.click={add_product()}><Icon name={icons.plus}/>"New product"</button>
    <div class="history">
      // The click saves what she's typing, and then takes that back.
      <button
        class="ghost"
        disabled={not saving.can_undo and not presses.is_typing}
        on.click={desk.go_back()}
      >
        <Icon name={icons.undo_2}/>"Undo"
      </button>
      <button class="ghost" disabled={not saving.can_redo} on.click={desk.go_forward()}>
        <Icon name={icons.redo_2}/>"Redo"
      </button>
    </div>
  </div>
}

pub view ProductName() {
  fn remove_product() {
    toasts.show("Removed {desk.product.title()}. Undo brings it back.")
    desk.remove_product()
  }

  <div class="name">
    <input
      id="product-name"
      aria-label="Product name"
      placeholder="Name this product"
      maxlength="40"
      value={desk.product.name}
      on.change={desk.change(it => it.name = value)}
    />
    <button
      class="ghost icon"
      aria-label="Remove this product"
      data-tip="Remove this product"
      disabled={desk.products.size == 1}
      // The second half of a double click would remove the next product too.
      on.click={if event.click_count < 2 { remove_product() }}
    >
      <Icon name={icons.trash_2}/>
    </button>
  </div>
}
