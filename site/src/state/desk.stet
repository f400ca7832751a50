// What she's working on, and all that follows from it. Every change is saved, and can be undone.
import storage
import extra/undo
import ../drawing/axis { Axis }
import ../drawing/drag { Drag, Spot }
import ../rules/forecast { Forecast }
import ../rules/offer { Offer }
import ../rules/plan { Budget, Plan, full_search, quick_search }
import ../rules/shop { Product, Shop }
import ../rules/sketch { Percent, Point, Sketch }
import ../rules/typing { Refusal, with_percent }

live saved = storage.slot("shop", Shop.example(), on.outside_change: yield_to_other_tab())
live chosen_id = storage.slot("open product", 0, area: :tab)

// Each repeat of an arrow key is a step. This many lasts for about an hour of those.
var history = undo.History<Shop>.new(max_steps: 100_000)

// A drag shows as it goes, but isn't saved until it's let go.
pub var held: Drag? = none

// A key that's held down changes the shop as often as a drag does, so a full search for the best
// orders has to wait until it's let go.
var is_key_repeating = false
var is_hurried = false

pub live products = @saved.value.products
pub live budget = @saved.value.budget
pub live product: Product = @products.first_where(it => it.id == @chosen_id.value) else @products[0]
pub live axis = Axis.around(@product.sketch, @saved_stock)  // It holds still during a drag.
pub live sketch = @held?.sketch(@axis) else @product.sketch
pub live forecast = @offer.forecast
pub live can_undo = @history.can_undo()
pub live can_redo = @history.can_redo()
pub live has_failed_to_save = @saved.has_failed
pub live is_unreadable = @saved.is_unreadable

// A wide sketch is slow to work out, so an edit to one product mustn't redo the others' offers.
live place = @products.find_where(it => it.id == @product.id) else panic("it's one of them")
live others = @products[..@place] + @products[@place + 1..]
live other_offers = @others.map(it => offer_for(it, it.sketch))
live saved_offer = offer_for(@product, @product.sketch)
live saved_offers = with_others(@saved_offer)

live saved_plan =
  Plan(@saved_offers, @budget, max_steps: if @is_hurried { quick_search } else { full_search })

live saved_stock = @product.on_hand + @saved_plan.orders[@place]
live is_reshaping = @sketch != @product.sketch

// Every part of the page takes its orders from these, so they all follow a drag together.
pub live offer = if @is_reshaping { offer_for(@product, @sketch) } else { @saved_offer }
pub live offers = with_others(@offer)

pub live plan = if @is_reshaping {
  Plan(@offers, @budget, max_steps: quick_search)
} else {
  @saved_plan
}

pub live order = @plan.orders[@place]
pub live stock = @product.on_hand + @order

fn offer_for(product: Product, sketch: Sketch) -> Offer {
  Offer(Forecast(sketch, product.costs), product.terms, on_hand: product.on_hand)
}

fn with_others(offer: Offer) -> List<Offer> {
  @other_offers[..@place] + [offer] + @other_offers[@place..]
}

pub fn open(id: Int) {
  cancel_drag()
  @chosen_id.set(id)
}

// An Undo or a drag that began before another tab's change would erase it.
fn yield_to_other_tab() {
  @history.clear()
  cancel_drag()
}

// A tab that was asleep may not have heard what another one saved. So it looks as it wakes, and
// before each change.
task catch_up {
  loop {
    await Window.wait_for(["visibilitychange", "pageshow", "focus"])
    let_go_of_keys()
    @saved.read_again()
  }
}

fn newest() -> Shop {
  @saved.read_again()
  @saved.value
}

// The product that has changed is opened, so that an Undo is never out of sight.
fn show(shop: Shop) {
  cancel_drag()
  changed = shop.changed_since(@saved.value)
  @saved.set(shop)
  @is_hurried = @is_key_repeating
  if changed is some(id) { open(id) }
}

fn change_shop(make_change: fn(edit Shop)) {
  var shop = newest()
  make_change(edit shop)
  if shop == @saved.value { return }
  @history.record(@saved.value)
  show(shop)
}

// Changes the open product.
pub fn change(make_change: fn(edit Product)) {
  id = @product.id
  change_shop(shop => {
    for edit it in shop.products {
      if it.id == id { make_change(edit it) }
    }
  })
}

pub fn go_back() {
  var shop = newest()
  if @history.undo(edit shop) { show(shop) }
}

pub fn go_forward() {
  var shop = newest()
  if @history.redo(edit shop) { show(shop) }
}

pub fn set_budget(budget: Budget?) { change_shop(shop => shop.budget = budget) }

pub fn add_product() { change_shop(shop => shop.add_product(Clock.now())) }

pub fn remove_product() {
  id = @product.id
  change_shop(shop => shop.remove_product(id))
}

// The closure gets the point's index. It isn't called if another tab has taken the point away.
fn change_point(point: Point, make_change: fn(edit Sketch, Size)) {
  change(it => {
    index = it.sketch.points.find_where(other => other.percent == point.percent) else return
    make_change(edit it.sketch, index)
  })
}

pub fn set_quantity(point: Point, quantity: Int) {
  change_point(
    point,
    (sketch, index) => sketch.slide(index, point.at_most + quantity - point.quantity()),
  )
}

pub fn lift_point(point: Point, percent: Int) {
  change_point(point, (sketch, index) => sketch.lift(index, percent))
}

// Returns none if the point now has that very percent.
pub fn set_percent(point: Point, percent: Percent) -> Refusal? {
  var refusal: Refusal? = Refusal.point_gone
  change_point(point, (sketch, index) => {
    sketch = with_percent(sketch, index, percent) catch why {
      refusal = why
      return
    }

    refusal = none
  })

  refusal
}

pub fn remove_point(point: Point) { change_point(point, (sketch, index) => sketch.remove(index)) }

pub fn add_point() {
  point = @forecast.curve.point_at(@sketch.roomiest_percent() else return)
  change(it => _ = it.sketch.add(point))
}

// A second finger is ignored while the first holds a point.
pub fn grab(pointer: Int, index: Size, spot: Spot) {
  if @held is none {
    @held = Drag { pointer, index, from: spot, to: spot, start: @product.sketch }
  }
}

// A press on the curve takes hold of a new point. It lies on the curve, so adding it changes
// little.
pub fn grab_curve(pointer: Int, percent: Percent, spot: Spot) {
  if @held is not none { return }
  var start = copy @product.sketch
  index = start.add(@forecast.curve.point_at(percent)) else return
  @held = Drag { pointer, index, from: spot, to: spot, start }
}

pub fn drag_to(pointer: Int, spot: Spot) {
  if @held is some(held) and held.pointer == pointer { @held = Drag { ..held, to: spot } }
}

pub fn release(pointer: Int) {
  @saved.read_again()  // If another tab has saved a change, this ends the drag.
  if @held?.pointer != pointer { return }
  dropped = copy @sketch
  cancel_drag()
  change(it => it.sketch = dropped)
}

pub fn cancel_drag() { @held = none }

pub fn repeat_key() { @is_key_repeating = true }

pub fn let_go_of_keys() { (@is_key_repeating, @is_hurried) = (false, false) }
