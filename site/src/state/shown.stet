// What the page shows, which follows from the saved shop and any drag. Every part of the page takes
// its sketch and its orders from here, so they all follow a drag together.
import ./desk
import ./dragging
import ./held_keys
import ../drawing/axis { Axis }
import ../rules/forecast { Forecast }
import ../rules/offer { Offer }
import ../rules/plan { Plan, full_search, quick_search }
import ../rules/shop { Product }
import ../rules/sketch { Sketch }

// These are the open product's.
pub live axis = Axis.around(desk.product.sketch, @saved_stock)  // It holds still during a drag.
pub live sketch = dragging.held?.sketch(@axis) else desk.product.sketch
pub live offer = if @is_reshaping { offer_for(desk.product, @sketch) } else { @saved_offer }
pub live forecast = @offer.forecast
pub live order = @plan.orders[@place]
pub live stock = desk.product.on_hand + @order

// These are the whole shop's.
pub live offers = with_others(@offer)

pub live plan = if @is_reshaping {
  Plan(@offers, desk.budget, max_steps: quick_search)
} else {
  @saved_plan
}

live is_reshaping = @sketch != desk.product.sketch

// These leave out any drag.
live saved_offer = offer_for(desk.product, desk.product.sketch)
live saved_offers = with_others(@saved_offer)
live max_steps = if held_keys.has_changed_shop { quick_search } else { full_search }
live saved_plan = Plan(@saved_offers, desk.budget, max_steps: @max_steps)
live saved_stock = desk.product.on_hand + @saved_plan.orders[@place]

// A wide sketch is slow to work out, so an edit to one product mustn't redo the others' offers.
live place = desk.products.find_where(it => it.id == desk.product.id) else panic("it's one of them")
live others = desk.products[..@place] + desk.products[@place + 1..]
live other_offers = @others.map(it => offer_for(it, it.sketch))

fn offer_for(product: Product, sketch: Sketch) -> Offer {
  Offer(Forecast(sketch, product.costs), product.terms, on_hand: product.on_hand)
}

fn with_others(offer: Offer) -> List<Offer> {
  @other_offers[..@place] + [offer] + @other_offers[@place..]
}
