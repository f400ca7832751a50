// A product's forecast beside its supplier's terms and what she has on hand, and the best order
// that she can place. An order is what she buys, and with what's on hand it makes her stock.
import ./costs { expected_cost, later_items_add_more, nearer_is_cheaper }
import ./forecast { Forecast, Outcome }
import ./sketch { Quantity, max_quantity }
import ./terms { Terms, placed_in_cases }

// `uncut` is the order if no budget is in the way.
pub type Offer {
  pub readonly forecast: Frozen<Forecast>,
  pub readonly terms: Terms,
  pub readonly on_hand: Quantity,
  pub readonly uncut: Quantity,
}
  claim is_best_to_place(@forecast, @terms, @on_hand, @uncut)
  claim @on_hand < @forecast.ideal or @uncut == 0

// An order is judged by the stock that it brings her to, in which old and new items are alike.
spec fn cost_of(forecast: Forecast, on_hand: Int, order: Int) -> Int {
  expected_cost(forecast.curve, forecast.costs, on_hand + order)
}

pub spec fn Offer.cost_with(self, order: Int) -> Int { cost_of(@forecast, @on_hand, order) }

// She can place it. No other that she can place costs less, and every smaller one costs more.
pub spec fn is_best_to_place(forecast: Forecast, terms: Terms, on_hand: Int, order: Int) -> Bool {
  cost = cost_of(forecast, on_hand, order)
  terms.can_place(order) and every other: Quantity {
    if terms.can_place(other) {
      cost <= cost_of(forecast, on_hand, other)
        and (other >= order or cost < cost_of(forecast, on_hand, other))
    }
  }
}

pub fn Offer.new(take forecast: Forecast, terms: Terms, on_hand: Quantity = 0) -> Offer {
  claim never panics
  claim identical(result.forecast, forecast) and result.terms == terms and result.on_hand == on_hand

  // If the terms allow it, the order is the ideal less what she has.
  claim if terms.can_place(forecast.ideal - on_hand) { result.uncut == forecast.ideal - on_hand }

  uncut = best_to_place(forecast, terms, on_hand)
  proof nearer_is_cheaper(forecast.curve, forecast.costs, on_hand, on_hand + uncut)
  Offer { forecast: Frozen.of(forecast), terms, on_hand, uncut }
}

// With nothing on hand, an order has the cost and the outcome of a stock of the same size.
pub proof fn with_nothing_on_hand_the_order_is_the_stock(offer: Offer, order: Quantity) {
  require offer.on_hand == 0
  claim offer.cost_with(order) == expected_cost(offer.forecast.curve, offer.forecast.costs, order)
  claim offer.outcome(order) == offer.forecast.outcome(order)
}

// Whatever the terms, finding more on her shelves never has her buy more.
pub proof fn having_more_orders_no_more(bare: Offer, stocked: Offer) {
  require identical(bare.forecast, stocked.forecast) and bare.terms == stocked.terms
  require bare.on_hand <= stocked.on_hand
  claim stocked.uncut <= bare.uncut

  if stocked.uncut <= bare.uncut { return }
  later_items_add_more(
    bare.forecast.curve,
    bare.forecast.costs,
    bare.on_hand + bare.uncut,
    stocked.on_hand + bare.uncut,
    stocked.uncut - bare.uncut,
  )
}

// How many more would bring her up to the ideal.
pub fn Offer.shortfall(self) -> Int { max(@forecast.ideal - @on_hand, 0) }

// What she can expect from this order together with what she has.
pub fn Offer.outcome(self, order: Quantity) -> Outcome {
  claim never panics
  claim result == @forecast.outcome(@on_hand + order) and result.cost == @cost_with(order)

  @forecast.outcome(@on_hand + order)
}

// The costs form a single valley, so only the nearest order on each side of the ideal can be best.
fn best_to_place(forecast: Forecast, terms: Terms, on_hand: Quantity) -> Quantity {
  claim is_best_to_place(forecast, terms, on_hand, result)

  cases = max(forecast.ideal - on_hand, 0) / terms.per_case
  below = if cases >= terms.fewest_cases() { cases * terms.per_case } else { 0 }
  next_cases = max(cases + 1, terms.fewest_cases())
  above = next_cases * terms.per_case
  prove every other: Quantity {
    if terms.can_place(other) {
      cost = cost_of(forecast, on_hand, other)
      other == below
        or (other < below and cost_of(forecast, on_hand, below) < cost)
        or (other >= above and cost_of(forecast, on_hand, above) <= cost)
    }
  } by {
    // It's whole cases, so it can't lie between `below` and `above`.
    placed_in_cases(terms, other)
    nearer_is_cheaper(forecast.curve, forecast.costs, on_hand + other, on_hand + below)
    nearer_is_cheaper(forecast.curve, forecast.costs, on_hand + above, on_hand + other)
  }

  if above > max_quantity { return below }
  is_cheaper = forecast.outcome(on_hand + above).cost < forecast.outcome(on_hand + below).cost
  if is_cheaper { above } else { below }
}

pub type Obstacle = cases | minimum | budget

// What keeps this order from making up her shortfall exactly.
pub fn Offer.obstacles(self, order: Int) -> List<Obstacle> {
  claim order == max(@forecast.ideal - @on_hand, 0) or not result.is_empty()

  shortfall = @shortfall()
  var found = List<Obstacle>()
  if shortfall % @terms.per_case != 0 { found.push(:cases) }

  // A minimum that the shortfall meets may still rule out the whole cases just below it.
  if 0 < shortfall < @terms.minimum
      or @uncut != best_to_place(@forecast, Terms { ..@terms, minimum: 0 }, @on_hand) {
    found.push(:minimum)
  }

  if order != @uncut { found.push(:budget) }
  found
}
