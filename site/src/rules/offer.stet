// A product's forecast beside its supplier's terms, and the best order that she can place.
import ./forecast { Forecast }
import ./order { expected_cost, nearer_is_cheaper }
import ./sketch { Quantity, max_quantity }
import ./terms { Terms, placed_in_cases }

// `uncut` is the order if no budget is in the way.
pub type Offer {
  pub readonly forecast: Frozen<Forecast>,
  pub readonly terms: Terms,
  pub readonly uncut: Quantity,
}
  claim is_best_to_place(@forecast, @terms, @uncut)

pub spec fn cost_of(forecast: Forecast, order: Int) -> Int {
  expected_cost(forecast.curve, forecast.costs, order)
}

// She can place it. No other that she can place costs less, and every smaller one costs more.
pub spec fn is_best_to_place(forecast: Forecast, terms: Terms, order: Int) -> Bool {
  terms.can_place(order) and every other: Quantity {
    if terms.can_place(other) {
      cost_of(forecast, order) <= cost_of(forecast, other)
        and (other >= order or cost_of(forecast, order) < cost_of(forecast, other))
    }
  }
}

pub fn Offer.new(take forecast: Forecast, terms: Terms) -> Offer {
  claim never panics
  claim identical(result.forecast, forecast) and result.terms == terms

  // Terms that rule nothing out leave the order as it was before there were any.
  claim if terms.can_place(forecast.best) { result.uncut == forecast.best }

  Offer { uncut: best_to_place(forecast, terms), forecast: Frozen.of(forecast), terms }
}

// The costs form a single valley, so only the nearest order on each side of the ideal can be best.
fn best_to_place(forecast: Forecast, terms: Terms) -> Quantity {
  claim is_best_to_place(forecast, terms, result)

  cases = forecast.best / terms.per_case
  below = if cases >= terms.fewest_cases() { cases * terms.per_case } else { 0 }
  next_cases = max(cases + 1, terms.fewest_cases())
  above = next_cases * terms.per_case
  prove every other: Quantity {
    if terms.can_place(other) {
      other == below
        or (other < below and cost_of(forecast, below) < cost_of(forecast, other))
        or (other >= above and cost_of(forecast, above) <= cost_of(forecast, other))
    }
  } by {
    placed_in_cases(terms, other)
    nearer_is_cheaper(forecast.curve, forecast.costs, other, below)
    nearer_is_cheaper(forecast.curve, forecast.costs, above, other)
  }

  if above > max_quantity { return below }
  if forecast.outcome(above).cost < forecast.outcome(below).cost { above } else { below }
}

pub type Obstacle = cases | minimum | budget

// What stands between the ideal and this order.
pub fn Offer.obstacles(self, order: Int) -> List<Obstacle> {
  claim order == @forecast.best or not result.is_empty()

  ideal = @forecast.best
  var found = List<Obstacle>()
  if ideal % @terms.per_case != 0 { found.push(:cases) }

  // A minimum that the ideal meets may still rule out the whole cases just below it.
  if 0 < ideal < @terms.minimum
      or @uncut != best_to_place(@forecast, Terms { ..@terms, minimum: 0 }) {
    found.push(:minimum)
  }

  if order != @uncut { found.push(:budget) }
  found
}
