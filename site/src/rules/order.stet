// What each order would cost under a curve, and which order is best. This takes her shelves to be
// bare, so an order is her whole stock. offer.stet takes off what she has on hand.
import json { Json }
import ./curve { Chance, Curve, certain }

pub const max_cost_cents = 10_000_000

pub type Money = Decimal(2)
pub type Cost = Money where 0 <= it.units <= max_cost_cents, "Enter an amount from 0 to 100,000."

// What she loses on each item that's left over, and on each sale that she misses.
pub data Costs is Json { leftover: Cost, missed: Cost }

// The cost in cents of a season in which she ordered `order`, and people wanted `wanted`.
spec fn season_cost(costs: Costs, order: Int, wanted: Int) -> Int {
  if wanted <= order {
    costs.leftover.units * (order - wanted)
  } else {
    costs.missed.units * (wanted - order)
  }
}

// Each of the first `count` quantities' costs, weighted by its chance.
pub spec fn weighted_cost(curve: Curve, costs: Costs, order: Int, count: Int) -> Int {
  range_list(0, count).sum(wanted => curve.chance_of(wanted) * season_cost(costs, order, wanted))
}

// This defines an order's expected cost, in millionths of a cent.
pub spec fn expected_cost(curve: Curve, costs: Costs, order: Int) -> Int {
  weighted_cost(curve, costs, order, curve.most() + 1)
}

// What the expected cost goes up by if she orders one more than `order`. That item is either left
// over, or saves a missed sale.
pub fn cost_of_one_more(curve: Curve, costs: Costs, order: Int) -> Int {
  unsold = curve.at_most(order)
  costs.leftover.units * unsold - costs.missed.units * (certain - unsold)
}

pub fn best_order(curve: Curve, costs: Costs) -> Int {
  // No whole number costs less, and every smaller one costs more.
  claim every other: Size {
    expected_cost(curve, costs, result) <= expected_cost(curve, costs, other)
  }

  claim every smaller in 0..result {
    expected_cost(curve, costs, result) < expected_cost(curve, costs, smaller)
  }

  // She's never told to buy an item that she's sure she couldn't sell.
  claim 0 <= result <= curve.most() and curve.at_most(result - 1) < certain

  // It's the first order at which one more item wouldn't pay for itself.
  claim cost_of_one_more(curve, costs, result) >= 0
  claim result == 0 or cost_of_one_more(curve, costs, result - 1) < 0

  var order = 0
  while cost_of_one_more(curve, costs, order) < 0 { order += 1 }

  prove every smaller in 0..order {
    expected_cost(curve, costs, order) < expected_cost(curve, costs, smaller)
  } by {
    cost_falls_up_to(curve, costs, smaller, order)
  }

  prove every other: Size {
    if other >= order {
      expected_cost(curve, costs, order) <= expected_cost(curve, costs, other)
    }
  } by {
    cost_never_falls_after(curve, costs, order, other)
  }

  order
}

// The page goes by this when it tells her that one more would cost just the same.
pub proof fn one_more_costs_the_difference(curve: Curve, costs: Costs, order: Size) {
  claim cost_of_one_more(curve, costs, order)
    == expected_cost(curve, costs, order + 1) - expected_cost(curve, costs, order)

  one_more_adds(curve, costs, order, curve.most() + 1)
}

// Costs fall all the way to the best order, and never fall after it.
pub proof fn nearer_is_cheaper(curve: Curve, costs: Costs, smaller: Size, larger: Size) {
  spec best = best_order(curve, costs)
  claim if smaller < larger <= best {
    expected_cost(curve, costs, larger) < expected_cost(curve, costs, smaller)
  }

  claim if best <= smaller <= larger {
    expected_cost(curve, costs, smaller) <= expected_cost(curve, costs, larger)
  }

  if smaller < larger <= best { cost_falls_up_to(curve, costs, smaller, larger) }
  if best <= smaller <= larger { cost_never_falls_after(curve, costs, smaller, larger) }
}

// The same number of extra items adds no less to a larger order's cost than to a smaller one's.
pub proof fn later_items_add_more(
  curve: Curve,
  costs: Costs,
  smaller: Size,
  larger: Size,
  extra: Size,
) {
  require smaller <= larger <= 200_000 and extra <= 100_000
  claim expected_cost(curve, costs, smaller + extra) - expected_cost(curve, costs, smaller)
    <= expected_cost(curve, costs, larger + extra) - expected_cost(curve, costs, larger)

  if extra == 0 { return }
  later_items_add_more(curve, costs, smaller, larger, extra - 1)
  one_more_costs_the_difference(curve, costs, smaller + extra - 1)
  one_more_costs_the_difference(curve, costs, larger + extra - 1)
}

// The proof has two parts. Neighboring orders' costs differ by `cost_of_one_more`, and that only
// grows with the order, because the curve never falls. So the costs form a single valley.
proof fn one_more_adds(curve: Curve, costs: Costs, order: Size, count: Size) {
  spec unsold = curve.at_most(min(order, count - 1))
  claim weighted_cost(curve, costs, order + 1, count) - weighted_cost(curve, costs, order, count)
    == costs.leftover.units * unsold - costs.missed.units * (curve.at_most(count - 1) - unsold)

  if count > 0 { one_more_adds(curve, costs, order, count - 1) }
}

proof fn cost_falls_up_to(curve: Curve, costs: Costs, smaller: Size, order: Size) {
  require smaller < order and cost_of_one_more(curve, costs, order - 1) < 0
  decreases order - smaller
  claim expected_cost(curve, costs, order) < expected_cost(curve, costs, smaller)

  one_more_adds(curve, costs, smaller, curve.most() + 1)
  if smaller + 1 < order { cost_falls_up_to(curve, costs, smaller + 1, order) }
}

proof fn cost_never_falls_after(curve: Curve, costs: Costs, order: Size, larger: Size) {
  require order <= larger and cost_of_one_more(curve, costs, order) >= 0
  claim expected_cost(curve, costs, order) <= expected_cost(curve, costs, larger)

  if larger == order { return }
  one_more_adds(curve, costs, larger - 1, curve.most() + 1)
  cost_never_falls_after(curve, costs, order, larger - 1)
}
