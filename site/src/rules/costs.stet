// What each stock would cost under a curve. Her stock is all that she has for the season, and the
// ideal is the stock whose expected cost is lowest.
import json { Json }
import ./curve { Curve, certain }

pub const max_cost_cents = 10_000_000

pub type Money = Decimal(2)
pub type Cost = Money where 0 <= it.units <= max_cost_cents, "Enter an amount from 0 to 100,000."

// What she loses on each item that's left over, and on each sale that she misses.
pub data Costs is Json { leftover: Cost, missed: Cost }

// The cost in cents of a season in which she has `stock`, and people want `wanted`.
spec fn season_cost(costs: Costs, stock: Int, wanted: Int) -> Int {
  if wanted <= stock {
    costs.leftover.units * (stock - wanted)
  } else {
    costs.missed.units * (wanted - stock)
  }
}

// Each of the first `count` quantities' costs, weighted by its chance.
pub spec fn weighted_cost(curve: Curve, costs: Costs, stock: Int, count: Int) -> Int {
  range_list(0, count).sum(wanted => curve.chance_of(wanted) * season_cost(costs, stock, wanted))
}

// This defines a stock's expected cost, in millionths of a cent.
pub spec fn expected_cost(curve: Curve, costs: Costs, stock: Int) -> Int {
  weighted_cost(curve, costs, stock, curve.most() + 1)
}

// What the expected cost goes up by if she stocks one more than `stock`. That item is either left
// over, or saves a missed sale.
pub fn cost_of_one_more(curve: Curve, costs: Costs, stock: Int) -> Int {
  unsold = curve.at_most(stock)
  costs.leftover.units * unsold - costs.missed.units * (certain - unsold)
}

pub fn ideal_stock(curve: Curve, costs: Costs) -> Int {
  // No whole number costs less, and every smaller one costs more.
  claim every other: Size {
    expected_cost(curve, costs, result) <= expected_cost(curve, costs, other)
  }

  claim every smaller in 0..result {
    expected_cost(curve, costs, result) < expected_cost(curve, costs, smaller)
  }

  // She's never told to stock an item that she's sure she couldn't sell.
  claim 0 <= result <= curve.most() and curve.at_most(result - 1) < certain

  // It's the first stock at which one more item wouldn't pay for itself.
  claim cost_of_one_more(curve, costs, result) >= 0
  claim result == 0 or cost_of_one_more(curve, costs, result - 1) < 0

  var stock = 0
  while cost_of_one_more(curve, costs, stock) < 0 { stock += 1 }

  prove every smaller in 0..stock {
    expected_cost(curve, costs, stock) < expected_cost(curve, costs, smaller)
  } by {
    cost_falls_up_to(curve, costs, smaller, stock)
  }

  prove every other: Size {
    if other >= stock {
      expected_cost(curve, costs, stock) <= expected_cost(curve, costs, other)
    }
  } by {
    cost_never_falls_after(curve, costs, stock, other)
  }

  stock
}

// The page goes by this when it tells her that one more would cost just the same.
pub proof fn one_more_costs_the_difference(curve: Curve, costs: Costs, stock: Size) {
  claim cost_of_one_more(curve, costs, stock)
    == expected_cost(curve, costs, stock + 1) - expected_cost(curve, costs, stock)

  one_more_adds(curve, costs, stock, curve.most() + 1)
}

// Costs fall all the way to the ideal, and never fall after it.
pub proof fn nearer_is_cheaper(curve: Curve, costs: Costs, smaller: Size, larger: Size) {
  spec ideal = ideal_stock(curve, costs)
  claim if smaller < larger <= ideal {
    expected_cost(curve, costs, larger) < expected_cost(curve, costs, smaller)
  }

  claim if ideal <= smaller <= larger {
    expected_cost(curve, costs, smaller) <= expected_cost(curve, costs, larger)
  }

  if smaller < larger <= ideal { cost_falls_up_to(curve, costs, smaller, larger) }
  if ideal <= smaller <= larger { cost_never_falls_after(curve, costs, smaller, larger) }
}

// The same number of extra items adds no less to a larger stock's cost than to a smaller one's.
pub proof fn later_items_add_more(
  curve: Curve,
  costs: Costs,
  smaller: Size,
  larger: Size,
  extra: Size,
) {
  require smaller <= larger <= 200_000 and extra <= 100_000
  claim expected_cost(curve, costs, smaller + extra) - expected_cost(curve, costs, smaller)
    <= expected_cost(curve, costs, larger + extra) - expected_cost(curve, costs, larger)

  if extra == 0 { return }
  later_items_add_more(curve, costs, smaller, larger, extra - 1)
  one_more_costs_the_difference(curve, costs, smaller + extra - 1)
  one_more_costs_the_difference(curve, costs, larger + extra - 1)
}

// The proof has two parts. Neighboring stocks' costs differ by `cost_of_one_more`, and that only
// grows with the stock, because the curve never falls. So the costs form a single valley.
proof fn one_more_adds(curve: Curve, costs: Costs, stock: Size, count: Size) {
  spec unsold = curve.at_most(min(stock, count - 1))
  claim weighted_cost(curve, costs, stock + 1, count) - weighted_cost(curve, costs, stock, count)
    == costs.leftover.units * unsold - costs.missed.units * (curve.at_most(count - 1) - unsold)

  if count > 0 { one_more_adds(curve, costs, stock, count - 1) }
}

proof fn cost_falls_up_to(curve: Curve, costs: Costs, smaller: Size, stock: Size) {
  require smaller < stock and cost_of_one_more(curve, costs, stock - 1) < 0
  decreases stock - smaller
  claim expected_cost(curve, costs, stock) < expected_cost(curve, costs, smaller)

  one_more_adds(curve, costs, smaller, curve.most() + 1)
  if smaller + 1 < stock { cost_falls_up_to(curve, costs, smaller + 1, stock) }
}

proof fn cost_never_falls_after(curve: Curve, costs: Costs, stock: Size, larger: Size) {
  require stock <= larger and cost_of_one_more(curve, costs, stock) >= 0
  claim expected_cost(curve, costs, stock) <= expected_cost(curve, costs, larger)

  if larger == stock { return }
  one_more_adds(curve, costs, larger - 1, curve.most() + 1)
  cost_never_falls_after(curve, costs, stock, larger - 1)
}
