// What she can expect from any stock, worked out once so that a chart can ask about hundreds.
// As in order.stet, an `order` here is her whole stock.
import ./curve { Chance, Curve, certain }
import ./order { Costs, best_order, expected_cost, weighted_cost }
import ./sketch { Sketch, max_quantity }

// Her stock for the season is what she has on hand plus what she orders, and each is a Quantity.
pub const max_stock = 2 * max_quantity

pub type Stock = Int where 0 <= it <= max_stock

// A stock's results, averaged over every way the season could go. `leftovers` and `missed` are in
// millionths of an item, and `cost` is in millionths of a cent.
pub data Outcome { stock: Int, leftovers: Int, missed: Int, cost: Int, runs_short: Chance }

// leftovers[n] is what an order of n leaves over on average.
pub type Forecast {
  pub readonly curve: Curve,
  pub readonly costs: Costs,
  pub readonly best: Int,
  leftovers: List<Int>,
}
  claim @best == best_order(@curve, @costs)
  claim @leftovers.size == @curve.most() + 1
  claim every order, items in @leftovers { items == expected_leftovers(@curve, order) }
  claim every order, items in @leftovers { 0 <= items <= order * certain }

// These two define the averages, by weighing every season by its chance.
spec fn expected_leftovers(curve: Curve, order: Int) -> Int {
  weighted_leftovers(curve, order, curve.most() + 1)
}

spec fn expected_missed(curve: Curve, order: Int) -> Int {
  weighted_missed(curve, order, curve.most() + 1)
}

spec fn weighted_leftovers(curve: Curve, order: Int, count: Int) -> Int {
  range_list(0, count).sum(wanted => curve.chance_of(wanted) * max(order - wanted, 0))
}

spec fn weighted_missed(curve: Curve, order: Int, count: Int) -> Int {
  range_list(0, count).sum(wanted => curve.chance_of(wanted) * max(wanted - order, 0))
}

pub fn Forecast.new(sketch: Sketch, costs: Costs) -> Forecast {
  claim never panics
  claim terminates

  // The order comes from her own sketch and her own costs.
  claim identical(result.curve, Curve(sketch)) and result.costs == costs
  claim result.best == best_order(Curve(sketch), costs)

  // She's never told to buy what she's sure she can't sell, or to pass up a sure profit.
  claim result.best <= sketch.most()
  claim if costs.missed.units > 0 { result.best >= sketch.fewest() }

  curve = Curve(sketch)
  var leftovers: List<Int> = [0]
  for order in 0..curve.most() {
    proof one_more_leaves(curve, order, curve.most() + 1)
    leftovers.push(leftovers[order] + curve.at_most(order))
  }

  Forecast { best: best_order(curve, costs), curve, costs, leftovers }
}

pub fn Forecast.outcome(self, stock: Int) -> Outcome {
  require 0 <= stock <= max_stock
  claim never panics
  claim result.stock == stock
  claim result.leftovers == expected_leftovers(@curve, stock)
  claim result.missed == expected_missed(@curve, stock)
  claim result.cost == expected_cost(@curve, @costs, stock)
  claim result.runs_short + @curve.at_most(stock) == 1_000_000

  spec count = @curve.most() + 1
  proof each_item_is_left_or_sold(@curve, stock, count)
  proof enough_misses_nothing(@curve, max(stock, @curve.most()), count)
  proof the_cost_is_of_both(@curve, @costs, stock, count)

  // No stock sells more than one of `most` does, and that one misses nothing.
  most = @curve.most()
  sold = @sales(min(stock, most))
  (leftovers, missed) = (stock * certain - sold, @sales(most) - sold)
  cost = leftovers * @costs.leftover.units + missed * @costs.missed.units
  Outcome { stock, leftovers, missed, cost, runs_short: certain - @curve.at_most(stock) }
}

fn Forecast.sales(self, order: Int) -> Int { order * certain - @leftovers[order] }

// The chance of having enough at which one more item stops paying for itself. The best order is
// where the curve first reaches it. There's none if both mistakes are free.
pub fn Forecast.break_even(self) -> Chance? {
  claim (result is none) == (@costs.leftover.units == 0 and @costs.missed.units == 0)
  claim if result is some(needed) {
    @curve.at_most(@best) >= needed and (@best == 0 or @curve.at_most(@best - 1) < needed)
  }

  both = @costs.leftover.units + @costs.missed.units
  if both == 0 { return none }
  (@costs.missed.units * certain).ceil_div(both)
}

// Each of these holds season by season, so it's proved for the first `count` of them.
proof fn enough_misses_nothing(curve: Curve, order: Int, count: Size) {
  require count <= order + 1
  claim weighted_missed(curve, order, count) == 0
}

proof fn one_more_leaves(curve: Curve, order: Size, count: Size) {
  claim weighted_leftovers(curve, order + 1, count) - weighted_leftovers(curve, order, count)
    == curve.at_most(min(order, count - 1))

  if count > 0 { one_more_leaves(curve, order, count - 1) }
}

// Beside an order of the most, each item fewer is one leftover fewer or one missed sale more.
proof fn each_item_is_left_or_sold(curve: Curve, order: Int, count: Size) {
  require count <= curve.most() + 1

  spec saved =
    weighted_leftovers(curve, curve.most(), count) - weighted_leftovers(curve, order, count)
  claim saved + weighted_missed(curve, order, count)
    == (curve.most() - order) * curve.at_most(count - 1)

  if count == 0 { return }
  spec (wanted, most) = (count - 1, curve.most())
  spec chance = curve.chance_of(wanted)
  each_item_is_left_or_sold(curve, order, wanted)
  prove curve.at_most(wanted) == curve.at_most(wanted - 1) + chance
  prove chance * (most - wanted) - chance * max(order - wanted, 0) + chance * max(wanted - order, 0)
    == (most - order) * chance
}

proof fn the_cost_is_of_both(curve: Curve, costs: Costs, order: Int, count: Size) {
  claim weighted_cost(curve, costs, order, count)
    == costs.leftover.units * weighted_leftovers(curve, order, count)
      + costs.missed.units * weighted_missed(curve, order, count)

  if count == 0 { return }
  spec wanted = count - 1
  spec (left, short) = (max(order - wanted, 0), max(wanted - order, 0))
  spec chance = curve.chance_of(wanted)
  the_cost_is_of_both(curve, costs, order, wanted)
  prove weighted_cost(curve, costs, order, count)
    == weighted_cost(curve, costs, order, wanted)
      + costs.leftover.units * (chance * left)
      + costs.missed.units * (chance * short)
}
