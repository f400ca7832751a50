// What she can expect from any stock, worked out once so that a chart can ask about hundreds.
import ./costs { Costs, expected_cost, ideal_stock, weighted_cost }
import ./curve { Chance, Curve, certain }
import ./sketch { Sketch, max_quantity }

// Her stock for the season is what she has on hand plus what she orders, and each is a Quantity.
pub const max_stock = 2 * max_quantity

pub type Stock = Int where 0 <= it <= max_stock

// A stock's results, averaged over every way the season could go. `leftovers` and `missed` are in
// millionths of an item, and `cost` is in millionths of a cent.
pub data Outcome { stock: Int, leftovers: Int, missed: Int, cost: Int, runs_short: Chance }

// leftovers[n] is what a stock of n leaves over on average.
pub type Forecast {
  pub readonly curve: Curve,
  pub readonly costs: Costs,
  pub readonly ideal: Int,
  leftovers: List<Int>,
}
  claim @ideal == ideal_stock(@curve, @costs)
  claim @leftovers.size == @curve.most() + 1
  claim every stock, items in @leftovers { items == expected_leftovers(@curve, stock) }
  claim every stock, items in @leftovers { 0 <= items <= stock * certain }

// These two define the averages, by weighing every season by its chance.
spec fn expected_leftovers(curve: Curve, stock: Int) -> Int {
  weighted_leftovers(curve, stock, curve.most() + 1)
}

spec fn expected_missed(curve: Curve, stock: Int) -> Int {
  weighted_missed(curve, stock, curve.most() + 1)
}

spec fn weighted_leftovers(curve: Curve, stock: Int, count: Int) -> Int {
  range_list(0, count).sum(wanted => curve.chance_of(wanted) * max(stock - wanted, 0))
}

spec fn weighted_missed(curve: Curve, stock: Int, count: Int) -> Int {
  range_list(0, count).sum(wanted => curve.chance_of(wanted) * max(wanted - stock, 0))
}

pub fn Forecast.new(sketch: Sketch, costs: Costs) -> Forecast {
  claim never panics
  claim terminates

  // The ideal comes from her own sketch and her own costs.
  claim identical(result.curve, Curve(sketch)) and result.costs == costs
  claim result.ideal == ideal_stock(Curve(sketch), costs)

  // She's never told to stock what she's sure she can't sell, or to pass up a sure profit.
  claim result.ideal <= sketch.most()
  claim if costs.missed.units > 0 { result.ideal >= sketch.fewest() }

  curve = Curve(sketch)
  var leftovers: List<Int> = [0]
  for stock in 0..curve.most() {
    proof one_more_leaves(curve, stock, curve.most() + 1)
    leftovers.push(leftovers[stock] + curve.at_most(stock))
  }

  Forecast { ideal: ideal_stock(curve, costs), curve, costs, leftovers }
}

pub fn Forecast.outcome(self, stock: Int) -> Outcome {
  require 0 <= stock <= max_stock
  claim never panics
  claim result.stock == stock
  claim result.leftovers == expected_leftovers(@curve, stock)
  claim result.missed == expected_missed(@curve, stock)
  claim result.cost == expected_cost(@curve, @costs, stock)
  claim result.runs_short + @curve.at_most(stock) == 1_000_000

  spec count = @curve.most() + 1
  proof each_item_is_left_or_sold(@curve, stock, count)
  proof enough_misses_nothing(@curve, max(stock, @curve.most()), count)
  proof the_cost_is_of_both(@curve, @costs, stock, count)

  // No stock sells more than one of `most` does, and that one misses nothing.
  most = @curve.most()
  sold = @sales(min(stock, most))
  (leftovers, missed) = (stock * certain - sold, @sales(most) - sold)
  cost = leftovers * @costs.leftover.units + missed * @costs.missed.units
  Outcome { stock, leftovers, missed, cost, runs_short: certain - @curve.at_most(stock) }
}

fn Forecast.sales(self, stock: Int) -> Int { stock * certain - @leftovers[stock] }

// The chance of having enough at which one more item stops paying for itself. The ideal is where
// the curve first reaches it. There's none if both mistakes are free.
pub fn Forecast.break_even(self) -> Chance? {
  claim (result is none) == (@costs.leftover.units == 0 and @costs.missed.units == 0)
  claim if result is some(needed) {
    @curve.at_most(@ideal) >= needed and (@ideal == 0 or @curve.at_most(@ideal - 1) < needed)
  }

  both = @costs.leftover.units + @costs.missed.units
  if both == 0 { return none }
  (@costs.missed.units * certain).ceil_div(both)
}

// Each of these holds season by season, so it's proved for the first `count` of them.
proof fn enough_misses_nothing(curve: Curve, stock: Int, count: Size) {
  require count <= stock + 1
  claim weighted_missed(curve, stock, count) == 0
}

proof fn one_more_leaves(curve: Curve, stock: Size, count: Size) {
  claim weighted_leftovers(curve, stock + 1, count) - weighted_leftovers(curve, stock, count)
    == curve.at_most(min(stock, count - 1))

  if count > 0 { one_more_leaves(curve, stock, count - 1) }
}

// Beside a stock of the most, each item fewer is one leftover fewer or one missed sale more.
proof fn each_item_is_left_or_sold(curve: Curve, stock: Int, count: Size) {
  require count <= curve.most() + 1

  spec saved =
    weighted_leftovers(curve, curve.most(), count) - weighted_leftovers(curve, stock, count)
  claim saved + weighted_missed(curve, stock, count)
    == (curve.most() - stock) * curve.at_most(count - 1)

  if count == 0 { return }
  spec (wanted, most) = (count - 1, curve.most())
  spec chance = curve.chance_of(wanted)
  each_item_is_left_or_sold(curve, stock, wanted)
  prove curve.at_most(wanted) == curve.at_most(wanted - 1) + chance
  prove chance * (most - wanted) - chance * max(stock - wanted, 0) + chance * max(wanted - stock, 0)
    == (most - stock) * chance
}

proof fn the_cost_is_of_both(curve: Curve, costs: Costs, stock: Int, count: Size) {
  claim weighted_cost(curve, costs, stock, count)
    == costs.leftover.units * weighted_leftovers(curve, stock, count)
      + costs.missed.units * weighted_missed(curve, stock, count)

  if count == 0 { return }
  spec wanted = count - 1
  spec (left, short) = (max(stock - wanted, 0), max(wanted - stock, 0))
  spec chance = curve.chance_of(wanted)
  the_cost_is_of_both(curve, costs, stock, wanted)
  prove weighted_cost(curve, costs, stock, count)
    == weighted_cost(curve, costs, stock, wanted)
      + costs.leftover.units * (chance * left)
      + costs.missed.units * (chance * short)
}
