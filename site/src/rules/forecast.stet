// What she can expect from any order, worked out once so that a chart can ask about hundreds.
import ./curve { Chance, Curve, certain }
import ./order { Costs, best_order }
import ./sketch { Sketch }

// An order's results, averaged over every way the season could go. `leftovers` and `missed` are in
// millionths of an item, and `cost` is in millionths of a cent.
pub data Outcome { order: Int, leftovers: Int, missed: Int, cost: Int, runs_short: Chance }

// leftovers[n] is what an order of n leaves over on average.
pub type Forecast {
  pub readonly curve: Curve,
  pub readonly costs: Costs,
  pub readonly best: Int,
  leftovers: List<Int>,
}
  claim @best == best_order(@curve, @costs)

pub fn Forecast.new(sketch: Sketch, costs: Costs) -> Forecast {
  curve = Curve(sketch)
  var leftovers: List<Int> = [0]
  for order in 0..curve.most() { leftovers.push(leftovers[order] + curve.at_most(order)) }

  Forecast { best: best_order(curve, costs), curve, costs, leftovers }
}

pub fn Forecast.outcome(self, order: Int) -> Outcome {
  require order >= 0

  // No order sells more than one of `most` does, and that one misses nothing.
  most = @curve.most()
  sold = @sales(min(order, most))
  (leftovers, missed) = (order * certain - sold, @sales(most) - sold)
  cost = leftovers * @costs.leftover.units + missed * @costs.missed.units
  Outcome { order, leftovers, missed, cost, runs_short: certain - @curve.at_most(order) }
}

fn Forecast.sales(self, order: Int) -> Int { order * certain - @leftovers[order] }

// The chance of having enough at which one more item stops paying for itself. The best order is
// where the curve first reaches it. There's none if both mistakes are free.
pub fn Forecast.break_even(self) -> Chance? {
  both = @costs.leftover.units + @costs.missed.units
  if both == 0 { return none }
  (@costs.missed.units * certain).ceil_div(both)
}
