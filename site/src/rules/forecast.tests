import ./samples { Edit, WideEdit, edited, flat, slow_cost, wide }

test "a stock's outcome on a flat curve is as worked out by hand" {
  forecast = Forecast(flat(), Costs { leftover: 1.00, missed: 3.00 })

  // The leftovers are (74 + 73 + … + 1) / 100, and the missed sales (1 + 2 + … + 25) / 100.
  expect forecast.ideal == 75 and forecast.break_even() == 750_000
  expect forecast.outcome(75) == Outcome {
    stock: 75,
    leftovers: 27_750_000,
    missed: 3_250_000,
    cost: 3750 * certain,
    runs_short: 250_000,
  }
}

test "the largest costs and quantities don't overflow" {
  forecast =
    Forecast(Sketch(0, 0, 1, 2, 100_000), Costs { leftover: 100_000.00, missed: 100_000.00 })
  stock = each(100_000, 200_000)
  expect forecast.outcome(stock).cost == slow_cost(forecast.curve, forecast.costs, stock)
}

test "any stock's cost is the sum over all its seasons" (
  edits: List<Edit>,
  costs: Costs,
  stock: u8,
) {
  forecast = Forecast(edited(edits), costs)
  expect forecast.outcome(stock).cost == slow_cost(forecast.curve, costs, stock)
}

test "a stock's cost is the sum over all its seasons, on a sketch of any size" (
  scale: u8,
  edits: List<WideEdit>,
  costs: Costs,
  stock: Stock,
) {
  sketch = wide(scale, edits)
  (forecast, curve) = (Forecast(sketch, costs), Curve(sketch))
  for tried in [stock, forecast.ideal] {
    expect forecast.outcome(tried).cost == slow_cost(curve, costs, tried)
  }
}

test "the ideal is where the curve first reaches the break-even chance" (
  edits: List<Edit>,
  costs: Costs,
) {
  forecast = Forecast(edited(edits), costs)
  needed = forecast.break_even() else 0
  expect forecast.curve.at_most(forecast.ideal) >= needed
  expect forecast.ideal == 0 or forecast.curve.at_most(forecast.ideal - 1) < needed
}
