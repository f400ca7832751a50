import ./samples { Edit, edited, flat, slow_cost, wreaths }

test "a dearer missed sale means a larger ideal" {
  curve = Curve(flat())
  expect ideal_stock(curve, Costs { leftover: 2.00, missed: 1.00 }) == 34
  expect ideal_stock(curve, Costs { leftover: 1.00, missed: 2.00 }) == 67
}

test "a tie goes to the smaller stock" {
  (curve, costs) = (Curve(wreaths()), Costs { leftover: 0.10, missed: 0.10 })
  expect slow_cost(curve, costs, 120) == slow_cost(curve, costs, 121)
  expect ideal_stock(curve, costs) == 120
}

test "when a mistake is free, the ideal is the smallest that costs nothing" {
  curve = Curve(wreaths())
  expect ideal_stock(curve, Costs { leftover: 0.00, missed: 5.00 }) == 300
  expect ideal_stock(curve, Costs { leftover: 5.00, missed: 0.00 }) == 0
  expect ideal_stock(curve, Costs { leftover: 0.00, missed: 0.00 }) == 0
}

test "the ideal is the first of the cheapest, when every one is tried" (
  edits: List<Edit>,
  costs: Costs,
) {
  curve = Curve(edited(edits))
  totals = List.filled_by(curve.most() + 3, stock => slow_cost(curve, costs, stock))
  expect totals.find(totals.min() else 0) == ideal_stock(curve, costs)
}
