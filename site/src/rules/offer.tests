import ./costs { Costs }
import ./samples { Edit, edited, flat, slow_cost, wreaths }
import ./sketch { Sketch }

fn wreaths_with(terms: Terms, on_hand: Quantity = 0) -> Offer {
  Offer(Forecast(wreaths(), Costs { leftover: 9.00, missed: 21.00 }), terms, on_hand)
}

test "the order is the best of the whole cases that meet the minimum" {
  expect wreaths_with(Terms {}).uncut == 150
  expect wreaths_with(Terms { per_case: 24 }).uncut == 144
  expect wreaths_with(Terms { per_case: 24, minimum: 170 }).uncut == 192
}

test "a minimum that's too large makes the order nothing" {
  forecast = Forecast(Sketch(0, 4, 9, 16, 25), Costs { leftover: 60.00, missed: 35.00 })
  expect [15, 16].map(minimum => Offer(forecast, Terms { minimum }).uncut) == [15, 0]
}

test "one case may be more than her most" {
  forecast = Forecast(Sketch(0, 8, 19, 25, 40), Costs { leftover: 2.28, missed: 9.08 })
  expect forecast.ideal == 23 and Offer(forecast, Terms { per_case: 48 }).uncut == 48
}

test "a tie between nothing and one case goes to nothing" {
  forecast = Forecast(flat(), Costs { leftover: 5.00, missed: 5.00 })
  expect forecast.outcome(0).cost == forecast.outcome(101).cost
  expect [100, 101].map(per_case => Offer(forecast, Terms { per_case }).uncut) == [100, 0]
}

test "no order is over 100,000, even if leftovers are free" {
  forecast = Forecast(Sketch(0, 1, 2, 3, 100_000), Costs { leftover: 0.00, missed: 5.00 })
  expect Offer(forecast, Terms { per_case: 60_000 }).uncut == 60_000
  expect Offer(forecast, Terms { per_case: 60_000, minimum: 60_001 }).uncut == 0
  expect Offer(forecast, Terms { per_case: 100_000, minimum: 100_000 }).uncut == 100_000
}

test "the order is the first of the cheapest, when all that she can place are tried" (
  edits: List<Edit>,
  costs: Costs,
  per_case: u8,
  minimum: u8,
  on_hand: u8,
) {
  terms = Terms { per_case: Int(per_case) + 1, minimum }
  forecast = Forecast(edited(edits), costs)
  var orders: List<Int> = [0]
  for order in Int(minimum)..900 {
    if order % terms.per_case == 0 { orders.push(order) }
  }

  for had in [0, on_hand] {
    expect orders.min_by(order => (slow_cost(forecast.curve, costs, had + order), order))
      == Offer(forecast, terms, on_hand: had).uncut
  }
}

test "only what's in the way of the ideal is named" {
  expect wreaths_with(Terms { per_case: 25, minimum: 150 }).obstacles(150) == []
  expect wreaths_with(Terms { per_case: 24, minimum: 144 }).obstacles(144) == [:cases]
  expect wreaths_with(Terms { per_case: 24, minimum: 145 }).obstacles(168) == [:cases, :minimum]
  expect wreaths_with(Terms { minimum: 151 }).obstacles(151) == [:minimum]
  expect wreaths_with(Terms { minimum: 100 }).obstacles(122) == [:budget]
  expect wreaths_with(Terms { per_case: 24 }).obstacles(120) == [:cases, :budget]
}

test "what's on hand comes off the order, down to nothing" {
  orders = [30, 149, 150, 200, 100_000].map(on_hand => wreaths_with(Terms {}, on_hand).uncut)
  expect orders == [120, 1, 0, 0, 0]
  expect wreaths_with(Terms { per_case: 24, minimum: 170 }, on_hand: 150).uncut == 0
}

test "the cases and the minimum are about the order, and not her stock" {
  expect wreaths_with(Terms { per_case: 25 }, on_hand: 30).uncut == 125
  expect wreaths_with(Terms { minimum: 130 }, on_hand: 30).uncut == 130
  expect wreaths_with(Terms { minimum: 130 }, on_hand: 140).uncut == 0
}

test "whole cases may bring her stock past 100,000" {
  forecast = Forecast(Sketch(0, 1, 2, 3, 100_000), Costs { leftover: 0.00, missed: 5.00 })
  offer = Offer(forecast, Terms { per_case: 100_000 }, on_hand: 99_999)
  expect offer.uncut == 100_000 and offer.outcome(offer.uncut).stock == 199_999
}

test "with some on hand, only what's in the way of the rest is named" {
  expect wreaths_with(Terms { per_case: 24 }, on_hand: 30).obstacles(120) == []
  expect wreaths_with(Terms { per_case: 24 }, on_hand: 30).obstacles(96) == [:budget]
  expect wreaths_with(Terms { per_case: 25 }, on_hand: 30).obstacles(125) == [:cases]
  expect wreaths_with(Terms { minimum: 130 }, on_hand: 30).obstacles(130) == [:minimum]
  expect wreaths_with(Terms { per_case: 24, minimum: 170 }, on_hand: 200).obstacles(0) == []
}
