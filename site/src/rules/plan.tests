import random
import ./costs { Costs }
import ./forecast { Forecast }
import ./samples { flat, slow_cost, twenty_products, wreaths }
import ./shop { Product, Shop }
import ./sketch { Sketch }
import ./terms { Terms }

fn offers_for(products: [Product]) -> List<Offer> {
  products.map(it => Offer(Forecast(it.sketch, it.costs), it.terms, on_hand: it.on_hand))
}

fn best(orders: List<Int>) -> Plan { Plan { orders, is_best: true } }

fn outlay(offers: [Offer], orders: [Int]) -> Int {
  List.filled_by(offers.size, i => orders[i] * (offers[i].terms.price?.units else 0)).sum()
}

test "the examples are cut just as far as the budget needs" {
  offers = offers_for(Shop.example().products)
  expect Plan(offers, none) == best([150, 39, 8]) and Plan(offers, 3100.00) == best([150, 39, 8])
  expect Plan(offers, 2000.00) == best([122, 17, 3]) and Plan(offers, 0.00) == best([0, 0, 0])
}

test "what's on hand comes off the orders, and takes nothing from the budget" {
  var products = Shop.example().products
  (products[0].on_hand, products[1].on_hand) = (30, 9)
  offers = offers_for(products)
  expect Plan(offers, 2560.00) == best([120, 30, 8]) and Plan(offers, 1460.00) == best([92, 8, 3])
}

test "a larger budget may order fewer of one product, to meet another's minimum" {
  var products = Shop.example().products
  products[0].terms.per_case = 24
  products[1].terms.per_case = 10
  products[2].terms.minimum = 6
  offers = offers_for(products)
  expect Plan(offers, none) == best([144, 40, 8])
  expect Plan(offers, 2000.00) == best([120, 20, 0]) and Plan(offers, 2100.00) == best([120, 10, 7])
}

test "a product that's free, or has no price, is never cut" {
  var products = Shop.example().products
  products[1].terms = each(Terms {}, Terms { price: 0.00 })
  offers = offers_for(products)
  expect Plan(offers, 1500.00) == best([119, 39, 1]) and Plan(offers, 0.00) == best([0, 39, 0])
}

test "a tie goes to the least outlay, and then to the smaller order for the first product" {
  forecast = Forecast(flat(), Costs { leftover: 5.00, missed: 5.00 })
  (cheap, dear) = (Offer(forecast, Terms { price: 10.00 }), Offer(forecast, Terms { price: 10.01 }))
  expect Plan([cheap, cheap], 615.00) == best([30, 31])
  expect Plan([cheap, dear], 615.00) == best([31, 30])
}

test "twenty products spend their budget exactly" {
  offers = offers_for(twenty_products())
  expect uncut_outlay(offers) == 4_114_375
  orders: List<Int> = [80, 78, 81, 84, 81, 78, 79, 78, 76, 72, 68, 60, 55, 42, 48, 0, 0, 0, 0, 0]
  expect Plan(offers, 15_000.00) == best(orders) and outlay(offers, orders) == 1_500_000
}

test "twenty products that are all alike are settled, though nearly every set of orders ties" {
  offer =
    Offer(Forecast(wreaths(), Costs { leftover: 9.00, missed: 21.00 }), Terms { price: 12.00 })
  offers = List.filled(20, offer)

  // The first 20 of each are sure to sell, so those all save the same.
  expect Plan(offers, 605.00) == best(List.filled(17, 0) + [10, 20, 20])
  expect Plan(offers, 24_125.00) == best(List.filled(10, 100) + List.filled(10, 101))
}

// The numbers are small, and the sketches few, so that ties are common.
fn small_offer(edit rng: random.Rng) -> Offer {
  sketches = [
    Sketch(0, 1, 5, 9, 10), Sketch(1, 1, 5, 9, 10), Sketch(4, 5, 6, 7, 12), Sketch(0, 0, 1, 2, 9),
  ]
  costs = Costs { leftover: Money.units(rng.below(4)), missed: Money.units(rng.below(5)) }
  terms = Terms {
    price: if rng.below(8) == 0 { none } else { Money.units(rng.below(7)) },
    per_case: 1 + rng.below(2) * rng.below(5),
    minimum: rng.below(2) * rng.below(9),
  }

  Offer(Forecast(sketches[rng.below(4)], costs), terms)
}

// For each outlay, keeps the cheapest orders that come to just that, trying all that she can place.
fn slow_orders(offers: [Offer], budget: Int) -> List<Int> {
  var by_outlay: List<(Int, List<Int>)?> = List.filled(budget + 1, none)
  by_outlay[0] = (0, [])
  for offer in offers {
    (terms, curve) = (offer.terms, offer.forecast.curve)
    var next: List<(Int, List<Int>)?> = List.filled(budget + 1, none)
    for order in 0..=curve.most() + terms.minimum + terms.per_case {
      if order > 0 and (order % terms.per_case != 0 or order < terms.minimum) { continue }
      cost = slow_cost(curve, offer.forecast.costs, offer.on_hand + order)
      price = outlay([offer], [order])
      for spent in price..=budget {
        (so_far, orders) = by_outlay[spent - price] else continue
        if next[spent] is some(known) and known.0 < so_far + cost { continue }
        tried = (so_far + cost, orders + [order])
        next[spent] = min(tried, next[spent] else tried)
      }
    }

    by_outlay = next
  }

  cheapest = by_outlay.filter_map(it => it).min_by(it => (it.0, outlay(offers, it.1)))
  (cheapest else panic("she can always order nothing")).1
}

// She may have none of it, or anything up to a little more than the ideal.
fn with_some_on_hand(offer: Offer, edit rng: random.Rng) -> Offer {
  Offer(offer.forecast, offer.terms, on_hand: rng.below(offer.forecast.ideal + 3))
}

test "the orders are those of a slow model, ties and all, with or without any on hand" (seed: u32) {
  for has_any in [false, true] {
    var rng = random.new(seed)
    for products in 1..=7 {
      offers = List.filled_by(products, _ => {
        offer = small_offer(edit rng)
        if has_any { with_some_on_hand(offer, edit rng) } else { offer }
      })

      budget = rng.below(uncut_outlay(offers) + 3)
      expect Plan(offers, Money.units(budget)) == best(slow_orders(offers, budget))
    }
  }
}

// Its most is in the hundreds, and it may come in cases or have a minimum.
fn ordinary_offer(edit rng: random.Rng, price: Int) -> Offer {
  most = 100 + rng.below(900)
  fewest = rng.below(2) * rng.below(most / 3)
  guesses = [5, 35, 65].map(percent => fewest + (most - fewest) * (percent + rng.below(25)) / 100)
  costs = Costs {
    leftover: Money.units(price * (10 + rng.below(90)) / 100),
    missed: Money.units(price * (30 + rng.below(170)) / 100),
  }

  terms = Terms {
    price: Money.units(price),
    per_case: [1, 1, 1, 6, 10, 12, 24, 48][rng.below(8)],
    minimum: rng.below(2) * rng.below(most * 2 / 3),
  }

  Offer(Forecast(Sketch(fewest, guesses[0], guesses[1], guesses[2], most), costs), terms)
}

test "so are those of twenty ordinary products, if they're cheap enough for that model" {
  set_time_limit(120s)
  var rng = random.new(each(0..3))
  offers = List.filled_by(20, _ => ordinary_offer(edit rng, 1 + rng.below(5)))
  expect Plan(offers, 15.00) == best(slow_orders(offers, 1500))
}

test "ordinary shops are settled, whether their prices are round or not" {
  set_time_limit(120s)
  (unit, off) = each((1, 0), (100, 0), (100, 1), (500, 1))
  var rng = random.new(unit + off)
  for percent in 5..100 by 10 {
    offers =
      List.filled_by(20, _ => ordinary_offer(edit rng, (500 + rng.below(9000)) / unit * unit - off))
    expect Plan(offers, Money.units(uncut_outlay(offers) * percent / 100)).is_best
  }
}

test "ordinary shops are settled when she has some on hand too" {
  set_time_limit(120s)
  var rng = random.new(each(0..3))
  for percent in 5..100 by 10 {
    bare = List.filled_by(20, _ => ordinary_offer(edit rng, 500 + rng.below(9000)))
    offers = bare.map(offer => with_some_on_hand(offer, edit rng))
    expect Plan(offers, Money.units(uncut_outlay(offers) * percent / 100)).is_best
  }
}

fn cost_of_all(offers: [Offer], orders: [Int]) -> Int {
  List.filled_by(offers.size, i => offers[i].outcome(orders[i]).cost).sum()
}

test "a search that's cut short says so, and its orders are within 1% of the best" {
  var products = twenty_products()
  products[19].terms.price = none
  offers = offers_for(products)
  budget: Budget = Money.units(100_000 * each(5, 10, 20, 30))
  (hurried, settled) = (Plan(offers, budget, max_steps: 0), Plan(offers, budget))
  expect settled.is_best and not hurried.is_best
  expect outlay(offers, hurried.orders) <= budget.units and hurried.orders[19] == offers[19].uncut
  expect cost_of_all(offers, hurried.orders) <= cost_of_all(offers, settled.orders) / 100 * 101
}

test "the largest prices, costs and quantities don't overflow" {
  set_time_limit(120s)
  sketch = Sketch(99_996, 99_997, 99_998, 99_999, 100_000)
  forecast = Forecast(sketch, Costs { leftover: 100_000.00, missed: 100_000.00 })
  offers = List.filled(12, Offer(forecast, Terms { price: 0.01 }))
    + [Offer(forecast, Terms { price: 100_000.00 })]
  expect Plan(offers, 10_000_000.00, max_steps: 20_000).orders == List.filled(12, 99_998) + [99]
}
