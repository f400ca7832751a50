// The whole shop's orders, which have to fit her budget together.
import ./budget/menu { Menu, is_matched }
import ./budget/search { search }
import ./budget/totals { is_choice, places, saved, saved_at, spent, spent_at }
import ./costs { Money }
import ./offer { Offer }

pub const max_budget_cents = 1_000_000_000

pub type Budget = Money where 0 <= it.units <= max_budget_cents

// A step takes about a microsecond, so these take about a second, and about a frame.
pub const full_search = 750_000
pub const quick_search = 20_000

// It has an order for each offer. If the search ran out of steps, they may not be the best.
pub data Plan { orders: List<Int>, is_best: Bool }

// These define what she pays, and what she can expect to lose, for an order of each product.
spec fn paid_for(offers: [Offer], orders: [Int], i: Int) -> Int {
  if 0 <= i < min(offers.size, orders.size) {
    orders[i] * (offers[i].terms.price?.units else 0)
  } else {
    0
  }
}

spec fn lost_on(offers: [Offer], orders: [Int], i: Int) -> Int {
  if 0 <= i < min(offers.size, orders.size) { offers[i].cost_with(orders[i]) } else { 0 }
}

spec fn total_outlay(offers: [Offer], orders: [Int]) -> Int {
  range_list(0, offers.size).sum(i => paid_for(offers, orders, i))
}

spec fn total_cost(offers: [Offer], orders: [Int]) -> Int {
  range_list(0, offers.size).sum(i => lost_on(offers, orders, i))
}

spec fn can_place_all(offers: [Offer], orders: [Int]) -> Bool {
  orders.size == offers.size and every i in 0..offers.size { offers[i].terms.can_place(orders[i]) }
}

spec fn can_pay(offers: [Offer], orders: [Int], budget: Budget?) -> Bool {
  if budget is some(limit) { total_outlay(offers, orders) <= limit.units }
}

spec fn is_cheapest(offers: [Offer], orders: [Int], budget: Budget?) -> Bool {
  every others: List<Int> {
    if can_place_all(offers, others) and can_pay(offers, others, budget) {
      total_cost(offers, orders) <= total_cost(offers, others)
    }
  }
}

pub fn Plan.new(offers: [Offer], budget: Budget?, max_steps: Int = full_search) -> Plan {
  // She can place every order, and together they never cost more than her budget.
  claim can_place_all(offers, result.orders) and can_pay(offers, result.orders, budget)

  // She's never told to order less than nothing, or any of what she has enough of already.
  claim every i, order in result.orders {
    order >= 0 and (offers[i].on_hand < offers[i].forecast.ideal or order == 0)
  }

  // Unless it says otherwise, no other such orders have a lower total expected cost.
  claim if result.is_best { is_cheapest(offers, result.orders, budget) }

  // A budget never has her buy more of anything, and changes nothing if it covers the uncut orders.
  claim every i, order in result.orders { order <= offers[i].uncut }
  spec is_covered = can_pay(offers, offers.map(offer => Int(offer.uncut)), budget)
  claim if is_covered {
    result.is_best and every i, order in result.orders { order == offers[i].uncut }
  }

  if budget is some(limit) and uncut_outlay(offers) > limit.units {
    return cut(offers, limit, max_steps)
  }

  orders = offers.map(offer => Int(offer.uncut))
  prove every others: List<Int> {
    if can_place_all(offers, others) { total_cost(offers, orders) <= total_cost(offers, others) }
  }

  Plan { orders, is_best: true }
}

fn cut(offers: [Offer], budget: Budget, max_steps: Int) -> Plan {
  claim can_place_all(offers, result.orders) and can_pay(offers, result.orders, budget)
  claim if result.is_best { is_cheapest(offers, result.orders, budget) }
  claim every i, order in result.orders { order <= offers[i].uncut }

  menus = offers.map(offer => Menu(offer))
  found = search(menus, budget.units, max_steps)
  orders = List.filled_by(menus.size, i => menus[i].order(found.cases[i]))

  proof cases_come_to_their_orders(offers, menus, found.cases, orders, menus.size)
  prove every others: List<Int> {
    if found.is_best and can_place_all(offers, others) and can_pay(offers, others, budget) {
      total_cost(offers, orders) <= total_cost(offers, others)
    }
  } by {
    spec matches = matches_for(menus, others)
    prove every i in 0..menus.size { menus[i].has(matches[i]) } by {
      is_matched(menus[i], others[i])
    }

    matches_do_as_well(offers, menus, matches, others, menus.size)
    prove is_choice(menus, matches)
    prove saved(menus, matches, places(menus)) <= saved(menus, found.cases, places(menus))
  }

  Plan { orders, is_best: found.is_best }
}

// In cents.
pub fn uncut_outlay(offers: [Offer]) -> Int {
  claim result == total_outlay(offers, offers.map(offer => Int(offer.uncut)))

  spec orders = offers.map(offer => Int(offer.uncut))
  var outlay = 0
  for at, offer in offers {
    invariant outlay == range_list(0, at).sum(i => paid_for(offers, orders, i))

    outlay += offer.terms.outlay(offer.uncut)
  }

  outlay
}

// The expected cost that the budget adds, in millionths of a cent.
pub fn Plan.cost_of_cut(self, offers: [Offer]) -> i128 {
  var added = i128(0)
  for i, offer in offers {
    added += offer.outcome(@orders[i]).cost - offer.outcome(offer.uncut).cost
  }

  added
}

// The search counts in cases and savings. These two carry its totals over to orders and costs, for
// the first `count` products.
spec fn are_menus_of(offers: [Offer], menus: [Menu]) -> Bool {
  menus.size == offers.size and every i in 0..menus.size { identical(menus[i].offer, offers[i]) }
}

spec fn cost_of_nothing(offers: [Offer], count: Int) -> Int {
  range_list(0, count).sum(i => if 0 <= i < offers.size { offers[i].cost_with(0) } else { 0 })
}

proof fn cases_come_to_their_orders(
  offers: [Offer],
  menus: [Menu],
  cases: [Int],
  orders: [Int],
  count: Size,
) {
  require are_menus_of(offers, menus) and count <= menus.size
  require cases.size == menus.size and orders.size == menus.size
  require every i in 0..menus.size { orders[i] == cases[i] * offers[i].terms.per_case }

  spec first = range_list(0, count)
  claim spent(menus, cases, first) == first.sum(i => paid_for(offers, orders, i))
  claim saved(menus, cases, first)
    == cost_of_nothing(offers, count) - first.sum(i => lost_on(offers, orders, i))

  if count == 0 { return }
  cases_come_to_their_orders(offers, menus, cases, orders, count - 1)
  prove spent_at(menus, cases, count - 1) == paid_for(offers, orders, count - 1)
  prove saved_at(menus, cases, count - 1)
    == offers[count - 1].cost_with(0) - lost_on(offers, orders, count - 1)
}

spec fn matches_for(menus: [Menu], orders: [Int]) -> [Int] {
  range_list(0, menus.size)
    .map(i => if 0 <= i < min(menus.size, orders.size) { menus[i].match_for(orders[i]) } else { 0 })
}

proof fn matches_do_as_well(
  offers: [Offer],
  menus: [Menu],
  cases: [Int],
  orders: [Int],
  count: Size,
) {
  require are_menus_of(offers, menus) and count <= menus.size
  require can_place_all(offers, orders) and cases.size == menus.size
  require every i in 0..menus.size { cases[i] == menus[i].match_for(orders[i]) }

  spec first = range_list(0, count)
  claim spent(menus, cases, first) <= first.sum(i => paid_for(offers, orders, i))
  claim saved(menus, cases, first)
    >= cost_of_nothing(offers, count) - first.sum(i => lost_on(offers, orders, i))

  if count == 0 { return }
  matches_do_as_well(offers, menus, cases, orders, count - 1)
  is_matched(menus[count - 1], orders[count - 1])
}
