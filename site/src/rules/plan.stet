// The whole shop's orders, which have to fit her budget together.
import ./budget/menu { Menu }
import ./budget/search { search }
import ./offer { Offer }
import ./order { Money }

pub const max_budget_cents = 1_000_000_000

pub type Budget = Money where 0 <= it.units <= max_budget_cents

// A step takes about a microsecond, so these take under a second, and about a frame.
pub const full_search = 750_000
pub const quick_search = 20_000

// It has an order for each offer. If the search ran out of steps, they may not be the best.
pub data Plan { orders: List<Int>, is_best: Bool }

pub fn Plan.new(offers: [Offer], budget: Budget?, max_steps: Int = full_search) -> Plan {
  if budget is some(limit) and uncut_outlay(offers) > limit.units {
    menus = offers.map(offer => Menu(offer))
    found = search(menus, limit.units, max_steps)
    orders = List.filled_by(menus.size, i => menus[i].order(found.cases[i]))
    return Plan { orders, is_best: found.is_best }
  }

  Plan { orders: offers.map(offer => offer.uncut), is_best: true }
}

// In cents.
pub fn uncut_outlay(offers: [Offer]) -> Int { offers.sum(offer => offer.terms.outlay(offer.uncut)) }

// The expected cost that the budget adds, in millionths of a cent.
pub fn Plan.cost_of_cut(self, offers: [Offer]) -> i128 {
  var added = i128(0)
  for i, offer in offers {
    added += offer.forecast.outcome(@orders[i]).cost - offer.forecast.outcome(offer.uncut).cost
  }

  added
}
