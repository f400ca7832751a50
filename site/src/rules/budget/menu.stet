// A product as the budget sees it: the numbers of cases that are worth ordering, what each takes
// from the budget, and how much expected cost it saves beside ordering nothing.
import ../costs { later_items_add_more }
import ../offer { Offer }
import ../sketch { Quantity }

// She may order no cases, or any number from the fewest to the most. `case_price` is in cents.
pub type Menu {
  pub readonly offer: Offer,
  pub readonly fewest: Quantity,
  pub readonly most: Quantity,
  pub readonly case_price: Size,
  cost_of_nothing: Int,
}
  claim @most * @offer.terms.per_case == @offer.uncut
  claim @case_price == @offer.terms.per_case * @offer.terms.cents_each()
  claim @fewest == if @case_price == 0 { @most } else { min(@offer.terms.fewest_cases(), @most) }
  claim @cost_of_nothing == @offer.cost_with(0)

// More than the uncut order saves no more, and less of what's free leaves no more to spend.
pub fn Menu.new(take offer: Offer) -> Menu {
  claim identical(result.offer, offer)

  terms = offer.terms
  (most, case_price) = (offer.uncut / terms.per_case, terms.outlay(terms.per_case))
  fewest = if case_price == 0 { most } else { min(terms.fewest_cases(), most) }
  Menu { cost_of_nothing: offer.outcome(0).cost, offer, fewest, most, case_price }
}

pub spec fn Menu.has(self, cases: Int) -> Bool { cases == 0 or @fewest <= cases <= @most }

pub spec fn Menu.spent_on(self, cases: Int) -> Int { cases * @case_price }

pub spec fn Menu.saved_by(self, cases: Int) -> Int {
  opaque
  @offer.cost_with(0) - @offer.cost_with(cases * @offer.terms.per_case)
}

pub fn Menu.order(self, cases: Int) -> Int { cases * @offer.terms.per_case }

pub fn Menu.outlay(self, cases: Int) -> Int { cases * @case_price }

// In millionths of a cent.
pub fn Menu.saving(self, cases: Int) -> Int {
  claim result == @saved_by(cases)

  @cost_of_nothing - @offer.outcome(@order(cases)).cost
}

// What money is worth elsewhere in the shop: this much saving for this many cents.
pub data Rate { saving: i128, cents: Int } where saving >= 0 and cents >= 1

// What some cases save, less what their outlay would save elsewhere, times the rate's cents.
pub spec fn Rate.net(self, saving: Int, outlay: Int) -> Int { saving * @cents - @saving * outlay }

pub spec fn Menu.gained_by(self, rate: Rate, cases: Int) -> Int {
  rate.net(@saved_by(cases), @spent_on(cases))
}

pub fn Menu.gain(self, rate: Rate, cases: Int) -> i128 {
  claim result == @gained_by(rate, cases)

  i128(@saving(cases)) * rate.cents - rate.saving * @outlay(cases)
}

// The number of cases from the fewest to the most that gains most at this rate. Each case saves no
// more than the one before it, so that's where one more would first gain nothing.
pub fn Menu.peak(self, rate: Rate) -> Int {
  claim @fewest <= result <= @most
  claim every other in @fewest..=@most { @gained_by(rate, other) <= @gained_by(rate, result) }

  enough = rate.saving * @case_price / rate.cents
  var low: Int = @fewest, high: Int = @most
  while low < high {
    invariant @fewest <= low <= high <= @most
    invariant low == @fewest or @gained_by(rate, low - 1) <= @gained_by(rate, low)
    invariant high == @most or @gained_by(rate, high + 1) <= @gained_by(rate, high)

    middle = (low + high) / 2
    proof a_case_gains_if_it_saves_enough(self, rate, middle)
    if @saving(middle + 1) - @saving(middle) > enough { low = middle + 1 } else { high = middle }
  }

  prove every other in @fewest..=@most { @gained_by(rate, other) <= @gained_by(rate, low) } by {
    if other > low { more_gain_no_more(self, rate, low, other) }
    if other < low { fewer_gain_no_more(self, rate, low, other) }
  }

  low
}

// The same, where she may also order none.
pub fn Menu.pick(self, rate: Rate) -> Int {
  claim @is_pick(rate, result)

  proof nothing_saves_nothing(self)
  peak = @peak(rate)
  if @gain(rate, peak) > 0 { peak } else { 0 }
}

pub spec fn Menu.is_pick(self, rate: Rate, cases: Int) -> Bool {
  @has(cases) and every other in 0..=@most {
    if @has(other) { @gained_by(rate, other) <= @gained_by(rate, cases) }
  }
}

pub proof fn nothing_saves_nothing(menu: Menu) { claim menu.saved_by(0) == 0 }

proof fn a_case_gains_if_it_saves_enough(menu: Menu, rate: Rate, cases: Int) {
  claim (menu.gained_by(rate, cases + 1) > menu.gained_by(rate, cases))
    == (menu.saved_by(cases + 1) - menu.saved_by(cases)
      > rate.saving * menu.case_price / rate.cents)
}

// The gains rise to one peak, and never rise after it.
proof fn later_cases_gain_less(menu: Menu, rate: Rate, earlier: Int, later: Int) {
  require 0 <= earlier <= later <= menu.most
  claim menu.gained_by(rate, later + 1) - menu.gained_by(rate, later)
    <= menu.gained_by(rate, earlier + 1) - menu.gained_by(rate, earlier)

  spec (forecast, size) = (menu.offer.forecast, menu.offer.terms.per_case)
  spec (smaller, larger) = (menu.offer.on_hand + earlier * size, menu.offer.on_hand + later * size)
  later_items_add_more(forecast.curve, forecast.costs, smaller, larger, size)
  mul_monotonic(
    menu.saved_by(later + 1) - menu.saved_by(later),
    menu.saved_by(earlier + 1) - menu.saved_by(earlier),
    rate.cents,
  )
}

pub proof fn more_gain_no_more(menu: Menu, rate: Rate, cases: Int, more: Int) {
  require 0 <= cases <= more <= menu.most
  require menu.gained_by(rate, cases + 1) <= menu.gained_by(rate, cases)
  claim menu.gained_by(rate, more) <= menu.gained_by(rate, cases)

  if more == cases { return }
  more_gain_no_more(menu, rate, cases, more - 1)
  later_cases_gain_less(menu, rate, cases, more - 1)
}

pub proof fn fewer_gain_no_more(menu: Menu, rate: Rate, cases: Int, fewer: Int) {
  require 0 <= fewer <= cases <= menu.most
  require menu.gained_by(rate, cases - 1) <= menu.gained_by(rate, cases)
  decreases cases - fewer
  claim menu.gained_by(rate, fewer) <= menu.gained_by(rate, cases)

  if fewer == cases { return }
  fewer_gain_no_more(menu, rate, cases, fewer + 1)
  later_cases_gain_less(menu, rate, fewer, cases - 1)
}

// For any order that she can place, the menu has one that costs no more and saves no less.
pub spec fn Menu.match_for(self, order: Int) -> Int {
  if @case_price == 0 or order >= @offer.uncut { @most } else { order / @offer.terms.per_case }
}

pub proof fn is_matched(menu: Menu, order: Quantity) {
  require menu.offer.terms.can_place(order)

  spec cases = menu.match_for(order)
  claim menu.has(cases) and menu.spent_on(cases) <= order * menu.offer.terms.cents_each()
  claim menu.saved_by(cases) >= menu.offer.cost_with(0) - menu.offer.cost_with(order)
}
