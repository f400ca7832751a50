// A product as the budget sees it: the numbers of cases that are worth ordering, what each takes
// from the budget, and how much expected cost it saves beside ordering nothing.
import ../offer { Offer }

// She may order no cases, or any number from the fewest to the most. `case_price` is in cents.
pub type Menu {
  pub readonly offer: Offer,
  pub readonly fewest: Int,
  pub readonly most: Int,
  pub readonly case_price: Int,
  cost_of_nothing: Int,
}

// More than the uncut order saves no more, and less of what's free leaves no more to spend.
pub fn Menu.new(take offer: Offer) -> Menu {
  terms = offer.terms
  (most, case_price) = (offer.uncut / terms.per_case, terms.outlay(terms.per_case))
  fewest = if case_price == 0 { most } else { min(terms.fewest_cases(), most) }
  Menu { cost_of_nothing: offer.forecast.outcome(0).cost, offer, fewest, most, case_price }
}

pub fn Menu.order(self, cases: Int) -> Int { cases * @offer.terms.per_case }

pub fn Menu.outlay(self, cases: Int) -> Int { cases * @case_price }

// In millionths of a cent.
pub fn Menu.saving(self, cases: Int) -> Int {
  @cost_of_nothing - @offer.forecast.outcome(@order(cases)).cost
}

// What money is worth elsewhere in the shop: this much saving for this many cents.
pub data Rate { saving: i128, cents: Int } where saving >= 0 and cents >= 1

// What these cases save, less what their outlay would save elsewhere, times the rate's cents.
pub fn Menu.gain(self, rate: Rate, cases: Int) -> i128 {
  i128(@saving(cases)) * rate.cents - rate.saving * @outlay(cases)
}

// The number of cases from the fewest to the most that gains most at this rate. Each case saves no
// more than the one before it, so that's where one more would first gain nothing.
pub fn Menu.peak(self, rate: Rate) -> Int {
  enough = rate.saving * @case_price / rate.cents
  var low = @fewest, high = @most
  while low < high {
    middle = (low + high) / 2
    if @saving(middle + 1) - @saving(middle) > enough { low = middle + 1 } else { high = middle }
  }

  low
}

// The same, where she may also order none.
pub fn Menu.pick(self, rate: Rate) -> Int {
  peak = @peak(rate)
  if @gain(rate, peak) > 0 { peak } else { 0 }
}
