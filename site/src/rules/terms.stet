// What a supplier charges for a product, and which orders they'll take.
import json { Json }
import ./costs { Cost }
import ./sketch { Quantity, max_quantity }

pub type CaseSize = Int where 1 <= it <= max_quantity

pub data Terms is Json { price: Cost? = none, per_case: CaseSize = 1, minimum: Quantity = 0 }

// This defines the orders that she can place.
pub spec fn Terms.can_place(self, order: Int) -> Bool {
  order == 0 or (order % @per_case == 0 and @minimum <= order <= 100_000)
}

// The smallest order that isn't nothing.
pub fn Terms.fewest_cases(self) -> Int { max(@minimum.ceil_div(@per_case), 1) }

pub fn Terms.allows(self, order: Int) -> Bool {
  claim result == @can_place(order)

  order == 0 or (order % @per_case == 0 and order >= @minimum and order <= max_quantity)
}

// In cents. A product with no price adds nothing to what she pays.
pub fn Terms.outlay(self, order: Quantity) -> Int { order * @cents_each() }

pub fn Terms.cents_each(self) -> Int { @price?.units else 0 }

// This lets the code count in cases.
pub proof fn placed_in_cases(terms: Terms, order: Quantity) {
  require terms.can_place(order)
  claim order / terms.per_case * terms.per_case == order
  claim order == 0 or order / terms.per_case >= terms.fewest_cases()
}
