// Orders for some of the products, on the way to a whole set.
import ./menu { Menu }
import ./totals { is_choice, places, saved, saves_at_most, spent }

// `cases` has 0 for each product that's undecided. However those are decided, the whole set can't
// save more than `promise`.
pub data Basket { cases: List<Int>, outlay: Int, saving: i128, promise: i128 }

// Its cases are on the menus, its totals are theirs, and she can pay for it.
pub spec fn Basket.is_sound(self, menus: [Menu], budget: Int) -> Bool {
  opaque
  is_choice(menus, @cases)
    and @outlay == spent(menus, @cases, places(menus))
    and @saving == saved(menus, @cases, places(menus))
    and @outlay <= budget
}

// However the rest are decided within the budget, the whole set saves no more than `limit`.
pub spec fn Basket.is_capped(self, menus: [Menu], rest: [Int], budget: Int, limit: Int) -> Bool {
  saves_at_most(menus, rest, budget - @outlay, limit - @saving)
}

pub fn Basket.empty(menus: [Menu]) -> Basket {
  claim result.outlay == 0 and result.saving == 0
  claim every budget: Size { result.is_sound(menus, budget) }

  prove every menu in menus { menu.saved_by(0) == 0 }
  Basket { cases: List.filled(menus.size, 0), outlay: 0, saving: 0, promise: i128.max_value() }
}

// Whatever could be added to the other could be added to this one, and would save no less.
pub fn Basket.dominates(self, other: Basket) -> Bool {
  @outlay <= other.outlay and @saving >= other.saving
}

// Ties go to the least outlay, and then to the smaller order for the product that comes first.
pub fn Basket.is_better(self, other: Basket) -> Bool {
  if @saving != other.saving { return @saving > other.saving }
  if @outlay != other.outlay { @outlay < other.outlay } else { @cases < other.cases }
}

pub fn Basket.is_more_promising(self, other: Basket) -> Bool {
  if @promise != other.promise { @promise > other.promise } else { @cases < other.cases }
}

// Of those that dominate each other, it keeps the better.
pub fn undominated(take baskets: List<Basket>) -> List<Basket> {
  claim every kept in result { (old baskets).has(kept) }
  claim every basket in old baskets {
    any kept in result { kept.dominates(basket) }
  }

  baskets.sort_with((a, b) => a.outlay < b.outlay or (a.outlay == b.outlay and a.is_better(b)))
  var kept = List<Basket>()
  for basket in baskets {
    if kept.is_empty() or not kept[kept.size - 1].dominates(basket) { kept.push(basket) }
  }

  kept
}
