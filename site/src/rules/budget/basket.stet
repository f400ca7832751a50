// Orders for some of the products, on the way to a whole set.

// `cases` has 0 for each product that's undecided. However those are decided, the whole set can't
// save more than `promise`.
pub data Basket { cases: List<Int>, outlay: Int, saving: i128, promise: i128 }

pub fn Basket.empty(products: Size) -> Basket {
  Basket { cases: List.filled(products, 0), outlay: 0, saving: 0, promise: i128.max_value() }
}

// Ties go to the least outlay, and then to the smaller order for the product that comes first.
pub fn Basket.is_better(self, other: Basket) -> Bool {
  if @saving != other.saving { return @saving > other.saving }
  if @outlay != other.outlay { @outlay < other.outlay } else { @cases < other.cases }
}

pub fn Basket.is_more_promising(self, other: Basket) -> Bool {
  if @promise != other.promise { @promise > other.promise } else { @cases < other.cases }
}

// Drops each basket that another is better than, for no more outlay. Whatever could be added to it
// could be added to that one.
pub fn undominated(take baskets: List<Basket>) -> List<Basket> {
  baskets.sort_with((a, b) => if a.outlay != b.outlay {
    a.outlay < b.outlay
  } else {
    a.is_better(b)
  })

  var kept = List<Basket>()
  for basket in take baskets {
    if kept.is_empty() or basket.saving > kept[kept.size - 1].saving { kept.push(basket) }
  }

  kept
}
