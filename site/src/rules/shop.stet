// All that's saved: the products that she's planning for.
import json { Json }
import ./bets { Bet }
import ./costs { Costs }
import ./plan { Budget }
import ./sketch { Point, Quantity, Sketch }
import ./terms { Terms }

pub data Product is Json {
  key id: Int,
  name: Text,
  sketch: Sketch,
  costs: Costs,
  accepted: List<Bet> = [],
  terms: Terms = Terms {},
  on_hand: Quantity = 0,
}

pub fn Product.title(self) -> Text {
  if @name.is_blank() { "Unnamed" } else { @name.trim() }
}

pub data Shop is Json { products: List<Product>, budget: Budget? = none } where products.size >= 1

// The first visit has three shapes to play with: a plain hump, two humps, and just a few items.
pub fn Shop.example() -> Shop {
  var snow_or_not = Sketch(0, 14, 44, 138, 170)
  _ = snow_or_not.add(Point { percent: 35, at_most: 28 })
  _ = snow_or_not.add(Point { percent: 65, at_most: 104 })

  Shop {
    products: [
      Product {
        id: 1,
        name: "Wreaths",
        sketch: Sketch(20, 70, 120, 200, 300),
        costs: Costs { leftover: 9.00, missed: 21.00 },
        terms: Terms { price: 12.00 },
      },
      Product {
        id: 2,
        name: "Sleds",
        sketch: snow_or_not,
        costs: Costs { leftover: 14.00, missed: 12.00 },
        terms: Terms { price: 20.00 },
      },
      Product {
        id: 3,
        name: "Gift hampers",
        sketch: Sketch(0, 4, 9, 16, 25),
        costs: Costs { leftover: 60.00, missed: 35.00 },
        terms: Terms { price: 65.00 },
      },
    ],
  }
}

pub fn Shop.add_product(edit self, now: Moment) {
  claim @products.size == old @products.size + 1

  // The others stay as they were. If one shared the new id, each edit would go to both.
  claim every i, other in old @products {
    @products[i] == other and other.id != @products[@products.size - 1].id
  }

  // Another tab may still show a product that has gone, so the time keeps its id from coming back.
  id = max((@products.map(product => product.id).max() else 0) + 1, now.ms())
  @products.push(Product {
    id,
    name: "",
    sketch: Sketch(0, 25, 50, 75, 100),
    costs: Costs { leftover: 5.00, missed: 10.00 },
  })
}

// Returns the closure's answer, or none if there's no such product.
pub fn Shop.change_product<R: Owned + Copy, E>(
  edit self,
  id: Int,
  make_change: fn(edit Product) -> R fails E,
) -> R? fails E {
  var answer: R? = none
  for edit product in @products {
    if product.id == id { answer = some(make_change(edit product)) }
  }

  answer
}

// The last product stays, so that there's always one to show.
pub fn Shop.remove_product(edit self, id: Int) {
  claim every other in old @products { other.id == id or @products.has(other) }
  claim @products == old @products or @products == (old @products).filter(it => it.id != id)
  claim @products.all(it => it.id != id) or (old @products).all(it => it.id == id)

  others = @products.filter(product => product.id != id)
  if not others.is_empty() { @products = others }
}

// The id of a product that's new or different since `before`.
pub fn Shop.changed_since(self, before: Shop) -> Int? {
  @products.first_where(product => not before.products.has(product))?.id
}
