// Sketches and shops for the tests of the rules, and a slow model of the cost.
import ./costs { Costs, Money }
import ./curve { Curve }
import ./shop { Product }
import ./sketch { Percent, Point, Quantity, Sketch }
import ./terms { Terms }

pub fn wreaths() -> Sketch { Sketch(20, 70, 120, 200, 300) }

// Its points are in a straight line, so each quantity from 1 to 100 has a chance of 1%.
pub fn flat() -> Sketch { Sketch(1, 10, 50, 90, 100) }

pub type Edit = slide(index: u8, at_most: u8) | add(percent: u8, at_most: u8)

// Any sketch that dragging could make, including cramped and lopsided ones.
pub fn edited(edits: [Edit]) -> Sketch {
  var sketch = wreaths()
  for change in edits {
    match change {
      :slide(index, at_most) => sketch.slide(Int(index) % sketch.points.size, at_most)
      :add(percent, at_most) => _ = sketch.add(Point { percent: percent % 100, at_most })
    }
  }

  sketch
}

pub type WideEdit = slide(index: u8, at_most: Quantity) | add(percent: Percent, at_most: Quantity)

// The same over the whole range of quantities, starting from a sketch of any size.
pub fn wide(scale: u8, edits: [WideEdit]) -> Sketch {
  times = Int(scale) + 1
  var sketch = Sketch(20 * times, 70 * times, 120 * times, 200 * times, 390 * times)
  for change in edits {
    match change {
      :slide(index, at_most) => sketch.slide(Int(index) % sketch.points.size, at_most)
      :add(percent, at_most) => _ = sketch.add(Point { percent, at_most })
    }
  }

  sketch
}

// Adds up every season's cost, one at a time.
pub fn slow_cost(curve: Curve, costs: Costs, stock: Int) -> Int {
  var total = 0
  for wanted in 0..=curve.most() {
    cents =
      max(stock - wanted, 0) * costs.leftover.units + max(wanted - stock, 0) * costs.missed.units
    total += curve.exactly(wanted) * cents
  }

  total
}

// Twenty products that differ by only a cent in price, which makes very many near ties.
pub fn near_twins() -> List<Product> {
  List.filled_by(20, i => Product {
    id: i + 1,
    name: "Twin {i + 1}",
    sketch: Sketch(0, 200, 400, 700, 900),
    costs: Costs { leftover: 20.00, missed: 50.00 },
    terms: Terms { price: Money.units(3900 + i) },
  })
}

// An ordinary shop.
pub fn twenty_products() -> List<Product> {
  List.filled_by(20, i => {
    k = i + 1
    Product {
      id: k,
      name: "Product {k}",
      sketch: Sketch(0, 20 + 2 * k, 50 + 5 * k, 90 + 9 * k, 150 + 15 * k),
      costs: Costs { leftover: Money.units(100 * (3 + k)), missed: Money.units(100 * (30 - k)) },
      terms: Terms {
        price: Money.units(500 + 125 * k),
        per_case: if k % 2 == 0 { 6 } else { 1 },
        minimum: if k % 5 == 0 { 48 } else { 0 },
      },
    }
  })
}
