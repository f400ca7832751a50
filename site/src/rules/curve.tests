import ./samples { Edit, WideEdit, edited, flat, wide, wreaths }
import ./shop { Shop }

test "points in a straight line make every quantity between them equally likely" {
  curve = Curve(flat())
  for quantity in 1..=100 { expect curve.exactly(quantity) == 10_000 }
  expect curve.exactly(0) == 0 and curve.exactly(101) == 0
  expect curve.at_most(-7) == 0 and curve.at_most(37) == 370_000 and curve.at_most(999) == certain
  expect curve.nearest_to(254_000) == 25 and curve.nearest_to(256_000) == 26
}

test "ordinary guesses make one hump, which tapers at both ends" {
  curve = Curve(wreaths())
  chances = List.filled_by(301, quantity => curve.exactly(quantity))
  peak = chances.find(chances.max() else 0) else panic("a list has its largest item")
  expect 70 < peak < 120
  for quantity in 0..peak { expect chances[quantity] <= chances[quantity + 1] }
  for quantity in peak..300 { expect chances[quantity] >= chances[quantity + 1] }
  expect 0 < chances[20] < 100 and 0 < chances[300] < 100
}

test "the examples' curves stay as they are, to the last millionth" {
  checksums = Shop.example().products.map(product => {
    curve = Curve(product.sketch)
    List.filled_by(301, n => (n + 1) * curve.at_most(n)).sum()
  })

  expect checksums == [35_801_877_507, 41_811_412_056, 45_384_290_136]
}

test "a tail still tapers, though a guess at the other end is next to its neighbor" {
  (left, right) = (Curve(Sketch(20, 70, 120, 300, 301)), Curve(Sketch(0, 0, 150, 300, 500)))
  for quantity in 20..70 { expect left.exactly(quantity) < left.exactly(quantity + 1) }
  for quantity in 301..500 { expect right.exactly(quantity) > right.exactly(quantity + 1) }
  expect left.exactly(20) < 100 and right.exactly(500) < 100
}

test "the spline has no corner at any point" (scale: u8, edits: List<WideEdit>) {
  stretches = spline.through(wide(scale, edits).points)
  for i in 1..stretches.size {
    expect stretches[i - 1].end_slope == stretches[i].start_slope
  }
}

test "the smallest sketch gives selling nothing a chance" {
  curve = Curve(Sketch(0, 0, 1, 2, 3))
  expect List.filled_by(5, n => curve.exactly(n)) == [100_000, 400_000, 400_000, 100_000, 0]
}

test "the widest and most lopsided sketch still adds up" {
  curve = Curve(Sketch(0, 0, 1, 2, max_quantity))
  expect List.filled_by(max_quantity + 1, n => curve.exactly(n)).sum() == certain
}

test "the curve follows the spline, which never needs more than rounding" (edits: List<Edit>) {
  expect follows_spline(edited(edits))
}

test "the curve follows the spline on a sketch of any size" (scale: u8, edits: List<WideEdit>) {
  expect follows_spline(wide(scale, edits))
}

fn follows_spline(sketch: Sketch) -> Bool {
  curve = Curve(sketch)
  for i, stretch in spline.through(sketch.points) {
    (from, to) = (sketch.points[i], sketch.points[i + 1])
    for quantity in from.at_most..=to.at_most {
      risen = F64(to.percent - from.percent) * stretch.share_risen(quantity - from.at_most)
      gap = F64(curve.at_most(quantity)) - (F64(from.percent) + risen) * 10_000.0
      if not (-1.0 <= gap <= 1.0) { return false }
    }
  }

  true
}
