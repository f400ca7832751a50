import ../rules/samples { Edit, WideEdit, edited, wide, wreaths }

test "an axis has round labels, and starts at zero only if the sketch is near it" {
  expect Axis.around(wreaths(), 150).ticks() == [0, 50, 100, 150, 200, 250, 300, 350]
  expect Axis.around(wreaths(), 0) == Axis.around(wreaths(), 350)
  expect Axis.around(Sketch(5000, 5020, 5050, 5080, 5100), 5050)
    == Axis { from: 4980, to: 5120, step: 20 }
  expect Axis.around(Sketch(0, 0, 1, 2, 3), 1).ticks() == [0, 1, 2, 3, 4]
  expect Axis.around(Sketch(0, 1, 2, 3, 100_000), 2).to == 100_000
}

test "every quantity of a sketch is on its axis, and is found where it's drawn" (
  edits: List<Edit>,
) {
  sketch = edited(edits)
  axis = Axis.around(sketch, sketch.most())
  for quantity in sketch.fewest()..=sketch.most() + 1 {
    expect axis.quantity_at(axis.center_of(quantity)) == quantity
  }
}

test "a sketch of any size has its points on its axis, where they're drawn" (
  scale: u8,
  edits: List<WideEdit>,
) {
  sketch = wide(scale, edits)
  axis = Axis.around(sketch, sketch.most())
  for point in sketch.points {
    expect axis.quantity_at(axis.center_of(point.quantity())) == point.quantity()
    expect axis.nearest_right_edge(axis.right_of(point.quantity())) == point.quantity()
  }
}

test "an axis reaches any stock, as well as the sketch" (
  scale: u8,
  edits: List<WideEdit>,
  stock: Stock,
) {
  sketch = wide(scale, edits)
  axis = Axis.around(sketch, stock)
  expect axis.has(stock) and axis.has(sketch.fewest()) and axis.has(sketch.most())
}

test "an axis passes 100,000 only if her stock does" {
  ends = [100_000, 100_001, 200_000].map(stock => Axis.around(wreaths(), stock).to)
  expect ends == [100_000, 120_000, 200_000]
}
