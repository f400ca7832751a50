import ./samples { flat }

fn with_point(take sketch: Sketch, percent: Percent, at_most: u8) -> Sketch {
  _ = sketch.add(Point { percent, at_most }) else panic("there was no room")
  sketch
}

test "a percent keeps its quantity between its neighbors, and goes onto the curve past them" {
  sketch = with_point(flat(), 30, 30)
  expect with_percent(sketch, 2, 30) == sketch
  expect with_percent(sketch, 2, 49) == with_point(flat(), 49, 30)
  expect with_percent(sketch, 2, 51) == with_point(flat(), 51, 51)
  expect with_percent(sketch, 2, 4) == with_point(flat(), 4, 4)
}

test "where the curve is nearest at a neighbor, the point takes the free quantity beside it" {
  cramped = Sketch(0, 1, 5, 8, 10)
  sketch = with_point(cramped, 30, 3)
  for percent in 1..10 {
    expect with_percent(sketch, 2, percent) == with_point(cramped, percent, 0)
    expect with_percent(sketch, 2, 90 + percent) == with_point(cramped, 90 + percent, 9)
  }
}

test "a percent is refused if it's taken, or has no free quantity" {
  sketch = with_point(Sketch(70, 70, 120, 200, 201), 30, 98)
  for percent in [0, 10, 50, 90, 100] {
    expect with_percent(sketch, 2, percent) fails Refusal.taken
  }

  for percent in [5, 95] {
    expect with_percent(sketch, 2, percent) fails Refusal.no_room
  }
}
