import json
import ./samples { wreaths }

fn quantities(sketch: Sketch) -> List<Int> { sketch.points.map(point => point.quantity()) }

test "a point that slides pushes only those in its way" {
  var sketch = wreaths()
  sketch.slide(1, 150)
  expect quantities(sketch) == [20, 150, 151, 200, 300]
  sketch.slide(3, 10)
  expect quantities(sketch) == [8, 8, 9, 10, 300]
}

test "a slide leaves room for the other points at both ends" {
  var sketch = wreaths()
  sketch.slide(4, -50)
  expect quantities(sketch) == [0, 0, 1, 2, 3]
  sketch.slide(1, 5_000_000)
  expect quantities(sketch) == [0, 99_997, 99_998, 99_999, 100_000]
}

test "an added point stays between its neighbors" {
  var sketch = wreaths()
  expect sketch.add(Point { percent: 30, at_most: 250 }) == 2
  expect sketch.points[2] == Point { percent: 30, at_most: 119 }
  sketch.lift(2, 80)
  expect sketch.points[2].percent == 49
  sketch.lift(2, -5)
  expect sketch.points[2].percent == 11
  sketch.remove(2)
  expect sketch == wreaths()
}

test "no point is added at a percent that's taken, or between neighboring quantities" {
  var sketch = Sketch(0, 4, 5, 8, 12)
  expect sketch.add(Point { percent: 50, at_most: 6 }) is none
  expect sketch.add(Point { percent: 30, at_most: 4 }) is none
}

test "the five guesses can't be lifted or removed" {
  var sketch = wreaths()
  index = each(0..5)
  sketch.lift(index, 33)
  sketch.remove(index)
  expect sketch == wreaths()
}

test "a saved sketch is refused if it falls or lacks a guess" {
  saved = json.encode(wreaths())
  expect json.try_decode<Sketch>(saved) == wreaths()
  expect json.try_decode<Sketch>(saved.replace("120", "60")) is none
  expect json.try_decode<Sketch>(saved.replace("50", "51")) is none
  expect json.try_decode<Sketch>(`{"points":[]}`) is none
}

test "a new point is offered in the tallest gap that has a free quantity" {
  expect Sketch(0, 10, 11, 40, 50).roomiest_percent() == 70
  expect Sketch(0, 0, 1, 2, 50).roomiest_percent() == 95
  expect Sketch(0, 0, 1, 2, 3).roomiest_percent() is none
}

test "pinned points move the others only as far as they must" {
  expect quantities(
    wreaths().pinned(Point { percent: 30, at_most: 60 }, Point { percent: 70, at_most: 210 })
  ) == [20, 59, 60, 120, 210, 211, 300]
}
