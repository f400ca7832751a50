// Sketches for the tests of the rules.
import ./sketch { Point, Sketch }

pub fn wreaths() -> Sketch { Sketch(20, 70, 120, 200, 300) }

// Its points are in a straight line, so each quantity from 1 to 100 has a chance of 1%.
pub fn flat() -> Sketch { Sketch(1, 10, 50, 90, 100) }

pub type Edit = slide(index: u8, at_most: u8) | add(percent: u8, at_most: u8)

// Any sketch that dragging could make, including cramped and lopsided ones.
pub fn edited(edits: [Edit]) -> Sketch {
  var sketch = wreaths()
  for change in edits {
    match change {
      :slide(index, at_most) => sketch.slide(Int(index) % sketch.points.size, at_most)
      :add(percent, at_most) => _ = sketch.add(Point { percent: percent % 100, at_most })
    }
  }

  sketch
}
