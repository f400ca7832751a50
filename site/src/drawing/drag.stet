// A point that's being dragged. Each move starts again from the sketch as it was at the press, so
// points that were pushed aside spring back.
import ./axis { Axis }
import ../rules/sketch { Sketch }

// A place on the curve's chart, in percents from its left and its bottom.
pub data Spot { x: F64, height: F64 }

pub data Drag { pointer: Int, index: Size, from: Spot, to: Spot, start: Sketch }
  where index < start.points.size

// The point moves as far as the pointer has, so it doesn't jump if it was pressed off center.
pub fn Drag.sketch(self, axis: Axis) -> Sketch {
  point = @start.points[@index]
  at_most = F64(point.at_most) + (@to.x - @from.x) / 100.0 * F64(axis.slots())
  percent = F64(point.percent) + @to.height - @from.height

  // The points that it pushes have to stay on the chart too.
  (leftmost, rightmost) = (axis.from - 1 + @index, axis.to - (@start.points.size - 1 - @index))

  var sketch = copy @start
  sketch.slide(@index, at_most.round().to_int_clamped(leftmost, rightmost))
  sketch.lift(@index, percent.round().to_int_clamped(0, 100))
  sketch
}
