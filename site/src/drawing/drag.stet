// A point that's being dragged. Each move starts again from the sketch as it was at the press, so
// points that were pushed aside spring back.
import ./axis { Axis }
import ../rules/curve { Curve, one_percent }
import ../rules/sketch { Percent, Sketch }

// A press on the curve may miss it by this many percent of the chart's height.
const aiming_error = 5.0

// A place on the curve's chart, in percents from its left and its bottom.
pub data Spot { x: F64, height: F64 }

// The percent that a press on the curve means.
pub fn Spot.percent_on(self, curve: Curve, axis: Axis) -> Percent {
  above = F64(curve.at_most(axis.nearest_right_edge(@x))) / F64(one_percent)

  // Where the curve is steep, the height of the press says more than its quantity does.
  above.clamp(@height - aiming_error, @height + aiming_error).round().to_int_clamped(1, 99)
}

pub data Drag { pointer: Int, index: Size, from: Spot, to: Spot, start: Sketch }
  where index < start.points.size

// The point moves as far as the pointer has, so it doesn't jump if it was pressed off center.
pub fn Drag.sketch(self, axis: Axis) -> Sketch {
  point = @start.points[@index]
  at_most = F64(point.at_most) + (@to.x - @from.x) / 100.0 * F64(axis.slots())
  percent = F64(point.percent) + @to.height - @from.height

  // The points that it pushes have to stay on the chart too.
  (leftmost, rightmost) = (axis.from - 1 + @index, axis.to - (@start.points.size - 1 - @index))

  var sketch = copy @start
  sketch.slide(@index, at_most.round().to_int_clamped(leftmost, rightmost))
  sketch.lift(@index, percent.round().to_int_clamped(0, 100))
  sketch
}
