// The charts' shapes, as SVG paths in a box that's 100 by 100.
import ./axis { Axis }
import ../rules/curve { Curve, one_percent }
import ../rules/sketch { Sketch }

// A chart is at most about a thousand pixels wide, so more corners than this wouldn't show.
const max_samples = 500

// With this many quantities or fewer, the hump has a bar for each.
const max_bars = 70

const hump_height = 92.0

// `height` is measured up from the bottom of the chart.
data Corner { x: F64, height: F64 }

fn line(corners: [Corner]) -> Text {
  "M" + corners.map(at => "{at.x.to_fixed(2)},{(100.0 - at.height).to_fixed(2)}").join(" ")
}

fn stride(axis: Axis) -> Int { axis.slots().ceil_div(max_samples) }

// Evenly spaced quantities across the axis, along with some that the line has to go through.
fn samples(axis: Axis, take landmarks: List<Int>) -> List<Int> {
  for i in 0..axis.slots().ceil_div(stride(axis)) { landmarks.push(axis.from + i * stride(axis)) }

  landmarks.push(axis.to)
  landmarks.sort()
  landmarks.dedup()
  landmarks
}

pub fn height_of(chance: Int) -> F64 { F64(chance) / F64(one_percent) }

pub fn cumulative(curve: Curve, sketch: Sketch, axis: Axis) -> Text {
  quantities = samples(axis, sketch.points.map(point => Int(point.at_most)) + [axis.from - 1])
  line(quantities.map(n => Corner { x: axis.right_of(n), height: height_of(curve.at_most(n)) }))
}

// Closes a line that runs right across the chart, so that what's under it can be filled.
pub fn area_under(path: Str) -> Text { "{path} V100 H0 Z" }

// Some neighboring quantities, and their mean chance.
data Column { left: F64, right: F64, chance: F64 }

pub fn hump(curve: Curve, axis: Axis) -> Text {
  width = stride(axis)
  columns = List.filled_by(axis.slots().ceil_div(width), i => {
    from = axis.from + i * width
    column(curve, axis, from, min(from + width - 1, axis.to))
  })

  tallest = columns.max_by(it => it.chance) else panic("an axis has slots")
  scale = hump_height / tallest.chance
  if axis.slots() <= max_bars {
    return columns.filter(it => it.chance > 0.0).map(it => bar(it, scale)).join(" ")
  }

  tops = columns.map(it => Corner { x: (it.left + it.right) / 2.0, height: it.chance * scale })
  "{line(tops)} V100 H{tops[0].x.to_fixed(2)} Z"
}

fn column(curve: Curve, axis: Axis, from: Int, to: Int) -> Column {
  chance = F64(curve.at_most(to) - curve.at_most(from - 1)) / F64(to - from + 1)
  Column { left: axis.left_of(from), right: axis.right_of(to), chance }
}

fn bar(column: Column, scale: F64) -> Text {
  gap = (column.right - column.left) / 10.0
  (left, right, height) = (column.left + gap, column.right - gap, column.chance * scale)
  "{line([Corner { x: left, height }, Corner { x: right, height }])} V100 H{left.to_fixed(2)} Z"
}
