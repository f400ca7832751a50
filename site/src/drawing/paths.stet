// The charts' shapes, as SVG paths in a box that's 100 by 100.
import ./axis { Axis, round_step }
import ../rules/curve { Curve, certain, one_percent }
import ../rules/forecast { Forecast }
import ../rules/offer { Offer }
import ../rules/sketch { Sketch, max_quantity }

// A chart is at most about a thousand pixels wide, so more corners than this wouldn't show.
const max_samples = 500

// With this many quantities or fewer, the hump has a bar for each.
const max_bars = 70

const hump_height = 92.0

// `height` is measured up from the bottom of the chart.
data Corner { x: F64, height: F64 }

fn line(corners: [Corner]) -> Text {
  "M" + corners.map(at => "{at.x.to_fixed(2)},{(100.0 - at.height).to_fixed(2)}").join(" ")
}

// A line, and the same line closed along the bottom of the chart so that it can be filled.
pub data Trace { line: Text, area: Text }

fn trace_of(corners: [Corner]) -> Trace {
  path = line(corners)
  Trace { area: "{path} V100 H{corners[0].x.to_fixed(2)} Z", line: path }
}

fn stride(axis: Axis) -> Int { axis.slots().ceil_div(max_samples) }

// Evenly spaced quantities across the axis, along with some that the line has to go through.
fn samples(axis: Axis, take landmarks: List<Int>) -> List<Int> {
  for i in 0..axis.slots().ceil_div(stride(axis)) { landmarks.push(axis.from + i * stride(axis)) }

  landmarks.push(axis.to)
  landmarks.sort()
  landmarks.dedup()
  landmarks
}

pub fn height_of(chance: Int) -> F64 { F64(chance) / F64(one_percent) }

pub fn cumulative(curve: Curve, sketch: Sketch, axis: Axis) -> Trace {
  quantities = samples(axis, sketch.points.map(point => Int(point.at_most)) + [axis.from - 1])
  trace_of(quantities.map(n => Corner { x: axis.right_of(n), height: height_of(curve.at_most(n)) }))
}

// A round number of dollars for the top of the chart of costs, which are highest at one end of it.
pub fn cost_ceiling(forecast: Forecast, axis: Axis) -> Int {
  dollar = 100 * certain
  highest = max(forecast.outcome(axis.from).cost, forecast.outcome(axis.to).cost)
  step = round_step(highest.ceil_div(8 * dollar)) * dollar
  max(highest.ceil_div(step), 1) * step
}

fn cost_corners(forecast: Forecast, axis: Axis, stocks: [Int]) -> List<Corner> {
  scale = 100.0 / F64(cost_ceiling(forecast, axis))
  stocks.map(n => Corner { x: axis.center_of(n), height: F64(forecast.outcome(n).cost) * scale })
}

pub fn costs(forecast: Forecast, stock: Int, axis: Axis) -> Trace {
  stocks = samples(axis, [forecast.ideal, stock].filter(n => axis.has(n)))
  trace_of(cost_corners(forecast, axis, stocks))
}

// The orders that she can place, along the line of costs at the stocks that they'd bring her to.
// Each has a dot, unless they're single items or too many to tell apart. Then a line joins the
// first to the last.
pub data Placeable { dots: Text, line: Text }

pub fn placeable(offer: Offer, axis: Axis) -> Placeable {
  (forecast, size, on_hand) = (offer.forecast, offer.terms.per_case, offer.on_hand)
  fewest = max(offer.terms.fewest_cases(), (axis.from - on_hand).ceil_div(size))
  most = min(axis.to - on_hand, max_quantity).floor_div(size)
  var dotted: List<Int> = if axis.has(on_hand) { [on_hand] } else { [] }
  var joined = ""
  if fewest >= most or (size > 1 and most - fewest < max_samples) {
    for cases in fewest..=most { dotted.push(on_hand + cases * size) }
  } else {
    (first, last) = (on_hand + fewest * size, on_hand + most * size)
    stocks = samples(axis, [first, last, forecast.ideal]).filter(n => first <= n <= last)
    joined = line(cost_corners(forecast, axis, stocks))
  }

  dots = cost_corners(forecast, axis, dotted).map(at => "{line([at])} h0")
  Placeable { dots: dots.join(" "), line: joined }
}

// Some neighboring quantities, and their mean chance.
data Column { left: F64, right: F64, chance: F64 }

pub fn hump(curve: Curve, axis: Axis) -> Text {
  width = stride(axis)
  columns = List.filled_by(axis.slots().ceil_div(width), i => {
    from = axis.from + i * width
    column(curve, axis, from, min(from + width - 1, axis.to))
  })

  tallest = columns.max_by(it => it.chance) else panic("an axis has slots")
  scale = hump_height / tallest.chance
  if axis.slots() <= max_bars {
    return columns.filter(it => it.chance > 0.0).map(it => bar(it, scale)).join(" ")
  }

  tops = columns.map(it => Corner { x: (it.left + it.right) / 2.0, height: it.chance * scale })
  trace_of(tops).area
}

fn column(curve: Curve, axis: Axis, from: Int, to: Int) -> Column {
  chance = F64(curve.at_most(to) - curve.at_most(from - 1)) / F64(to - from + 1)
  Column { left: axis.left_of(from), right: axis.right_of(to), chance }
}

fn bar(column: Column, scale: F64) -> Text {
  gap = (column.right - column.left) / 10.0
  (left, right, height) = (column.left + gap, column.right - gap, column.chance * scale)
  trace_of([Corner { x: left, height }, Corner { x: right, height }]).area
}
