// The scale of quantities that the charts share. Positions are percents of a chart's width.
import ../rules/forecast { Stock, max_stock }
import ../rules/sketch { Sketch, max_quantity }

// Each quantity from `from` to `to` has a slot of equal width, and every `step`th has a label.
pub data Axis { from: Int, to: Int, step: Int } where 0 <= from < to and step >= 1

// It only reaches further than the sketch needs if her stock would be off it.
pub fn Axis.around(sketch: Sketch, stock: Stock) -> Axis {
  usual = spanning(sketch.fewest(), sketch.most())
  if usual.has(stock) {
    usual
  } else {
    spanning(min(sketch.fewest(), stock), max(sketch.most(), stock))
  }
}

// It leaves room on both sides, so that the ends of the sketch can be dragged outward.
fn spanning(lowest: Int, highest: Int) -> Axis {
  span = highest - lowest
  margin = span.ceil_div(10)
  step = round_step((span + 2 * margin).ceil_div(7))
  from = max(lowest - margin, 0) / step * step
  limit = if highest <= max_quantity { max_quantity } else { max_stock }
  to = min((highest + margin).ceil_div(step) * step, limit)
  Axis { from, to, step }
}

// The first of 1, 2, 5, 10, 20, 50 and so on that's at least this large.
pub fn round_step(least: Int) -> Int {
  var power = 1
  loop {
    for digit in [1, 2, 5] {
      if digit * power >= least { return digit * power }
    }

    power *= 10
  }
}

pub fn Axis.slots(self) -> Int { @to - @from + 1 }

pub fn Axis.has(self, quantity: Int) -> Bool { @from <= quantity <= @to }

pub fn Axis.ticks(self) -> List<Int> {
  List.filled_by((@to - @from) / @step + 1, i => @from + i * @step)
}

pub fn Axis.left_of(self, quantity: Int) -> F64 { 100.0 * F64(quantity - @from) / F64(@slots()) }

// The curve has taken in a quantity's whole chance only at the right of its slot.
pub fn Axis.right_of(self, quantity: Int) -> F64 { @left_of(quantity + 1) }

pub fn Axis.center_of(self, quantity: Int) -> F64 {
  (@left_of(quantity) + @right_of(quantity)) / 2.0
}

pub fn Axis.quantity_at(self, position: F64) -> Int {
  (F64(@from) + position / 100.0 * F64(@slots())).floor().to_int_clamped(@from, @to)
}

// The quantity whose slot ends nearest to this position.
pub fn Axis.nearest_right_edge(self, position: F64) -> Int {
  @quantity_at(position - @center_of(@from))
}
