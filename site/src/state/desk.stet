// What she's working on, and all that follows from it.
import ../drawing/axis { Axis }
import ../rules/forecast { Forecast }
import ../rules/order { Costs }
import ../rules/sketch { Sketch }

pub var sketch = Sketch(20, 70, 120, 200, 300)

pub live forecast = Forecast(@sketch, Costs { leftover: 9.00, missed: 21.00 })
pub live axis = Axis.around(@sketch)

pub fn set_quantity(index: Size, quantity: Int) {
  point = @sketch.points[index]
  @sketch.slide(index, point.at_most + quantity - point.quantity())
}
