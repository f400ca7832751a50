// Changes to the points of the open product's sketch.
import ./desk
import ./dragging
import ./saving
import ./shown
import ../rules/sketch { Percent, Point, Sketch }
import ../rules/typed_percent { Refusal, with_percent }

// The closure gets the point's index. Returns false, without calling it, if another tab has taken
// the point away.
fn change_point<E>(point: Point, make_change: fn(edit Sketch, Size) fails E) -> ignorable Bool
    fails E {
  desk.change(it => {
    index = it.sketch.points.find_where(other => other.percent == point.percent) else return false
    make_change(edit it.sketch, index)
    true
  }) else false
}

pub fn set_quantity(point: Point, quantity: Int) {
  change_point(
    point,
    (sketch, index) => sketch.slide(index, point.at_most + quantity - point.quantity()),
  )
}

pub fn lift_point(point: Point, percent: Int) {
  change_point(point, (sketch, index) => sketch.lift(index, percent))
}

pub fn set_percent(point: Point, percent: Percent) fails Refusal {
  is_found = change_point(point, (sketch, index) => sketch = with_percent(sketch, index, percent))
  if not is_found { fail Refusal.point_gone }
}

pub fn remove_point(point: Point) { change_point(point, (sketch, index) => sketch.remove(index)) }

pub fn add_point() {
  point = shown.forecast.curve.point_at(shown.sketch.roomiest_percent() else return)
  desk.change(it => _ = it.sketch.add(point))
}

// Saves a drag, as one step to undo.
pub fn drop_point(pointer: Int) {
  saving.catch_up()  // If another tab has saved a change, this ends the drag.
  if not dragging.is_by(pointer) { return }
  dropped = copy shown.sketch
  dragging.cancel()
  desk.change(it => it.sketch = dropped)
}
