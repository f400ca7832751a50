// Pointing at the charts, for the page tests. As in `corners`, a spot is in percents from the left
// and from the bottom of its chart.
import test_tabs { BrowserTab, css }
import ./drawing/drag { Spot }
import ./reading { corners }

// Where a point would be, on the axis of `open_flat`.
pub fn on_flat(at_most: Int, percent: Int) -> Spot {
  Spot { x: F64(at_most + 1) / 1.21, height: F64(percent) }
}

// Where the curve is drawn at this percent. If she has a point there, that's where it is.
pub fn on_curve(tab: BrowserTab, percent: Int) -> Spot {
  (x, height) =
    corners(tab, "#curve .line").min_by(it => (it.1 - F64(percent)).abs()) else panic("it's drawn")
  Spot { x, height }
}

// A spot's pixels, from the left and from the top of a chart.
pub fn pixels(tab: BrowserTab, plot: Str, spot: Spot) -> (F64, F64) {
  box = tab.bounding_box(plot)
  (box.width * spot.x / 100.0, box.height * (100.0 - spot.height) / 100.0)
}

// Points at the middle of a quantity in any chart, on the axis of `open_flat`.
pub fn point_at_quantity(tab: BrowserTab, plot: Str, quantity: Int) {
  (x, y) = pixels(tab, plot, Spot { x: (F64(quantity) + 0.5) / 1.21, height: 80.0 })
  tab.point_at(plot, x, y)
}

// The rest are on the curve's chart.
pub fn move_to(tab: BrowserTab, spot: Spot) {
  (x, y) = pixels(tab, css("#handles"), spot)
  tab.point_at(css("#handles"), x, y)
}

pub fn touch(tab: BrowserTab, spot: Spot, finger: Int = 1) {
  (x, y) = pixels(tab, css("#handles"), spot)
  tab.finger_down(css("#handles"), x, y, finger)
}

// The finger goes to the spot, and then on by some pixels.
pub fn swipe_to(tab: BrowserTab, spot: Spot, right: F64 = 0.0, down: F64 = 0.0, finger: Int = 1) {
  (x, y) = pixels(tab, css("#handles"), spot)
  tab.finger_move(css("#handles"), x + right, y + down, finger)
}

// Presses a spot, and goes level across the window by some pixels, even if the chart moves.
pub fn drag_from(tab: BrowserTab, spot: Spot, across: F64, is_touch: Bool = false) {
  from = pixels(tab, css("#handles"), spot)
  move_to(tab, spot)
  before = tab.bounding_box(css("#handles"))
  if is_touch { touch(tab, spot) } else { tab.pointer_down() }
  after = tab.bounding_box(css("#handles"))
  (x, y) = (from.0 + across + before.x - after.x, from.1 + before.y - after.y)
  if is_touch {
    tab.finger_move(css("#handles"), x, y)
    tab.finger_up()
  } else {
    tab.point_at(css("#handles"), x, y)
    tab.pointer_up()
  }
}
