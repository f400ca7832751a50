// Finding a spot on a chart, and pointing at it.
import test_tabs { BrowserTab, css }

// Where a quantity and a percent are on the curve's chart of `open_flat`, in pixels.
pub fn place(tab: BrowserTab, at_most: Int, percent: Int) -> (F64, F64) {
  box = tab.bounding_box(css("#handles"))
  (box.width * F64(at_most + 1) / 121.0, box.height * F64(100 - percent) / 100.0)
}

pub fn move_to(tab: BrowserTab, at_most: Int, percent: Int) {
  (x, y) = place(tab, at_most, percent)
  tab.point_at(css("#handles"), x, y)
}
