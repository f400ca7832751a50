// A smooth line through a sketch's points: Delbourgo and Gregory's rational quadratic spline
// (1983). Unlike a cubic spline, it can't overshoot, so it rises wherever the points do. Its slope
// has no corners either, which matters because that slope is the hump.
import ./sketch { Guess, Point }

// The slopes have long stopped changing visibly by then.
const settling_rounds = 40

// The line between two neighboring points. Slopes are in percent for each item.
pub data Stretch {
  from: Point,
  to: Point,
  width: F64,
  mean_slope: F64,
  start_slope: F64,
  end_slope: F64,
}

// A tail is below her low guess or above her high, and may bend as far as it needs to taper. Every
// other stretch stays within a quarter of its rise of the straight line.
pub fn Stretch.is_tail(self) -> Bool {
  @from.percent < Guess.low.percent or @to.percent > Guess.high.percent
}

// The share of its whole rise that the stretch has made, this many items from its start.
pub fn Stretch.share_risen(self, items: Int) -> F64 {
  along = F64(items) / @width
  bulge = along * (1.0 - along)
  bend = @start_slope + @end_slope - 2.0 * @mean_slope
  (@mean_slope * along * along + @start_slope * bulge) / (@mean_slope + bend * bulge)
}

// Returns the stretch that follows each point but the last.
pub fn through(points: [Point]) -> List<Stretch> {
  require points.size >= 3
  claim result.size == points.size - 1
  claim every i, stretch in result { stretch.from == points[i] and stretch.to == points[i + 1] }

  var stretches = List.filled_by(points.size - 1, i => straight(points[i], points[i + 1]))
  last = stretches.size - 1
  stretches[0].start_slope = outer_slope(stretches[0], stretches[1])
  stretches[last].end_slope = outer_slope(stretches[last], stretches[last - 1])

  // Each joint's slope depends on those of the joints beside it, so they settle together.
  for _ in 0..settling_rounds {
    for i in 0..last {
      slope = joint_slope(stretches[i], stretches[i + 1])
      stretches[i].end_slope = slope
      stretches[i + 1].start_slope = slope
    }
  }

  stretches
}

fn straight(from: Point, to: Point) -> Stretch {
  width = F64(to.at_most - from.at_most)
  slope = F64(to.percent - from.percent) / width
  Stretch { from, to, width, mean_slope: slope, start_slope: slope, end_slope: slope }
}

// At each end of the line, the slope follows the trend of the two stretches there. So a hump tapers
// to nothing, but points in a straight line are joined by one.
fn outer_slope(outer: Stretch, inner: Stretch) -> F64 {
  trend = (outer.mean_slope - inner.mean_slope) * outer.width / (outer.width + inner.width)
  max(outer.mean_slope + trend, 0.0)
}

// A steep neighbor would bend a stretch far from its straight line. So each side may ease the slope
// that they share, which leaves no corner between them.
fn joint_slope(left: Stretch, right: Stretch) -> F64 {
  right.eased(left.eased(matching_slope(left, right), left.start_slope), right.end_slope)
}

// Lowers the slope at one end, so that the stretch stays within a quarter of its rise of the
// straight line. If the far end is level, twice the mean slope takes it just that far. A slope at
// the far end bends it back, and allows more.
fn Stretch.eased(self, slope: F64, far_slope: F64) -> F64 {
  if @is_tail() { slope } else { min(slope, 2.0 * @mean_slope + min(far_slope, @mean_slope)) }
}

// The slope at which both stretches bend by the same amount where they meet. It's the positive root
// of a·slope² - b·slope - c.
fn matching_slope(left: Stretch, right: Stretch) -> F64 {
  (left_rise, right_rise) = (left.width * left.mean_slope, right.width * right.mean_slope)
  a = 1.0 / left_rise + 1.0 / right_rise
  b = (left.mean_slope - left.start_slope) / left_rise
    + (right.mean_slope - right.end_slope) / right_rise
  c = left.mean_slope / left.width + right.mean_slope / right.width
  (b + (b * b + 4.0 * a * c).sqrt()) / (2.0 * a)
}
