// The cumulative curve that a sketch stands for, with a chance for every whole quantity. Chances
// are whole millionths, so sums and ties are exact.
import ./sketch { Guess, Percent, Point, Sketch, max_quantity }
import ./spline { Stretch }

pub const one_percent = 10_000
pub const certain = 100 * one_percent

pub type Chance = Int where 0 <= it <= certain

// below[n] is the chance that people want fewer than n.
pub type Curve { below: List<Chance> }
  claim 2 <= @below.size <= max_quantity + 2
  claim @below[0] == 0 and @below[@below.size - 1] == certain
  claim never_falls(@below)
  claim every guess in Guess.all {
    any height in @below { height == guess.percent * one_percent }
  }

spec fn never_falls(chances: [Chance]) -> Bool {
  every later in 0..chances.size {
    every earlier in 0..later { chances[earlier] <= chances[later] }
  }
}

// Whether a height is within a quarter of two points' rise of the straight line between them. Both
// sides are multiplied by the width, so that nothing is rounded.
spec fn is_near_the_line(from: Point, to: Point, quantity: Int, height: Int) -> Bool {
  (width, rise) = (to.at_most - from.at_most, (to.percent - from.percent) * 10_000)
  4 * ((height - from.percent * 10_000) * width - rise * (quantity - from.at_most)).abs()
    <= rise * width
}

pub fn Curve.new(sketch: Sketch) -> Curve {
  claim never panics
  claim terminates

  // It goes exactly through each of her points.
  claim every point in sketch.points {
    result.at_most(point.at_most) == point.percent * one_percent
  }

  // Between her fewest and her most, it's at a point's height only at that point.
  claim every i in 1..sketch.points.size {
    (from, to) = (sketch.points[i - 1], sketch.points[i])
    result.at_most(from.at_most + 1) > from.percent * one_percent
      and result.at_most(to.at_most - 1) < to.percent * one_percent
  }

  // From her low guess to her high, it keeps near the straight lines between her points.
  claim every i in 1..sketch.points.size {
    (from, to) = (sketch.points[i - 1], sketch.points[i])
    if from.percent >= 10 and to.percent <= 90 {
      every quantity in from.at_most..=to.at_most {
        is_near_the_line(from, to, quantity, result.at_most(quantity))
      }
    }
  }

  claim result.most() == sketch.most()

  // What she has ruled out has no chance.
  claim every quantity: Int {
    if quantity < sketch.fewest() or quantity > sketch.most() { result.exactly(quantity) == 0 }
  }

  points = sketch.points
  stretches = spline.through(points)
  var below: List<Chance> = List.filled(sketch.fewest() + 1, 0)
  for i in 1..points.size {
    invariant below.size == points[i - 1].at_most + 2 and below[0] == 0 and never_falls(below)
    invariant every j in 0..i {
      below.get(points[j].at_most + 1) == points[j].percent * one_percent
    }

    invariant every j in 1..i {
      below[points[j - 1].at_most + 2] > points[j - 1].percent * one_percent
        and below[points[j].at_most] < points[j].percent * one_percent
    }

    invariant every j in 1..i {
      if points[j - 1].percent >= 10 and points[j].percent <= 90 {
        every quantity in points[j - 1].at_most..=points[j].at_most {
          is_near_the_line(points[j - 1], points[j], quantity, below[quantity + 1])
        }
      }
    }

    climb(edit below, stretches[i - 1])
  }

  Curve { below }
}

// Carries the curve on from one point to the next. The spline only proposes each height, so none of
// its rounding can make the curve fall, or leave its band.
fn climb(edit below: List<Chance>, stretch: Stretch) {
  spec from = stretch.from
  spec to = stretch.to
  proved require from.is_before(to) and never_falls(below)
  proved require below.size == from.at_most + 2
    and below[below.size - 1] == from.percent * one_percent
  claim never_falls(below)
  claim below.size == to.at_most + 2 and below[below.size - 1] == to.percent * one_percent
  claim every i in 0..old below.size { below[i] == (old below)[i] }
  claim below[old below.size] > below[old below.size - 1]
    and below[below.size - 2] < to.percent * one_percent
  claim stretch.is_tail() or every quantity in from.at_most..=to.at_most {
    is_near_the_line(from, to, quantity, below[quantity + 1])
  }

  (first, last) = (stretch.from.at_most, stretch.to.at_most)
  (bottom, top) = (stretch.from.percent * one_percent, stretch.to.percent * one_percent)
  var height = bottom + 1
  for quantity in first + 1..last {
    invariant below.size == quantity + 1 and never_falls(below)
    invariant below[quantity] <= height <= band_at(stretch, quantity - 1).highest
    invariant stretch.is_tail()
      or every passed in first..quantity { is_near_the_line(from, to, passed, below[passed + 1]) }

    proposed = F64(bottom) + F64(top - bottom) * stretch.share_risen(quantity - first)
    band = band_at(stretch, quantity)
    prove under_the_line(from, to, quantity - 1) <= under_the_line(from, to, quantity) < top
    height = proposed.round().to_int_clamped(max(height, band.lowest), band.highest)
    proof the_band_is_near_the_line(from, to, quantity, height)
    below.push(height)
  }

  below.push(top)
}

// The heights that the curve may have at a quantity between two points.
data Band { lowest: Int, highest: Int }

// It's always between the points' own heights. Outside the tails, it's also within a quarter of
// their rise of the straight line.
fn band_at(stretch: Stretch, quantity: Int) -> Band {
  proved require stretch.from.is_before(stretch.to)
  proved require stretch.from.at_most <= quantity <= stretch.to.at_most

  (from, to) = (stretch.from, stretch.to)
  (bottom, top) = (from.percent * one_percent, to.percent * one_percent)
  if stretch.is_tail() { return Band { lowest: bottom + 1, highest: top - 1 } }

  // The true line is somewhere from `under` to `over`, so each edge is measured from the further.
  under = under_the_line(from, to, quantity)
  (over, quarter) = (under + 1, (top - bottom) / 4)
  Band { lowest: max(bottom + 1, over - quarter), highest: min(top - 1, under + quarter) }
}

// The height of the straight line between two points, rounded down.
fn under_the_line(from: Point, to: Point, quantity: Int) -> Int {
  proved require from.is_before(to) and from.at_most <= quantity <= to.at_most

  rise = (to.percent - from.percent) * one_percent
  from.percent * one_percent + rise * (quantity - from.at_most) / (to.at_most - from.at_most)
}

proof fn the_band_is_near_the_line(from: Point, to: Point, quantity: Int, height: Int) {
  require from.is_before(to) and from.at_most < quantity < to.at_most

  spec under = under_the_line(from, to, quantity)
  spec quarter = (to.percent - from.percent) * one_percent / 4
  claim if under + 1 - quarter <= height <= under + quarter {
    is_near_the_line(from, to, quantity, height)
  }
}

// The largest quantity that has any chance.
pub fn Curve.most(self) -> Int { @below.size - 2 }

// The chance that people want this quantity or fewer.
pub fn Curve.at_most(self, quantity: Int) -> Chance { @below[quantity.clamp(-1, @most()) + 1] }

pub fn Curve.fewer_than(self, quantity: Int) -> Chance { @below[quantity.clamp(0, @most() + 1)] }

// The chance that people want exactly this quantity.
pub fn Curve.exactly(self, quantity: Int) -> Chance {
  if 0 <= quantity <= @most() { @below[quantity + 1] - @below[quantity] } else { 0 }
}

fn Curve.first_to_reach(self, chance: Chance) -> Int {
  claim -1 <= result <= @most() and @at_most(result) >= chance
  claim chance == 0 or @at_most(result - 1) < chance

  @below.partition_point(height => height < chance) - 1
}

// Cuts the chances into equal shares, and returns the quantity in the middle of each.
pub fn Curve.typical_seasons(self, count: Size) -> List<Int> {
  claim result.size == count
  claim every i, wanted in result {
    middle = (2 * i + 1) * 1_000_000 / (2 * count)
    @fewer_than(wanted) <= middle <= @at_most(wanted)
  }

  List.filled_by(count, i => @first_to_reach((2 * i + 1) * certain / (2 * count)))
}

// The quantity at which the curve comes nearest to this chance.
pub fn Curve.nearest_to(self, chance: Chance) -> Int {
  claim -1 <= result <= @most()
  claim every other: Int {
    (@at_most(result) - chance).abs() <= (@at_most(other) - chance).abs()
  }

  reaching = @first_to_reach(chance)
  is_closer_before = chance - @at_most(reaching - 1) < @at_most(reaching) - chance
  if is_closer_before { reaching - 1 } else { reaching }
}

pub fn Curve.point_at(self, percent: Percent) -> Point {
  Point { percent, at_most: @nearest_to(percent * one_percent) }
}

// The same as `exactly`, for a proof's numbers, which have no limit.
pub spec fn Curve.chance_of(self, quantity: Int) -> Int {
  if 0 <= quantity <= @most() { @exactly(quantity) } else { 0 }
}

pub proof fn the_curve_never_falls(curve: Curve, smaller: Int, larger: Int) {
  claim if smaller <= larger { curve.at_most(smaller) <= curve.at_most(larger) }
}

pub proof fn the_chances_add_up_to_the_curve(curve: Curve, quantity: Size) {
  claim range_list(0, quantity + 1).sum(wanted => curve.chance_of(wanted))
    == curve.at_most(quantity)
}

// So the bets, which look up the curve's 10%, 50% and 90%, find her own guesses there.
pub proof fn a_point_is_found_by_its_percent(sketch: Sketch, index: Size) {
  require 0 < index < sketch.points.size - 1
  claim Curve(sketch).nearest_to(sketch.points[index].percent * one_percent)
    == sketch.points[index].at_most
}

// The proofs weigh each season by the very chance that the page shows.
pub proof fn the_shown_chances_are_the_proved_ones(curve: Curve, quantity: Int) {
  claim curve.exactly(quantity) == curve.chance_of(quantity)
}

// It makes no difference how far past the most the adding goes.
pub proof fn the_chances_add_up_to_one(curve: Curve, last: Size) {
  require last >= curve.most()
  claim range_list(0, last + 1).sum(wanted => curve.chance_of(wanted)) == 1_000_000

  the_chances_add_up_to_the_curve(curve, last)
}
