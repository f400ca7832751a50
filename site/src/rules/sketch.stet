// The points that the shopkeeper has put on her cumulative curve.
import json { Json }

// The page keeps a chance for every whole quantity, so there has to be a largest.
pub const max_quantity = 100_000

pub type Quantity = Int where 0 <= it <= max_quantity, "Enter a whole number from 0 to 100,000."
pub type Percent = Int where 0 <= it <= 100, "Enter a whole number from 0 to 100."

// The curve starts one below the fewest that people might want, which is -1 if that's none at all.
pub type Threshold = Int where -1 <= it <= max_quantity

// It says that there's this chance that people will want `at_most` or fewer.
pub data Point is Json { percent: Percent, at_most: Threshold }

// The five points that every sketch has. Each stays at its own percent.
pub table Guess | percent: Percent | label: Str {
  fewest        | 0                | "Fewest"
  low           | 10               | "Low"
  middle        | 50               | "Middle"
  high          | 90               | "High"
  most          | 100              | "Most"
}

// Returns none for a point that she added.
pub fn Point.guess(self) -> Guess? {
  claim (result is not none) == (@percent is 0 | 10 | 50 | 90 | 100)

  Guess.all.first_where(guess => guess.percent == @percent)
}

// The number that she knows the point by. For the first point, that's the fewest that's possible.
pub fn Point.quantity(self) -> Int {
  if @percent == 0 { @at_most + 1 } else { @at_most }
}

pub fn Point.is_before(self, other: Point) -> Bool {
  @percent < other.percent and @at_most < other.at_most
}

pub type Sketch { pub readonly points: List<Point> }
  claim @points.size >= 2
  claim @points[0].percent == 0 and @points[@points.size - 1].percent == 100
  // Each point is above and to the right of all those before it.
  // allow(slow-guard): Percents are whole, so the test stops by the 102nd point.
  claim every later in 0..@points.size {
    every earlier in 0..later { @points[earlier].is_before(@points[later]) }
  }
  claim every guess in Guess.all {
    any point in @points { point.percent == guess.percent }
  }

pub Sketch is Json

pub fn Sketch.new(
  fewest: Quantity,
  low: Quantity,
  middle: Quantity,
  high: Quantity,
  most: Quantity,
) -> Sketch {
  require fewest <= low < middle < high < most

  Sketch {
    points: [
      Point { percent: 0, at_most: fewest - 1 },
      Point { percent: 10, at_most: low },
      Point { percent: 50, at_most: middle },
      Point { percent: 90, at_most: high },
      Point { percent: 100, at_most: most },
    ],
  }
}

pub fn Sketch.fewest(self) -> Int { @points[0].at_most + 1 }
pub fn Sketch.most(self) -> Int { @points[@points.size - 1].at_most }

pub spec fn Sketch.has_percents_of(self, earlier: Sketch) -> Bool {
  every point in earlier.points {
    any kept in @points { kept.percent == point.percent }
  }
}

// Slides a point sideways, and pushes along any others that are in its way. It stops short only if
// they'd be pushed out of the range of quantities.
pub fn Sketch.slide(edit self, index: Size, at_most: Int) {
  require index < @points.size
  claim never panics
  claim @points.size == old @points.size
  claim every i, point in @points { point.percent == (old @points)[i].percent }
  claim @points[index].at_most
    == min(max(at_most, index - 1), max_quantity - (@points.size - 1 - index))

  // Any other point stays where it was, unless its neighbor has reached it. Then it's just beyond.
  claim every i in 0..index {
    @points[i].at_most == min((old @points)[i].at_most, @points[i + 1].at_most - 1)
  }

  claim every i in index + 1..@points.size {
    @points[i].at_most == max((old @points)[i].at_most, @points[i - 1].at_most + 1)
  }

  claim if 0 < index < @points.size - 1 {
    @fewest() == min(old @fewest(), @points[index].at_most + 1 - index)
      and @most() == max(old @most(), @points[index].at_most + (@points.size - 1 - index))
  }

  // Touching a point without moving it never disturbs her sketch.
  claim if at_most == (old @points)[index].at_most { @points == old @points }

  prove every i in 0..@points.size {
    (@points[i].at_most - @points[index].at_most).abs() >= (i - index).abs()
  } by {
    points_are_spaced(self, min(i, index), max(i, index))
  }

  target = at_most.clamp(index - 1, max_quantity - (@points.size - 1 - index))
  @points = List.filled_by(@points.size, i => pushed(@points[i], i - index, target))
}

// Slides an inner point, but stops short of pushing the fewest or the most.
pub fn Sketch.slide_within_ends(edit self, index: Size, at_most: Int) {
  require 0 < index < @points.size - 1
  claim @fewest() == old @fewest() and @most() == old @most()
  claim @has_percents_of(old self)

  proof points_are_spaced(self, 0, @points.size - 1)
  @slide(index, at_most.clamp(@fewest() - 1 + index, @most() - (@points.size - 1 - index)))
}

// Where a point ends up, if it comes `places` after the one that slides to `target`.
fn pushed(point: Point, places: Int, target: Int) -> Point {
  nearest = target + places
  is_clear = (places < 0 and point.at_most < nearest) or (places > 0 and point.at_most > nearest)
  if is_clear { point } else { Point { ..point, at_most: nearest } }
}

// Moves an added point up or down, as far as its neighbors allow. The five guesses don't move.
pub fn Sketch.lift(edit self, index: Size, percent: Int) {
  require index < @points.size
  claim never panics
  claim @points.size == old @points.size
  claim every i, point in @points { i == index or point == (old @points)[i] }
  claim @points[index].at_most == (old @points)[index].at_most
  claim if (old @points)[index].guess() is none {
    @points[index].percent
      == min(max(percent, @points[index - 1].percent + 1), @points[index + 1].percent - 1)
  } else {
    identical(self, old self)
  }

  if @points[index].guess() is not none { return }
  @points[index].percent =
    percent.clamp(@points[index - 1].percent + 1, @points[index + 1].percent - 1)
}

// Whether this percent is between two neighbors that have a free quantity between them too.
spec fn Sketch.has_room_at(self, percent: Int) -> Bool {
  any i in 1..@points.size {
    @points[i - 1].percent < percent < @points[i].percent
      and @points[i - 1].at_most + 1 < @points[i].at_most
  }
}

// Adds a point as near to the wanted one as there's room for, without moving any other. Returns its
// index, or none if there's no room.
pub fn Sketch.add(edit self, wanted: Point) -> Size? {
  claim never panics
  claim match result {
    some(index) => index < @points.size and @points.without(index) == old @points
    none => identical(self, old self)
  }

  claim (result is not none) == (old self).has_room_at(wanted.percent)
  claim if result is some(index) {
    (left, right) = (@points[index - 1].at_most + 1, @points[index + 1].at_most - 1)
    @points[index].percent == wanted.percent
      and @points[index].at_most == min(max(wanted.at_most, left), right)
  }

  index = try @points.find_where(point => point.percent >= wanted.percent)
  if @points[index].percent == wanted.percent { return none }
  (left, right) = (@points[index - 1].at_most + 1, @points[index].at_most - 1)
  if left > right { return none }
  @points.insert(index, Point { ..wanted, at_most: wanted.at_most.clamp(left, right) })
  index
}

// The percent that's halfway up the tallest gap in which there's room for another point.
pub fn Sketch.roomiest_percent(self) -> Percent? {
  claim match result {
    some(percent) => @has_room_at(percent)
    none => every percent in 0..=100 { not @has_room_at(percent) }
  }

  gaps = List.filled_by(@points.size - 1, i => (@points[i], @points[i + 1]))
  roomy =
    gaps.filter(((from, to)) => to.percent - from.percent > 1 and to.at_most - from.at_most > 1)
  (below, above) = try roomy.max_by(((from, to)) => to.percent - from.percent)
  (below.percent + above.percent) / 2
}

// Removes an added point. The five guesses stay.
pub fn Sketch.remove(edit self, index: Size) {
  require index < @points.size
  claim never panics
  claim if (old @points)[index].guess() is none {
    @points == (old @points).without(index)
  } else {
    identical(self, old self)
  }

  if @points[index].guess() is none { _ = @points.remove(index) }
}

// Whether her points at the percents between these two could each have a quantity between them.
fn Sketch.fits_between(self, from: Point, to: Point) -> Bool {
  @points.count(point => from.percent < point.percent < to.percent) < to.at_most - from.at_most
}

// Whether all her points would fit around these, which may be one and the same.
pub fn Sketch.fits_around(self, lower: Point, upper: Point) -> Bool {
  // The claim about a refused correction relies on this, so it mustn't ask for spare room.
  claim result
    == (@count_between(0, lower.percent) <= lower.at_most - @fewest()
      and (lower == upper
        or @count_between(lower.percent, upper.percent) <= upper.at_most - lower.at_most - 1)
      and @count_between(upper.percent, 100) <= @most() - upper.at_most - 1)

  @fits_between(@points[0], lower)
    and (lower == upper or @fits_between(lower, upper))
    and @fits_between(upper, @points[@points.size - 1])
}

spec fn Sketch.count_between(self, above: Int, below: Int) -> Int {
  @points.count(point => above < point.percent < below)
}

// Her sketch, with these points in it exactly. The others make way, but the ends stay put.
pub fn Sketch.pinned(self, lower: Point, upper: Point) -> Sketch {
  proved require 0 < lower.percent and upper.percent < 100
  proved require lower == upper or lower.percent < upper.percent
  proved require @fits_around(lower, upper)
  claim result.points.has(lower) and result.points.has(upper)
  claim result.fewest() == @fewest() and result.most() == @most()
  claim result.has_percents_of(self)

  var points: List<Point> = [@points[0]]
  @carry_on(edit points, lower)
  if upper != lower { @carry_on(edit points, upper) }
  @carry_on(edit points, @points[@points.size - 1])
  Sketch { points }
}

// Adds her points that come before `stop`, each as near to where it was as it can be, and then
// `stop`.
fn Sketch.carry_on(self, edit placed: List<Point>, stop: Point) {
  proved require placed.size >= 1 and are_rising(placed)
  spec last = (old placed)[old placed.size - 1]
  proved require placed[placed.size - 1].percent < stop.percent
    and @fits_between(placed[placed.size - 1], stop)
  claim are_rising(placed) and placed.size > old placed.size and placed[placed.size - 1] == stop
  claim every i in 0..old placed.size { placed[i] == (old placed)[i] }
  claim every point in @points {
    if last.percent < point.percent <= stop.percent {
      any it in placed { it.percent == point.percent }
    }
  }

  start = copy placed[placed.size - 1]
  between = @points.filter(point => start.percent < point.percent < stop.percent)
  prove are_rising(between)
  for i, point in between {
    invariant are_rising(placed) and placed.size == old placed.size + i
    invariant every j in 0..i { placed[old placed.size + j].percent == between[j].percent }

    // There's always a quantity left for each point that's still to come.
    invariant placed[placed.size - 1].at_most < stop.at_most - (between.size - i)

    (left, right) = (placed[placed.size - 1].at_most + 1, stop.at_most - (between.size - i))
    placed.push(Point { ..point, at_most: point.at_most.clamp(left, right) })
  }

  placed.push(stop)
}

spec fn are_rising(points: [Point]) -> Bool {
  every later in 0..points.size {
    every earlier in 0..later { points[earlier].is_before(points[later]) }
  }
}

// No two points share a quantity, so each one takes up an item.
proof fn points_are_spaced(sketch: Sketch, earlier: Size, later: Size) {
  require earlier <= later < sketch.points.size
  claim sketch.points[later].at_most - sketch.points[earlier].at_most >= later - earlier

  if earlier < later { points_are_spaced(sketch, earlier, later - 1) }
}
