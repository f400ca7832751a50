// If she'd rather have one side of an even bet, she thinks it likelier than her curve says. A
// correction leans the curve that way. It can slide her points, which keeps the hump's shape, or
// pin new ones where they make the bet exactly 60 to 40.
import ./bets { Bet, Kind, Side, even_bet }
import ./curve { Curve, one_percent }
import ./sketch { Percent, Point, Sketch, Threshold }

pub type Choice = first | second

pub fn Choice.other(self) -> Choice {
  if self == :first { :second } else { :first }
}

pub fn Choice.side_of(self, bet: Bet) -> Side {
  if self == :first { bet.first } else { bet.second }
}

// How far to lean, as the percent of one side's chance that goes to the other side. So the full
// strength turns an even bet into one of about 60 against 40.
pub type Strength = Int where 1 <= it <= full_strength
pub const full_strength = 20
const gentlest_strength = 5

// If she turns back, the last step went too far. Halving it lets the bet settle in between.
pub fn turned_back(strength: Strength) -> Strength { max(strength / 2, gentlest_strength) }

pub proof fn turning_back_halves_the_step_up_to_twice() {
  spec once = turned_back(full_strength)
  spec twice = turned_back(once)
  claim 2 * once == full_strength and 2 * twice == once and turned_back(twice) == twice
}

// A range of percents whose points slide toward `direction`, which is -1 for fewer and 1 for more.
// The bet divides its sides at the center, which slides furthest. The ends stay put.
data Zone { from: Percent, to: Percent, direction: Int }

// What has to slide for the first side of a bet to become likelier.
fn zones_for_first(kind: Kind) -> List<Zone> {
  match kind {
    :halfway => [Zone { from: 0, to: 100, direction: -1 }]
    :slow => [Zone { from: 0, to: 50, direction: -1 }]
    :busy => [Zone { from: 50, to: 100, direction: -1 }]
    :spread => [Zone { from: 0, to: 50, direction: 1 }, Zone { from: 50, to: 100, direction: -1 }]
    :surprise => [
      Zone { from: 0, to: 20, direction: -1 },
      Zone { from: 80, to: 100, direction: -1 },
    ]
  }
}

// Returns none if the curve has no room to lean any further that way, without passing 70 to 30.
pub fn corrected(sketch: Sketch, bet: Bet, choice: Choice, strength: Strength) -> Sketch? {
  // Her pick only says something about the curve that called the bet even.
  proved require even_bet(Curve(sketch), bet.kind) == bet
  claim never panics
  claim terminates
  claim if result is some(leaned) {
    lead(Curve(leaned), bet, choice) > max(lead(Curve(sketch), bet, choice), 0)
  }

  // It never leans toward the ticket that she passed over.
  claim if result is some(leaned) {
    (bet.first.chance(Curve(leaned)) > bet.second.chance(Curve(leaned))) == (choice == :first)
  }

  // Until she turns back, her ticket ends past 55 to 45, wherever 60 to 40 would fit.
  claim if strength == full_strength
      and sixty_forty(bet, choice) is some((from, to))
      and sketch.fits_around(from, to) {
    result is some(leaned)
      and 45 * choice.side_of(bet).chance(Curve(leaned))
        > 55 * choice.other().side_of(bet).chance(Curve(leaned))
  }

  // A preference isn't made into a certainty: it's at most 70 to 30.
  claim if result is some(leaned) {
    (first, second) = (bet.first.chance(Curve(leaned)), bet.second.chance(Curve(leaned)))
    30 * first <= 70 * second and 30 * second <= 70 * first
  }

  // What she has ruled out stays ruled out.
  claim if result is some(leaned) {
    leaned.fewest() == sketch.fewest() and leaned.most() == sketch.most()
  }

  // None of her points is lost, though they may slide.
  claim if result is some(leaned) { leaned.has_percents_of(sketch) }

  // The page tells her that the bet has moved, or else that there's no room.
  claim if result is some(leaned) { even_bet(Curve(leaned), bet.kind) != bet }
  claim if result is none {
    sixty_forty(bet, choice) is some((from, to)) and not sketch.fits_around(from, to)
  }

  proof an_offered_bet_can_be_settled(Curve(sketch), bet, choice)

  // The first of these that works is used: a slide that's enough, points at 60 to 40, and a slide
  // that's too little. A slide that goes too far never is.
  slide = slide_for(sketch, bet, choice, strength)
  if slide.reach == :enough { return slide.sketch }
  if pinned_for(sketch, slide.sketch, bet, choice) is some(pinned) { return pinned }
  if slide.reach == :too_little { slide.sketch } else { none }
}

// The chances of the ticket that she picked, and of the other.
data Odds { hers: Int, other: Int }

fn Odds.new(curve: Curve, bet: Bet, choice: Choice) -> Odds {
  Odds { hers: choice.side_of(bet).chance(curve), other: choice.other().side_of(bet).chance(curve) }
}

fn Odds.lead(self) -> Int { @hers - @other }
fn Odds.are_at_least(self, hers: Int, other: Int) -> Bool { @hers * other >= @other * hers }
fn Odds.are_past(self, hers: Int, other: Int) -> Bool { @hers * other > @other * hers }

type Reach = nowhere | too_little | enough | too_far

// Her sketch once its points have slid, and how far that took her ticket. If that's nowhere, the
// sketch is as it was.
data Slide { sketch: Sketch, reach: Reach }

fn slide_for(sketch: Sketch, bet: Bet, choice: Choice, strength: Strength) -> Slide {
  // A cramped curve may not answer to a gentle push, or to any.
  (slid, odds) = attempt(sketch, bet, choice, strength)
    else attempt(sketch, bet, choice, full_strength)
    else return Slide { sketch: copy sketch, reach: :nowhere }
  Slide { sketch: slid, reach: reach_of(odds, strength) }
}

fn reach_of(odds: Odds, strength: Strength) -> Reach {
  if odds.are_past(70, 30) { return :too_far }

  // Once she has turned back, any lead will do. Until then it has to be clear of 55 to 45, since
  // the reply rounds its chances.
  if strength < full_strength or odds.are_at_least(56, 44) { :enough } else { :too_little }
}

// Slides her points, and keeps the result only if it does what she asked for.
fn attempt(sketch: Sketch, bet: Bet, choice: Choice, strength: Strength) -> (Sketch, Odds)? {
  claim if result is some((slid, odds)) {
    is_as_asked(sketch, slid, bet, choice) and odds == Odds(Curve(slid), bet, choice)
  }

  before = Curve(sketch)
  var slid = copy sketch
  for zone in zones_for_first(bet.kind) {
    direction = if choice == :first { zone.direction } else { -zone.direction }
    slide_zone(edit slid, before, Zone { ..zone, direction }, strength)
  }

  after = Curve(slid)
  odds = Odds(after, bet, choice)
  if odds.lead() <= max(Odds(before, bet, choice).lead(), 0) { return none }
  if even_bet(after, bet.kind) == bet { return none }
  (slid, odds)
}

fn slide_zone(edit sketch: Sketch, before: Curve, zone: Zone, strength: Strength) {
  claim sketch.fewest() == old sketch.fewest() and sketch.most() == old sketch.most()
  claim sketch.has_percents_of(old sketch)

  center = (zone.from + zone.to) / 2
  _ = sketch.add(before.point_at(center))

  count = sketch.points.size
  for index in 0..count {
    invariant sketch.points.size == count

    percent = sketch.points[index].percent
    if not (zone.from < percent < zone.to) { continue }

    // The shift is a parabola over the zone, so that the hump tilts and doesn't get a step in it.
    arch = 2 * (percent - zone.from) * (zone.to - percent) * one_percent / (zone.to - zone.from)
    shift = zone.direction * arch * strength / 100
    was = before.nearest_to(percent * one_percent)
    target = before.nearest_to(percent * one_percent + shift)

    // Where quantities are few, the shift may be less than one item.
    is_stuck = percent == center and target == was
    wanted = if is_stuck { was + zone.direction } else { target }

    // An earlier point may have pushed it further already, and sliding back would undo that one.
    if (wanted - sketch.points[index].at_most) * zone.direction > 0 {
      sketch.slide_within_ends(index, wanted)
    }
  }
}

// Puts points right where the bet divides its sides. `slid` is her sketch after a slide.
fn pinned_for(sketch: Sketch, slid: Sketch, bet: Bet, choice: Choice) -> Sketch? {
  proved require keeps_ends_and_points(sketch, slid)
  claim match result {
    some(leaned) => is_settled(Curve(leaned), bet, choice) and keeps_ends_and_points(sketch, leaned)
    none => if sixty_forty(bet, choice) is some((from, to)) { not sketch.fits_around(from, to) }
  }

  (lower, upper) = try sixty_forty(bet, choice)

  // Points that have slid are out of the way already, so the new ones make no spike in the hump.
  // But a slide may add a point, which can take the last of the room.
  start = if slid.fits_around(lower, upper) { slid } else { sketch }
  if not start.fits_around(lower, upper) { return none }
  pinned = start.pinned(lower, upper)
  prove Curve(pinned).at_most(lower.at_most) == lower.percent * one_percent
  prove Curve(pinned).at_most(upper.at_most) == upper.percent * one_percent
  proof the_points_settle_it(Curve(pinned), bet, choice)
  pinned
}

// The points that make a bet exactly 60 against 40. Returns none if its sides don't fit its kind.
fn sixty_forty(bet: Bet, choice: Choice) -> (Point, Point)? {
  claim never panics
  claim terminates
  claim if result is some((from, to)) {
    0 < from.percent and to.percent < 100 and (from == to or from.percent < to.percent)
  }

  sign = if choice == :first { 1 } else { -1 }
  (lower, upper) = match (bet.kind, bet.first, bet.second) {
    (:halfway, :at_most(middle), :over(same)) if same == middle =>
      (point(50 + 10 * sign, middle), point(50 + 10 * sign, middle))
    (:slow, :at_most(line), :within(from, middle)) if from >= 0 and line == from - 1 =>
      (point(25 + 5 * sign, line), point(50, middle))
    (:busy, :within(from, line), :over(same)) if from >= 0 and same == line =>
      (point(50, from - 1), point(75 + 5 * sign, line))
    (:spread, :within(from, to), rest) if from >= 0 and rest == :outside(from, to) =>
      (point(25 - 5 * sign, from - 1), point(75 + 5 * sign, to))
    (:surprise, :at_most(low), :over(high)) =>
      (point(10 + 2 * sign, low), point(90 + 2 * sign, high))
    else => return none
  }

  (try lower, try upper)
}

fn point(percent: Percent, at_most: Int) -> Point? {
  Point { percent, at_most: try Threshold.of(at_most) }
}

// How much likelier the chosen side is than the other. The claims don't go by the code's `Odds`, so
// that one slip can't change both.
spec fn lead(curve: Curve, bet: Bet, choice: Choice) -> Int {
  (first, second) = (bet.first.chance(curve), bet.second.chance(curve))
  if choice == :first { first - second } else { second - first }
}

spec fn keeps_ends_and_points(sketch: Sketch, leaned: Sketch) -> Bool {
  leaned.fewest() == sketch.fewest()
    and leaned.most() == sketch.most()
    and leaned.has_percents_of(sketch)
}

spec fn is_as_asked(sketch: Sketch, leaned: Sketch, bet: Bet, choice: Choice) -> Bool {
  lead(Curve(leaned), bet, choice) > max(lead(Curve(sketch), bet, choice), 0)
    and keeps_ends_and_points(sketch, leaned)
    and even_bet(Curve(leaned), bet.kind) != bet
}

spec fn is_settled(curve: Curve, bet: Bet, choice: Choice) -> Bool {
  bet.first.chance(curve) + bet.second.chance(curve) == stake(bet.kind)
    and 100 * lead(curve, bet, choice) == (60 - 40) * stake(bet.kind)
    and even_bet(curve, bet.kind) != bet
}

// The chance that one side or the other wins.
spec fn stake(kind: Kind) -> Int {
  match kind {
    :halfway | :spread => 100 * one_percent
    :slow | :busy => 50 * one_percent
    :surprise => 20 * one_percent
  }
}

proof fn an_offered_bet_can_be_settled(curve: Curve, bet: Bet, choice: Choice) {
  require even_bet(curve, bet.kind) == bet
  claim sixty_forty(bet, choice) is not none
  claim 10 * lead(curve, bet, choice) <= stake(bet.kind)
}

// Any curve through those points makes the bet 60 against 40, whatever its shape between them.
proof fn the_points_settle_it(curve: Curve, bet: Bet, choice: Choice) {
  claim if sixty_forty(bet, choice) is some((from, to))
      and curve.at_most(from.at_most) == from.percent * one_percent
      and curve.at_most(to.at_most) == to.percent * one_percent {
    is_settled(curve, bet, choice)
  }
}
