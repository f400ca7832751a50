// If she'd rather have one side of an even bet, she thinks it likelier than her curve says. A
// correction leans the curve that way.
import ./bets { Bet, Kind, Side, even_bet }
import ./curve { Curve, one_percent }
import ./sketch { Percent, Sketch }

pub type Choice = first | second

pub fn Choice.side_of(self, bet: Bet) -> Side {
  if self == :first { bet.first } else { bet.second }
}

// How far to lean, as the percent of one side's chance that goes to the other side. So the full
// strength turns an even bet into one of about 60 against 40.
pub type Strength = Int where 1 <= it <= full_strength
pub const full_strength = 20

// A range of percents whose points slide toward `direction`, which is -1 for fewer and 1 for more.
// The bet divides its sides at the center, which slides furthest. The ends stay put.
data Zone { from: Percent, to: Percent, direction: Int }

// What has to slide for the first side of a bet to become likelier.
fn zones_for_first(kind: Kind) -> List<Zone> {
  match kind {
    :halfway => [Zone { from: 0, to: 100, direction: -1 }]
    :slow => [Zone { from: 0, to: 50, direction: -1 }]
    :busy => [Zone { from: 50, to: 100, direction: -1 }]
    :spread => [Zone { from: 0, to: 50, direction: 1 }, Zone { from: 50, to: 100, direction: -1 }]
    :surprise => [
      Zone { from: 0, to: 20, direction: -1 },
      Zone { from: 80, to: 100, direction: -1 },
    ]
  }
}

// Returns none if the curve has no room to lean any further that way.
pub fn corrected(sketch: Sketch, bet: Bet, choice: Choice, strength: Strength) -> Sketch? {
  claim if result is some(leaned) {
    lead(Curve(leaned), bet, choice) > max(lead(Curve(sketch), bet, choice), 0)
  }

  // What she has ruled out stays ruled out.
  claim if result is some(leaned) {
    leaned.fewest() == sketch.fewest() and leaned.most() == sketch.most()
  }

  // A cramped curve may not answer to a gentle push.
  if attempt(sketch, bet, choice, strength) is some(leaned) { return leaned }
  attempt(sketch, bet, choice, full_strength)
}

// Leans the sketch, and keeps the result only if it does what she asked for.
fn attempt(sketch: Sketch, bet: Bet, choice: Choice, strength: Strength) -> Sketch? {
  before = Curve(sketch)
  var leaned = copy sketch
  for zone in zones_for_first(bet.kind) {
    direction = if choice == :first { zone.direction } else { -zone.direction }
    lean(edit leaned, before, Zone { ..zone, direction }, strength)
  }

  after = Curve(leaned)
  if lead(after, bet, choice) <= max(lead(before, bet, choice), 0) { return none }
  if even_bet(after, bet.kind) == bet { return none }
  leaned
}

// How much likelier the chosen side is than the other.
fn lead(curve: Curve, bet: Bet, choice: Choice) -> Int {
  (first, second) = (bet.first.chance(curve), bet.second.chance(curve))
  if choice == :first { first - second } else { second - first }
}

fn lean(edit sketch: Sketch, before: Curve, zone: Zone, strength: Strength) {
  claim sketch.fewest() == old sketch.fewest() and sketch.most() == old sketch.most()

  center = (zone.from + zone.to) / 2
  _ = sketch.add(before.point_at(center))

  for index in 0..sketch.points.size {
    invariant sketch.fewest() == old sketch.fewest() and sketch.most() == old sketch.most()

    percent = sketch.points[index].percent
    if not (zone.from < percent < zone.to) { continue }

    // The shift is a parabola over the zone, so that the hump tilts and doesn't get a step in it.
    arch = 2 * (percent - zone.from) * (zone.to - percent) * one_percent / (zone.to - zone.from)
    shift = zone.direction * arch * strength / 100
    was = before.nearest_to(percent * one_percent)
    target = before.nearest_to(percent * one_percent + shift)

    // Where quantities are few, the shift may be less than one item.
    is_stuck = percent == center and target == was
    wanted = if is_stuck { was + zone.direction } else { target }

    // An earlier point may have pushed it further already, and sliding back would undo that one.
    if (wanted - sketch.points[index].at_most) * zone.direction > 0 {
      sketch.slide_within_ends(index, wanted)
    }
  }
}
