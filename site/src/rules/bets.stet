// A curve, restated as bets whose two sides it calls equally likely.
import json { Json }
import ./curve { Curve, certain, one_percent }

pub type Kind = halfway | slow | busy | spread | surprise

// The quantities that win one side of a bet. `within` includes both its ends, and `outside` is all
// the rest.
pub type Side = at_most(Int) | over(Int) | within(from: Int, to: Int) | outside(from: Int, to: Int)

pub data Bet is Json { kind: Kind, first: Side, second: Side }

pub fn Side.has(self, quantity: Int) -> Bool {
  match self {
    :at_most(limit) => quantity <= limit
    :over(limit) => quantity > limit
    :within(from, to) => from <= quantity <= to
    :outside(from, to) => quantity < from or quantity > to
  }
}

// The runs of winning quantities, out of those from `lowest` to `highest`.
pub fn Side.ranges(self, lowest: Int, highest: Int) -> List<(Int, Int)> {
  match self {
    :at_most(limit) => [(lowest, limit)]
    :over(limit) => [(limit + 1, highest)]
    :within(from, to) => [(from, to)]
    :outside(from, to) => [(lowest, from - 1), (to + 1, highest)]
  }
}

pub fn Side.chance(self, curve: Curve) -> Int {
  match self {
    :at_most(limit) => curve.at_most(limit)
    :over(limit) => certain - curve.at_most(limit)
    :within(from, to) => curve.at_most(to) - curve.fewer_than(from)
    :outside(from, to) => curve.fewer_than(from) + certain - curve.at_most(to)
  }
}

spec fn is_within_55_to_45(bet: Bet, curve: Curve) -> Bool {
  (first, second) = (bet.first.chance(curve), bet.second.chance(curve))
  first > 0 and 45 * (first + second) <= 100 * first <= 55 * (first + second)
}

// Whether the sides fit the question that the page asks about this kind of bet.
spec fn fits_its_kind(bet: Bet, curve: Curve) -> Bool {
  match (bet.kind, bet.first, bet.second) {
    (:halfway, :at_most(middle), :over(same)) => same == middle and curve.at_most(middle) == 500_000
    (:slow, :at_most(line), :within(from, middle)) =>
      line >= -1 and from == line + 1 and curve.at_most(middle) == 500_000
    (:busy, :within(from, line), :over(same)) =>
      same == line and from >= 0 and curve.at_most(from - 1) == 500_000

    // Any range will do that's between her low and high guesses.
    (:spread, :within(from, to), rest) => rest == :outside(from, to)
      and from >= 0
      and curve.at_most(from - 1) >= 100_000
      and curve.at_most(to) <= 900_000
    (:surprise, :at_most(low), :over(high)) =>
      curve.at_most(low) == 100_000 and curve.at_most(high) == 900_000
    else => false
  }
}

// Returns none if the curve covers so few quantities that the bet can't be made even.
pub fn even_bet(curve: Curve, kind: Kind) -> Bet? {
  claim never panics
  claim terminates
  claim if result is some(bet) {
    bet.kind == kind and fits_its_kind(bet, curve) and is_within_55_to_45(bet, curve)
  }

  // No season wins both sides.
  claim if result is some(bet) {
    every quantity: Size { not (bet.first.has(quantity) and bet.second.has(quantity)) }
  }

  // The page tells her that whole numbers can't make it even, so that has to be true.
  claim if result is none {
    every bet: Bet {
      if bet.kind == kind and fits_its_kind(bet, curve) { not is_within_55_to_45(bet, curve) }
    }
  }

  claim if kind is :halfway | :surprise {
    result is some(bet) and bet.first.chance(curve) == bet.second.chance(curve)
  }

  bet = nearest_bet(curve, kind)
  if are_even(bet.first.chance(curve), bet.second.chance(curve)) { return bet }
  if kind != :spread { return none }
  prove every other: Bet {
    if other.kind == :spread and fits_its_kind(other, curve) and is_within_55_to_45(other, curve) {
      other.first is :within(start, end) and is_even_range(curve, start - 1, end)
    }
  }

  (from, to) = try even_range(curve)
  Bet { kind, first: :within(from, to), second: :outside(from, to) }
}

// Items are whole, so a bet can seldom be split exactly. Up to 55 against 45 counts as even.
fn are_even(first: Int, second: Int) -> Bool {
  first > 0 and 10 * (first - second).abs() <= first + second
}

// Both quarters may round outward, or both inward, though a range beside theirs has half the
// chance. Of the ranges that do, this prefers one that's close to even, and starts close to the
// quarter.
fn even_range(curve: Curve) -> (Int, Int)? {
  claim match result {
    some((start, end)) => start >= 0 and is_even_range(curve, start - 1, end)
    none => every line: Int {
      every end: Int { not is_even_range(curve, line, end) }
    }
  }

  var best: (Int, Int)? = none
  var least_error = 0, to = 0
  for line in 0..curve.most() {
    invariant match best {
      some((start, end)) => start >= 0 and is_even_range(curve, start - 1, end)
      none => every tried in 0..line {
        every end: Int { not is_even_range(curve, tried, end) }
      }
    }

    invariant to >= 0
      and curve.at_most(to - 1) + curve.at_most(to)
        <= 2 * min(curve.at_most(line) + 500_000, 900_000)

    below = curve.at_most(line)
    if not (10 * one_percent <= below < 50 * one_percent) { continue }

    // The best end only ever moves right, so one pass is enough.
    aim = min(below + 50 * one_percent, 90 * one_percent)
    while curve.at_most(to) + curve.at_most(to + 1) <= 2 * aim { to += 1 }

    inside = curve.at_most(to) - below
    error = (2 * inside - certain).abs() + (below - 25 * one_percent).abs()
    if are_even(inside, certain - inside) and (best is none or error < least_error) {
      best = (line + 1, to)
      least_error = error
    }
  }

  best
}

// The range has the quantities that are over `line`, up to `to`.
spec fn is_even_range(curve: Curve, line: Int, to: Int) -> Bool {
  (below, through) = (curve.at_most(line), curve.at_most(to))
  below >= 100_000 and through <= 900_000 and 450_000 <= through - below <= 550_000
}

fn nearest_bet(curve: Curve, kind: Kind) -> Bet {
  claim result.kind == kind and fits_its_kind(result, curve)

  // These have just one line to choose, so if the nearest won't do, none will.
  claim every bet: Bet {
    if kind != :spread
        and bet.kind == kind
        and fits_its_kind(bet, curve)
        and is_within_55_to_45(bet, curve) {
      is_within_55_to_45(result, curve)
    }
  }

  low = curve.nearest_to(10 * one_percent)
  lower_quarter = curve.nearest_to(25 * one_percent)
  middle = curve.nearest_to(50 * one_percent)
  upper_quarter = curve.nearest_to(75 * one_percent)
  high = curve.nearest_to(90 * one_percent)

  sides: (Side, Side) = match kind {
    :halfway => (:at_most(middle), :over(middle))
    :slow => (:at_most(lower_quarter), :within(lower_quarter + 1, middle))
    :busy => (:within(middle + 1, upper_quarter), :over(upper_quarter))
    :spread =>
      (:within(lower_quarter + 1, upper_quarter), :outside(lower_quarter + 1, upper_quarter))
    :surprise => (:at_most(low), :over(high))
  }

  Bet { kind, first: sides.0, second: sides.1 }
}

// The chances of the quantities that win a side, out of the first `count`.
spec fn winning_chance(side: Side, curve: Curve, count: Int) -> Int {
  range_list(0, count).sum(wanted => {
    if 0 <= wanted <= curve.most() and side.has(wanted) { curve.exactly(wanted) } else { 0 }
  })
}

pub proof fn a_ticket_has_the_chance_of_its_seasons(curve: Curve, kind: Kind) {
  spec count = curve.most() + 1
  claim if even_bet(curve, kind) is some(bet) {
    bet.first.chance(curve) == winning_chance(bet.first, curve, count)
      and bet.second.chance(curve) == winning_chance(bet.second, curve, count)
  }

  // A bet on offer has no range that runs backward, so the lemma applies to both its sides.
  if even_bet(curve, kind) is some(bet) {
    adds_up_so_far(bet.first, curve, count)
    adds_up_so_far(bet.second, curve, count)
  }
}

proof fn adds_up_so_far(side: Side, curve: Curve, count: Size) {
  require if side is :within(from, to) | :outside(from, to) { 0 <= from <= to }

  spec all = curve.at_most(count - 1)
  claim winning_chance(side, curve, count) == match side {
    :at_most(limit) => min(curve.at_most(limit), all)
    :over(limit) => all - min(curve.at_most(limit), all)
    :within(from, to) => min(curve.at_most(to), all) - min(curve.at_most(from - 1), all)
    :outside(from, to) => all - min(curve.at_most(to), all) + min(curve.at_most(from - 1), all)
  }

  if count > 0 { adds_up_so_far(side, curve, count - 1) }
}
