// A curve, restated as bets whose two sides it calls equally likely.
import json { Json }
import ./curve { Curve, certain, one_percent }

pub type Kind = halfway | slow | busy | spread | surprise

// The quantities that win one side of a bet. `within` includes both its ends, and `outside` is all
// the rest.
pub type Side = at_most(Int) | over(Int) | within(from: Int, to: Int) | outside(from: Int, to: Int)

pub data Bet is Json { kind: Kind, first: Side, second: Side }

pub fn Side.has(self, quantity: Int) -> Bool {
  match self {
    :at_most(limit) => quantity <= limit
    :over(limit) => quantity > limit
    :within(from, to) => from <= quantity <= to
    :outside(from, to) => quantity < from or quantity > to
  }
}

// The runs of winning quantities, out of those from `lowest` to `highest`.
pub fn Side.ranges(self, lowest: Int, highest: Int) -> List<(Int, Int)> {
  match self {
    :at_most(limit) => [(lowest, limit)]
    :over(limit) => [(limit + 1, highest)]
    :within(from, to) => [(from, to)]
    :outside(from, to) => [(lowest, from - 1), (to + 1, highest)]
  }
}

pub fn Side.chance(self, curve: Curve) -> Int {
  match self {
    :at_most(limit) => curve.at_most(limit)
    :over(limit) => certain - curve.at_most(limit)
    :within(from, to) => curve.at_most(to) - curve.at_most(from - 1)
    :outside(from, to) => curve.at_most(from - 1) + certain - curve.at_most(to)
  }
}

// Returns none if the curve covers so few quantities that the bet can't be made even.
pub fn even_bet(curve: Curve, kind: Kind) -> Bet? {
  claim if result is some(bet) {
    (first, second) = (bet.first.chance(curve), bet.second.chance(curve))
    first > 0 and 45 * (first + second) <= 100 * first <= 55 * (first + second)
  }

  // No season wins both sides.
  claim if result is some(bet) {
    every quantity: Size { not (bet.first.has(quantity) and bet.second.has(quantity)) }
  }

  bet = nearest_bet(curve, kind)
  (first, second) = (bet.first.chance(curve), bet.second.chance(curve))

  // Items are whole, so a bet can seldom be split exactly. Up to 55 against 45 counts as even.
  if first > 0 and 10 * (first - second).abs() <= first + second { bet } else { none }
}

fn nearest_bet(curve: Curve, kind: Kind) -> Bet {
  low = curve.nearest_to(10 * one_percent)
  lower_quarter = curve.nearest_to(25 * one_percent)
  middle = curve.nearest_to(50 * one_percent)
  upper_quarter = curve.nearest_to(75 * one_percent)
  high = curve.nearest_to(90 * one_percent)

  sides: (Side, Side) = match kind {
    :halfway => (:at_most(middle), :over(middle))
    :slow => (:at_most(lower_quarter), :within(lower_quarter + 1, middle))
    :busy => (:within(middle + 1, upper_quarter), :over(upper_quarter))
    :spread =>
      (:within(lower_quarter + 1, upper_quarter), :outside(lower_quarter + 1, upper_quarter))
    :surprise => (:at_most(low), :over(high))
  }

  Bet { kind, first: sides.0, second: sides.1 }
}
