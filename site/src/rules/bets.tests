import ./samples { Edit, edited, flat }
import ./sketch { Sketch }

test "a flat curve's bets split it at the tenths, the quarters and the half" {
  curve = Curve(flat())
  expect Kind.all.filter_map(kind => even_bet(curve, kind)) == [
    Bet { kind: :halfway, first: :at_most(50), second: :over(50) },
    Bet { kind: :slow, first: :at_most(25), second: :within(26, 50) },
    Bet { kind: :busy, first: :within(51, 75), second: :over(75) },
    Bet { kind: :spread, first: :within(26, 75), second: :outside(26, 75) },
    Bet { kind: :surprise, first: :at_most(10), second: :over(90) },
  ]
}

test "a bet that whole numbers can't make even isn't offered" {
  expect even_bet(Curve(Sketch(0, 0, 1, 2, 3)), each(Kind.slow, Kind.busy, Kind.spread)) is none
}

test "a range is offered beside the quarters, if theirs isn't even" {
  // Between the quarters, 122 to 125 has a chance of 62.7%. But 122 to 124 has 48.6%.
  curve = Curve(Sketch(21, 120, 123, 126, 286))
  expect nearest_bet(curve, :spread).first.chance(curve) > 550_000
  expect even_bet(curve, :spread)?.first == :within(122, 124)
}

test "the bets on her own three guesses are always offered, and exactly even" (edits: List<Edit>) {
  curve = Curve(edited(edits))
  for kind in [Kind.halfway, Kind.surprise] {
    expect even_bet(curve, kind) is some(bet)
      and bet.first.chance(curve) == bet.second.chance(curve)
  }
}

test "a side's chance is the sum of its quantities' chances" (edits: List<Edit>, kind: Kind) {
  curve = Curve(edited(edits))
  bet = even_bet(curve, kind) else return
  for side in [bet.first, bet.second] {
    winning = List.filled_by(curve.most() + 1, n => if side.has(n) { curve.exactly(n) } else { 0 })
    expect side.chance(curve) == winning.sum()
  }
}
