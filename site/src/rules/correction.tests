import ./bets { even_bet }
import ./samples { Edit, edited, flat, wide, wreaths }
import ./shop { Shop }

fn bet_on(sketch: Sketch, kind: Kind) -> Bet {
  even_bet(Curve(sketch), kind) else panic("there's no such bet")
}

fn picking(
  sketch: Sketch,
  kind: Kind,
  choice: Choice,
  strength: Strength = full_strength,
) -> Sketch {
  corrected(sketch, bet_on(sketch, kind), choice, strength) else panic("there was no room")
}

fn listed(sketch: Sketch) -> Text {
  sketch.points.map(point => "{point.percent}%:{point.quantity()}").join(" ")
}

test "each correction of a flat curve is as worked out by hand" {
  expect listed(picking(flat(), :halfway, :first)) == "0%:1 10%:6 50%:40 90%:86 100%:100"
  expect listed(picking(flat(), :halfway, :second, strength: 10))
    == "0%:1 10%:12 50%:55 90%:92 100%:100"
  expect listed(picking(flat(), :slow, :first)) == "0%:1 10%:7 25%:20 50%:50 90%:90 100%:100"
  expect listed(picking(flat(), :busy, :second)) == "0%:1 10%:10 50%:50 75%:80 90%:93 100%:100"
  expect listed(picking(flat(), :spread, :second))
    == "0%:1 10%:7 25%:20 50%:50 75%:80 90%:93 100%:100"
  expect listed(picking(flat(), :surprise, :second)) == "0%:1 10%:12 50%:50 90%:92 100%:100"
}

test "the side that she picks becomes about 60 against 40" {
  (kind, choice) = (Kind.all[each(0..5)], each(Choice.first, Choice.second))
  sketch = each(wreaths(), wide(255, []))
  (bet, curve) = (bet_on(sketch, kind), Curve(picking(sketch, kind, choice)))
  (first, second) = (bet.first.chance(curve), bet.second.chance(curve))
  picked = if choice == :first { first } else { second }
  expect 57 <= 100 * picked / (first + second) <= 63
}

test "a pick on a lopsided curve doesn't make its ticket all but certain" {
  // Sliding Low leaves almost no chance in its short tail, which would end at 88 against 12.
  sketch = Sketch(0, 2, 300, 301, 500)
  (bet, curve) = (bet_on(sketch, :surprise), Curve(picking(sketch, :surprise, :second)))
  expect (bet.first.chance(curve), bet.second.chance(curve)) == (80_000, 120_000)
}

test "a full step that would fall short is made 60 against 40" {
  // Sliding alone would end at 50.3%, and at 55.0%, which the reply couldn't tell from even.
  expect listed(picking(Sketch(0, 0, 2, 300, 500), :halfway, :first))
    == "0%:0 10%:0 50%:1 60%:2 90%:248 100%:500"
  expect listed(picking(Sketch(0, 7, 12, 33, 45), :halfway, :first))
    == "0%:0 10%:6 50%:11 60%:12 90%:29 100%:45"
}

test "a small lead is kept after she turns back, or if there's no room for 60 against 40" {
  expect listed(picking(Sketch(0, 0, 2, 300, 500), :halfway, :first, strength: 10))
    == "0%:0 10%:0 50%:1 90%:274 100%:500"
  expect listed(picking(Sketch(0, 0, 2, 20, 500), :surprise, :first))
    == "0%:0 10%:0 50%:2 90%:18 100%:500"
}

test "a slide is enough from 56 to 44 up to 70 to 30, or with any less once she has turned back" {
  odds =
    [(5599, 4401), (56, 44), (70, 30), (7001, 2999)].map(((hers, other)) => Odds { hers, other })
  expect odds.map(it => reach_of(it, full_strength)) == [:too_little, :enough, :enough, :too_far]
  expect odds.map(it => reach_of(it, 10)) == [:enough, :enough, :enough, :too_far]
}

test "a pick that would end at about 82 against 18 is refused" {
  (sketch, choice) = (Sketch(1, 1, 4, 7, 8), each(Choice.first, Choice.second))
  expect corrected(sketch, bet_on(sketch, :surprise), choice, full_strength) is none
}

test "a pick that ends at about 68 against 32 leans" {
  expect listed(picking(Sketch(4, 4, 5, 7, 11), :busy, :second))
    == "0%:4 10%:4 50%:5 75%:7 90%:8 100%:11"
}

test "a pick that ends at exactly 70 against 30 leans" {
  // The bet is 2 to 3 against 4 or more, which end with 15% and 35%.
  var sketch = Sketch(0, 0, 1, 6, 8)
  _ = sketch.add(Point { percent: 65, at_most: 2 })
  expect listed(picking(sketch, :busy, :second)) == "0%:0 10%:0 50%:1 65%:3 75%:4 90%:7 100%:8"
}

test "the gentlest correction still moves the bet by an item" {
  expect bet_on(picking(flat(), :halfway, :second, strength: 1), :halfway).first == :at_most(51)
}

test "a curve with no room is left alone" {
  sketch = Sketch(5, 5, 6, 7, 8)
  expect corrected(
    sketch,
    bet_on(sketch, :halfway),
    each(Choice.first, Choice.second),
    full_strength,
  ) is none
}

test "a point that's up against her most doesn't stop the others from leaning" {
  leaned = picking(Sketch(1, 10, 50, 99, 100), :surprise, :second)
  expect listed(leaned) == "0%:1 10%:12 50%:50 90%:99 100%:100"
}

test "a point that has been pushed along doesn't push back" {
  leaned = picking(Sketch(9, 21, 25, 26, 29), :halfway, :second)
  expect listed(leaned) == "0%:9 10%:22 50%:26 90%:27 100%:29"
}

test "a bet on a single quantity is corrected by a point at its edge" {
  // The bet is 71 against 72 or more. Sliding the 75% point down an item would push the middle.
  sketch = Sketch(8, 66, 70, 72, 146)
  expect listed(picking(sketch, :busy, :first)) == "0%:8 10%:66 50%:70 80%:71 90%:72 100%:146"
}

// Whether some quantity from `from` to `to` has no point on it.
fn has_free_quantity(sketch: Sketch, from: Int, to: Int) -> Bool {
  sketch.points.count(point => from <= point.at_most <= to) < to - from + 1
}

fn leans_or_would_overshoot(sketch: Sketch, bet: Bet, choice: Choice, strength: Strength) -> Bool {
  if corrected(sketch, bet, choice, strength) is not none { return true }
  (slid, _) = attempt(sketch, bet, choice, strength)
    else attempt(sketch, bet, choice, full_strength)
    else return false
  (first, second) = (bet.first.chance(Curve(slid)), bet.second.chance(Curve(slid)))
  30 * max(first, second) > 70 * min(first, second)
}

test "a bet on her own guesses leans toward any free quantity, unless it would pass 70 to 30" (
  edits: List<Edit>,
  strength: Strength,
) {
  sketch = edited(edits)
  for kind in [Kind.halfway, Kind.surprise] {
    bet = bet_on(sketch, kind)
    (:at_most(lower), :over(upper)) =
      (bet.first, bet.second) else panic("these bets are on the ends")
    expect leans_or_would_overshoot(sketch, bet, :first, strength)
      == has_free_quantity(sketch, sketch.fewest(), upper)
    expect leans_or_would_overshoot(sketch, bet, :second, strength)
      == has_free_quantity(sketch, lower, sketch.most())
  }
}

test "a corrected bet isn't offered again" (
  edits: List<Edit>,
  kind: Kind,
  choice: Choice,
  strength: Strength,
) {
  sketch = edited(edits)
  bet = even_bet(Curve(sketch), kind) else return
  leaned = corrected(sketch, bet, choice, strength) else return
  expect even_bet(Curve(leaned), kind) != bet
}

test "a gentle correction of a cramped curve doesn't leave the same bet" {
  sketch = edited([:add(20, 0), :add(26, 0)])
  expect even_bet(Curve(picking(sketch, :slow, :second, strength: 8)), :slow)
    != bet_on(sketch, :slow)
}

test "every bet on the example products can be corrected both ways" {
  for product in Shop.example().products {
    for bet in Kind.all.filter_map(kind => even_bet(Curve(product.sketch), kind)) {
      for choice in Choice.all {
        expect corrected(product.sketch, bet, choice, full_strength) is not none
      }
    }
  }
}
