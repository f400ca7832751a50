// Which bet she's looking at, and what she has said about it.
import ./desk
import ./shown
import ../rules/bets { Bet, Kind, even_bet }
import ../rules/correction { Choice, Strength, corrected, full_strength, turned_back }
import ../rules/curve { Curve }
import ../rules/sketch { Sketch }

pub data Step { choice: Choice, strength: Strength }

// A side that she picked, and the sketch that came of it. If there was no room, `latest_step` is
// an earlier pick's.
pub data Pick {
  product_id: Int,
  bet: Bet,
  choice: Choice,
  had_room: Bool,
  sketch: Sketch,
  latest_step: Step?,
}

// A product's id, and the bet that she has turned to for it.
var turned_to: (Int, Kind)? = none
var latest_pick: Pick? = none

pub live offered = Kind.all.filter_map(kind => even_bet(shown.forecast.curve, kind))

// It's none once she has accepted them all.
pub live current: Bet? = @offered.first_where(bet => @turned_to == (desk.product.id, bet.kind))
  else @offered.first_where(bet => not is_accepted(bet))

// A pick is only news until the sketch changes, or she turns to another bet.
pub live fresh_pick: Pick? = match @latest_pick {
  some(pick)
    if pick.product_id == desk.product.id
      and pick.sketch == shown.sketch
      and @turned_to == (pick.product_id, pick.bet.kind) => pick
  else => none
}

// She accepts a bet's very numbers, so it's asked again if the curve moves them.
pub fn is_accepted(bet: Bet) -> Bool { desk.product.accepted.has(bet) }

pub fn turn_to(kind: Kind) { @turned_to = (desk.product.id, kind) }

fn offers(sketch: Sketch, bet: Bet) -> Bool { even_bet(Curve(sketch), bet.kind) == bet }

// These two return false, and do nothing, if the saved sketch no longer offers the bet.
pub fn accept(bet: Bet) -> Bool {
  var is_counted = false
  desk.change(it => {
    is_counted = offers(it.sketch, bet)
    if not is_counted or it.accepted.has(bet) { return }
    it.accepted.retain(other => other.kind != bet.kind)
    it.accepted.push(bet)
  })

  if not is_counted { return false }
  @turned_to = none
  @latest_pick = none
  true
}

pub fn prefer(bet: Bet, choice: Choice) -> Bool {
  earlier = if @fresh_pick?.bet.kind == bet.kind { @fresh_pick?.latest_step } else { none }
  strength: Strength = match earlier {
    none => full_strength
    some(last) if last.choice == choice => last.strength
    some(last) => turned_back(last.strength)
  }

  var is_counted = false, had_room = false
  desk.change(it => {
    is_counted = offers(it.sketch, bet)
    if not is_counted { return }
    leaned = corrected(it.sketch, bet, choice, strength)
    had_room = leaned is not none
    if leaned is some(sketch) { it.sketch = sketch }
    it.accepted.retain(other => other.kind != bet.kind)
  })

  if not is_counted { return false }
  turn_to(bet.kind)
  latest_step: Step? = if had_room { Step { choice, strength } } else { earlier }
  @latest_pick = Pick {
    product_id: desk.product.id,
    bet,
    choice,
    had_room,
    sketch: shown.sketch,
    latest_step,
  }

  true
}
